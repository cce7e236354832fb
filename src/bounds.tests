// The claims would allow bounds of 0 everywhere, which wouldn't speed up any search.
import ./samples { blocks, sidewalk, street_of, town_of, traveler }
import ./town { Segment }

const line_size = "s0-1 p1 sidewalk - 10 0 Rua Direita\n".size

// A street from place 0 to place 6, with a resting place at 2 and a shortcut by stairs.
fn survey_street(to: Size, measure: Measure) -> List<Int> {
  stairs = Segment { ..sidewalk(0, 4), kind: :stairs }
  town = town_of(7, [2], List.filled_by(6, i => sidewalk(i, i + 1)) + [stairs])
  var meter = budgets.unlimited.start_meter()
  bounds = survey(town, Trip { from: 0, to, access: traveler() }, measure, edit meter)
  List.filled_by(7, place => bounds.at(place))
}

test "lengths are exact as far out as the destination" {
  expect survey_street(4, :length) == [0, 1000, 2000, 3000, 4000, 4000, 4000]
}

test "bytes start again at a resting place, and rule out what's too far from one" {
  room = 3 * line_size
  bytes = survey_street(1, :bytes(Room { style: :by_segment, bytes: room }))
  expect bytes[..6] == [0, line_size, 0, line_size, 2 * line_size, room] and bytes[6] > room
}

test "a guide's bytes are those of its lines so far, without the last TO" {
  var segments = blocks(4)
  segments[2].name = ""
  room = Room { style: :by_street, bytes: 208 }
  var meter = budgets.unlimited.start_meter()
  trip = Trip { from: 0, to: 4, access: traveler() }
  bounds = survey(street_of(segments), trip, :bytes(room), edit meter)
  expect bounds.at(2) == "s1  N s50,s50 Rua Direita\n".size
  expect bounds.at(3) == "s1 p2 N s50,s50 Rua Direita\ns3  N s50\n".size
}

test "a survey spends a step on each way that it looks at" {
  var meter = budgets.Budget { steps: 7 }.start_meter()
  trip = Trip { from: 0, to: 4, access: traveler() }
  _ = survey(street_of(blocks(4)), trip, :length, edit meter)
  expect meter.steps_left == 0
  expect survey(street_of(blocks(4)), trip, :length, edit meter) fails budgets.OverBudget {}
}
