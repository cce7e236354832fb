import ./samples { as_elevator, block, sidewalk, street_of, town_of, traveler }
import ./town { Segment }

fn found(town: Town, from: Size, to: Size, closed: [Text]) -> List<Text> {
  access = Access { ..traveler(), closed_elevators: Set.of(closed) }
  in_the_way(town, Trip { from, to, access }, budgets.unlimited)
    .map(closure => "{closure.elevator}: {closure.name}")
}

test "each closed elevator is found once, in the order and by the name that it's first met" {
  town = street_of([
    as_elevator(block(1), "a", "Lower"),
    as_elevator(block(2), "b", "Middle"),
    as_elevator(block(3), "c", "Side"),
    as_elevator(block(4), "a", "Upper"),
  ])
  expect found(town, 0, 4, ["b", "a"]) == ["a: Lower", "b: Middle"]
  expect found(town, 4, 0, ["b", "a"]) == ["a: Upper", "b: Middle"]
  expect found(town, 4, 0, ["b", "c", "elsewhere"]) == ["c: Side", "b: Middle"]
  expect found(town, 0, 4, []) == []
}

test "the way is the shortest within the limits, even if a longer one has fewer closures" {
  segments = [
    as_elevator(sidewalk(0, 1), "a", "A"),
    as_elevator(sidewalk(1, 2), "b", "B"),
    Segment { ..as_elevator(sidewalk(0, 2), "long", "Long"), length: 21 },
    Segment { ..as_elevator(sidewalk(0, 2), "narrow", "Narrow"), width: 799 },
  ]
  expect found(town_of(3, [], segments), 0, 2, ["a", "b", "long", "narrow"]) == ["a: A", "b: B"]
}

test "an elevator isn't in the way if there would be no route with it open" {
  town = street_of([as_elevator(block(1), "a", "A"), Segment { ..block(2), kind: :stairs }])
  expect found(town, 0, 2, ["a"]) == []
}

test "the lines end before the first that doesn't fit, even if a later one would" {
  closures = [
    Closure { elevator: "a", name: "" },
    Closure { elevator: "b", name: "Elevador da Glória" },
    Closure { elevator: "c", name: "" },
  ]
  two = "CLOSED a\nCLOSED b Elevador da Glória\n"
  expect lines(closures, two.size + 9) == "{two}CLOSED c\n"
  expect lines(closures, two.size) == two
  expect lines(closures, two.size - 1) == "CLOSED a\n"
}
