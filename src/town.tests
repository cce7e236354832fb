import ./samples { add_corner, block, blocks, sidewalk, street_of, town_of }

// Whether the first two segments join, on the way from p0 to p2 and on the way back.
fn joins_each_way(town: Town) -> (Bool, Bool) {
  first = Direction { segment: 0, from: 0, to: 1 }
  second = Direction { segment: 1, from: 1, to: 2 }
  (town.joins(first, second), town.joins(second.reversed(), first.reversed()))
}

test "a street joins across a crossing or a ramp, whichever way its segments were drawn" {
  second = Segment { ..each(block(2), sidewalk(2, 1)), kind: each(Kind.sidewalk, :crossing, :ramp) }
  expect joins_each_way(street_of([block(1), second])) == (true, true)
}

test "names join only if they're the same bytes" {
  names: List<Text> = [
    "",
    "Rua Direita",
    "rua direita",
    "Rua Direita ",
    "Pra\u{e7}a",
    "Prac\u{327}a",
  ]
  (first, second) = (each(names), each(names))
  town = street_of([Segment { ..block(1), name: first }, Segment { ..block(2), name: second }])
  expect joins_each_way(town) == (first == second, first == second)
}

test "a rest, an elevator, a bend or a lack of heading ends a line" {
  expect joins_each_way(street_of(blocks(2), [1])) == (false, false)
  expect joins_each_way(street_of(blocks(2), [0, 2])) == (true, true)

  lift = Segment { ..block(2), kind: :elevator, elevator: "lift" }
  expect joins_each_way(street_of([block(1), lift])) == (false, false)
  expect joins_each_way(town_of(3, [], blocks(2))) == (false, false)

  var bent = street_of(blocks(1))
  bent.add_segment(sidewalk(1, add_corner(edit bent, "p2", 38.701, -9.0995)))
  expect joins_each_way(bent) == (false, false)
}

test "any other segment with the same heading is a fork, but only for those who face it" {
  var town = street_of(blocks(2))
  town.add_segment(sidewalk(1, add_corner(edit town, "east", 38.7005, -9.099)))
  expect joins_each_way(town) == (true, true)

  other = each(add_corner(edit town, "north", 38.701, -9.1001), 2)
  branch = Segment { ..each(sidewalk(1, other), sidewalk(other, 1)), kind: :stairs, name: "" }
  for _ in 0..3 {
    town.add_segment(branch)
    expect joins_each_way(town) == (false, true)
  }
}
