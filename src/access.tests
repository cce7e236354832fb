import ./samples { sidewalk, town_of, traveler }
import ./town { Segment }

type Ways = both | forward | backward | neither

// Which ways the sample traveler may use an easy sidewalk, once it has been changed.
fn ways_after(change: fn(edit Segment)) -> Ways {
  var segment = sidewalk(0, 1)
  change(edit segment)
  town = town_of(2, [], [segment])
  forward = traveler().allows(town, Direction { segment: 0, from: 0, to: 1 })
  backward = traveler().allows(town, Direction { segment: 0, from: 1, to: 0 })
  match (forward, backward) {
    (true, true) => :both
    (true, false) => :forward
    (false, true) => :backward
    (false, false) => :neither
  }
}

test "a slope is judged by the way that it's traveled" {
  expect ways_after(segment => segment.up.slope = 5) == :both
  expect ways_after(segment => segment.up.slope = 5.01) == :backward
  expect ways_after(segment => segment.down.slope = 8) == :forward
  expect ways_after(segment => segment.down.slope = 8.01) == :neither
}

test "a curb is judged by the way that it's traveled" {
  expect ways_after(segment => segment.up.curb = 20) == :both
  expect ways_after(segment => segment.up.curb = 21) == :backward
  expect ways_after(segment => segment.down.curb = 50) == :forward
  expect ways_after(segment => segment.down.curb = 51) == :neither
}

test "a hump is a climb from either side" {
  expect ways_after(segment => {
    segment.up.slope = 6
    segment.down.slope = 6
  }) == :neither
}

test "widths, cobbles and stairs count both ways" {
  expect ways_after(segment => segment.width = 800) == :both
  expect ways_after(segment => segment.width = 799) == :neither
  expect ways_after(segment => segment.cobbles = :flat) == :both
  expect ways_after(segment => segment.cobbles = :rough) == :neither
  expect ways_after(segment => segment.kind = :stairs) == :neither
}

test "an elevator has to be open, and wide enough" {
  working = Segment { ..sidewalk(0, 1), kind: :elevator, elevator: "working" }
  expect ways_after(segment => segment = working) == :both
  expect ways_after(segment => segment = Segment { ..working, elevator: "broken" }) == :neither
  expect ways_after(segment => segment = Segment { ..working, width: 799 }) == :neither
}
