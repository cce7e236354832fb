// Plays a phone that follows the replies' text through random towns, and compares what it's told
// with a slow model.
import random
import ./access { Limits }
import ./samples { sidewalk, town_of, traveler }
import ./town { Cobbles, Direction, Incline, Meters, Percent, Place, Segment }

const place_count = 10

// Most segments join nearby places, so that routes are long. Many are just within or just beyond
// one of the sample traveler's limits, and many routes tie.
fn random_segment(edit rng: random.Rng, index: Int) -> Segment {
  from = index % place_count
  var segment = sidewalk(from, (from + 1 + rng.below(2)) % place_count)
  segment.id = "{index}"
  segment.length = Meters.units(100 + 100 * rng.below(3))
  segment.name = "x".repeat(40 + rng.below(61))
  excess = rng.below(2)
  match rng.below(9) {
    0 => segment.up.slope = Percent.units(500 + 300 * rng.below(2) + excess)
    1 => segment.down.slope = Percent.units(500 + 300 * rng.below(2) + excess)
    2 => segment.up.curb = 20 + 30 * rng.below(2) + excess
    3 => segment.down.curb = 20 + 30 * rng.below(2) + excess
    4 => segment.width = 800 - excess
    5 => segment.cobbles = if excess == 1 { :rough } else { :flat }
    6 => segment.kind = if excess == 1 { :stairs } else { :ramp }
    7 => segment = Segment {
      ..segment,
      kind: :elevator,
      elevator: if excess == 1 { "broken" } else { "working" },
    }
    else => {}
  }

  segment
}

// Each limit is just at or just beyond a figure that the segments have, or rules nothing out.
fn random_traveler(edit rng: random.Rng) -> Access {
  limits = Limits {
    up: random_incline(edit rng),
    down: random_incline(edit rng),
    width: [0, 799, 800, 801][rng.below(4)],
    cobbles: Cobbles.all[rng.below(3)],
  }

  elevators: List<Text> = ["broken", "working"]
  Access { limits, closed_elevators: Set.of(elevators.first_items(rng.below(3))) }
}

fn random_incline(edit rng: random.Rng) -> Incline {
  Incline {
    slope: Percent.units([0, 500, 501, 800, 801][rng.below(5)]),
    curb: [0, 20, 21, 50, 51][rng.below(5)],
  }
}

fn suits(limit: Incline, incline: Incline) -> Bool {
  incline.slope <= limit.slope and incline.curb <= limit.curb
}

// Whether the traveler can use a segment from this end.
fn can_use(access: Access, segment: Segment, end: Size) -> Bool {
  limits = access.limits
  suits_going = suits(limits.up, segment.up) and suits(limits.down, segment.down)
  suits_returning = suits(limits.up, segment.down) and suits(limits.down, segment.up)
  ((end == segment.from and suits_going) or (end == segment.to and suits_returning))
    and segment.width >= limits.width
    and Int(segment.cobbles) <= Int(limits.cobbles)
    and segment.kind is not :stairs
    and not access.closed_elevators.any(closed => segment.elevator == closed)
}

// Spreads out from the start, keeping the least length for each place and each number of bytes that
// have been used since the last resting place.
fn least_length(town: Town, access: Access, from: Size, to: Size, room: Size?) -> Meters? {
  var lengths = Map<(Size, Int), Meters>(), pending = Deque<(Size, Int, Meters)>()
  pending.push_back((from, 0, 0))
  while pending.pop_front() is some((here, used, length)) {
    if lengths.get((here, used)) is some(known) and known <= length { continue }
    lengths[(here, used)] = length
    carried = if town.places[here].is_resting_place { 0 } else { used }
    for index, segment in town.segments {
      if not can_use(access, segment, here) { continue }
      there = if here == segment.from { segment.to } else { segment.from }
      var needed = 0
      if room is some(limit) {
        needed =
          carried + wording.line(town, Direction { segment: index, from: here, to: there }).size
        if needed > limit { continue }
      }

      pending.push_back((there, needed, length + segment.length))
    }
  }

  lengths.filter_map((key, length) => if key.0 == to { length } else { none }).min()
}

data Progress { place: Size, length: Meters = 0 }

fn Progress.follow(edit self, town: Town, access: Access, line: Str) {
  words = line.words().list()
  segment = town.segments.first_where(it => it.id == words[0]) else panic("no such segment")
  expect can_use(access, segment, @place)
  @place = if @place == segment.from { segment.to } else { segment.from }
  expect words[1] == "p{@place}"
  @length += segment.length
}

type Journey = direct | with_rests | detour | no_route | no_rest

fn ask(town: Town, access: Access, from: Size, to: Size, room: Size) -> Text {
  request = RouteRequest { style: :by_segment, from: "p{from}", to: "p{to}", limits: access.limits }
  reply = answer(town, request, access.closed_elevators, room + 48)
  expect "the-longest-tags {reply}".size <= room + 48
  reply
}

fn travel(town: Town, access: Access, from: Size, to: Size, room: Size) -> Journey {
  shortest = least_length(town, access, from, to, none) else {
    expect ask(town, access, from, to, room) == "NO-ROUTE\n"
    return :no_route
  }

  expected = least_length(town, access, from, to, room) else {
    expect ask(town, access, from, to, room) == "NO-REST\n"
    return :no_rest
  }

  var progress = Progress { place: from }, replies = 0
  while progress.place != to {
    reply = ask(town, access, progress.place, to, room)
    replies += 1
    lines = reply.lines()
    length_left = expected - progress.length
    expect lines.size > 1
    for line in lines[1..] { progress.follow(town, access, line) }

    ending = if progress.place == to { "ARRIVE" } else { "REST" }
    expect lines[0] == "{ending} {length_left.units / 100}"
    expect progress.place == to or town.places[progress.place].is_resting_place
  }

  expect progress.length == expected
  if expected > shortest { :detour } else if replies > 1 { :with_rests } else { :direct }
}

fn random_journey(edit rng: random.Rng, access: Access) -> Journey {
  segments = List.filled_by(18, index => random_segment(edit rng, index))
  resting_places = List.filled_by(4, _ => rng.below(place_count))
  travel(
    town_of(place_count, resting_places, segments),
    access,
    0,
    1 + rng.below(place_count - 1),
    208 + rng.below(200),
  )
}

type Who = the_sample_traveler | anyone

fn journey_for(who: Who, seed: u64) -> Journey {
  var rng = random.new(seed)
  access = if who is :anyone { random_traveler(edit rng) } else { traveler() }
  random_journey(edit rng, access)
}

test "asking again at each rest leads to the destination, by the model's length" (seed: u64) {
  for who in Who.all { _ = journey_for(who, seed) }
}

test "the random towns give every kind of journey" {
  who = each(Who.all)
  journeys = List.filled_by(1200, seed => journey_for(who, u64(seed)))
  for kind in Journey.all { expect journeys.count(journey => journey == kind) >= 10 }
}

test "the longest direction fits in the smallest packet" {
  var town = town_of(1, [], [])
  id = "i".repeat(32)
  town.add_place(Place { id, latitude: 38.8, longitude: -9.0, is_resting_place: false })
  cliff = Incline { slope: 999.99, curb: 0 }
  town.add_segment(Segment {
    ..sidewalk(0, 1),
    id,
    length: 99_999.99,
    up: cliff,
    down: cliff,
    name: "n".repeat(100),
  })

  request = RouteRequest {
    style: :by_segment,
    from: "p0",
    to: id,
    limits: Limits { ..traveler().limits, up: cliff, down: cliff },
  }

  expect answer(town, request, Set(), min_packet_size).starts_with("ARRIVE 99999.99\n")
}
