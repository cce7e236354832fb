// Plays a phone that follows the replies' text through random towns, and compares what it's told
// with a slow model.
import random
import ./access { Limits }
import ./samples { add_corner, as_elevator, blocks, sidewalk, street_of, town_of, traveler }
import ./town { Cobbles, Direction, Incline, Meters, Percent, Place, Segment }
import ./segment_lines

const place_count = 10

// Most segments join nearby places, so that routes are long. Many are just within or just beyond
// one of the sample traveler's limits, and many routes tie.
fn random_segment(edit rng: random.Rng, index: Int) -> Segment {
  from = index % place_count
  var segment = sidewalk(from, (from + 1 + rng.below(2)) % place_count)
  segment.id = "{index}"
  segment.length = Meters.units(100 + 100 * rng.below(3))
  segment.name = "x".repeat(40 + rng.below(61))
  excess = rng.below(2)
  match rng.below(9) {
    0 => segment.up.slope = Percent.units(500 + 300 * rng.below(2) + excess)
    1 => segment.down.slope = Percent.units(500 + 300 * rng.below(2) + excess)
    2 => segment.up.curb = 20 + 30 * rng.below(2) + excess
    3 => segment.down.curb = 20 + 30 * rng.below(2) + excess
    4 => segment.width = 800 - excess
    5 => segment.cobbles = if excess == 1 { :rough } else { :flat }
    6 => segment.kind = if excess == 1 { :stairs } else { :ramp }
    7 => segment = Segment {
      ..segment,
      kind: :elevator,
      elevator: if excess == 1 { "broken" } else { "working" },
    }
    else => {}
  }

  segment
}

// Each limit is just at or just beyond a figure that the segments have, or rules nothing out.
fn random_traveler(edit rng: random.Rng) -> Access {
  limits = Limits {
    up: random_incline(edit rng),
    down: random_incline(edit rng),
    width: [0, 799, 800, 801][rng.below(4)],
    cobbles: Cobbles.all[rng.below(3)],
  }

  elevators: List<Text> = ["broken", "working"]
  Access { limits, closed_elevators: Set.of(elevators.first_items(rng.below(3))) }
}

fn random_incline(edit rng: random.Rng) -> Incline {
  Incline {
    slope: Percent.units([0, 500, 501, 800, 801][rng.below(5)]),
    curb: [0, 20, 21, 50, 51][rng.below(5)],
  }
}

fn suits(limit: Incline, incline: Incline) -> Bool {
  incline.slope <= limit.slope and incline.curb <= limit.curb
}

// Whether the traveler can use a segment from this end.
fn can_use(access: Access, segment: Segment, end: Size) -> Bool {
  limits = access.limits
  suits_going = suits(limits.up, segment.up) and suits(limits.down, segment.down)
  suits_returning = suits(limits.up, segment.down) and suits(limits.down, segment.up)
  ((end == segment.from and suits_going) or (end == segment.to and suits_returning))
    and segment.width >= limits.width
    and Int(segment.cobbles) <= Int(limits.cobbles)
    and segment.kind is not :stairs
    and not access.closed_elevators.any(closed => segment.elevator == closed)
}

// Spreads out from the start, keeping the least length for each place and each number of bytes that
// have been used since the last resting place.
fn least_length(town: Town, access: Access, from: Size, to: Size, room: Size?) -> Meters? {
  var lengths = Map<(Size, Int), Meters>(), pending = Deque<(Size, Int, Meters)>()
  pending.push_back((from, 0, 0))
  while pending.pop_front() is some((here, used, length)) {
    if lengths.get((here, used)) is some(known) and known <= length { continue }
    lengths[(here, used)] = length
    carried = if town.places[here].is_resting_place { 0 } else { used }
    for index, segment in town.segments {
      if not can_use(access, segment, here) { continue }
      there = if here == segment.from { segment.to } else { segment.from }
      var needed = 0
      if room is some(limit) {
        needed = carried
          + segment_lines.line(town, Direction { segment: index, from: here, to: there }).size
        if needed > limit { continue }
      }

      pending.push_back((there, needed, length + segment.length))
    }
  }

  lengths.filter_map((key, length) => if key.0 == to { length } else { none }).min()
}

data Progress { place: Size, length: Meters = 0 }

fn Progress.follow(edit self, town: Town, access: Access, line: Str) {
  words = line.words().list()
  segment = town.segments.first_where(it => it.id == words[0]) else panic("no such segment")
  expect can_use(access, segment, @place)
  @place = if @place == segment.from { segment.to } else { segment.from }
  expect words[1] == "p{@place}"
  @length += segment.length
}

// Lists every shortest way from `here` to `to`, as its segments.
fn shortest_ways(town: Town, access: Access, here: Size, to: Size) -> List<List<Segment>> {
  if here == to { return [[]] }
  left = least_length(town, access, here, to, none) else return []
  ways_out(town, here).flat_map(way => {
    segment = town.segments[way.segment]
    is_on_the_way = can_use(access, segment, here)
      and least_length(town, access, way.to, to, none) == left - segment.length
    if not is_on_the_way { return List<List<Segment>>() }
    shortest_ways(town, access, way.to, to).map(onward => [segment] + onward)
  })
}

// What a traveler who has no route may be told, which depends on how ties are broken.
fn no_route_replies(town: Town, access: Access, from: Size, to: Size, room: Size) -> List<Text> {
  ways = shortest_ways(town, Access { ..access, closed_elevators: Set() }, from, to)
  if ways.is_empty() { return ["NO-ROUTE\n"] }
  ways.map(way => {
    var lines: List<Text> = ["NO-ROUTE\n"]
    for at, segment in way {
      id = segment.elevator else continue
      if access.closed_elevators.has(id) and way.find_where(it => it.elevator == id) == at {
        lines.push("CLOSED {id} {segment.name}".trim_end() + "\n")
      }
    }

    while "the-longest-tags {lines.join("")}".size > room + 48 { _ = lines.pop() }
    expect lines.size > 1
    lines.join("")
  })
}

type Journey = direct | with_rests | detour | no_route | closed_off | no_rest

fn ask(
  town: Town,
  access: Access,
  from: Size,
  to: Size,
  room: Size,
  style: Style = :by_segment,
) -> Text {
  request = RouteRequest {
    style,
    from: town.places[from].id,
    to: town.places[to].id,
    limits: access.limits,
  }

  reply = answer(
    town,
    request,
    access.closed_elevators,
    room + 48,
    "the-longest-tags".size,
    budgets.unlimited,
  )
  expect "the-longest-tags {reply}".size <= room + 48
  reply
}

fn travel(town: Town, access: Access, from: Size, to: Size, room: Size) -> Journey {
  shortest = least_length(town, access, from, to, none) else {
    reply = ask(town, access, from, to, room)
    expect no_route_replies(town, access, from, to, room).has(reply)
    return if reply == "NO-ROUTE\n" { :no_route } else { :closed_off }
  }

  expected = least_length(town, access, from, to, room) else {
    expect ask(town, access, from, to, room) == "NO-REST\n"
    return :no_rest
  }

  var progress = Progress { place: from }, replies = 0
  while progress.place != to {
    reply = ask(town, access, progress.place, to, room)
    replies += 1
    lines = reply.lines()
    length_left = expected - progress.length
    expect lines.size > 1
    for line in lines[1..] { progress.follow(town, access, line) }

    ending = if progress.place == to { "ARRIVE" } else { "REST" }
    expect lines[0] == "{ending} {length_left.units / 100}"
    expect progress.place == to or town.places[progress.place].is_resting_place
  }

  expect progress.length == expected
  if expected > shortest { :detour } else if replies > 1 { :with_rests } else { :direct }
}

fn random_journey(edit rng: random.Rng, access: Access) -> Journey {
  segments = List.filled_by(18, index => random_segment(edit rng, index))
  resting_places = List.filled_by(4, _ => rng.below(place_count))
  travel(
    town_of(place_count, resting_places, segments),
    access,
    0,
    1 + rng.below(place_count - 1),
    208 + rng.below(200),
  )
}

type Who = the_sample_traveler | anyone

fn journey_for(who: Who, seed: u64) -> Journey {
  var rng = random.new(seed)
  access = if who is :anyone { random_traveler(edit rng) } else { traveler() }
  random_journey(edit rng, access)
}

test "asking again at each rest leads to the destination, by the model's length" (seed: u64) {
  for who in Who.all { _ = journey_for(who, seed) }
}

test "the random towns give every kind of journey" {
  who = each(Who.all)
  journeys = List.filled_by(1200, seed => journey_for(who, u64(seed)))
  for kind in Journey.all { expect journeys.count(journey => journey == kind) >= 10 }
}

// Half of the segments are of five elevators, so a way may ride several, or one of them twice.
// Returns how many are named.
fn closures_told(seed: u64) -> Int {
  var rng = random.new(seed)
  segments = List.filled_by(14, index => {
    segment = random_segment(edit rng, index)
    if rng.below(2) == 0 { return segment }
    as_elevator(segment, "e{rng.below(5)}", "x".repeat(50 * rng.below(3)))
  })

  town = town_of(place_count, [], segments)
  closed = Set.of(town.elevators.keys().filter(_ => rng.below(4) > 0))
  access = Access { ..traveler(), closed_elevators: closed }
  (to, room) = (1 + rng.below(place_count - 1), 208 + rng.below(100))
  reply = ask(town, access, 0, to, room)
  if least_length(town, access, 0, to, none) is not none {
    expect not reply.contains("NO-ROUTE") and not reply.contains("CLOSED")
    return 0
  }

  expect no_route_replies(town, access, 0, to, room).has(reply)
  expect ask(town, access, 0, to, room, :by_street) == reply
  reply.lines().size - 1
}

test "among many elevators, those that are named are the model's" (seed: u64) {
  _ = closures_told(seed)
}

test "the towns with many elevators give lists of several sizes" {
  counts = List.filled_by(1200, seed => closures_told(u64(seed)))
  for size in 0..=3 { expect counts.count(count => count == size) >= 10 }
}

test "the longest direction fits in the smallest packet" {
  var town = town_of(1, [], [])
  id = "i".repeat(32)
  town.add_place(Place { id, latitude: 38.8, longitude: -9.0, is_resting_place: false })
  cliff = Incline { slope: 999.99, curb: 0 }
  town.add_segment(Segment {
    ..sidewalk(0, 1),
    id,
    length: 99_999.99,
    up: cliff,
    down: cliff,
    name: "n".repeat(100),
  })

  request = RouteRequest {
    style: each(Style.all),
    from: "p0",
    to: id,
    limits: Limits { ..traveler().limits, up: cliff, down: cliff },
  }

  expect answer(town, request, Set(), min_packet_size, 16, budgets.unlimited)
    .starts_with("ARRIVE 99999.99\n")
}

test "an elevator is named once, by the first of its segments that's ridden" {
  var segments = blocks(4)
  segments[1] = as_elevator(segments[1], "lift", "Elevador da Bica")
  segments[2] = as_elevator(segments[2], "lift", "")
  access = Access { ..traveler(), closed_elevators: Set.of(["lift"]) }
  style = each(Style.all)
  expect ask(street_of(segments), access, 0, 4, 1200 - 48, style)
    == "NO-ROUTE\nCLOSED lift Elevador da Bica\n"
  expect ask(street_of(segments), access, 4, 0, 1200 - 48, style) == "NO-ROUTE\nCLOSED lift\n"
}

test "a closed elevator is named even if its way has no rests" {
  var segments = blocks(300)
  segments[0] = as_elevator(segments[0], "lift", "Elevador da Bica")
  access = Access { ..traveler(), closed_elevators: Set.of(["lift"]) }
  style = each(Style.all)
  expect ask(street_of(segments), access, 0, 300, 1200 - 48, style)
    == "NO-ROUTE\nCLOSED lift Elevador da Bica\n"
  expect ask(street_of(segments), traveler(), 0, 300, 1200 - 48, style) == "NO-REST\n"
}

fn guide(town: Town, from: Size, to: Size, packet_size: Size) -> Text {
  ask(town, traveler(), from, to, packet_size - 48, :by_street)
}

fn block_pieces(count: Size) -> Text { "s50" + ",s50".repeat(count - 1) }

test "a guide's first line has the whole length" {
  var segments = blocks(4)
  expect guide(street_of(segments, [2]), 0, 4, 1200)
    == "ARRIVE 200\ns1 p2 N s50,s50 Rua Direita\ns3 p4 N s50,s50 Rua Direita\n"

  for at, length in [Meters.units(8050), 12, 6] { segments[at].length = length }
  expect guide(street_of(segments), 0, 4, 1200)
    == "ARRIVE 148.5\ns1 p4 N s80.5,s12,s6,s50 Rua Direita\n"
}

test "a line that's a byte too long is only split at resting places" {
  line = "s1 p47 N {block_pieces(47)} Rua Direita\n"
  expect line.size == 209
  expect guide(street_of(blocks(47)), 0, 47, 257) == "ARRIVE 2350\n{line}"
  expect guide(street_of(blocks(47)), 0, 47, 256) == "NO-REST\n"

  town = street_of(blocks(47), [10, 40])
  expect guide(town, 0, 47, 256)
    == "REST 2350\ns1 p10 N {block_pieces(10)} Rua Direita\ns11 p40 N {block_pieces(30)} Rua Direita\n"
  expect guide(town, 40, 47, 256)
    == "ARRIVE 350\ns41 p47 N s50,s50,s50,s50,s50,s50,s50 Rua Direita\n"
}

test "a guide takes a detour only while the street's line doesn't fit" {
  var town = street_of(blocks(47))
  corner = add_corner(edit town, "q", 38.71, -9.09)
  town.add_segment(Segment { ..sidewalk(0, corner), id: "x", length: 1500 })
  town.add_segment(Segment { ..sidewalk(corner, 47), id: "y", length: 1500 })
  expect guide(town, 0, 47, 256)
    == "ARRIVE 3000\nx q NE s1500 Rua Direita\ny p47 NW s1500 Rua Direita\n"
  expect guide(town, 0, 47, 257).starts_with("ARRIVE 2350\n")
  expect ask(town, traveler(), 0, 47, 257 - 48).starts_with("ARRIVE 3000\n")
}

// Two streets run north, and are linked here and there. Ids vary in size, so that a line can shrink
// as it goes on, and the last few segments make forks and bends.
fn random_streets(edit rng: random.Rng) -> Town {
  var town = Town.new()
  for i in 0..place_count {
    town.add_place(Place {
      id: "p{i}" + "_".repeat(15 * rng.below(3)),
      latitude: 38.7 + F64(i / 2) * 0.0005,
      longitude: -9.1 + F64(i % 2) * 0.0005,
      is_resting_place: rng.below(5) == 0,
    })
  }

  names: List<Text> = ["x".repeat(40 + rng.below(61)), "y".repeat(rng.below(2) * 70)]
  for index in 0..20 {
    var segment = random_segment(edit rng, index)
    from = if index < 8 { index } else { rng.below(place_count) }
    to = (from + if index < 8 { 2 } else { 1 + rng.below(4) }) % place_count
    (segment.from, segment.to) = if rng.below(2) == 0 { (from, to) } else { (to, from) }
    segment.id = "{index}" + "_".repeat(15 * rng.below(3))
    segment.name = names[rng.below(5) / 4]
    town.add_segment(segment)
  }

  town
}

fn ways_out(town: Town, here: Size) -> List<Direction> {
  var ways = List<Direction>()
  for index, segment in town.segments {
    if segment.from == here {
      ways.push(Direction { segment: index, from: here, to: segment.to })
    }

    if segment.to == here {
      ways.push(Direction { segment: index, from: here, to: segment.from })
    }
  }

  ways
}

fn heading_of(town: Town, way: Direction) -> Text {
  wording.heading(town.places[way.from], town.places[way.to]).word
}

// The ways on for a traveler who keeps to the heading of `way`.
fn ways_straight_on(town: Town, way: Direction) -> List<Direction> {
  ways_out(town, way.to).filter(next => heading_of(town, next) == heading_of(town, way))
}

fn goes_on_same_line(town: Town, way: Direction, next: Direction) -> Bool {
  (first, second) = (town.segments[way.segment], town.segments[next.segment])
  first.name == second.name
    and heading_of(town, way) != "-"
    and first.elevator is none
    and second.elevator is none
    and not town.places[way.to].is_resting_place
    and ways_straight_on(town, way) == [next]
}

// Rewrites the words of ROUTE's line, so it shares nothing with the way that GUIDE is written.
fn street_line(town: Town, stretch: [Direction]) -> Text {
  pieces = stretch.map(way => {
    text = segment_lines.line(town, way)
    words = text.words().list()
    "{Char(words[2][0])}{words[4]}{if words[5] == "0" { "" } else { words[5] }}"
  })

  first = town.segments[stretch[0].segment]
  end = town.places[stretch[stretch.size - 1].to]
  "{first.id} {end.id} {heading_of(town, stretch[0])} {pieces.join(",")} {first.name}".trim_end()
    + "\n"
}

// A traveler who is partway along `stretch`, and whose earlier lines since a rest take `used`
// bytes.
data Walk { place: Size, used: Int = 0, stretch: List<Direction> = [], length: Meters = 0 }

// Tries every walk, and writes out its lines to see whether they fit.
fn least_guided_length(town: Town, access: Access, to: Size, room: Size) -> Meters? {
  var lengths = Map<(Size, Int, List<Size>), Meters>()
  var pending = Deque<Walk>()
  var arrivals = List<Meters>()
  pending.push_back(Walk { place: 0 })
  while pending.pop_front() is some(walk) {
    key = (walk.place, walk.used, walk.stretch.map(way => way.segment))
    if walk.used > room or (lengths.get(key) is some(known) and known <= walk.length) { continue }
    lengths[key] = walk.length

    var used = walk.used
      + if walk.stretch.is_empty() { 0 } else { street_line(town, walk.stretch).size }
    if used <= room and walk.place == to { arrivals.push(walk.length) }
    if used <= room and town.places[walk.place].is_resting_place { used = 0 }
    for next in ways_out(town, walk.place) {
      segment = town.segments[next.segment]
      if not can_use(access, segment, walk.place) { continue }
      (place, length) = (next.to, walk.length + segment.length)
      pending.push_back(
        if walk.stretch.last() is some(way) and goes_on_same_line(town, way, next) {
          Walk { place, used: walk.used, stretch: walk.stretch + [next], length }
        } else {
          Walk { place, used, stretch: [next], length }
        }
      )
    }
  }

  arrivals.min()
}

// Takes the line's first segment, and keeps straight on until its TO. Returns the way that's taken.
fn Progress.follow_street(edit self, town: Town, access: Access, line: Str) -> List<Direction> {
  words = line.words().list()
  var stretch = List<Direction>()
  var ways = ways_out(town, @place).filter(way => town.segments[way.segment].id == words[0])
  while town.places[@place].id != words[1] {
    [way] = ways else panic("there's just one way on")
    expect can_use(access, town.segments[way.segment], @place)
    if stretch.last() is some(before) { expect goes_on_same_line(town, before, way) }
    stretch.push(way)
    @place = way.to
    @length += town.segments[way.segment].length
    ways = ways_straight_on(town, way)
  }

  expect "{line}\n" == street_line(town, stretch)
  stretch
}

fn length_told(reply: Str) -> Int? { reply.words().get(1)?.to_int() }

type Guidance = as_route | shorter_than_route | only_guided | no_route | no_rest

fn guidance_for(who: Who, seed: u64) -> Guidance {
  var rng = random.new(seed)
  access = if who is :anyone { random_traveler(edit rng) } else { traveler() }
  town = random_streets(edit rng)
  (to, room) = (4 + rng.below(place_count - 4), 208 + rng.below(100))

  by_route = ask(town, access, 0, to, room)
  expected = least_guided_length(town, access, to, room) else {
    expect by_route == "NO-REST\n" or no_route_replies(town, access, 0, to, room).has(by_route)
    expect ask(town, access, 0, to, room, :by_street) == by_route
    return if by_route == "NO-REST\n" { :no_rest } else { :no_route }
  }

  var progress = Progress { place: 0 }, latest: Direction? = none
  while progress.place != to {
    reply = ask(town, access, progress.place, to, room, :by_street)
    lines = reply.lines()
    length_left = expected - progress.length
    expect lines.size > 1 and reply.size - lines[0].size - 1 <= room
    for line in lines[1..] {
      stretch = progress.follow_street(town, access, line)
      if latest is some(way) { expect not goes_on_same_line(town, way, stretch[0]) }
      latest = stretch.last()
    }

    ending = if progress.place == to { "ARRIVE" } else { "REST" }
    expect lines[0] == "{ending} {length_left.units / 100}"
    expect progress.place == to or town.places[progress.place].is_resting_place
  }

  expect progress.length == expected
  routed = length_told(by_route) else return :only_guided
  expect expected.units <= 100 * routed
  if expected.units < 100 * routed { :shorter_than_route } else { :as_route }
}

test "keeping straight on along a guide's lines leads there, by the model's length" (seed: u64) {
  for who in Who.all { _ = guidance_for(who, seed) }
}

test "the random streets give every kind of guidance" {
  who = each(Who.all)
  outcomes = List.filled_by(1200, seed => guidance_for(who, u64(seed)))
  for kind in Guidance.all { expect outcomes.count(outcome => outcome == kind) >= 10 }
}

test "a budget that's too small gives no reply, and never a different one" {
  var segments = samples.blocks(12)
  segments[0] = samples.as_elevator(segments[0], "lift", "")
  town = samples.street_of(segments, each([4, 8], []))
  request = RouteRequest {
    style: each(Style.all),
    from: "p0",
    to: "p12",
    limits: traveler().limits,
  }

  closed = Set<Text>.of(each(["lift"], []))
  whole = answer(town, request, closed, min_packet_size, 1, budgets.unlimited)
  replies = List.filled_by(100, steps => {
    some(answer(town, request, closed, min_packet_size, 1, Budget { steps })) catch _ { none }
  })

  expect replies[..23].all(reply => reply is none) and replies[99] == whole
  expect replies.all(reply => reply is none or reply == whole)
}
