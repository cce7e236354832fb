// What a town's `exits` say about its segments.
part of town

spec fn leaves(places: [Place], segment: Segment, place: Int, heading: Heading) -> Bool {
  from = places.get(segment.from) else return false
  to = places.get(segment.to) else return false
  (place == segment.from and heading == (wording.heading_if_finite(from, to) else :vertical))
    or (place == segment.to and heading == (wording.heading_if_finite(to, from) else :vertical))
}

spec fn is_count(
  places: [Place],
  segments: [Segment],
  place: Int,
  heading: Heading,
  exits: Exits,
) -> Bool {
  is_any = any segment in segments { leaves(places, segment, place, heading) }
  are_several = any i, first in segments {
    any j, second in segments {
      i != j and leaves(places, first, place, heading) and leaves(places, second, place, heading)
    }
  }

  (exits is not :zero) == is_any and (exits is :several) == are_several
}

proof fn counts_another(
  places: [Place],
  segments: [Segment],
  added: Segment,
  place: Int,
  heading: Heading,
  exits: Exits,
) {
  require is_count(places, segments, place, heading, exits)
  claim is_count(
    places,
    segments + [added],
    place,
    heading,
    if leaves(places, added, place, heading) { exits.and_another() } else { exits },
  )
}

proof fn counts_forks(places: [Place], segments: [Segment], way: Direction, exits: Exits) {
  require promises.is_on_map(segments, way)
  require every segment in segments { segment.from < places.size and segment.to < places.size }
  require is_count(places, segments, way.from, promises.heading_of(places, way), exits)
  claim (exits is :one) == promises.is_only_way(places, segments, way)

  spec heading = promises.heading_of(places, way)
  prove leaves(places, segments[way.segment], way.from, heading)
  prove every index, segment in segments {
    if leaves(places, segment, way.from, heading) and promises.is_only_way(places, segments, way) {
      index == way.segment
    }
  } by {
    other = Direction {
      segment: index,
      from: way.from,
      to: if segment.from == way.from { segment.to } else { segment.from },
    }

    prove promises.is_on_map(segments, other) and promises.heading_of(places, other) == heading
  }

  prove every other: Direction {
    if promises.is_on_map(segments, other)
        and other.from == way.from
        and promises.heading_of(places, other) == heading {
      leaves(places, segments[other.segment], way.from, heading)
    }
  }
}
