// How the sizes of a route's parts add up, and why a guide is never the larger.
part of styles

pub proof fn sizes_add_up(town: Town, style: Style, route: [Direction], count: Int) {
  require 0 < count <= route.size
  decreases count
  claim size_of(town, style, route)
    == size_of(town, style, route[..count])
      + size_of(town, style, route[count..])
      - saving(town, style, route[count - 1], route[count..])

  if count > 1 { sizes_add_up(town, style, route[1..], count - 1) }
}

// The bytes to the next rest that are left once `least_size` has been counted for the way so far.
pub spec fn bytes_ahead(town: Town, style: Style, start: Int, route: [Direction]) -> Int {
  first = route.first() else return 0
  to_size = if style is :by_street { street_lines.id_size(town, first.to) } else { 0 }
  least_size(town, style, start, first)
    + to_size
    + bytes_to_rest(town, style, route)
    - line_size(town, style, first)
}

pub proof fn bounds_bytes_ahead(town: Town, style: Style, start: Int, route: [Direction]) {
  spec ahead = bytes_ahead(town, style, start, route)
  spec bytes = bytes_to_rest(town, style, route)
  claim ahead >= 0
  claim if route.first() is some(first) {
    ahead >= bytes - if style is :by_street { street_lines.most_saving(town, first) } else { 0 }
  }

  claim if route.first() is some(first) and (first.from == start or is_rest(town, first.from)) {
    ahead <= bytes
  }
}

pub proof fn spends_least_size(town: Town, style: Style, start: Int, route: [Direction]) {
  require route.size > 0, is_on_map(town.segments, route[0])
  require if route.size > 1 { route[1].from == route[0].to }
  claim bytes_ahead(town, style, start, route)
    >= least_size(town, style, start, route[0])
      + if is_rest(town, route[0].to) { 0 } else { bytes_ahead(town, style, start, route[1..]) }
}

pub proof fn guide_fits_too(town: Town, route: [Direction], bytes: Size) {
  require are_on_map(town, route)
  decreases route.size
  claim bytes_to_rest(town, :by_street, route) <= bytes_to_rest(town, :by_segment, route)
  claim if promises.fits_after_rests(town, route, Room { style: :by_segment, bytes }) {
    promises.fits_after_rests(town, route, Room { style: :by_street, bytes })
  }

  if route.size > 0 { guide_fits_too(town, route[1..], bytes) }
}
