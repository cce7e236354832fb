// The figures and headings that the replies of both ROUTE and GUIDE use.
import ./town { Heading, Meters, Place, Slope }

pub fn meters(length: Meters) -> Text {
  claim result.size <= 23

  text = length.text()
  prove text.size <= 23
  text.without_trailing_zeros()
}

fn percent(slope: Slope) -> Text { slope.text().without_trailing_zeros() }

pub fn slopes(up: Slope, down: Slope) -> Text {
  match (up > 0, down > 0) {
    (false, false) => "0"
    (true, false) => "+{percent(up)}"
    (false, true) => "-{percent(down)}"
    (true, true) => "+{percent(up)}/-{percent(down)}"
  }
}

pub fn heading(from: Place, to: Place) -> Heading {
  heading_if_finite(from, to) else panic("coordinates are finite")
}

// Over the length of a segment, the ground is as good as flat. Claims call this for any two places,
// so it mustn't panic.
pub fn heading_if_finite(from: Place, to: Place) -> Heading? {
  claim never panics

  north = (to.latitude - from.latitude).to_radians()
  east = (to.longitude - from.longitude).to_radians().sin() * from.latitude.to_radians().cos()
  if north == 0.0 and east == 0.0 { return :vertical }
  eighths = try (east.atan2(north).to_degrees() / 45.0).round().to_int()
  Heading.all[eighths.floor_mod(8)]
}
