fn heading_after(north: F64, east: F64) -> Text {
  from = Place { id: "a", latitude: 60.0, longitude: 179.9995, is_resting_place: false }
  heading(from, Place { ..from, latitude: 60.0 + north, longitude: 179.9995 + east }).word
}

// At this latitude, a degree east is half as far as a degree north.
test heading_after {
  0.001, 0.0     => "N"
  0.001, 0.0005  => "N"
  0.0002, 0.0004 => "NE"
  0.0, -359.999  => "E"
  -0.001, 0.0    => "S"
  -0.001, -0.002 => "SW"
  0.0, -0.001    => "W"
  0.0, 0.0       => "-"
}
