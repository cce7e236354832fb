import system { FakeDisk }
import ./town { Direction }

with Fs, Disk, FileInfo, FileControl = FakeDisk.new()

const two_places = "id,latitude,longitude,rest\na,38.7,-9.1,yes\nb,38.8,-9.1,no\n"

const header =
  "id,from,to,kind,elevator,length,slope_up,slope_down,curb_up,curb_down,width,cobbles,name\n"

fn problem_with(places: Str, segment_rows: Str) -> Text {
  _ = parse(places, header + segment_rows) catch e { return "{e.file}: {e.problem}" }
  "none"
}

test "each column reaches its own field" {
  town = parse(two_places, header + "s,a,b,elevator,lift,12.5,8.33,2,30,40,900,flat,\"Sé, east\"")
  expect town.places.map(place => place.is_resting_place) == [true, false]
  expect town.find_place("b") == 1 and town.find_place("c") is none
  expect town.has_elevator("lift") and not town.has_elevator("s")
  expect town.ways_into[0] == [Direction { segment: 0, from: 1, to: 0 }]
  expect town.ways_into[1] == [Direction { segment: 0, from: 0, to: 1 }]
  expect town.segments[0] == Segment {
    id: "s",
    from: 0,
    to: 1,
    kind: :elevator,
    elevator: "lift",
    length: 12.5,
    up: Incline { slope: 8.33, curb: 30 },
    down: Incline { slope: 2, curb: 40 },
    width: 900,
    cobbles: :flat,
    name: "Sé, east",
  }
}

test "a bad segment rejects the map" {
  for (rows, expected) in [
    ("s,c,b,ramp,,1,0,0,0,0,900,none,", "starts at an unknown place"),
    ("s,a,c,ramp,,1,0,0,0,0,900,none,", "ends at an unknown place"),
    ("s,a,a,ramp,,1,0,0,0,0,900,none,", "ends where it starts"),
    ("s,a,b,escalator,,1,0,0,0,0,900,none,", "kind"),
    ("s,a,b,elevator,,1,0,0,0,0,900,none,", "must name an elevator"),
    ("s,a,b,ramp,lift,1,0,0,0,0,900,none,", "must name an elevator"),
    ("s,a,b,ramp,,0,0,0,0,0,900,none,", "length"),
    ("s,a,b,ramp,,1,,0,0,0,900,none,", "slope_up"),
    ("s,a,b,ramp,,1,8.004,0,0,0,900,none,", "slope_up"),
    ("s,a,b,ramp,,1,0,-9,0,0,900,none,", "slope_down"),
    ("s,a,b,ramp,,1,0,0,0,-90,900,none,", "curb_down"),
    ("s,a,b,ramp,,1,0,0,0,0,,none,", "width"),
    ("s,a,b,ramp,,1,0,0,0,0,900,,", "cobbles"),
    ("s,a,b,ramp,,1,0,0,0,0,900,none,\"two\nlines\"", "line 2"),
    ("s,a,b,ramp,,1,0,0,0,0,900,none,two\tcolumns", "name"),
    ("s,a,b,ramp,,1,0,0,0,0,900,none,\ns,b,a,ramp,,1,0,0,0,0,900,none,", "is listed twice"),
  ] {
    problem = problem_with(two_places, rows)
    expect problem.starts_with("segments.csv") and problem.contains(expected)
  }
}

test "a bad place rejects the map" {
  for (row, expected) in [
    ("a,0,0,no", "is listed twice"),
    ("c d,0,0,no", "no spaces"),
    ("c,91,0,no", "latitude"),
    ("c,0,NaN,no", "longitude"),
    ("c,0,0,", "rest"),
  ] {
    problem = problem_with(two_places + row, "")
    expect problem.starts_with("places.csv") and problem.contains(expected)
  }
}

// What might be typed in a column that the server ignores.
const odd_notes: List<Text> = ["", "wet", `"`, `""`, `"wet`, `wet"`, `"a,b"`, `"a""b"`, `"a""`, "#"]

test "whatever the ignored cells hold, a map is refused or has every one of its rows" {
  is_segments = each(false, true)
  (is_first_column, line_end) = (each(false, true), each("\n", "\r\n", "\r"))
  rows: List<Text> = if is_segments {
    [header.trim(), "s,a,b,ramp,,1,0,0,0,0,900,none,", "t,b,a,ramp,,1,0,0,0,0,900,none,"]
  } else {
    two_places.lines().map(row => "{row}")
  }

  for choice in 0..odd_notes.size.pow(rows.size) {
    var file = ""
    for at, row in rows {
      note = odd_notes[choice / odd_notes.size.pow(at) % odd_notes.size]
      file.add(if is_first_column { "{note},{row}" } else { "{row},{note}" })
      file.add(if at == 1 { line_end } else { "\n" })
    }

    town = (if is_segments { parse(two_places, file) } else { parse(file, header) }) catch _ {
      continue
    }

    expect town.places.size == 2 and town.segments.size == if is_segments { 2 } else { 0 }
  }
}

test "a row that has only a note isn't skipped as blank" {
  places = "id,latitude,longitude,rest,note\na,38.7,-9.1,yes,\n,,,,wet\n"
  expect problem_with(places, "").starts_with("places.csv")
}

const demo = embed "../demo/lisbon/"

// Loads the demo map with one file changed, and returns the file that's blamed.
fn blamed_after(changed: Str, change: fn([u8]) -> List<u8>) -> Text {
  for (file, bytes) in demo {
    Fs.files["map/{file}"] = if file == changed { change(bytes) } else { copy bytes }
  }

  _ = load("map") catch e { return e.file }
  "none"
}

test "a file that's cut short anywhere is blamed" (at: Size) {
  file = each("places.csv", "segments.csv", "SHA256SUMS")
  expect blamed_after(file, bytes => copy bytes[..at % bytes.size]) == file
}

test "the sums are taken only as sha256sum writes them, in either order" {
  (_, sums) = demo.first_where(((file, _)) => file == "SHA256SUMS") else panic("it has sums")
  [first, second] = sums.utf8_lossy().lines().map(line => "{line}\n") else panic("there are two")
  for (text, blamed) in [
    (first + second, "none"),
    (second + first, "none"),
    (first + first, "SHA256SUMS"),
    (first + second + second, "SHA256SUMS"),
    (first[1..] + second, "SHA256SUMS"),
    ("x" + first[1..] + second, "SHA256SUMS"),
    (first + second.replace("segments", "streets"), "SHA256SUMS"),
    (second[..64] + first[64..] + first[..64] + second[64..], "places.csv"),
  ] {
    expect blamed_after("SHA256SUMS", _ => copy text.bytes) == blamed
  }
}
