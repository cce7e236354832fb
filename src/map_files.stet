// Reads a Town from places.csv and segments.csv. One bad row or a wrong sum rejects the whole map,
// since a figure that we guessed, or that was cut short, could send someone where they can't go.
import codec
import csv
import io
import sha256
import ./ids { Id, is_lowercase_hex }
import ./town { Cobbles, Incline, Kind, Length, Millimeters, Name, Place, Segment, Slope, Town }

type Latitude = F64 where -90.0 <= it <= 90.0
type Longitude = F64 where -180.0 <= it <= 180.0
type MapSlope = Slope where it <= 1000

data PlaceRow is csv.Csv { id: Id, latitude: Latitude, longitude: Longitude, rest: Bool }

data SegmentRow is csv.Csv {
  id: Id,
  from: Id,
  to: Id,
  kind: Kind,
  elevator: Id?,
  length: Length,
  slope_up: MapSlope,
  slope_down: MapSlope,
  curb_up: Millimeters,
  curb_down: Millimeters,
  width: Millimeters,
  cobbles: Text,
  name: Name,
}

pub data BadMap { file: Text, problem: LogLine }

pub BadMap is Shown {
  fn text(self) -> LogLine { "bad map: {@file}: {@problem}" }
}

// `sums` is what sha256sum prints for files with these contents.
spec fn are_sums_of(sums: [u8], places: [u8], segments: [u8]) -> Bool {
  of_places = "{codec.hex(sha256.sha256(places))}  places.csv\n"
  of_segments = "{codec.hex(sha256.sha256(segments))}  segments.csv\n"
  sums == of_places + of_segments or sums == of_segments + of_places
}

pub fn load(folder: Path) -> Town {
  // The town is made from the very bytes that match the sums.
  claim if succeeds {
    any parse(places, segments) returned town {
      identical(town, result)
        and any io.read(_, _) returned sums { are_sums_of(sums, places, segments) }
    }
  }

  sums = read_sums(folder)
  parse(
    read_whole(folder, "places.csv", sums.places),
    read_whole(folder, "segments.csv", sums.segments),
  )
}

type Sum = Text where it.size == 64 and is_lowercase_hex(it)

data Sums { places: Sum, segments: Sum }

fn read_sums(folder: Path) -> Sums {
  file = "SHA256SUMS"
  advice: LogLine = "Make it from the whole files, with `sha256sum places.csv segments.csv`"
  bytes = io.read("{folder}/{file}") catch e { fail BadMap { file, problem: "{e}. {advice}" } }
  parse_sums(bytes) else fail BadMap { file, problem: "is malformed. {advice}" }
}

fn parse_sums(bytes: [u8]) -> Sums? {
  text = try bytes.utf8()
  first = try Sum.of(try text.words().get(0))
  second = try Sum.of(try text.words().get(2))
  if text == "{first}  places.csv\n{second}  segments.csv\n" {
    Sums { places: first, segments: second }
  } else if text == "{first}  segments.csv\n{second}  places.csv\n" {
    Sums { places: second, segments: first }
  } else {
    none
  }
}

fn read_whole(folder: Path, file: Str, sum: Sum) -> Text {
  bytes = io.read("{folder}/{file}") catch e { fail BadMap { file, problem: "{e}. Copy it again" } }
  if codec.hex(sha256.sha256(bytes)) != sum {
    fail BadMap { file, problem: "doesn't match SHA256SUMS, and may be cut short. Copy both again" }
  }

  bytes.into_text() else fail BadMap { file, problem: "must be saved as UTF-8" }
}

pub fn parse(places_csv: Str, segments_csv: Str) -> Town {
  var town = Town.new()
  add_places(edit town, places_csv) catch e { fail BadMap { file: "places.csv", problem: "{e}" } }
  add_segments(edit town, segments_csv) catch e {
    fail BadMap { file: "segments.csv", problem: "{e}" }
  }

  town
}

data BadRow { id: Id, problem: LogLine }

BadRow is Shown {
  fn text(self) -> LogLine { "{@id} {@problem}" }
}

data OpenQuote { line: Size }

OpenQuote is Shown {
  fn text(self) -> LogLine {
    "line {@line} has an unpaired quote, and a cell can't span lines"
  }
}

// CSV lets a quoted cell span lines, so two stray quotes would hide the rows between them. A cell
// that ends on its own line has its quotes in pairs.
fn check_one_row_per_line(text: Str) {
  for index, line in text.lines() {
    if line.split('\r').any(part => part.count(`"`) % 2 == 1) { fail OpenQuote { line: index + 1 } }
  }
}

fn add_places(edit town: Town, text: Str) {
  check_one_row_per_line(text)
  for row in csv.decode<PlaceRow>(text, ',') {
    PlaceRow { id, latitude, longitude, rest } = row
    if town.find_place(id) is not none { fail BadRow { id, problem: "is listed twice" } }
    town.add_place(Place { id, latitude, longitude, is_resting_place: rest })
  }
}

fn add_segments(edit town: Town, text: Str) {
  check_one_row_per_line(text)
  var seen = Set<Text>()
  for row in csv.decode<SegmentRow>(text, ',') {
    if not seen.add(row.id) { fail BadRow { id: row.id, problem: "is listed twice" } }
    town.add_segment(row.to_segment(town))
  }
}

fn SegmentRow.to_segment(self, town: Town) -> Segment {
  id = @id
  from = town.find_place(@from) else fail BadRow { id, problem: "starts at an unknown place" }
  to = town.find_place(@to) else fail BadRow { id, problem: "ends at an unknown place" }
  if from == to { fail BadRow { id, problem: "ends where it starts" } }
  if (@kind is :elevator) != (@elevator is not none) {
    fail BadRow { id, problem: "must name an elevator if, and only if, that's its kind" }
  }

  cobbles = Cobbles.from_word(@cobbles)
    else fail BadRow { id, problem: "must have none, flat or rough as its cobbles" }
  Segment {
    id,
    from,
    to,
    kind: @kind,
    elevator: @elevator,
    length: @length,
    up: Incline { slope: @slope_up, curb: @curb_up },
    down: Incline { slope: @slope_down, curb: @curb_down },
    width: @width,
    cobbles,
    name: @name,
  }
}
