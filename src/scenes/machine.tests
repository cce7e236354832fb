// Helpers for the scenes in this folder, which run the real main on a simulated network, disk and
// clock. These start the server and change its files, and those in clients.tests talk to it.
import codec
import io
import sha256
import server/scenarios { Checkpoint, checkpoint, kill, remove_file, start, write_file }
import ../main

pub const operator_key = "a key that is only for tests"
pub const places: [u8] = embed "../../demo/lisbon/places.csv"
pub const segments: [u8] = embed "../../demo/lisbon/segments.csv"
const sums: [u8] = embed "../../demo/lisbon/SHA256SUMS"

// Starting the server

// A machine with the demo map and an empty data folder, on which the server has never run.
pub fn with_machine(scenario: fn()) {
  scenarios.run(
    main.main,
    autostart: false,
    settings: ["OPERATOR_KEY={operator_key}"],
    files: [("map/places.csv", places), ("map/segments.csv", segments), ("map/SHA256SUMS", sums)],
    scenario,
  )
}

// The same machine, with the server running on a new store.
pub fn with_server(scenario: fn()) {
  with_machine(() => {
    expect_start(restart("--first-start"))
    expect_start(restart())  // After a simulated crash, the latest command is run again.
    scenario()
  })
}

// Kills any server, and starts one with these extra options. Returns the moment in between.
pub fn restart(options: Str = "", folder: Str = "data") -> Checkpoint {
  if scenarios.program_is_running() { kill() }
  since = checkpoint()
  start("--listen 127.0.0.1:8090 --map map --data {folder} {options}".words().map(word => "{word}"))

  // `start` returns as soon as there's a socket, and the server may save something after that.
  _ = scenarios.becomes_true(1s, () => since.output() != "" or not since.exit_codes().is_empty())
  since
}

pub fn expect_start(since: Checkpoint) {
  expect since.exit_codes() == [] and since.output().contains("listening")
}

pub fn expect_refusal(since: Checkpoint, exit_code: Int, named: Str) {
  expect since.exit_codes() == [exit_code]
  expect since.was_logged(named)
  expect not since.output().contains("listening")
}

// The map's folder

pub fn sum_line(file: Str, contents: [u8]) -> Text {
  "{codec.hex(sha256.sha256(contents))}  {file}\n"
}

// Replaces the map's files, and makes new sums.
pub fn write_map(places_csv: [u8], segments_csv: [u8]) {
  write_file("map/places.csv", places_csv)
  write_file("map/segments.csv", segments_csv)
  write_file(
    "map/SHA256SUMS",
    sum_line("places.csv", places_csv) + sum_line("segments.csv", segments_csv),
  )
}

pub fn write_segments(contents: [u8]) { write_map(places, contents) }

// Replaces the map with these rows of segments, between places that run north from p0 to p`last`.
// None of them is a rest.
pub fn write_northward_map(last: Size, segment_rows: Str) {
  place_rows = List.filled_by(last + 1, at => "p{at},38.{7000 + 5 * at},-9.1,no\n")
  write_map(
    "id,latitude,longitude,rest\n{place_rows.join("")}",
    "{segments.cut('\n').0.utf8_lossy()}\n{segment_rows}",
  )
}

// Replaces the map with a straight street from p0 to p2. Each of its segments, s1 and s2, is
// part of an elevator, or else is a "sidewalk" or "absent".
pub fn write_street(s1: Str, s2: Str) {
  var rows = ""
  for at, owner in [s1, s2] {
    kind = if owner == "sidewalk" { "sidewalk," } else { "elevator,{owner}" }
    if owner != "absent" {
      rows.add("s{at + 1},p{at},p{at + 1},{kind},50,0,0,0,0,1500,none,\n")
    }
  }

  write_northward_map(2, rows)
}

// The data folder

// The journals of earlier builds, after santa-justa closed 1 and castelo closed 1, open 2.
const store_before_stamps = embed "../../test/store-before-stamps/"
const store_with_stamps = embed "../../test/store-with-stamps/"
pub const saved_stamp = "b212a4fcc00a7b23"  // santa-justa's, in that store

pub fn write_older_store(has_stamps: Bool, folder: Str = "data") {
  if has_stamps {
    for (name, bytes) in store_with_stamps { write_file("{folder}/{name}", bytes) }
  } else {
    for (name, bytes) in store_before_stamps { write_file("{folder}/{name}", bytes) }
  }
}

// Kills any server, and removes these files from the data folder.
pub fn lose_files(names: [Text]) {
  if scenarios.program_is_running() { kill() }
  for name in names { remove_file("data/{name}") }
}

pub data Backup { files: List<(Text, List<u8>)> }

pub fn back_up() -> Backup {
  Backup { files: io.list_names("data").map(name => (name, io.read("data/{name}"))) }
}

// Kills any server, and leaves just the backup's files in the data folder.
pub fn Backup.restore(self) {
  lose_files(io.list_names("data"))
  for (name, bytes) in @files { write_file("data/{name}", bytes) }
}
