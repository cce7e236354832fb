// Which maps a start accepts. src/map_files.tests covers each kind of bad row.
import io
import server/scenarios { power_loss, remove_file, write_file }
import ../elevators
import ./clients {
  ask, ask_both, Elevator, first_line, manual_chair, mark, opening, signed, status, trip_to_chiado,
}
import ./machine {
  expect_refusal, expect_start, places, restart, segments, sum_line, with_machine, with_server,
  write_map, write_older_store, write_segments, write_street,
}

with scenarios

// A map has to be whole.

test "a cut that turns a slope of 17.7 into 1 is refused" {
  with_server(() => {
    whole = """
      id,from,to,kind,elevator,length,slope_down,curb_up,curb_down,width,cobbles,name,slope_up
      1,rossio,chiado,sidewalk,,265,0,0,0,900,flat,,17.7

      """
    write_segments(whole)
    expect_start(restart())
    expect trip_to_chiado() == "NO-ROUTE"

    write_file("map/segments.csv", whole.trim_suffix("7.7\n"))
    since = restart()
    expect trip_to_chiado() == ""
    expect_refusal(since, 1, "segments.csv")
  })
}

test "a map that's cut short, or has no sum, is refused before a store is made" {
  with_machine(() => {
    after_ninth = (segments.find_bytes("\n10,") else panic("there's a segment 10")) + 1
    for size in [after_ninth, segments.size - 5, segments.size - 1] {
      write_file("map/segments.csv", segments[..size])
      expect_refusal(restart("--first-start"), 1, "bad map: segments.csv")
    }

    write_file("map/segments.csv", segments)
    remove_file("map/SHA256SUMS")
    expect_refusal(restart("--first-start"), 1, "bad map: SHA256SUMS")
    write_file("map/SHA256SUMS", sum_line("places.csv", places))
    expect_refusal(restart("--first-start"), 1, "bad map: SHA256SUMS")
    expect io.list_names("data") == []
  })
}

// Adds a last column, which is empty but for these rows' notes.
fn with_notes(file: [u8], notes: [(Str, Str)], line_end: Str = "\n") -> Text {
  rows = file.utf8_lossy().lines().map(row => {
    note = notes.first_where(((id, _)) => row.starts_with("{id},"))?.1 else ""
    "{row},{if row.starts_with("id,") { "note" } else { note }}{line_end}"
  })

  rows.join("")
}

test "two ditto marks don't hide the row between them" {
  with_machine(() => {
    write_segments(with_notes(segments, [("7", `"`), ("8", `"`)]))
    expect_refusal(restart("--first-start"), 1, "segments.csv: line 8")
  })
}

test "a quoted note of two lines is refused in either file" {
  with_machine(() => {
    note = "\"wet\nstone\""
    write_segments(with_notes(segments, [("3", note)]))
    expect_refusal(restart("--first-start"), 1, "segments.csv: line 4")

    write_map(with_notes(places, [("comercio", note)]), segments)
    expect_refusal(restart("--first-start"), 1, "places.csv: line 2")
  })
}

test "a quoted note on one line is ignored, whichever way the lines end" {
  with_machine(() => {
    write_segments(with_notes(segments, [("7", `"wet, ""slick"" stone"`)], each("\n", "\r\n")))
    expect_start(restart("--first-start"))
    expect trip_to_chiado() == "ARRIVE 594"
  })
}

test "a rest may be true or false, and a row of empty cells is ignored" {
  with_machine(() => {
    write_map(places.replace(",yes\n", ",true\n").replace(",no\n", ",false\n") + ",,,\n", segments)
    expect_start(restart("--first-start"))
    reply = ask("a ROUTE rossio chiado {manual_chair}", size: 256)
    expect reply.starts_with("a REST 594\n")
    expect reply.ends_with("\n9 carmo ramp W 114 -3 Passadiço do Carmo\n")
  })
}

// A map that lacks a closed elevator needs --gone.

test "a start is refused just if its map lacks a closed elevator, or has one that's called gone" {
  with_server(() => {
    (marked, renamed) = (each(Elevator.all).id(), each(Elevator.all).id())
    is_reopened = each(false, true)
    gone = each("", "santa-justa", "castelo", "glória")
    _ = mark("{marked} closed 1")
    if is_reopened { _ = ask(opening(marked, 2)) }
    write_segments(segments.replace(",elevator,{renamed},", ",elevator,new,"))

    since = restart(if gone == "" { "" } else { "--gone {gone}" })
    if gone is "santa-justa" | "castelo" and gone != renamed {
      expect_refusal(since, 2, "the map has elevator {gone}")
    } else if marked == renamed and not is_reopened and gone != marked {
      expect_refusal(since, 2, "elevator {marked} is closed, but isn't on the map")
      expect trip_to_chiado() == ""
    } else {
      expect status("new") == "open 0"
    }
  })
}

test "each missing elevator needs its own --gone at each start, and is still closed if it returns" {
  with_server(() => {
    for elevator in Elevator.all { _ = mark("{elevator.id()} closed 1") }
    write_segments(
      segments.utf8_lossy().lines().filter(row => not row.contains("Elevador")).join("\n")
    )
    both = restart()
    for named in ["santa-justa", "castelo", "--gone"] { expect_refusal(both, 2, named) }
    one = restart("--gone castelo")
    expect_refusal(one, 2, "santa-justa")
    expect not one.was_logged("castelo")
    expect_start(restart("--gone castelo --gone santa-justa"))
    expect_refusal(restart(), 2, "castelo")

    write_segments(segments)
    expect_refusal(restart("--gone castelo"), 2, "castelo")
    expect_start(restart())
    expect status("santa-justa") == "closed 1"
    expect trip_to_chiado() == "NO-ROUTE"
  })
}

test "an id that begins with a dash is given as --gone=ID" {
  with_machine(() => {
    write_street("-lift", "sidewalk")
    expect_start(restart("--first-start"))
    expect mark("-lift closed 1") == "m MARKED -lift closed 1\n"
    write_street("sidewalk", "sidewalk")
    expect_refusal(restart(), 2, "elevator -lift is closed")
    expect_start(restart("--gone=-lift"))
    expect first_line("p0 p2") == "ARRIVE 100"
  })
}

// So does one that reassigns a closed elevator's segment.

fn with_closed_lift(scenario: fn()) {
  with_machine(() => {
    write_street("lift", "lift")
    expect_start(restart("--first-start"))
    expect mark("lift closed 1") == "m MARKED lift closed 1\n"
    scenario()
  })
}

test "a map that takes one segment from a closed elevator is refused" {
  with_closed_lift(() => {
    for respelled in ["Lift", "sidewalk"] {
      write_street("lift", respelled)
      since = restart()
      expect first_line("p1 p2") == ""
      expect_refusal(since, 2, "elevator lift is closed, but its segment s2 ")
      expect not since.was_logged("s1")
    }

    write_street("lift", "lift")
    expect_start(restart())
    expect first_line("p1 p2") == "NO-ROUTE"
    write_street("lift", "absent")
    expect_start(restart())
  })
}

test "--gone excuses a reassigned segment for one start, and a new mark does for good" {
  with_closed_lift(() => {
    write_street("lift", "Lift")
    expect_start(restart("--gone lift"))
    expect first_line("p1 p2") == "ARRIVE 50" and first_line("p0 p1") == "NO-ROUTE"
    expect mark("lift closed 1") == "m MARKED lift closed 1\n"  // A repeat isn't a new mark.
    expect_refusal(restart(), 2, "s2")

    expect_start(restart("--gone lift"))
    expect ask(each(signed("lift closed 2"), opening("lift", 2))).starts_with("m MARKED")
    expect_refusal(restart("--gone lift"), 2, "Leave out its --gone")
    expect_start(restart())
  })
}

test "a segment that's added to a closed elevator is closed, but only kept so after a new mark" {
  with_machine(() => {
    write_street("lift", "sidewalk")
    expect_start(restart("--first-start"))
    expect mark("lift closed 1") == "m MARKED lift closed 1\n"
    write_street("lift", "lift")
    expect_start(restart())
    expect ask_both("p1 p2") == "NO-ROUTE\nCLOSED lift\n"
    write_street("lift", "sidewalk")
    expect_start(restart())
    expect first_line("p1 p2") == "ARRIVE 50"

    write_street("lift", "lift")
    expect_start(restart())
    expect mark("lift closed 2") == "m MARKED lift closed 2\n"
    write_street("lift", "sidewalk")
    expect_refusal(restart(), 2, "its segment s2 ")
  })
}

const swapped = segments
  .replace(",elevator,castelo,", ",elevator,?,")
  .replace(",elevator,santa-justa,", ",elevator,castelo,")
  .replace(",elevator,?,", ",elevator,santa-justa,")

test "a map that swaps two elevators' ids is refused if one of them is closed" {
  with_server(() => {
    write_segments(swapped)
    expect_start(restart())
    write_segments(segments)
    expect_start(restart())
    _ = mark("santa-justa closed 1")
    expect_refusal(restart("--gone santa-justa"), 2, "Leave out its --gone")

    write_segments(swapped)
    expect_refusal(restart(), 2, "elevator santa-justa is closed, but its segment 8 ")
  })
}

test "an older closure takes its segments from the next map that's served with its elevator" {
  with_machine(() => {
    write_older_store(has_stamps: each(false, true))
    write_street("lift", "lift")
    expect_start(restart("--gone santa-justa"))
    write_segments(swapped)
    expect_refusal(restart("--gone castelo"), 2, "castelo")

    write_segments(segments)
    expect_start(restart())
    power_loss()
    write_segments(swapped)
    expect_refusal(restart(), 2, "elevator santa-justa is closed, but its segment 8 ")
  })
}

// Both of those rules at once, against a model.

type Lift = east | west
type Owner = east | west | sidewalk | absent

// A mark, or a restart on a map that gives the street's two segments to these owners.
type MapStep = marked(Lift, elevators.Condition) | remapped(s1: Owner, s2: Owner, gone: Lift?)
type MapSteps = List<MapStep> where it.size <= 10

test "however the maps change, only --gone lets anyone ride a segment that was closed" (
  steps: MapSteps,
) {
  with_machine(() => {
    var owners = [Owner.east, Owner.east], numbers = [0, 0], is_serving = true
    var closures = Map<Text, List<Int>>()  // the positions of each closed elevator's segments
    write_street("east", "east")
    expect_start(restart("--first-start"))
    for step in [MapStep.marked(:east, :closed)] + steps {
      match step {
        :marked(lift, condition) => {
          own = [0, 1].filter(at => owners[at].name == lift.name)
          if not is_serving or own.is_empty() { continue }
          numbers[Int(lift)] += 1
          if condition is :closed {
            expect mark("{lift.name} closed {numbers[Int(lift)]}").starts_with("m MARKED")
            closures[lift.name] = own
          } else {
            expect ask(opening(lift.name, numbers[Int(lift)])).starts_with("m MARKED")
            _ = closures.swap_remove(lift.name)
          }
        }
        :remapped(s1, s2, gone) => {
          owners = [s1, s2]
          write_street(s1.name, s2.name)
          since = restart(if gone is some(lift) { "--gone {lift.name}" } else { "" })

          // An elevator needs --gone if the map has lost it, or given away a segment of its own.
          is_serving = Lift.all.all(lift => {
            is_on_map = owners.any(owner => owner.name == lift.name)
            needs_gone = closures.get(lift.name) is some(own)
              and (not is_on_map or own.any(at => not ["absent", lift.name].has(owners[at].name)))
            if gone == lift { needs_gone or not is_on_map } else { not needs_gone }
          })

          for id, own in closures {
            if gone?.name == id { continue }
            for at in own {
              expect not first_line("p{at} p{at + 1}").starts_with("ARRIVE")
            }
          }

          expect since.exit_codes() == if is_serving { [] } else { [2] }
        }
      }
    }
  })
}
