// These tests run the real main on a simulated network, disk and clock.
import io
import tasks
import server/scenarios { power_loss, remove_file, write_file }
import ./scenes/clients {
  ask, ask_both, castelo_line, Elevator, first_line, manual_chair, mark, opening, power_chair,
  santa_justa_line, signed, status, trip_to_chiado,
}
import ./scenes/machine {
  expect_refusal, expect_start, places, restart, segments, sum_line, with_machine, with_server,
  write_map, write_older_store, write_segments, write_street,
}

with scenarios

test "a start is refused just if its map lacks a closed elevator, or has one that's called gone" {
  with_server(() => {
    (marked, renamed) = (each(Elevator.all).id(), each(Elevator.all).id())
    is_reopened = each(false, true)
    gone = each("santa-justa", "castelo", "glória")
    _ = mark("{marked} closed 1")
    if is_reopened { _ = ask(opening(marked, 2)) }
    write_segments(segments.replace(",elevator,{renamed},", ",elevator,new,"))

    since = restart("--gone {gone}")
    if gone != renamed and gone != "glória" {
      expect_refusal(since, 2, "the map has elevator {gone}")
    } else if marked == renamed and not is_reopened and gone != marked {
      expect_refusal(since, 2, "elevator {marked} is closed, but isn't on the map")
    } else {
      expect status("new") == "open 0"
    }
  })
}

test "each missing elevator needs its own --gone at each start, and is still closed if it returns" {
  with_server(() => {
    for elevator in Elevator.all { _ = mark("{elevator.id()} closed 1") }
    write_segments(
      segments.utf8_lossy().lines().filter(row => not row.contains("Elevador")).join("\n")
    )
    both = restart()
    for named in ["santa-justa", "castelo", "--gone"] { expect_refusal(both, 2, named) }
    one = restart("--gone castelo")
    expect_refusal(one, 2, "santa-justa")
    expect not one.was_logged("castelo")
    expect_start(restart("--gone castelo --gone santa-justa"))
    expect_refusal(restart(), 2, "castelo")

    write_segments(segments)
    expect_refusal(restart("--gone castelo"), 2, "castelo")
    expect_start(restart())
    expect status("santa-justa") == "closed 1"
    expect trip_to_chiado() == "NO-ROUTE"
  })
}

test "a map that respells a closed elevator is refused" {
  with_server(() => {
    _ = mark("santa-justa closed 1")
    write_segments(segments.replace("santa-justa", "sta-justa"))
    since = restart()
    expect trip_to_chiado() == ""
    expect_refusal(since, 2, "santa-justa")
  })
}

fn with_closed_lift(scenario: fn()) {
  with_machine(() => {
    write_street("lift", "lift")
    expect_start(restart("--first-start"))
    expect mark("lift closed 1") == "m MARKED lift closed 1\n"
    scenario()
  })
}

test "a map that takes one segment from a closed elevator is refused" {
  with_closed_lift(() => {
    for respelled in ["Lift", "sidewalk"] {
      write_street("lift", respelled)
      since = restart()
      expect first_line("p1 p2") == ""
      expect_refusal(since, 2, "elevator lift is closed, but its segment s2 ")
      expect not since.was_logged("s1")
    }

    write_street("lift", "lift")
    expect_start(restart())
    expect first_line("p1 p2") == "NO-ROUTE"
    write_street("lift", "absent")
    expect_start(restart())
  })
}

test "--gone excuses a reassigned segment for one start, and a new mark does for good" {
  with_closed_lift(() => {
    write_street("lift", "Lift")
    expect_start(restart("--gone lift"))
    expect first_line("p1 p2") == "ARRIVE 50" and first_line("p0 p1") == "NO-ROUTE"
    expect mark("lift closed 1") == "m MARKED lift closed 1\n"  // A repeat isn't a new mark.
    expect_refusal(restart(), 2, "s2")

    expect_start(restart("--gone lift"))
    expect ask(each(signed("lift closed 2"), opening("lift", 2))).starts_with("m MARKED")
    expect_refusal(restart("--gone lift"), 2, "Leave out its --gone")
    expect_start(restart())
  })
}

const swapped = segments
  .replace(",elevator,castelo,", ",elevator,?,")
  .replace(",elevator,santa-justa,", ",elevator,castelo,")
  .replace(",elevator,?,", ",elevator,santa-justa,")

test "a map that swaps two elevators' ids is refused if one of them is closed" {
  with_server(() => {
    write_segments(swapped)
    expect_start(restart())
    write_segments(segments)
    expect_start(restart())
    _ = mark("santa-justa closed 1")
    expect_refusal(restart("--gone santa-justa"), 2, "Leave out its --gone")

    write_segments(swapped)
    expect_refusal(restart(), 2, "elevator santa-justa is closed, but its segment 8 ")
  })
}

test "an older closure takes its segments from the next map that's served with its elevator" {
  with_machine(() => {
    write_older_store(has_stamps: each(false, true))
    write_street("lift", "lift")
    expect_start(restart("--gone santa-justa"))
    write_segments(swapped)
    expect_refusal(restart("--gone castelo"), 2, "castelo")

    write_segments(segments)
    expect_start(restart())
    power_loss()
    write_segments(swapped)
    expect_refusal(restart(), 2, "elevator santa-justa is closed, but its segment 8 ")
  })
}

type Lift = east | west
type Owner = east | west | sidewalk | absent
type Revision = marked(Lift, elevators.Condition) | remapped(s1: Owner, s2: Owner, gone: Lift?)
type Revisions = List<Revision> where it.size <= 10

test "however the maps change, only --gone lets anyone ride a segment that was closed" (
  revisions: Revisions,
) {
  with_machine(() => {
    var owners = [Owner.east, Owner.east], numbers = [0, 0], is_serving = true
    var closures = Map<Text, List<Int>>()  // the positions of each closed elevator's segments
    write_street("east", "east")
    expect_start(restart("--first-start"))
    for revision in [Revision.marked(:east, :closed)] + revisions {
      match revision {
        :marked(lift, condition) => {
          own = [0, 1].filter(at => owners[at].name == lift.name)
          if not is_serving or own.is_empty() { continue }
          numbers[Int(lift)] += 1
          if condition is :closed {
            expect mark("{lift.name} closed {numbers[Int(lift)]}").starts_with("m MARKED")
            closures[lift.name] = own
          } else {
            expect ask(opening(lift.name, numbers[Int(lift)])).starts_with("m MARKED")
            _ = closures.swap_remove(lift.name)
          }
        }
        :remapped(s1, s2, gone) => {
          owners = [s1, s2]
          write_street(s1.name, s2.name)
          since = restart(if gone is some(lift) { "--gone {lift.name}" } else { "" })

          // An elevator needs --gone if the map has lost it, or given away a segment of its own.
          is_serving = Lift.all.all(lift => {
            is_on_map = owners.any(owner => owner.name == lift.name)
            needs_gone = closures.get(lift.name) is some(own)
              and (not is_on_map or own.any(at => not ["absent", lift.name].has(owners[at].name)))
            if gone == lift { needs_gone or not is_on_map } else { not needs_gone }
          })

          for id, own in closures {
            if gone?.name == id { continue }
            for at in own {
              expect not first_line("p{at} p{at + 1}").starts_with("ARRIVE")
            }
          }

          expect since.exit_codes() == if is_serving { [] } else { [2] }
        }
      }
    }
  })
}

test "a cut that turns a slope of 17.7 into 1 is refused" {
  with_server(() => {
    whole = """
      id,from,to,kind,elevator,length,slope_down,curb_up,curb_down,width,cobbles,name,slope_up
      1,rossio,chiado,sidewalk,,265,0,0,0,900,flat,,17.7

      """
    write_segments(whole)
    expect_start(restart())
    expect trip_to_chiado() == "NO-ROUTE"

    write_file("map/segments.csv", whole.trim_suffix("7.7\n"))
    since = restart()
    expect trip_to_chiado() == ""
    expect_refusal(since, 1, "segments.csv")
  })
}

test "a map that's cut short, or has no sum, is refused before a store is made" {
  with_machine(() => {
    after_ninth = (segments.find_bytes("\n10,") else panic("there's a segment 10")) + 1
    for size in [after_ninth, segments.size - 5, segments.size - 1] {
      write_file("map/segments.csv", segments[..size])
      expect_refusal(restart("--first-start"), 1, "bad map: segments.csv")
    }

    write_file("map/segments.csv", segments)
    remove_file("map/SHA256SUMS")
    expect_refusal(restart("--first-start"), 1, "bad map: SHA256SUMS")
    write_file("map/SHA256SUMS", sum_line("places.csv", places))
    expect_refusal(restart("--first-start"), 1, "bad map: SHA256SUMS")
    expect io.list_names("data") == []
  })
}

// Adds a last column, which is empty but for these rows' notes.
fn with_notes(file: [u8], notes: [(Str, Str)], line_end: Str = "\n") -> Text {
  rows = file.utf8_lossy().lines().map(row => {
    note = notes.first_where(((id, _)) => row.starts_with("{id},"))?.1 else ""
    "{row},{if row.starts_with("id,") { "note" } else { note }}{line_end}"
  })

  rows.join("")
}

test "two ditto marks don't hide the row between them" {
  with_machine(() => {
    write_segments(with_notes(segments, [("7", `"`), ("8", `"`)]))
    expect_refusal(restart("--first-start"), 1, "segments.csv: line 8")
  })
}

test "a quoted note of two lines is refused in either file" {
  with_machine(() => {
    note = "\"wet\nstone\""
    write_segments(with_notes(segments, [("3", note)]))
    expect_refusal(restart("--first-start"), 1, "segments.csv: line 4")

    write_map(with_notes(places, [("comercio", note)]), segments)
    expect_refusal(restart("--first-start"), 1, "places.csv: line 2")
  })
}

test "a quoted note on one line is ignored, whichever way the lines end" {
  with_machine(() => {
    write_segments(with_notes(segments, [("7", `"wet, ""slick"" stone"`)], each("\n", "\r\n")))
    expect_start(restart("--first-start"))
    expect trip_to_chiado() == "ARRIVE 594"
  })
}

test "a closed elevator is avoided until it's opened again" {
  with_server(() => {
    by_elevator = """
      a ARRIVE 384
      5 justa sidewalk SE 160 -1 Rua Augusta
      7 justa-foot sidewalk SW 80 0 Rua de Santa Justa
      8 justa-top elevator - 30 0 Elevador de Santa Justa
      9 carmo ramp W 114 -3 Passadiço do Carmo

      """
    expect ask("a ROUTE rossio carmo {manual_chair}") == by_elevator

    // This chair can come down the hill, but can't climb it.
    _ = mark("santa-justa closed 1")
    expect ask("a ROUTE rossio carmo {manual_chair}") == "a NO-ROUTE\n{santa_justa_line}"
    expect ask("a ROUTE carmo rossio {manual_chair}").starts_with("a ARRIVE 1241\n10 chiado ")

    _ = ask(opening("santa-justa", 2))
    expect ask("a ROUTE rossio carmo {manual_chair}") == by_elevator
  })
}

test "travelers who ask at the same time each get a route for their own limits" {
  with_server(() => {
    replies = simulate(only: [], () => {
      tasks.map(
        [manual_chair, power_chair],
        chair => ask("a ROUTE rossio carmo {chair}", client: chair),
      )
    })

    // The power chair is too wide for the elevator, but can climb the hill.
    expect replies[0].starts_with("a ARRIVE 384\n") and replies[1].starts_with("a ARRIVE 1241\n")
  })
}

test "a small packet ends at a resting place, and the next one goes on from there" {
  with_server(() => {
    expect ask("a ROUTE rossio chiado {manual_chair}", size: 256) == """
      a REST 594
      5 justa sidewalk SE 160 -1 Rua Augusta
      7 justa-foot sidewalk SW 80 0 Rua de Santa Justa
      8 justa-top elevator - 30 0 Elevador de Santa Justa
      9 carmo ramp W 114 -3 Passadiço do Carmo

      """
    expect ask("b ROUTE carmo chiado {manual_chair}", size: 256)
      == "b ARRIVE 210\n10 chiado sidewalk SW 210 +2/-4 Rua Serpa Pinto\n"
  })
}

test "a place that isn't on the map is named, and isn't taken for a lack of routes" {
  with_server(() => {
    expect ask("a ROUTE porto carmo {manual_chair}") == "a UNKNOWN porto\n"
    expect ask("a ROUTE carmo faro {manual_chair}") == "a UNKNOWN faro\n"
    expect ask("a ROUTE carmo carmo {manual_chair}") == "a ARRIVE 0\n"
  })
}

const guide_to_carmo = """
  1 arco N c77 Praça do Comércio
  2 justa N s142+1,s158+1,s171+1 Rua Augusta
  7 justa-foot SW s80 Rua de Santa Justa
  8 justa-top - e30 Elevador de Santa Justa
  9 carmo W r114-3 Passadiço do Carmo

  """
const guide_from_carmo = "10 chiado SW s210+2/-4 Rua Serpa Pinto\n"

test "a guide gives a street in one line, until it bends" {
  with_server(() => {
    expect ask("a GUIDE comercio chiado {manual_chair}")
      == "a ARRIVE 982\n{guide_to_carmo}{guide_from_carmo}"
    expect ask("a GUIDE rossio comercio {manual_chair}") == """
      a ARRIVE 708
      5 justa SE s160-1 Rua Augusta
      4 arco S s171-1,s158-1,s142-1 Rua Augusta
      1 comercio S c77 Praça do Comércio

      """
  })
}

test "in a small packet, a guide needs no detour where a route does" {
  with_server(() => {
    replies = simulate(only: [], () => {
      tasks.map(
        ["GUIDE", "ROUTE"],
        verb => ask("a {verb} comercio chiado {manual_chair}", size: 256, client: verb),
      )
    })

    expect replies[0] == "a REST 982\n{guide_to_carmo}"
    expect replies[1].starts_with("a REST 1302\n") and replies[1].contains("\n5 rossio ")
    expect ask("a GUIDE carmo chiado {manual_chair}", size: 256)
      == "a ARRIVE 210\n{guide_from_carmo}"

    _ = mark("santa-justa closed 1")
    expect ask("a GUIDE comercio chiado {manual_chair}", size: 256)
      == "a NO-ROUTE\n{santa_justa_line}"
  })
}

test "a guide is refused as a route is" {
  with_server(() => {
    expect ask("a GUIDE rossio rossio {manual_chair}") == "a ARRIVE 0\n"
    expect ask("a GUIDE rossio nowhere {manual_chair}") == "a UNKNOWN nowhere\n"
    expect ask("a GUIDE rossio rossio {manual_chair.replace("width=800", "")}") == "a BAD width\n"
    expect ask("a GUIDE rossio rossio {manual_chair}", size: 255) == "a PAD 256\n"
    expect ask("a GUIDE rossio") == "a BAD arguments\n"
  })
}

test "a closed elevator is named while it's why there's no route, and others aren't" {
  with_server(() => {
    for elevator in Elevator.all {
      _ = mark("{elevator.id()} closed 1")
      expect ask_both("rossio chiado") == "NO-ROUTE\n{santa_justa_line}"
    }

    verb = each("ROUTE", "GUIDE")
    downhill = ask("a {verb} chiado rossio {manual_chair}")
    expect downhill.starts_with("a ARRIVE 1031\n13 ") and not downhill.contains("CLOSED")

    _ = ask(opening("santa-justa", 2))
    expect ask("a {verb} rossio chiado {manual_chair}").starts_with("a ARRIVE 594\n5 justa ")
  })
}

test "NO-ROUTE comes alone if no elevator would help" {
  with_server(() => {
    for elevator in Elevator.all { _ = mark("{elevator.id()} closed 1") }
    expect ask_both("rossio chiado", manual_chair.replace("width=800", "width=851")) == "NO-ROUTE\n"
    expect ask_both("rossio castelo") == "NO-ROUTE\n"
  })
}

test "closed elevators are named in the order that the shortest way meets them" {
  with_server(() => {
    for elevator in Elevator.all { _ = mark("{elevator.id()} closed 1") }
    expect ask_both("madalena chiado") == "NO-ROUTE\n{castelo_line}{santa_justa_line}"
    expect ask_both("carmo madalena") == "NO-ROUTE\n{santa_justa_line}{castelo_line}"

    _ = ask(opening("castelo", 2))
    expect ask_both("madalena chiado") == "NO-ROUTE\n{santa_justa_line}"
    expect ask("a ROUTE carmo madalena {manual_chair}").starts_with("a ARRIVE 1103\n10 chiado ")
  })
}

test "CLOSED lines fill the packet to the byte, and the longest fits in the smallest" {
  with_server(() => {
    (first, second, name) = ("a".repeat(32), "b".repeat(32), "n".repeat(100))
    write_segments("""
      id,from,to,kind,elevator,length,slope_up,slope_down,curb_up,curb_down,width,cobbles,name
      1,rossio,carmo,elevator,{first},9,0,0,0,0,900,none,{name}
      2,carmo,chiado,elevator,{second},9,0,0,0,0,900,none,{name}

      """)
    expect_start(restart())
    for id in [first, second] { _ = mark("{id} closed 1") }

    tag = each("a", "the-longest-tags")
    request = "{tag} {each("ROUTE", "GUIDE")} rossio chiado {manual_chair}"
    one = "{tag} NO-ROUTE\nCLOSED {first} {name}\n"
    both = "{one}CLOSED {second} {name}\n"
    expect ask(request, size: both.size) == both
    for size in [256, both.size - 1] { expect ask(request, size) == one }
  })
}
