// These tests run the real main on a simulated network, disk and clock.
import io
import tasks
import server/scenarios {
  checkpoint, kill, power_loss, remove_file, set_disk_fault, send_sigterm, udp_connect_to,
  write_bytes, write_file,
}
import ./scenes/clients {
  ask, ask_both, castelo_line, Elevator, first_line, manual_chair, mark, opening, power_chair,
  santa_justa_line, send, signature, signed, stamp_of, status, trip_to_chiado,
}
import ./scenes/machine {
  back_up, Backup, expect_refusal, expect_start, places, restart, saved_stamp, segments, sum_line,
  with_machine, with_server, write_map, write_older_store, write_segments, write_street,
}

with scenarios

test "SIGTERM stops the server at once" {
  with_server(() => {
    since = checkpoint()
    send_sigterm()
    expect since.exit_codes() == [0] and checkpoint().at - since.at < 1000
  })
}

test "an older store keeps its marks, and each copy of it gets stamps of its own" {
  with_machine(() => {
    has_stamps = each(false, true)
    var stamps = Set<Text>.of([saved_stamp])
    for folder in ["data", "copy"] {
      write_older_store(has_stamps, folder)
      expect_start(restart(folder: folder))
      expect status("santa-justa") == "closed 1" and status("castelo") == "open 2"
      expect trip_to_chiado() == "NO-ROUTE"
      expect stamps.add(stamp_of("santa-justa")) and stamps.add(stamp_of("castelo"))

      power_loss()
      expect_start(restart(folder: folder))
      expect stamps.add(stamp_of("santa-justa"))
      expect ask(opening("santa-justa", 2)) == "m MARKED santa-justa open 2\n"
      expect trip_to_chiado() == "ARRIVE 594"
    }
  })
}

test "whatever fails as an older store is first opened, its closure is kept" {
  set_time_limit(120s)
  with_machine(() => {
    write_older_store(has_stamps: each(false, true))
    shown = simulate(() => {
      _ = restart()
      ask("a STATUS santa-justa", client: "early")
    })

    if scenarios.program_is_running() { power_loss() }
    expect_start(restart())
    expect status("santa-justa") == "closed 1"
    expect ask("a STATUS santa-justa") != shown
  })
}

test "a mark that can't be saved isn't confirmed" {
  with_server(() => {
    set_disk_fault(:full)
    expect mark("castelo closed 1") == "m RETRY\n"
    set_disk_fault(:ok)
    expect mark("castelo closed 1") == "m MARKED castelo closed 1\n"
  })
}

test "a restart on a full disk still answers travelers" {
  with_server(() => {
    _ = mark("santa-justa closed 1")
    if each(true, false) { kill() } else { send_sigterm() }
    set_disk_fault(:full)
    expect_start(restart())
    expect status("santa-justa") == "closed 1" and trip_to_chiado() == "NO-ROUTE"
    expect mark("castelo closed 1") == "m RETRY\n"
  })
}

// A repeat changes nothing, so it would have no write of its own to wait for.
test "a repeat isn't confirmed while the first copy is still on its way to the disk" {
  with_server(() => {
    fault = each(scenarios.DiskFault.slow(1s), :full, :error)
    set_disk_fault(fault)
    closure = "MARK castelo closed 1"
    datagram = "m {closure} {signature(closure)}".pad_end(256)
    udp_connect_to("first", 8090)
    first = write_bytes("first", datagram, 10ms).bytes().utf8_lossy()
    repeat = send("second", datagram)

    power_loss()
    set_disk_fault(:ok)
    expect_start(restart())
    expect not first.contains("MARKED")
    if fault is :slow(_) {
      expect repeat == "m MARKED castelo closed 1\n"
      expect status("castelo") == "closed 1"
    } else {
      expect repeat == "m RETRY\n"
    }
  })
}

test "whatever fails, a confirmed closure is kept" {
  with_server(() => {
    early = opening("castelo", 2)
    confirmation = "m MARKED castelo closed 1\n"
    if simulate(() => mark("castelo closed 1")) != confirmation {
      expect mark("castelo closed 1", client: "retry") == confirmation
    }

    expect ask(early, client: "early") == "m CONFLICT castelo closed 1\n"
    expect status("castelo") == "closed 1"
    power_loss()
    expect_start(restart())
    expect status("castelo") == "closed 1"
  })
}

test "with DATA_THERE=1, closures are kept, and a lost data folder stops the server" {
  with_server(() => {
    _ = mark("castelo closed 1")
    expect_start(restart("DATA_THERE=1"))
    expect status("castelo") == "closed 1"

    kill()
    for name in io.list_names("data") { remove_file("data/{name}") }
    expect_refusal(restart("DATA_THERE=1"), 2, "has no store")
  })
}

test "a restart on a lost data folder is refused, even without DATA_THERE" {
  with_server(() => {
    expect mark("santa-justa closed 1") == "m MARKED santa-justa closed 1\n"
    kill()
    for name in io.list_names("data") { remove_file("data/{name}") }
    expect_refusal(restart(), 2, "--first-start")
    expect ask("a STATUS santa-justa") == ""
  })
}

test "only a first start makes a store, and there's only one first start" {
  with_machine(() => {
    for _ in 0..2 {
      expect_refusal(restart(folder: "absent"), 2, "--first-start")
    }

    expect not io.exists("absent")
    expect_refusal(restart(), 2, "--first-start")
    expect io.list_names("data") == []

    expect_start(restart("--first-start"))
    expect trip_to_chiado() == "ARRIVE 594"
    if each(true, false) { power_loss() }
    expect_refusal(restart("--first-start"), 2, "Leave out --first-start")
    expect_start(restart())
  })
}

test "a mistyped data folder is refused, and the right one still has its closure" {
  with_server(() => {
    expect mark("santa-justa closed 1") == "m MARKED santa-justa closed 1\n"
    expect_refusal(restart(folder: "dtaa"), 2, "dtaa")
    expect_refusal(restart("--first-start"), 2, "already has a store")
    expect_start(restart())
    expect trip_to_chiado() == "NO-ROUTE"
  })
}

type Loss = kept | emptied | removed

test "whichever of its files are lost, no server answers without the closure" {
  with_server(() => {
    _ = mark("castelo closed 1")
    kill()
    losses = io.list_names("data").map(name => (name, each(Loss.all)))
    for (name, loss) in losses {
      if loss is :emptied { write_file("data/{name}", "") }
      if loss is :removed { remove_file("data/{name}") }
    }

    // A refusal mustn't leave anything that the next try takes for a store.
    for _ in 0..2 {
      since = restart()
      has_started = since.exit_codes().is_empty()
      expect if has_started {
        status("castelo") == "closed 1"
      } else {
        ask("a STATUS castelo") == ""
      }

      if losses.all(((_, loss)) => loss is :kept) { expect has_started }
      if losses.all(((_, loss)) => loss is not :kept) { expect_refusal(since, 2, "--first-start") }
    }
  })
}

test "a journal that's cut just before a confirmed closure, or inside it, is refused" {
  with_server(() => {
    expect mark("santa-justa closed 1") == "m MARKED santa-justa closed 1\n"
    kill()
    for name in ["state.0", "state.1"] {
      journal = io.read("data/{name}")
      inside = journal.find_bytes("santa-justa") else continue
      before = 1 + (journal[..inside].find_last('\n') else panic("there are earlier records"))
      write_file("data/{name}", journal[..each(before, inside)])
    }

    since = restart()
    expect trip_to_chiado() == ""
    expect_refusal(since, 4, "--first-start")
  })
}

test "one byte of a journal isn't taken for a store" {
  with_machine(() => {
    write_older_store(has_stamps: true)
    write_file("data/state.1", io.read("data/state.1")[..1])
    if each(true, false) { remove_file("data/state.0") } else { write_file("data/state.0", "") }
    since = restart()
    expect trip_to_chiado() == ""
    expect_refusal(since, 2, "--first-start")
  })
}

// The sizes to cut a file to: next to nothing, and either side of the end of each line.
fn cuts_of(bytes: [u8]) -> List<Int> {
  var cuts: List<Int> = [0, 1, 2]
  for at in 1..bytes.size {
    if bytes[at] == '\n' and bytes[at - 1] != '\n' { cuts.extend([at - 1, at + 1]) }
  }

  cuts.filter(size => size < bytes.size)
}

test "whichever file is cut or lost, a store keeps its confirmed marks or is refused" {
  set_time_limit(120s)
  with_machine(() => {
    is_older = each(false, true)
    if is_older { write_older_store(has_stamps: true) }
    expect_start(restart(if is_older { "" } else { "--first-start" }))
    _ = mark("santa-justa closed 1")
    if each(false, true) { expect_start(restart()) }
    _ = ask(opening("santa-justa", 2))
    expect mark("santa-justa closed 3") == "m MARKED santa-justa closed 3\n"
    if each(false, true) { send_sigterm() } else { kill() }

    whole = back_up()
    is_alone = each(false, true)  // An unfinished copy may lack the other files too.
    for (name, bytes) in whole.files {
      for size in cuts_of(bytes).map(size => some(size)) + [none] {
        Backup {
          files: whole.files.filter(((other, _)) => other != name and not is_alone),
        }.restore()

        if size is some(end) { write_file("data/{name}", bytes[..end]) }
        expect_marks_or_refusal("closed 3")
      }
    }
  })
}

test "a first start begins afresh where only a receipt is left" {
  with_server(() => {
    _ = mark("castelo closed 1")
    kill()
    for name in ["state.0", "state.1"] { remove_file("data/{name}") }
    expect_refusal(restart(), 2, "--first-start")
    expect_start(restart("--first-start"))
    expect_start(restart())
    expect status("castelo") == "open 0"
  })
}

test "whatever fails in a first start, either it or a later start can be made" {
  with_machine(() => {
    first = simulate(() => restart("--first-start"))
    expect not first.exit_codes().has(4)  // A try may fail, but none finds a damaged store.
    if scenarios.program_is_running() { power_loss() }
    since = restart()
    expect_start(if since.was_logged("has no store") { restart("--first-start") } else { since })
  })
}

test "whatever fails while several marks are saved, the receipt covers those that are confirmed" {
  with_server(() => {
    ids = Elevator.all.map(elevator => elevator.id())
    replies = simulate(() => tasks.map(ids, id => mark("{id} closed 1", client: id)))
    if scenarios.program_is_running() { power_loss() }
    slots = io.read("data/receipt").chunks(4096).filter_map(slot => slot.cut(' ').0.to_int())
    confirmed = replies.count(reply => reply.starts_with("m MARKED"))
    expect slots.max() is some(revision) and revision >= 1 + confirmed

    expect_start(restart())
    for at, id in ids {
      if replies[at].starts_with("m MARKED") { expect status(id) == "closed 1" }
    }
  })
}

// It tries twice, since a refusal mustn't leave anything that passes for a whole store.
fn expect_marks_or_refusal(latest: Str) {
  for _ in 0..2 {
    since = restart()
    expect not since.was_logged("a new empty one was created")
    if since.exit_codes().is_empty() {
      expect status("santa-justa") == latest
      return
    }

    expect since.was_logged("--first-start") or since.was_logged("restore a backup")
  }
}

test "a start is refused just if its map lacks a closed elevator, or has one that's called gone" {
  with_server(() => {
    (marked, renamed) = (each(Elevator.all).id(), each(Elevator.all).id())
    is_reopened = each(false, true)
    gone = each("santa-justa", "castelo", "glória")
    _ = mark("{marked} closed 1")
    if is_reopened { _ = ask(opening(marked, 2)) }
    write_segments(segments.replace(",elevator,{renamed},", ",elevator,new,"))

    since = restart("--gone {gone}")
    if gone != renamed and gone != "glória" {
      expect_refusal(since, 2, "the map has elevator {gone}")
    } else if marked == renamed and not is_reopened and gone != marked {
      expect_refusal(since, 2, "elevator {marked} is closed, but isn't on the map")
    } else {
      expect status("new") == "open 0"
    }
  })
}

test "each missing elevator needs its own --gone at each start, and is still closed if it returns" {
  with_server(() => {
    for elevator in Elevator.all { _ = mark("{elevator.id()} closed 1") }
    write_segments(
      segments.utf8_lossy().lines().filter(row => not row.contains("Elevador")).join("\n")
    )
    both = restart()
    for named in ["santa-justa", "castelo", "--gone"] { expect_refusal(both, 2, named) }
    one = restart("--gone castelo")
    expect_refusal(one, 2, "santa-justa")
    expect not one.was_logged("castelo")
    expect_start(restart("--gone castelo --gone santa-justa"))
    expect_refusal(restart(), 2, "castelo")

    write_segments(segments)
    expect_refusal(restart("--gone castelo"), 2, "castelo")
    expect_start(restart())
    expect status("santa-justa") == "closed 1"
    expect trip_to_chiado() == "NO-ROUTE"
  })
}

test "a first start that's refused for its --gone makes no store" {
  with_machine(() => {
    expect_refusal(restart("--first-start --gone castelo"), 2, "castelo")
    expect io.list_names("data") == []
  })
}

test "a map that respells a closed elevator is refused" {
  with_server(() => {
    _ = mark("santa-justa closed 1")
    write_segments(segments.replace("santa-justa", "sta-justa"))
    since = restart()
    expect trip_to_chiado() == ""
    expect_refusal(since, 2, "santa-justa")
  })
}

fn with_closed_lift(scenario: fn()) {
  with_machine(() => {
    write_street("lift", "lift")
    expect_start(restart("--first-start"))
    expect mark("lift closed 1") == "m MARKED lift closed 1\n"
    scenario()
  })
}

test "a map that takes one segment from a closed elevator is refused" {
  with_closed_lift(() => {
    for respelled in ["Lift", "sidewalk"] {
      write_street("lift", respelled)
      since = restart()
      expect first_line("p1 p2") == ""
      expect_refusal(since, 2, "elevator lift is closed, but its segment s2 ")
      expect not since.was_logged("s1")
    }

    write_street("lift", "lift")
    expect_start(restart())
    expect first_line("p1 p2") == "NO-ROUTE"
    write_street("lift", "absent")
    expect_start(restart())
  })
}

test "--gone excuses a reassigned segment for one start, and a new mark does for good" {
  with_closed_lift(() => {
    write_street("lift", "Lift")
    expect_start(restart("--gone lift"))
    expect first_line("p1 p2") == "ARRIVE 50" and first_line("p0 p1") == "NO-ROUTE"
    expect mark("lift closed 1") == "m MARKED lift closed 1\n"  // A repeat isn't a new mark.
    expect_refusal(restart(), 2, "s2")

    expect_start(restart("--gone lift"))
    expect ask(each(signed("lift closed 2"), opening("lift", 2))).starts_with("m MARKED")
    expect_refusal(restart("--gone lift"), 2, "Leave out its --gone")
    expect_start(restart())
  })
}

const swapped = segments
  .replace(",elevator,castelo,", ",elevator,?,")
  .replace(",elevator,santa-justa,", ",elevator,castelo,")
  .replace(",elevator,?,", ",elevator,santa-justa,")

test "a map that swaps two elevators' ids is refused if one of them is closed" {
  with_server(() => {
    write_segments(swapped)
    expect_start(restart())
    write_segments(segments)
    expect_start(restart())
    _ = mark("santa-justa closed 1")
    expect_refusal(restart("--gone santa-justa"), 2, "Leave out its --gone")

    write_segments(swapped)
    expect_refusal(restart(), 2, "elevator santa-justa is closed, but its segment 8 ")
  })
}

test "an older closure takes its segments from the next map that's served with its elevator" {
  with_machine(() => {
    write_older_store(has_stamps: each(false, true))
    write_street("lift", "lift")
    expect_start(restart("--gone santa-justa"))
    write_segments(swapped)
    expect_refusal(restart("--gone castelo"), 2, "castelo")

    write_segments(segments)
    expect_start(restart())
    power_loss()
    write_segments(swapped)
    expect_refusal(restart(), 2, "elevator santa-justa is closed, but its segment 8 ")
  })
}

type Lift = east | west
type Owner = east | west | sidewalk | absent
type Revision = marked(Lift, elevators.Condition) | remapped(s1: Owner, s2: Owner, gone: Lift?)
type Revisions = List<Revision> where it.size <= 10

test "however the maps change, only --gone lets anyone ride a segment that was closed" (
  revisions: Revisions,
) {
  with_machine(() => {
    var owners = [Owner.east, Owner.east], numbers = [0, 0], is_serving = true
    var closures = Map<Text, List<Int>>()  // the positions of each closed elevator's segments
    write_street("east", "east")
    expect_start(restart("--first-start"))
    for revision in [Revision.marked(:east, :closed)] + revisions {
      match revision {
        :marked(lift, condition) => {
          own = [0, 1].filter(at => owners[at].name == lift.name)
          if not is_serving or own.is_empty() { continue }
          numbers[Int(lift)] += 1
          if condition is :closed {
            expect mark("{lift.name} closed {numbers[Int(lift)]}").starts_with("m MARKED")
            closures[lift.name] = own
          } else {
            expect ask(opening(lift.name, numbers[Int(lift)])).starts_with("m MARKED")
            _ = closures.swap_remove(lift.name)
          }
        }
        :remapped(s1, s2, gone) => {
          owners = [s1, s2]
          write_street(s1.name, s2.name)
          since = restart(if gone is some(lift) { "--gone {lift.name}" } else { "" })

          // An elevator needs --gone if the map has lost it, or given away a segment of its own.
          is_serving = Lift.all.all(lift => {
            is_on_map = owners.any(owner => owner.name == lift.name)
            needs_gone = closures.get(lift.name) is some(own)
              and (not is_on_map or own.any(at => not ["absent", lift.name].has(owners[at].name)))
            if gone == lift { needs_gone or not is_on_map } else { not needs_gone }
          })

          for id, own in closures {
            if gone?.name == id { continue }
            for at in own {
              expect not first_line("p{at} p{at + 1}").starts_with("ARRIVE")
            }
          }

          expect since.exit_codes() == if is_serving { [] } else { [2] }
        }
      }
    }
  })
}

test "a cut that turns a slope of 17.7 into 1 is refused" {
  with_server(() => {
    whole = """
      id,from,to,kind,elevator,length,slope_down,curb_up,curb_down,width,cobbles,name,slope_up
      1,rossio,chiado,sidewalk,,265,0,0,0,900,flat,,17.7

      """
    write_segments(whole)
    expect_start(restart())
    expect trip_to_chiado() == "NO-ROUTE"

    write_file("map/segments.csv", whole.trim_suffix("7.7\n"))
    since = restart()
    expect trip_to_chiado() == ""
    expect_refusal(since, 1, "segments.csv")
  })
}

test "a map that's cut short, or has no sum, is refused before a store is made" {
  with_machine(() => {
    after_ninth = (segments.find_bytes("\n10,") else panic("there's a segment 10")) + 1
    for size in [after_ninth, segments.size - 5, segments.size - 1] {
      write_file("map/segments.csv", segments[..size])
      expect_refusal(restart("--first-start"), 1, "bad map: segments.csv")
    }

    write_file("map/segments.csv", segments)
    remove_file("map/SHA256SUMS")
    expect_refusal(restart("--first-start"), 1, "bad map: SHA256SUMS")
    write_file("map/SHA256SUMS", sum_line("places.csv", places))
    expect_refusal(restart("--first-start"), 1, "bad map: SHA256SUMS")
    expect io.list_names("data") == []
  })
}

// Adds a last column, which is empty but for these rows' notes.
fn with_notes(file: [u8], notes: [(Str, Str)], line_end: Str = "\n") -> Text {
  rows = file.utf8_lossy().lines().map(row => {
    note = notes.first_where(((id, _)) => row.starts_with("{id},"))?.1 else ""
    "{row},{if row.starts_with("id,") { "note" } else { note }}{line_end}"
  })

  rows.join("")
}

test "two ditto marks don't hide the row between them" {
  with_machine(() => {
    write_segments(with_notes(segments, [("7", `"`), ("8", `"`)]))
    expect_refusal(restart("--first-start"), 1, "segments.csv: line 8")
  })
}

test "a quoted note of two lines is refused in either file" {
  with_machine(() => {
    note = "\"wet\nstone\""
    write_segments(with_notes(segments, [("3", note)]))
    expect_refusal(restart("--first-start"), 1, "segments.csv: line 4")

    write_map(with_notes(places, [("comercio", note)]), segments)
    expect_refusal(restart("--first-start"), 1, "places.csv: line 2")
  })
}

test "a quoted note on one line is ignored, whichever way the lines end" {
  with_machine(() => {
    write_segments(with_notes(segments, [("7", `"wet, ""slick"" stone"`)], each("\n", "\r\n")))
    expect_start(restart("--first-start"))
    expect trip_to_chiado() == "ARRIVE 594"
  })
}

test "a closed elevator is avoided until it's opened again" {
  with_server(() => {
    by_elevator = """
      a ARRIVE 384
      5 justa sidewalk SE 160 -1 Rua Augusta
      7 justa-foot sidewalk SW 80 0 Rua de Santa Justa
      8 justa-top elevator - 30 0 Elevador de Santa Justa
      9 carmo ramp W 114 -3 Passadiço do Carmo

      """
    expect ask("a ROUTE rossio carmo {manual_chair}") == by_elevator

    // This chair can come down the hill, but can't climb it.
    _ = mark("santa-justa closed 1")
    expect ask("a ROUTE rossio carmo {manual_chair}") == "a NO-ROUTE\n{santa_justa_line}"
    expect ask("a ROUTE carmo rossio {manual_chair}").starts_with("a ARRIVE 1241\n10 chiado ")

    _ = ask(opening("santa-justa", 2))
    expect ask("a ROUTE rossio carmo {manual_chair}") == by_elevator
  })
}

test "travelers who ask at the same time each get a route for their own limits" {
  with_server(() => {
    replies = simulate(only: [], () => {
      tasks.map(
        [manual_chair, power_chair],
        chair => ask("a ROUTE rossio carmo {chair}", client: chair),
      )
    })

    // The power chair is too wide for the elevator, but can climb the hill.
    expect replies[0].starts_with("a ARRIVE 384\n") and replies[1].starts_with("a ARRIVE 1241\n")
  })
}

test "a small packet ends at a resting place, and the next one goes on from there" {
  with_server(() => {
    expect ask("a ROUTE rossio chiado {manual_chair}", size: 256) == """
      a REST 594
      5 justa sidewalk SE 160 -1 Rua Augusta
      7 justa-foot sidewalk SW 80 0 Rua de Santa Justa
      8 justa-top elevator - 30 0 Elevador de Santa Justa
      9 carmo ramp W 114 -3 Passadiço do Carmo

      """
    expect ask("b ROUTE carmo chiado {manual_chair}", size: 256)
      == "b ARRIVE 210\n10 chiado sidewalk SW 210 +2/-4 Rua Serpa Pinto\n"
  })
}

test "a place that isn't on the map is named, and isn't taken for a lack of routes" {
  with_server(() => {
    expect ask("a ROUTE porto carmo {manual_chair}") == "a UNKNOWN porto\n"
    expect ask("a ROUTE carmo faro {manual_chair}") == "a UNKNOWN faro\n"
    expect ask("a ROUTE carmo carmo {manual_chair}") == "a ARRIVE 0\n"
  })
}

const guide_to_carmo = """
  1 arco N c77 Praça do Comércio
  2 justa N s142+1,s158+1,s171+1 Rua Augusta
  7 justa-foot SW s80 Rua de Santa Justa
  8 justa-top - e30 Elevador de Santa Justa
  9 carmo W r114-3 Passadiço do Carmo

  """
const guide_from_carmo = "10 chiado SW s210+2/-4 Rua Serpa Pinto\n"

test "a guide gives a street in one line, until it bends" {
  with_server(() => {
    expect ask("a GUIDE comercio chiado {manual_chair}")
      == "a ARRIVE 982\n{guide_to_carmo}{guide_from_carmo}"
    expect ask("a GUIDE rossio comercio {manual_chair}") == """
      a ARRIVE 708
      5 justa SE s160-1 Rua Augusta
      4 arco S s171-1,s158-1,s142-1 Rua Augusta
      1 comercio S c77 Praça do Comércio

      """
  })
}

test "in a small packet, a guide needs no detour where a route does" {
  with_server(() => {
    replies = simulate(only: [], () => {
      tasks.map(
        ["GUIDE", "ROUTE"],
        verb => ask("a {verb} comercio chiado {manual_chair}", size: 256, client: verb),
      )
    })

    expect replies[0] == "a REST 982\n{guide_to_carmo}"
    expect replies[1].starts_with("a REST 1302\n") and replies[1].contains("\n5 rossio ")
    expect ask("a GUIDE carmo chiado {manual_chair}", size: 256)
      == "a ARRIVE 210\n{guide_from_carmo}"

    _ = mark("santa-justa closed 1")
    expect ask("a GUIDE comercio chiado {manual_chair}", size: 256)
      == "a NO-ROUTE\n{santa_justa_line}"
  })
}

test "a guide is refused as a route is" {
  with_server(() => {
    expect ask("a GUIDE rossio rossio {manual_chair}") == "a ARRIVE 0\n"
    expect ask("a GUIDE rossio nowhere {manual_chair}") == "a UNKNOWN nowhere\n"
    expect ask("a GUIDE rossio rossio {manual_chair.replace("width=800", "")}") == "a BAD width\n"
    expect ask("a GUIDE rossio rossio {manual_chair}", size: 255) == "a PAD 256\n"
    expect ask("a GUIDE rossio") == "a BAD arguments\n"
  })
}

test "a closed elevator is named while it's why there's no route, and others aren't" {
  with_server(() => {
    for elevator in Elevator.all {
      _ = mark("{elevator.id()} closed 1")
      expect ask_both("rossio chiado") == "NO-ROUTE\n{santa_justa_line}"
    }

    verb = each("ROUTE", "GUIDE")
    downhill = ask("a {verb} chiado rossio {manual_chair}")
    expect downhill.starts_with("a ARRIVE 1031\n13 ") and not downhill.contains("CLOSED")

    _ = ask(opening("santa-justa", 2))
    expect ask("a {verb} rossio chiado {manual_chair}").starts_with("a ARRIVE 594\n5 justa ")
  })
}

test "NO-ROUTE comes alone if no elevator would help" {
  with_server(() => {
    for elevator in Elevator.all { _ = mark("{elevator.id()} closed 1") }
    expect ask_both("rossio chiado", manual_chair.replace("width=800", "width=851")) == "NO-ROUTE\n"
    expect ask_both("rossio castelo") == "NO-ROUTE\n"
  })
}

test "closed elevators are named in the order that the shortest way meets them" {
  with_server(() => {
    for elevator in Elevator.all { _ = mark("{elevator.id()} closed 1") }
    expect ask_both("madalena chiado") == "NO-ROUTE\n{castelo_line}{santa_justa_line}"
    expect ask_both("carmo madalena") == "NO-ROUTE\n{santa_justa_line}{castelo_line}"

    _ = ask(opening("castelo", 2))
    expect ask_both("madalena chiado") == "NO-ROUTE\n{santa_justa_line}"
    expect ask("a ROUTE carmo madalena {manual_chair}").starts_with("a ARRIVE 1103\n10 chiado ")
  })
}

test "CLOSED lines fill the packet to the byte, and the longest fits in the smallest" {
  with_server(() => {
    (first, second, name) = ("a".repeat(32), "b".repeat(32), "n".repeat(100))
    write_segments("""
      id,from,to,kind,elevator,length,slope_up,slope_down,curb_up,curb_down,width,cobbles,name
      1,rossio,carmo,elevator,{first},9,0,0,0,0,900,none,{name}
      2,carmo,chiado,elevator,{second},9,0,0,0,0,900,none,{name}

      """)
    expect_start(restart())
    for id in [first, second] { _ = mark("{id} closed 1") }

    tag = each("a", "the-longest-tags")
    request = "{tag} {each("ROUTE", "GUIDE")} rossio chiado {manual_chair}"
    one = "{tag} NO-ROUTE\nCLOSED {first} {name}\n"
    both = "{one}CLOSED {second} {name}\n"
    expect ask(request, size: both.size) == both
    for size in [256, both.size - 1] { expect ask(request, size) == one }
  })
}
