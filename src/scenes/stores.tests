// A confirmed mark is kept, or else the start is refused. test/store.py tries the built server too.
import io
import tasks
import server/scenarios {
  checkpoint, kill, power_loss, remove_file, set_disk_fault, send_sigterm, udp_connect_to,
  write_bytes, write_file,
}
import ./clients { ask, Elevator, mark, opening, send, signed, stamp_of, status, trip_to_chiado }
import ./machine {
  back_up, Backup, expect_refusal, expect_start, lose_files, restart, saved_stamp, with_machine,
  with_server, write_older_store,
}

with scenarios

// A mark is only confirmed once it's saved.

test "a mark that can't be saved isn't confirmed" {
  with_server(() => {
    set_disk_fault(:full)
    expect mark("castelo closed 1") == "m RETRY\n"
    set_disk_fault(:ok)
    expect mark("castelo closed 1") == "m MARKED castelo closed 1\n"
  })
}

// A repeat changes nothing, so it would have no write of its own to wait for.
test "a repeat isn't confirmed while the first copy is still on its way to the disk" {
  with_server(() => {
    fault = each(scenarios.DiskFault.slow(1s), :full, :error)
    set_disk_fault(fault)
    datagram = signed("castelo closed 1").pad_end(256)
    udp_connect_to("first", 8090)
    first = write_bytes("first", datagram, 10ms).bytes().utf8_lossy()
    repeat = send("second", datagram)

    power_loss()
    set_disk_fault(:ok)
    expect_start(restart())
    expect not first.contains("MARKED")
    if fault is :slow(_) {
      expect repeat == "m MARKED castelo closed 1\n"
      expect status("castelo") == "closed 1"
    } else {
      expect repeat == "m RETRY\n"
    }
  })
}

test "whatever fails, a confirmed closure is kept" {
  with_server(() => {
    early = opening("castelo", 2)
    confirmation = "m MARKED castelo closed 1\n"
    if simulate(() => mark("castelo closed 1")) != confirmation {
      expect mark("castelo closed 1", client: "retry") == confirmation
    }

    expect ask(early, client: "early") == "m CONFLICT castelo closed 1\n"
    expect status("castelo") == "closed 1"
    power_loss()
    expect_start(restart())
    expect status("castelo") == "closed 1"
  })
}

test "whatever fails while several marks are saved, the receipt covers those that are confirmed" {
  with_server(() => {
    ids = Elevator.all.map(elevator => elevator.id())
    replies = simulate(() => tasks.map(ids, id => mark("{id} closed 1", client: id)))
    if scenarios.program_is_running() { power_loss() }
    slots = io.read("data/receipt").chunks(4096).filter_map(slot => slot.cut(' ').0.to_int())
    confirmed = replies.count(reply => reply.starts_with("m MARKED"))
    expect slots.max() is some(revision) and revision >= 1 + confirmed

    expect_start(restart())
    for at, id in ids {
      if replies[at].starts_with("m MARKED") { expect status(id) == "closed 1" }
    }
  })
}

// Stopping and restarting

test "SIGTERM stops the server at once" {
  with_server(() => {
    since = checkpoint()
    send_sigterm()
    expect since.exit_codes() == [0] and checkpoint().at - since.at < 1000
  })
}

test "a restart on a full disk still answers travelers" {
  with_server(() => {
    _ = mark("santa-justa closed 1")
    if each(true, false) { kill() } else { send_sigterm() }
    set_disk_fault(:full)
    expect_start(restart())
    expect status("santa-justa") == "closed 1" and trip_to_chiado() == "NO-ROUTE"
    expect mark("castelo closed 1") == "m RETRY\n"
  })
}

// Only a first start makes a store.

test "only a first start makes a store, and there's only one first start" {
  with_machine(() => {
    for _ in 0..2 {
      expect_refusal(restart(folder: "absent"), 2, "--first-start")
    }

    expect not io.exists("absent")
    expect_refusal(restart(), 2, "--first-start")
    expect io.list_names("data") == []

    expect_start(restart("--first-start"))
    expect trip_to_chiado() == "ARRIVE 594"
    if each(true, false) { power_loss() }
    expect_refusal(restart("--first-start"), 2, "Leave out --first-start")
    expect_start(restart())
  })
}

test "a first start that's refused for its --gone makes no store" {
  with_machine(() => {
    expect_refusal(restart("--first-start --gone castelo"), 2, "castelo")
    expect io.list_names("data") == []
  })
}

test "whatever fails in a first start, either it or a later start can be made" {
  with_machine(() => {
    first = simulate(() => restart("--first-start"))
    expect not first.exit_codes().has(4)  // A try may fail, but none finds a damaged store.
    if scenarios.program_is_running() { power_loss() }
    since = restart()
    expect_start(if since.was_logged("has no store") { restart("--first-start") } else { since })
  })
}

test "a mistyped data folder is refused, and the right one still has its closure" {
  with_server(() => {
    expect mark("santa-justa closed 1") == "m MARKED santa-justa closed 1\n"
    expect_refusal(restart(folder: "dtaa"), 2, "dtaa")
    expect_refusal(restart("--first-start"), 2, "already has a store")
    expect_start(restart())
    expect trip_to_chiado() == "NO-ROUTE"
  })
}

// Lost files

const journals: List<Text> = ["state.0", "state.1"]

test "a folder that has lost its store takes a first start, even if its receipt is left" {
  with_server(() => {
    setting = each("", "DATA_THERE=1")  // The log suggests this, but it isn't needed.
    expect mark("santa-justa closed 1") == "m MARKED santa-justa closed 1\n"
    if each(false, true) {
      expect_start(restart(setting))
      expect status("santa-justa") == "closed 1"
    }

    lose_files(each(io.list_names("data"), journals))
    since = restart(setting)
    for named in ["has no store", "--first-start"] { expect_refusal(since, 2, named) }
    expect ask("a STATUS santa-justa") == ""

    if setting != "" { return }  // It would refuse a first start too.
    expect_start(restart("--first-start"))
    expect_start(restart())
    expect status("santa-justa") == "open 0"
  })
}

test "a store is refused until its receipt is put back" {
  with_server(() => {
    expect mark("santa-justa closed 1") == "m MARKED santa-justa closed 1\n"
    send_sigterm()
    receipt = io.read("data/receipt")
    lose_files(["receipt"])
    expect_refusal(restart(), 4, "has lost its receipt")
    expect_refusal(restart("--first-start"), 2, "already has a store")

    write_file("data/receipt", receipt)
    expect_start(restart())
    expect trip_to_chiado() == "NO-ROUTE"
  })
}

type Loss = kept | emptied | removed

test "whichever of its files are lost, no server answers without the closure" {
  with_server(() => {
    _ = mark("castelo closed 1")
    kill()
    losses = io.list_names("data").map(name => (name, each(Loss.all)))
    for (name, loss) in losses {
      if loss is :emptied { write_file("data/{name}", "") }
      if loss is :removed { remove_file("data/{name}") }
    }

    // A refusal mustn't leave anything that the next try takes for a store.
    for _ in 0..2 {
      since = restart()
      has_started = since.exit_codes().is_empty()
      expect if has_started {
        status("castelo") == "closed 1"
      } else {
        ask("a STATUS castelo") == ""
      }

      if losses.all(((_, loss)) => loss is :kept) { expect has_started }
      if losses.all(((_, loss)) => loss is not :kept) { expect_refusal(since, 2, "--first-start") }
    }
  })
}

// Files that are cut short

test "a journal that's cut just before a confirmed closure, or inside it, is refused" {
  with_server(() => {
    expect mark("santa-justa closed 1") == "m MARKED santa-justa closed 1\n"
    kill()
    for name in journals {
      journal = io.read("data/{name}")
      inside = journal.find_bytes("santa-justa") else continue
      before = 1 + (journal[..inside].find_last('\n') else panic("there are earlier records"))
      write_file("data/{name}", journal[..each(before, inside)])
    }

    since = restart()
    expect trip_to_chiado() == ""
    expect_refusal(since, 4, "--first-start")
  })
}

test "one byte of a journal isn't taken for a store" {
  with_machine(() => {
    write_older_store(has_stamps: true)
    write_file("data/state.1", io.read("data/state.1")[..1])
    if each(true, false) { remove_file("data/state.0") } else { write_file("data/state.0", "") }
    since = restart()
    expect trip_to_chiado() == ""
    expect_refusal(since, 2, "--first-start")
  })
}

// The sizes to cut a file to: next to nothing, and either side of the end of each line.
fn cuts_of(bytes: [u8]) -> List<Int> {
  var cuts: List<Int> = [0, 1, 2]
  for at in 1..bytes.size {
    if bytes[at] == '\n' and bytes[at - 1] != '\n' { cuts.extend([at - 1, at + 1]) }
  }

  cuts.filter(size => size < bytes.size)
}

// It tries twice, since a refusal mustn't leave anything that passes for a whole store.
fn expect_marks_or_refusal(latest: Str) {
  for _ in 0..2 {
    since = restart()
    expect not since.was_logged("a new empty one was created")
    if since.exit_codes().is_empty() {
      expect status("santa-justa") == latest
      return
    }

    expect since.was_logged("--first-start") or since.was_logged("restore a backup")
  }
}

test "whichever file is cut or lost, a store keeps its confirmed marks or is refused" {
  set_time_limit(120s)
  with_machine(() => {
    is_older = each(false, true)
    if is_older { write_older_store(has_stamps: true) }
    expect_start(restart(if is_older { "" } else { "--first-start" }))
    _ = mark("santa-justa closed 1")
    if each(false, true) { expect_start(restart()) }
    _ = ask(opening("santa-justa", 2))
    expect mark("santa-justa closed 3") == "m MARKED santa-justa closed 3\n"
    if each(false, true) { send_sigterm() } else { kill() }

    whole = back_up()
    is_alone = each(false, true)  // An unfinished copy may lack the other files too.
    for (name, bytes) in whole.files {
      for size in cuts_of(bytes).map(size => some(size)) + [none] {
        Backup {
          files: whole.files.filter(((other, _)) => other != name and not is_alone),
        }.restore()

        if size is some(end) { write_file("data/{name}", bytes[..end]) }
        expect_marks_or_refusal("closed 3")
      }
    }
  })
}

// The stores of earlier builds

test "an older store keeps its marks, and each copy of it gets stamps of its own" {
  with_machine(() => {
    has_stamps = each(false, true)
    var stamps = Set<Text>.of([saved_stamp])
    for folder in ["data", "copy"] {
      write_older_store(has_stamps, folder)
      expect_start(restart(folder: folder))
      expect status("santa-justa") == "closed 1" and status("castelo") == "open 2"
      expect trip_to_chiado() == "NO-ROUTE"
      expect stamps.add(stamp_of("santa-justa")) and stamps.add(stamp_of("castelo"))

      power_loss()
      expect_start(restart(folder: folder))
      expect stamps.add(stamp_of("santa-justa"))
      expect ask(opening("santa-justa", 2)) == "m MARKED santa-justa open 2\n"
      expect trip_to_chiado() == "ARRIVE 594"
    }
  })
}

test "whatever fails as an older store is first opened, its closure is kept" {
  set_time_limit(120s)
  with_machine(() => {
    write_older_store(has_stamps: each(false, true))
    shown = simulate(() => {
      _ = restart()
      ask("a STATUS santa-justa", client: "early")
    })

    if scenarios.program_is_running() { power_loss() }
    expect_start(restart())
    expect status("santa-justa") == "closed 1"
    expect ask("a STATUS santa-justa") != shown
  })
}
