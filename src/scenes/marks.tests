// Which marks take effect. stores.tests covers whether they're kept.
import codec
import io
import tasks
import server/scenarios { kill, power_loss, send_sigterm }
import ../elevators
import ./clients {
  ask, castelo_line, Elevator, full_status, manual_chair, mark, opening, santa_justa_line,
  signature, signed, stamp_of, status, trip_to_chiado,
}
import ./machine {
  back_up, Backup, expect_refusal, expect_start, restart, with_machine, with_server,
}

with scenarios

// Marks go by their numbers.

test "an elevator is open until it's marked" {
  with_server(() => {
    expect status("santa-justa") == "open 0"
    expect ask("b STATUS") == "b BAD arguments\n"
    expect ask("c STATUS glória") == "c BAD elevator\n"
    expect ask("d STATUS bica") == "d UNKNOWN bica\n"
  })
}

test "a repeated mark is confirmed again, and a late or early one changes nothing" {
  with_server(() => {
    for _ in 0..2 {
      expect mark("castelo closed 1") == "m MARKED castelo closed 1\n"
    }

    expect ask(opening("castelo", 2)) == "m MARKED castelo open 2\n"
    expect mark("castelo closed 3") == "m MARKED castelo closed 3\n"
    for number in [0, 2, 3, 5] {
      expect ask(opening("castelo", number)) == "m CONFLICT castelo closed 3\n"
    }

    expect mark("castelo ajar 4") == "m BAD mark\n"
    expect mark("castelo open 99999999999999999999 {stamp_of("castelo")}") == "m BAD mark\n"
    expect mark("bica closed 1") == "m UNKNOWN bica\n"
    expect status("santa-justa") == "open 0"
  })
}

test "an early closure can be replayed in its turn, but a closure cancels an open of its number" {
  with_server(() => {
    expect mark("castelo open 0 0123456789abcdef") == "m MARKED castelo open 0\n"
    early = signed("castelo closed 3")
    expect ask(early) == "m CONFLICT castelo open 0\n"
    expect mark("castelo closed 1") == "m MARKED castelo closed 1\n"
    expect ask(opening("castelo", 2)) == "m MARKED castelo open 2\n"
    expect ask(early) == "m MARKED castelo closed 3\n"

    held = opening("castelo", 4)
    expect mark("castelo closed 4") == "m MARKED castelo closed 4\n"
    expect ask(held) == "m CONFLICT castelo closed 4\n"
  })
}

test "a number with a leading zero is called malformed, and isn't blamed on the key" {
  with_server(() => {
    expect mark("castelo closed 01") == "m BAD mark\n"
    expect ask("a MARK castelo closed 01 {signature("MARK castelo closed 1")}") == "a BAD mark\n"
    expect status("castelo") == "open 0"
  })
}

test "of two operators who disagree at the same time, one wins and the other is told" {
  with_server(() => {
    packets = [opening("castelo", 1), signed("castelo closed 1")]
    replies = simulate(only: [], () => tasks.map(packets, packet => ask(packet, client: packet)))
    winner = "castelo {status("castelo")}\n"
    expect replies.sorted() == ["m CONFLICT {winner}", "m MARKED {winner}"]
  })
}

// Only someone who has the key can make one.

test "the server doesn't start without a long enough key" {
  with_machine(() => {
    expect_refusal(restart("--first-start OPERATOR_KEY={each("", "short")}"), 2, "OPERATOR_KEY")
    expect io.list_names("data") == []
  })
}

test "a key that begins with hex: is decoded before it's measured or used" {
  with_machine(() => {
    key = "sixteen byte key"
    text = "hex:{codec.hex(key)}"
    expect_refusal(restart("--first-start OPERATOR_KEY={text.first_bytes(34)}"), 2, "OPERATOR_KEY")
    expect_start(restart("--first-start OPERATOR_KEY={text}"))
    expect ask(signed("santa-justa closed 1", key: text)) == "m DENIED\n"
    expect ask(signed("santa-justa closed 1", key)) == "m MARKED santa-justa closed 1\n"
  })
}

test "a mark needs the operator's signature on all of its parts" {
  with_server(() => {
    _ = mark("castelo closed 1")
    stamp = stamp_of("castelo")
    for forged in [
      signature("MARK castelo open 2 {stamp}", key: "some other long secret"),
      signature("MARK santa-justa open 2 {stamp}"),
      signature("MARK castelo closed 2"),
      signature("MARK castelo open 1 {stamp}"),
      signature("MARK castelo open 2 {stamp_of("santa-justa")}"),
      signature("MARK castelo open 2"),
      signature("MARK castelo open 2 {stamp}").first_bytes(2),
    ] {
      expect ask("a MARK castelo open 2 {stamp} {forged}") == "a DENIED\n"
    }

    expect ask("a MARK castelo open 2 {stamp} xyz") == "a BAD signature\n"
    expect status("castelo") == "closed 1"
  })
}

// An open has to quote the current stamp.

test "an open needs a well-formed stamp, and a closure takes none" {
  with_server(() => {
    _ = mark("castelo closed 1")
    expect mark("castelo open 2") == "m BAD arguments\n"
    expect mark("castelo closed 2 {stamp_of("castelo")}") == "m BAD arguments\n"
    for stamp in ["0123456789abcde", "0123456789abcdef0", "0123456789ABCDEF", "0123456789abcdeg"] {
      expect mark("castelo open 2 {stamp}") == "m BAD mark\n"
    }

    expect status("castelo") == "closed 1"
  })
}

test "an elevator is opened by its closure's stamp, which only a new mark or a start changes" {
  with_server(() => {
    unmarked = stamp_of("santa-justa")
    _ = mark("santa-justa closed 1")
    first = stamp_of("santa-justa")
    expect mark("santa-justa closed 1") == "m MARKED santa-justa closed 1\n"
    expect stamp_of("santa-justa") == first and first != unmarked
    expect_start(restart())
    closed = stamp_of("santa-justa")
    expect closed != first and closed != unmarked

    expect mark("santa-justa open 2 {closed}") == "m MARKED santa-justa open 2\n"
    opened = stamp_of("santa-justa")
    for stamp in [closed, opened, "0123456789abcdef"] {
      expect mark("santa-justa open 2 {stamp}") == "m MARKED santa-justa open 2\n"
    }

    expect stamp_of("santa-justa") == opened and opened != closed
    expect trip_to_chiado() == "ARRIVE 594"

    _ = mark("santa-justa closed 3")
    for number in [2, 4] {
      expect mark("santa-justa open {number} {closed}") == "m CONFLICT santa-justa closed 3\n"
    }
  })
}

test "an early open doesn't undo a later closure, whether it's copied or held back" {
  with_server(() => {
    early = opening("santa-justa", 2)
    if each(true, false) { expect ask(early) == "m CONFLICT santa-justa open 0\n" }
    expect mark("santa-justa closed 1") == "m MARKED santa-justa closed 1\n"
    expect ask(early) == "m CONFLICT santa-justa closed 1\n"
    expect trip_to_chiado() == "NO-ROUTE"
  })
}

test "after a restore, a copy of an old open doesn't reopen the elevator" {
  with_server(() => {
    _ = mark("santa-justa closed 1")
    send_sigterm()
    backup = back_up()
    expect_start(restart())
    earlier = opening("santa-justa", 2)
    expect ask(earlier) == "m MARKED santa-justa open 2\n"
    expect mark("santa-justa closed 3") == "m MARKED santa-justa closed 3\n"

    backup.restore()
    expect_start(restart())
    expect status("santa-justa") == "closed 1"
    expect ask(earlier) == "m CONFLICT santa-justa closed 1\n"
    expect trip_to_chiado() == "NO-ROUTE"

    fresh = opening("santa-justa", 2)
    expect ask(fresh) == "m MARKED santa-justa open 2\n"
    expect_start(restart())
    expect ask(fresh) == "m MARKED santa-justa open 2\n"
  })
}

// The one thing that happens between the signing of some opens and the next closure.
type Disruption = nothing | crash | new_folder | restored_backup

test "no open that was signed before a closure undoes it, whatever happens in between" {
  with_server(() => {
    backup = back_up()
    var openings = List<Text>(), latest = each(0..=2)
    for made in 0..=latest {
      if made > 0 { _ = mark("castelo closed {made}") }
      for number in 0..=5 { openings.push(opening("castelo", number)) }
    }

    disruption = each(Disruption.all)
    match disruption {
      :nothing => {}
      :crash => expect_start(restart())
      :new_folder => expect_start(restart("--first-start", folder: "new"))
      :restored_backup => {
        backup.restore()
        expect_start(restart())
      }
    }

    if disruption is :new_folder | :restored_backup { latest = 0 }
    for number in latest + 1..=latest + 2 {
      expect mark("castelo closed {number}") == "m MARKED castelo closed {number}\n"
      for packet in openings { expect ask(packet) == "m CONFLICT castelo closed {number}\n" }
    }
  })
}

// A step in the life of one elevator, whose folder may go back to any earlier backup.
type BackupStep = marked(elevators.Condition) | backed_up | restarted | restored(u8)
type BackupSteps = List<BackupStep> where it.size <= 8

test "whatever came before a start, its stamps are new and no earlier open changes anything" (
  steps: BackupSteps,
) {
  with_server(() => {
    var backups: List<Backup> = [back_up()], stamps = Set<Text>(), openings = List<Text>()
    for step in steps {
      (latest, stamp) = full_status("castelo")
      next = 1 + (latest.cut(' ').1?.to_int() else panic("a mark has a number"))
      _ = stamps.add(stamp)
      openings.push(opening("castelo", next))
      match step {
        :marked(:open) => expect ask(opening("castelo", next)).starts_with("m MARKED")
        :marked(:closed) => expect mark("castelo closed {next}").starts_with("m MARKED")
        :backed_up => backups.push(back_up())
        :restarted | :restored(_) => {
          if step is :restored(choice) { backups[Int(choice) % backups.size].restore() }
          expect_start(restart())
          at_start = full_status("castelo")
          for packet in openings { _ = ask(packet) }
          expect full_status("castelo") == at_start and not stamps.has(at_start.1)
        }
      }
    }
  })
}

// All of those rules at once, against a model.

// A packet, honest or not, or a crash. The folder and the map stay as they are.
type TrafficStep =
  | next_mark(Elevator, elevators.Condition)
  | forged_opening(Elevator)
  | replay(u8)  // of any packet that was sent before
  | crash
  | power_cut

type TrafficSteps = List<TrafficStep> where it.size <= 12

test "routes and statuses follow the operators' latest marks, whatever else arrives" (
  steps: TrafficSteps,
) {
  with_server(() => {
    var marks = Elevator.all.map(_ => elevators.Mark { condition: :open, number: 0 })
    var packets = List<Text>()
    for step in steps {
      match step {
        :next_mark(elevator, condition) => {
          number = marks[Int(elevator)].number + 1
          arguments = "{elevator.id()} {condition.name} {number}"
          packet = if condition is :open {
            opening(elevator.id(), number)
          } else {
            signed(arguments)
          }

          packets.push(packet)
          expect ask(packet) == "m MARKED {arguments}\n"
          marks[Int(elevator)] = elevators.Mark { condition, number }
        }
        :forged_opening(elevator) => {
          number = marks[Int(elevator)].number + 1
          arguments = "{elevator.id()} open {number} {stamp_of(elevator.id())}"
          forgery = signed(arguments, key: "some other long secret")
          packets.push(forgery)
          expect ask(forgery) == "m DENIED\n"
        }
        :replay(choice) => if not packets.is_empty() {
          _ = ask(packets[Int(choice) % packets.size])
        }
        :crash | :power_cut => {
          if step is :crash { kill() } else { power_loss() }
          expect_start(restart())
        }
      }

      for elevator in Elevator.all {
        latest = marks[Int(elevator)]
        expect status(elevator.id()) == "{latest.condition.name} {latest.number}"
        trip = if elevator is :castelo { "vitoria madalena" } else { "rossio carmo" }
        for verb in ["ROUTE", "GUIDE"] {
          reply = ask("a {verb} {trip} {manual_chair}")
          expect if latest.condition is :open {
            reply.starts_with("a ARRIVE ")
          } else {
            reply
              == "a NO-ROUTE\n{if elevator is :castelo { castelo_line } else { santa_justa_line }}"
          }
        }
      }
    }
  })
}
