// What ROUTE and GUIDE reply. src/routes.tests compares them with slow models, on random towns.
import tasks
import server/scenarios
import ./clients {
  ask, ask_both, castelo_line, Elevator, manual_chair, mark, opening, power_chair, santa_justa_line,
}
import ./machine {
  expect_start, restart, with_machine, with_server, write_northward_map, write_segments,
}

with scenarios

// ROUTE

test "a closed elevator is avoided until it's opened again" {
  with_server(() => {
    by_elevator = """
      a ARRIVE 384
      5 justa sidewalk SE 160 -1 Rua Augusta
      7 justa-foot sidewalk SW 80 0 Rua de Santa Justa
      8 justa-top elevator - 30 0 Elevador de Santa Justa
      9 carmo ramp W 114 -3 Passadiço do Carmo

      """
    expect ask("a ROUTE rossio carmo {manual_chair}") == by_elevator

    // This chair can come down the hill, but can't climb it.
    _ = mark("santa-justa closed 1")
    expect ask("a ROUTE rossio carmo {manual_chair}") == "a NO-ROUTE\n{santa_justa_line}"
    expect ask("a ROUTE carmo rossio {manual_chair}").starts_with("a ARRIVE 1241\n10 chiado ")

    _ = ask(opening("santa-justa", 2))
    expect ask("a ROUTE rossio carmo {manual_chair}") == by_elevator
  })
}

test "travelers who ask at the same time each get a route for their own limits" {
  with_server(() => {
    replies = simulate(only: [], () => {
      tasks.map(
        [manual_chair, power_chair],
        chair => ask("a ROUTE rossio carmo {chair}", client: chair),
      )
    })

    // The power chair is too wide for the elevator, but can climb the hill.
    expect replies[0].starts_with("a ARRIVE 384\n") and replies[1].starts_with("a ARRIVE 1241\n")
  })
}

test "a small packet ends at a resting place, and the next one goes on from there" {
  with_server(() => {
    expect ask("a ROUTE rossio chiado {manual_chair}", size: 256) == """
      a REST 594
      5 justa sidewalk SE 160 -1 Rua Augusta
      7 justa-foot sidewalk SW 80 0 Rua de Santa Justa
      8 justa-top elevator - 30 0 Elevador de Santa Justa
      9 carmo ramp W 114 -3 Passadiço do Carmo

      """
    expect ask("b ROUTE carmo chiado {manual_chair}", size: 256)
      == "b ARRIVE 210\n10 chiado sidewalk SW 210 +2/-4 Rua Serpa Pinto\n"
  })
}

test "a place that isn't on the map is named, and isn't taken for a lack of routes" {
  with_server(() => {
    expect ask("a ROUTE porto carmo {manual_chair}") == "a UNKNOWN porto\n"
    expect ask("a ROUTE carmo faro {manual_chair}") == "a UNKNOWN faro\n"
    expect ask("a ROUTE carmo carmo {manual_chair}") == "a ARRIVE 0\n"
  })
}

// GUIDE

const guide_to_carmo = """
  1 arco N c77 Praça do Comércio
  2 justa N s142+1,s158+1,s171+1 Rua Augusta
  7 justa-foot SW s80 Rua de Santa Justa
  8 justa-top - e30 Elevador de Santa Justa
  9 carmo W r114-3 Passadiço do Carmo

  """
const guide_from_carmo = "10 chiado SW s210+2/-4 Rua Serpa Pinto\n"

test "a guide gives a street in one line, until it bends" {
  with_server(() => {
    expect ask("a GUIDE comercio chiado {manual_chair}")
      == "a ARRIVE 982\n{guide_to_carmo}{guide_from_carmo}"
    expect ask("a GUIDE rossio comercio {manual_chair}") == """
      a ARRIVE 708
      5 justa SE s160-1 Rua Augusta
      4 arco S s171-1,s158-1,s142-1 Rua Augusta
      1 comercio S c77 Praça do Comércio

      """
  })
}

test "in a small packet, a guide needs no detour where a route does" {
  with_server(() => {
    replies = simulate(only: [], () => {
      tasks.map(
        ["GUIDE", "ROUTE"],
        verb => ask("a {verb} comercio chiado {manual_chair}", size: 256, client: verb),
      )
    })

    expect replies[0] == "a REST 982\n{guide_to_carmo}"
    expect replies[1].starts_with("a REST 1302\n") and replies[1].contains("\n5 rossio ")
    expect ask("a GUIDE carmo chiado {manual_chair}", size: 256)
      == "a ARRIVE 210\n{guide_from_carmo}"

    _ = mark("santa-justa closed 1")
    expect ask("a GUIDE comercio chiado {manual_chair}", size: 256)
      == "a NO-ROUTE\n{santa_justa_line}"
  })
}

test "a guide is refused as a route is" {
  with_server(() => {
    expect ask("a GUIDE rossio rossio {manual_chair}") == "a ARRIVE 0\n"
    expect ask("a GUIDE rossio nowhere {manual_chair}") == "a UNKNOWN nowhere\n"
    expect ask("a GUIDE rossio rossio {manual_chair.replace("width=800", "")}") == "a BAD width\n"
    expect ask("a GUIDE rossio rossio {manual_chair}", size: 255) == "a PAD 256\n"
    expect ask("a GUIDE rossio") == "a BAD arguments\n"
  })
}

// The CLOSED lines after NO-ROUTE

test "a closed elevator is named while it's why there's no route, and others aren't" {
  with_server(() => {
    for elevator in Elevator.all {
      _ = mark("{elevator.id()} closed 1")
      expect ask_both("rossio chiado") == "NO-ROUTE\n{santa_justa_line}"
    }

    verb = each("ROUTE", "GUIDE")
    downhill = ask("a {verb} chiado rossio {manual_chair}")
    expect downhill.starts_with("a ARRIVE 1031\n13 ") and not downhill.contains("CLOSED")

    _ = ask(opening("santa-justa", 2))
    expect ask("a {verb} rossio chiado {manual_chair}").starts_with("a ARRIVE 594\n5 justa ")
  })
}

test "NO-ROUTE comes alone if no elevator would help" {
  with_server(() => {
    for elevator in Elevator.all { _ = mark("{elevator.id()} closed 1") }
    expect ask_both("rossio chiado", manual_chair.replace("width=800", "width=851")) == "NO-ROUTE\n"
    expect ask_both("rossio castelo") == "NO-ROUTE\n"
  })
}

test "NO-REST comes alone, even if a closure is its cause" {
  with_machine(() => {
    street = List.filled_by(300, at => {
      "s{at + 1},p{at},p{at + 1},sidewalk,,50,0,0,0,0,1500,none,Rua Direita\n"
    })

    write_northward_map(300, street.join("") + "lift,p0,p300,elevator,lift,50,0,0,0,0,1500,none,\n")
    expect_start(restart("--first-start"))
    for verb in ["ROUTE", "GUIDE"] {
      expect ask("a {verb} p0 p300 {manual_chair}").starts_with("a ARRIVE 50\n")
    }

    expect mark("lift closed 1") == "m MARKED lift closed 1\n"
    expect ask_both("p0 p300") == "NO-REST\n"
  })
}

test "closed elevators are named in the order that the shortest way meets them" {
  with_server(() => {
    for elevator in Elevator.all { _ = mark("{elevator.id()} closed 1") }
    expect ask_both("madalena chiado") == "NO-ROUTE\n{castelo_line}{santa_justa_line}"
    expect ask_both("carmo madalena") == "NO-ROUTE\n{santa_justa_line}{castelo_line}"

    _ = ask(opening("castelo", 2))
    expect ask_both("madalena chiado") == "NO-ROUTE\n{santa_justa_line}"
    expect ask("a ROUTE carmo madalena {manual_chair}").starts_with("a ARRIVE 1103\n10 chiado ")
  })
}

test "CLOSED lines fill the packet to the byte, and the longest fits in the smallest" {
  with_server(() => {
    (first, second, name) = ("a".repeat(32), "b".repeat(32), "n".repeat(100))
    write_segments("""
      id,from,to,kind,elevator,length,slope_up,slope_down,curb_up,curb_down,width,cobbles,name
      1,rossio,carmo,elevator,{first},9,0,0,0,0,900,none,{name}
      2,carmo,chiado,elevator,{second},9,0,0,0,0,900,none,{name}

      """)
    expect_start(restart())
    for id in [first, second] { _ = mark("{id} closed 1") }

    tag = each("a", "the-longest-tags")
    request = "{tag} {each("ROUTE", "GUIDE")} rossio chiado {manual_chair}"
    one = "{tag} NO-ROUTE\nCLOSED {first} {name}\n"
    both = "{one}CLOSED {second} {name}\n"
    expect ask(request, size: both.size) == both
    for size in [256, both.size - 1] { expect ask(request, size) == one }
  })
}
