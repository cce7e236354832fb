// These tests run the real main on a simulated network, disk and clock.
import server/scenarios { checkpoint, send_sigterm, udp_connect_to, write_bytes }

with scenarios

const places: [u8] = embed "../demo/lisbon/places.csv"
const segments: [u8] = embed "../demo/lisbon/segments.csv"

fn with_server(scenario: fn()) {
  scenarios.run(
    main,
    settings: ["--listen", "127.0.0.1:8090", "--map", "map", "--data", "data"],
    files: [("map/places.csv", places), ("map/segments.csv", segments)],
    scenario,
  )
}

// Sends one datagram, and returns the reply, which is empty if there wasn't one.
fn send(client: Str, datagram: [u8]) -> Text {
  udp_connect_to(client, 8090)
  write_bytes(client, datagram, 10s).bytes().utf8_lossy()
}

fn ask(request: Str, size: Size = 1200, client: Str = "phone") -> Text {
  send(client, request.pad_end(size))
}

test "an elevator is open until it's marked" {
  with_server(() => {
    expect ask("a STATUS santa-justa") == "a ELEVATOR santa-justa open 0\n"
    expect ask("b STATUS") == "b BAD arguments\n"
    expect ask("c STATUS glória") == "c BAD elevator\n"
    expect ask("d STATUS bica") == "d UNKNOWN bica\n"
  })
}

test "a short request is told to pad itself, unless even that reply would be larger" {
  with_server(() => {
    expect ask("a STATUS santa-justa", size: 255) == "a PAD 256\n"
    expect ask("a STATUS santa-justa", size: 256).starts_with("a ELEVATOR")
    expect send("phone", "a STATUS") == ""
  })
}

test "a datagram that isn't a request gets no reply" {
  with_server(() => {
    for text in ["", "a", "a BAD arguments", "GET / HTTP/1.1", "seventeen-letters STATUS x"] {
      expect ask(text) == ""
    }

    expect send("phone", [u8(0xff); 300]) == ""
    expect ask("a STATUS santa-justa", size: 2049) == ""
    expect ask("a STATUS santa-justa", size: 2048).starts_with("a ELEVATOR")
  })
}

test "SIGTERM stops the server at once" {
  with_server(() => {
    since = checkpoint()
    send_sigterm()
    expect since.exit_codes() == [0] and checkpoint().at - since.at < 1000
  })
}
