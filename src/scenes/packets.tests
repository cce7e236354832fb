// Which datagrams get a reply, and how large it may be.
import server/scenarios
import ./clients { ask, manual_chair, opening, send, signed }
import ./machine { with_server }

with scenarios

test "a short request is told to pad itself, unless even that reply would be larger" {
  with_server(() => {
    expect ask("a STATUS santa-justa", size: 255) == "a PAD 256\n"
    expect ask("a STATUS santa-justa", size: 256).starts_with("a ELEVATOR")
    expect send("phone", "a STATUS") == ""
  })
}

test "a datagram that isn't a request gets no reply" {
  with_server(() => {
    for text in ["", "a", "a BAD arguments", "GET / HTTP/1.1", "seventeen-letters STATUS x"] {
      expect ask(text) == ""
    }

    expect send("phone", [u8(0xff); 300]) == ""
    expect ask("a STATUS santa-justa", size: 2049) == ""
    expect ask("a STATUS santa-justa", size: 2048).starts_with("a ELEVATOR")
  })
}

// The proofs don't cover a request that panics, which would get no reply.
test "a request is answered within its size, whatever one of its words is" (
  junk: List<u8>,
  choice: u8,
  padding: u8,
) {
  with_server(() => {
    for request in [
      "ROUTE rossio chiado {manual_chair}",
      "GUIDE rossio chiado {manual_chair}",
      "STATUS castelo",
      signed("castelo closed 1").trim_prefix("m "),
      opening("castelo", 1).trim_prefix("m "),
    ] {
      var words: List<List<u8>> = request.words().map(word => copy word.bytes)
      damaged = 1 + Int(choice) % (words.size - 1)
      name = words[damaged].first_items(words[damaged].find('=')?.checked_add(1) else 0)
      words[damaged] = concat([name, junk.first_items(1000)])

      var datagram = concat(["the-longest-tags ", words.join(" ")])
      datagram.grow_to(256 + Int(padding), ' ')
      reply = send("phone", datagram)
      expect reply.starts_with("the-longest-tags ") and reply.ends_with("\n")
      expect reply.size <= datagram.size
    }
  })
}
