fn search_for(sender: Addr, duration: Duration) -> Text? {
  run(sender, () => if tasks.sleep(duration) is :woke { "found" } else { none })
}

test "a burst from one address is all answered" {
  replies = tasks.map_index(100, _ => search_for(:v4(1), 10ms))
  expect replies.all(reply => reply == "found")
}

test "a sender who floods the server is turned away, and doesn't hold up another" {
  start = Clock.monotonic()
  (flood, _) = tasks.all(
    () => tasks.map_index(2 * max_searches, i => search_for(:v6(1, u64(i)), 1m)),
    () => {
      _ = tasks.sleep(100ms)
      expect search_for(:v6(2, 0), 10ms) == "found" and Clock.monotonic() - start < 1s
    },
  )
  expect flood.all(reply => reply is none) and Clock.monotonic() - start < 6s
}

// Whether a traveler gets a search at once, while other addresses each keep up many slow ones.
fn is_served_during_flood(addresses: Size, searches_each: Size) -> Bool {
  start = Clock.monotonic()
  (_, is_served) = tasks.all(
    () => tasks.map_index(
      addresses * searches_each,
      i => search_for(:v4(u32(1 + i / searches_each)), 1m),
    ),
    () => {
      _ = tasks.sleep(100ms)
      search_for(:v4(0), 10ms) == "found" and Clock.monotonic() - start < 1s
    },
  )
  is_served
}

test "eight senders can't take every search" { expect is_served_during_flood(8, 128) }

test "fewer than 1,024 senders can't shut a traveler out, however they divide their flood" (
  count: u16,
) {
  addresses = 1 + Int(count) % 1023
  expect is_served_during_flood(addresses, 2500.ceil_div(addresses))
}

test "1,023 senders leave room for one more" { expect is_served_during_flood(1023, each(1, 2, 3)) }

test "a search that gives up isn't run again as a spare" {
  var runs = 0
  reply = run(:v4(1), () => {
    runs += 1
    none
  })

  expect reply is none and runs == 1
}
