import sim

const quick_time = 10ms  // what a quick try's budget is worth

// Work takes no time in a test, so there are two stand-ins for a search. This one only sleeps, and
// its quick try fails at once. It's cheap, and serves where the question is who gets a turn.
fn sleeping_search(sender: Addr, duration: Duration) -> Text? {
  run(sender, budget => {
    if budget.steps is not none and duration > quick_time { fail OverBudget {} }
    if tasks.sleep(duration) is :woke { "found" } else { none }
  })
}

// This one competes for the processors, and a quick try that fails has used one too. It serves
// where the question is how long a trip takes under load.
fn working_search(sender: Addr, duration: Duration) -> Text? {
  run(sender, budget => {
    if budget.steps is none or duration <= quick_time { return work_for(duration) }
    _ = try work_for(quick_time)
    fail OverBudget {}
  })
}

// Takes this much of a processor's time, in slices that it queues for.
fn work_for(duration: Duration) -> Text? {
  var left = duration
  while left > 0s {
    slice = min(left, 100ms)
    woke = slots.run_when_free("processors", () => cores.count(), forever, () => tasks.sleep(slice))
    if woke != :woke { return none }
    left -= slice
  }

  "found"
}

test "a burst from one address is all answered" {
  replies = tasks.map_index(100, _ => sleeping_search(:v4(1), 10ms))
  expect replies.all(reply => reply == "found")
}

test "a sender who floods the server is turned away, and doesn't hold up another" {
  start = Clock.monotonic()
  (flood, _) = tasks.all(
    () => tasks.map_index(2 * max_searches, i => sleeping_search(:v6(1, u64(i)), 1m)),
    () => {
      _ = tasks.sleep(100ms)
      expect sleeping_search(:v6(2, 0), 10ms) == "found" and Clock.monotonic() - start < 1s
    },
  )
  expect flood.all(reply => reply is none) and Clock.monotonic() - start < 6s
}

// Whether a traveler gets a search at once, while other addresses each keep up many slow ones.
fn is_served_during_flood(addresses: Size, searches_each: Size) -> Bool {
  start = Clock.monotonic()
  (_, is_served) = tasks.all(
    () => tasks.map_index(
      addresses * searches_each,
      i => sleeping_search(:v4(u32(1 + i / searches_each)), 1m),
    ),
    () => {
      _ = tasks.sleep(100ms)
      sleeping_search(:v4(0), 10ms) == "found" and Clock.monotonic() - start < 1s
    },
  )
  is_served
}

test "eight senders can't take every search" { expect is_served_during_flood(8, 128) }

test "fewer than 1,024 senders can't shut a traveler out, however they divide their flood" (
  count: u16,
) {
  addresses = 1 + Int(count) % 1023
  expect is_served_during_flood(addresses, 2500.ceil_div(addresses))
}

test "1,023 senders leave room for one more" { expect is_served_during_flood(1023, each(1, 2, 3)) }

test "a search that gives up isn't run again as a spare" {
  var runs = 0
  reply = run(:v4(1), _ => {
    runs += 1
    none
  })

  expect reply is none and runs == 1
}

test "within the load that's withstood, a short trip is answered whatever the others ask for" {
  set_time_limit(120s)
  sim.set_max_delay(0ms)
  (addresses, per_second) = each((1, 200), (50, 20), (50, 200), (500, 100), (1000, 200))
  (their_trip, burst) = (each(50ms, 1s, 1m), each(1, per_second))
  _ = tasks.all(
    () => tasks.map_index(8 * per_second, i => {
      _ = tasks.sleep(1s * (i / burst * burst) / per_second)
      working_search(:v4(u32(1 + i % addresses)), their_trip)
    }),
    () => tasks.map_index(16, i => {
      _ = tasks.sleep(500ms * i)
      start = Clock.monotonic()
      expect working_search(:v4(0), 5ms) == "found" and Clock.monotonic() - start < 2s
    }),
  )
}

test "one sender's long trips leave room for another's" {
  _ = tasks.all(
    () => tasks.map_index(128, _ => sleeping_search(:v4(1), 1m)),
    () => {
      _ = tasks.sleep(100ms)
      expect sleeping_search(:v4(2), 4s) == "found"
    },
  )
}
