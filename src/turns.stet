// Shares the processors among senders, since a search can cost far more than its request. Within
// its time limit, a search goes through three stages:
//
// 1. It's admitted if its sender and the server each have room for another search. If only the
//    server is full, it may still be admitted as its sender's one spare. Otherwise it's refused.
// 2. It waits in the quick lane, and is tried with a small budget. A short trip ends here.
// 3. If that budget runs out, it waits in the full lane, and begins again with no budget.
//
// The quick lane goes first in two ways. Each try that's queued or running takes a turn away from
// the full lane, and a try that has waited too long stops the full searches that are running.
import addr { Addr }
import cores
import tasks
import server/slots
import ./budgets { Budget, OverBudget }

const time_limit = 5s

type Search = fn(Budget) -> Text? fails OverBudget

// Runs `search` once it's the sender's turn. Returns none if the server is too busy for it.
pub fn run(sender: Addr, search: Search) -> Text? {
  network = network_of(sender)
  tasks.limit_waits(time_limit, () => {
    admit(network, () => try_quickly(network, search) catch _ { run_in_full(network, search) })
  })
}

// Whoever has one IPv6 address has its whole /64.
fn network_of(address: Addr) -> Text {
  match address {
    :v4(_) => "{address}"
    :v6(network, _) => "{Addr.v6(network, 0)}"
  }
}

// Admission

// These count searches that are waiting too. Many phones can share a carrier's address.
const searches = slots.Limit { name: "searches", max_per_key: 1024 }
const searches_per_sender = slots.Limit { name: "searches per sender", max_per_key: 128 }

// A few senders could take all of those, so each of the others can still have one spare.
const spares = slots.Limit { name: "spare searches", max_per_key: 1024 }
const spares_per_sender = slots.Limit { name: "spare searches per sender", max_per_key: 1 }

pub const max_searches = searches.max_per_key + spares.max_per_key

fn admit(network: Str, work: fn() -> Text?) -> Text? {
  try slots.try_run(searches_per_sender, network, () => {
    slots.try_run(searches, "", work) else admit_as_spare(network, work)
  })
}

fn admit_as_spare(network: Str, work: fn() -> Text?) -> Text? {
  try slots.try_run(spares_per_sender, network, () => try slots.try_run(spares, "", work))
}

// The two lanes

// This takes about 10 ms, so 200 tries a second need two processors.
const quick_budget = Budget { steps: 60_000 }

// A quick try that has waited this long wakes `crowded`, which stops the full searches.
const patience = 500ms
const crowded = tasks.Notify.new()

fn try_quickly(network: Str, search: Search) -> Text? {
  take_turn(:quick, network, waited => {
    if waited > patience { crowded.wake_all() }
    search(quick_budget)
  })
}

fn run_in_full(network: Str, search: Search) -> Text? {
  take_turn(:full, network, _ => {
    tasks.cancel_on_wake(crowded, () => {
      search(budgets.unlimited) catch _ { panic("that budget can't run out") }
    })
  })
}

type Lane = quick | full

// How many searches may run in the lane at once. One sender can't take all of the full lane's
// turns, and none of those is free while quick tries are piling up.
fn Lane.turn_count(self) -> Int {
  match self {
    :quick => cores.count()
    :full => max(2 * cores.count() - QuickTries.size(), 0)
  }
}

// A search waits in its sender's own queue, which lets one through for each processor, and then in
// the lane's shared queue. `work` is told how long the second wait took.
fn take_turn<E>(lane: Lane, network: Str, work: fn(Duration) -> Text? fails E) -> Text? fails E {
  try slots.run_when_free("{lane.name} {network}", () => cores.count(), time_limit, () => {
    _counted = if lane is :quick { some(count_quick_try()) } else { none }
    since = Clock.monotonic()
    try slots.run_when_free(lane.name, () => lane.turn_count(), time_limit, () => {
      work(Clock.monotonic() - since)
    })
  })
}

// The quick tries that are running, or are in the lane's shared queue.
type Tries { count: Int = 0 }

fn Tries.add(edit self, change: Int) { @count += change }
fn Tries.size(self) -> Int { @count }

shared port QuickTries = Tries { add, size }
default QuickTries = Tries {}

// A try is counted until this is dropped, however its task ends.
unique type QuickTry {} cleanup QuickTries.add(-1)

fn count_quick_try() -> QuickTry {
  QuickTries.add(1)
  QuickTry {}
}
