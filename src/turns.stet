// Shares the processors among senders, since a search can cost far more than its request. Each
// search first gets a quick try, and those go ahead of the searches that need longer.
import addr { Addr }
import cores
import tasks
import server/slots
import ./budgets { Budget, OverBudget }

const time_limit = 5s

// This takes about 10 ms, so 200 tries a second need two processors.
const quick_budget = Budget { steps: 60_000 }

// Once a quick try has waited this long, the full searches are stopped to free their processors.
const patience = 500ms
const crowded = tasks.Notify.new()

// These count searches that are waiting too. Many phones can share a carrier's address.
const searches = slots.Limit { name: "searches", max_per_key: 1024 }
const searches_per_sender = slots.Limit { name: "searches per sender", max_per_key: 128 }

// A few senders could take all of those, so each of the others can still have one spare.
const spares = slots.Limit { name: "spare searches", max_per_key: 1024 }
const spares_per_sender = slots.Limit { name: "spare searches per sender", max_per_key: 1 }

pub const max_searches = searches.max_per_key + spares.max_per_key

type Search = fn(Budget) -> Text? fails OverBudget

// The quick tries that are running, or are in line for a processor.
type Tries { count: Int = 0 }

fn Tries.add(edit self, change: Int) { @count += change }
fn Tries.size(self) -> Int { @count }

shared port QuickTries = Tries { add, size }
default QuickTries = Tries {}

unique type QuickTry {} cleanup QuickTries.add(-1)

// Runs `search` once it's the sender's turn. Returns none if the server is too busy for it.
pub fn run(sender: Addr, search: Search) -> Text? {
  key = network_of(sender)
  tasks.limit_waits(time_limit, () => {
    try slots.try_run(searches_per_sender, key, () => {
      slots.try_run(searches, "", () => run_in_turn(key, search)) else run_as_spare(key, search)
    })
  })
}

fn run_as_spare(key: Str, search: Search) -> Text? {
  try slots.try_run(spares_per_sender, key, () => {
    try slots.try_run(spares, "", () => run_in_turn(key, search))
  })
}

fn run_in_turn(key: Str, search: Search) -> Text? {
  try_quickly(key, search) catch _ { run_in_full(key, search) }
}

fn try_quickly(key: Str, search: Search) -> Text? {
  try slots.run_when_free("quick {key}", () => cores.count(), time_limit, () => {
    QuickTries.add(1)
    _counted = QuickTry {}
    since = Clock.monotonic()
    try slots.run_when_free("quick", () => cores.count(), time_limit, () => {
      if Clock.monotonic() - since > patience { crowded.wake_all() }
      search(quick_budget)
    })
  })
}

fn run_in_full(key: Str, search: Search) -> Text? {
  try slots.run_when_free("full {key}", () => cores.count(), time_limit, () => {
    try slots.run_when_free("full", () => room_for_full_searches(), time_limit, () => {
      tasks.cancel_on_wake(crowded, () => {
        search(budgets.unlimited) catch _ { panic("that budget can't run out") }
      })
    })
  })
}

// One sender can't take all of these, and none is free while quick tries are piling up.
fn room_for_full_searches() -> Int { max(2 * cores.count() - QuickTries.size(), 0) }

// Whoever has one IPv6 address has its whole /64.
fn network_of(address: Addr) -> Text {
  match address {
    :v4(_) => "{address}"
    :v6(network, _) => "{Addr.v6(network, 0)}"
  }
}
