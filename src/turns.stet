// Shares the processors among senders, since a search can cost far more than its request.
import addr { Addr }
import cores
import tasks
import server/slots

const time_limit = 5s

// These count searches that are waiting too. Many phones can share a carrier's address.
const searches = slots.Limit { name: "searches", max_per_key: 1024 }
const searches_per_sender = slots.Limit { name: "searches per sender", max_per_key: 128 }

// A few senders could take all of those, so each of the others can still have one spare.
const spares = slots.Limit { name: "spare searches", max_per_key: 1024 }
const spares_per_sender = slots.Limit { name: "spare searches per sender", max_per_key: 1 }

pub const max_searches = searches.max_per_key + spares.max_per_key

// Runs `search` once it's the sender's turn. Returns none if the server is too busy for it.
pub fn run(sender: Addr, search: fn() -> Text?) -> Text? {
  key = network_of(sender)
  tasks.limit_waits(time_limit, () => {
    try slots.try_run(searches_per_sender, key, () => {
      slots.try_run(searches, "", () => run_in_turn(key, search)) else run_as_spare(key, search)
    })
  })
}

fn run_as_spare(key: Str, search: fn() -> Text?) -> Text? {
  try slots.try_run(spares_per_sender, key, () => {
    try slots.try_run(spares, "", () => run_in_turn(key, search))
  })
}

fn run_in_turn(key: Str, search: fn() -> Text?) -> Text? {
  try slots.run_when_free(key, () => cores.count(), time_limit, search)
}

// Whoever has one IPv6 address has its whole /64.
fn network_of(address: Addr) -> Text {
  match address {
    :v4(_) => "{address}"
    :v6(network, _) => "{Addr.v6(network, 0)}"
  }
}
