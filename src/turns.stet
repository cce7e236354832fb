// Shares the processors among senders, since a search can cost far more than its request.
import addr { Addr }
import cores
import tasks
import server/slots

const time_limit = 5s

// These count searches that are waiting too. Many phones can share a carrier's address.
pub const max_searches = 1024
const searches = slots.Limit { name: "searches", max_per_key: max_searches }
const searches_per_sender = slots.Limit { name: "searches per sender", max_per_key: 128 }

// Runs `search` once it's the sender's turn. Returns none if the server is too busy for it.
pub fn run(sender: Addr, search: fn() -> Text?) -> Text? {
  key = network_of(sender)
  tasks.limit_waits(time_limit, () => {
    try slots.try_run(searches_per_sender, key, () => {
      try slots.try_run(searches, "", () => {
        try slots.run_when_free(key, () => cores.count(), time_limit, search)
      })
    })
  })
}

// Whoever has one IPv6 address has its whole /64.
fn network_of(address: Addr) -> Text {
  match address {
    :v4(_) => "{address}"
    :v6(network, _) => "{Addr.v6(network, 0)}"
  }
}
