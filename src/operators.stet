// Operators mark elevators as open or closed. They sign each mark, so their key is never sent.
import keys
import server/config
import server/rules
import server/saved_state
import ./elevators { database, Mark }

const min_key_size = 16

pub type Outcome =
  | recorded
  | out_of_turn  // It isn't the elevator's next mark.
  | denied       // Its signature is wrong.
  | unconfirmed  // It may or may not have been saved, and is safe to send again.

pub fn read_key() -> keys.Key {
  claim if succeeds {
    last Keys.get("OPERATOR_KEY") returned some(found) and identical(found, result)
  }

  if Keys.get("OPERATOR_KEY") is some(key) and keys.has_min_size(key, min_key_size) { return key }
  fail config.exit_error(2, "OPERATOR_KEY must be set to a secret of {min_key_size} bytes or more")
}

spec fn is_signed(key: keys.Key, elevator: Str, mark: Mark, signature: [u8]) -> Bool {
  any keys.verify(used_key, message, given) returned some(_) {
    identical(used_key, key)
      and given == signature
      and message == match mark.condition {
        :open => "MARK {elevator} open {mark.number}"
        :closed => "MARK {elevator} closed {mark.number}"
      }
  }
}

pub fn submit(key: keys.Key, elevator: Str, mark: Mark, signature: [u8]) -> Outcome {
  // Only this mark is saved, and only if the signature is that of all of it, under this key.
  claim before save(saved_elevator, saved_mark) {
    saved_elevator == elevator and saved_mark == mark and is_signed(key, elevator, mark, signature)
  }

  // It's denied just when that check fails, and confirmed just when it has been saved.
  claim (result is :denied) == (keys.verify returned none)
  claim (result is :recorded) == (save returned true)

  message = "MARK {elevator} {mark.condition.name} {mark.number}"
  {
    if keys.verify(key, message, signature) is none { return :denied }
    if save(elevator, mark) { Outcome.recorded } else { Outcome.out_of_turn }
  } catch e {
    Log.line("couldn't mark {elevator}: {e}")
    :unconfirmed
  }
}

fn save(elevator: Str, mark: Mark) -> Bool {
  claim if succeeds and result {
    elevators.State.record(_, elevator, mark) returned true
      and saved_state.Database.change returned _
  }

  database.change(rules.no_caller(), (state, _) => {
    // The change is this mark, or else nothing.
    claim every id: Text {
      state.latest_mark(id) == (old state).latest_mark(id)
        or (id == elevator and state.latest_mark(id) == mark)
    }

    state.record(elevator, mark)
  })
}
