// Operators mark elevators as open or closed. They sign each mark, so their key is never sent.
import keys
import server/config
import server/rules
import ./elevators { database, Mark }

const min_key_size = 16

pub type Outcome =
  | recorded
  | out_of_turn  // It isn't the elevator's next mark.
  | denied       // Its signature is wrong.
  | unconfirmed  // It may or may not have been saved, and is safe to send again.

pub fn read_key() -> keys.Key {
  if Keys.get("OPERATOR_KEY") is some(key) and keys.has_min_size(key, min_key_size) { return key }
  fail config.exit_error(2, "OPERATOR_KEY must be set to a secret of {min_key_size} bytes or more")
}

pub fn submit(key: keys.Key, elevator: Str, mark: Mark, signature: [u8]) -> Outcome {
  claim before save { keys.verify returned some(_) }

  message = "MARK {elevator} {mark.condition.name} {mark.number}"
  {
    if keys.verify(key, message, signature) is none { return :denied }
    if save(elevator, mark) { Outcome.recorded } else { Outcome.out_of_turn }
  } catch e {
    Log.line("couldn't mark {elevator}: {e}")
    :unconfirmed
  }
}

fn save(elevator: Str, mark: Mark) -> Bool {
  database.change(rules.no_caller(), (state, _) => state.record(elevator, mark))
}
