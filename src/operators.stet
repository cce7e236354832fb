// Operators mark elevators as open or closed. They sign each mark, so their key is never sent.
import keys
import server/rules
import server/saved_state
import ./elevators { database, Mark, Stamp }
import ./exits
import ./ids { Id }

const min_key_size = 16

pub type Outcome =
  | recorded
  | out_of_turn  // It isn't the elevator's next mark, or it opens it without the current stamp.
  | denied       // Its signature is wrong.
  | unconfirmed  // It may or may not have been saved, and is safe to send again.

pub fn read_key() -> keys.Key {
  claim if succeeds {
    last Keys.get("OPERATOR_KEY") returned some(found) and identical(found, result)
  }

  if Keys.get("OPERATOR_KEY") is some(key) and keys.has_min_size(key, min_key_size) { return key }
  fail exits.wrong_setup("OPERATOR_KEY must be set to a secret of {min_key_size} bytes or more")
}

spec fn is_signed(key: keys.Key, elevator: Str, mark: Mark, seen: Stamp?, signature: [u8]) -> Bool {
  any keys.verify(used_key, message, given) returned some(_) {
    identical(used_key, key) and given == signature and match (mark.condition, seen) {
      (:open, some(stamp)) => message == "MARK {elevator} open {mark.number} {stamp}"
      (:closed, none) => message == "MARK {elevator} closed {mark.number}"
      else => false
    }
  }
}

pub fn submit(
  key: keys.Key,
  elevator: Str,
  segments: [Id],
  mark: Mark,
  seen: Stamp?,
  signature: [u8],
) -> Outcome {
  proved require (seen is none) == (mark.condition is :closed)

  // Only this mark is saved, and only if the signature is that of all of it, under this key.
  claim before save(saved_elevator, saved_segments, saved_mark, saved_seen) {
    saved_elevator == elevator
      and saved_segments == segments
      and saved_mark == mark
      and saved_seen == seen
      and is_signed(key, elevator, mark, seen, signature)
  }

  // It's denied just when that check fails, and confirmed just when it has been saved.
  claim (result is :denied) == (keys.verify returned none)
  claim (result is :recorded) == (save returned true)

  var message = "MARK {elevator} {mark.condition.name} {mark.number}"
  if seen is some(stamp) { message.add(" {stamp}") }
  {
    if keys.verify(key, message, signature) is none { return :denied }
    if save(elevator, segments, mark, seen) { Outcome.recorded } else { Outcome.out_of_turn }
  } catch e {
    Log.line("couldn't mark {elevator}: {e}")
    :unconfirmed
  }
}

fn save(elevator: Str, segments: [Id], mark: Mark, seen: Stamp?) -> Bool {
  claim if succeeds and result {
    saved_state.Database.change returned _ and any elevators.new_stamp returned drawn {
      elevators.State.record(_, elevator, segments, mark, seen, drawn) returned true
    }
  }

  fresh = elevators.new_stamp()
  database.change(rules.no_caller(), (state, _) => {
    // The change is this mark with its new stamp and its segments, or else nothing.
    claim every id: Text {
      state.is_unchanged(old state, id)
        or (id == elevator
          and state.latest_mark(id) == mark
          and state.stamp(id) == fresh
          and state.segments.row(id) == segments)
    }

    // A closure is undone only by someone who has quoted its stamp.
    claim every id: Text {
      if (old state).latest_mark(id).condition is :closed
          and state.latest_mark(id).condition is :open {
        seen is some(quoted) and (old state).stamp(id) == quoted
      }
    }

    state.record(elevator, segments, mark, seen, fresh)
  })
}
