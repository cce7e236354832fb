// Operators mark elevators as open or closed. They sign each mark, so their key is never sent.
import keys
import server/rules
import server/saved_state
import ./elevators { database, MarkRequest }
import ./exits
import ./ids { Id }

const min_key_size = 16

pub data SignedMark { request: MarkRequest, signature: List<u8> }

pub type Outcome =
  | recorded
  | out_of_turn  // It isn't the elevator's next mark, or it opens it without the current stamp.
  | denied       // Its signature is wrong.
  | unconfirmed  // It may or may not have been saved, and is safe to send again.

pub fn read_key() -> keys.Key {
  claim if succeeds {
    last Keys.get("OPERATOR_KEY") returned some(found) and identical(found, result)
  }

  if Keys.get("OPERATOR_KEY") is some(key) and keys.has_min_size(key, min_key_size) { return key }
  fail exits.wrong_setup("OPERATOR_KEY must be set to a secret of {min_key_size} bytes or more")
}

spec fn is_signed(key: keys.Key, signed: SignedMark) -> Bool {
  request = signed.request
  any keys.verify(used_key, message, given) returned some(_) {
    identical(used_key, key) and given == signed.signature and match request.action {
      :open(stamp) => message == "MARK {request.elevator} open {request.number} {stamp}"
      :close => message == "MARK {request.elevator} closed {request.number}"
    }
  }
}

// `segments` are those that the map gives the elevator.
pub fn submit(key: keys.Key, signed: SignedMark, segments: [Id]) -> Outcome {
  // Only this mark is saved, and only if the signature is that of all of it, under this key.
  claim before save(saved, saved_segments) {
    saved == signed.request and saved_segments == segments and is_signed(key, signed)
  }

  // It's denied just when that check fails, and confirmed just when it has been saved.
  claim (result is :denied) == (keys.verify returned none)
  claim (result is :recorded) == (save returned true)

  request = signed.request
  var message = "MARK {request.elevator} {request.mark().condition.name} {request.number}"
  if request.action is :open(stamp) { message.add(" {stamp}") }
  {
    if keys.verify(key, message, signed.signature) is none { return :denied }
    if save(request, segments) { Outcome.recorded } else { Outcome.out_of_turn }
  } catch e {
    Log.line("couldn't mark {request.elevator}: {e}")
    :unconfirmed
  }
}

fn save(request: MarkRequest, segments: [Id]) -> Bool {
  claim if succeeds and result {
    saved_state.Database.change returned _ and any elevators.new_stamp returned drawn {
      elevators.State.record(_, request, segments, drawn) returned true
    }
  }

  fresh = elevators.new_stamp()
  database.change(rules.no_caller(), (state, _) => {
    // The change is this mark with its new stamp and its segments, or else nothing.
    claim every id: Text {
      state.is_unchanged(old state, id)
        or (id == request.elevator
          and state.latest_mark(id) == request.mark()
          and state.stamp(id) == fresh
          and state.segments.row(id) == segments)
    }

    // A closure is undone only by someone who has quoted its stamp.
    claim every id: Text {
      if (old state).latest_mark(id).condition is :closed
          and state.latest_mark(id).condition is :open {
        request.action is :open(quoted) and (old state).stamp(id) == quoted
      }
    }

    state.record(request, segments, fresh)
  })
}
