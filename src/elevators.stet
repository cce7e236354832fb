// Which elevators are working. This is all that the server saves.
import codec
import server/rules
import server/saved_state
import server/store
import ./ids { Id, is_lowercase_hex }

pub type Condition = open | closed

// An elevator's marks are numbered from 1, in the order that they were made.
pub data Mark { condition: Condition, number: Size }

// An elevator gets a random stamp at each mark and each start, so whoever can quote that has seen
// its mark since then. Stamps aren't saved, or a restore would bring back one that's been used.
pub type Stamp = Text where it.size == 16 and is_lowercase_hex(it)

pub fn new_stamp() -> Stamp { codec.hex(Random.bytes(8)) }

// Only an open quotes a stamp, which is the one that its operator has seen.
pub type Action = close | open(seen: Stamp)

// What an operator asks for, and signs.
pub data MarkRequest { elevator: Id, action: Action, number: Size }

pub fn MarkRequest.mark(self) -> Mark {
  claim result.number == @number and (result.condition is :closed) == (@action is :close)

  Mark { condition: if @action is :open(_) { :open } else { :closed }, number: @number }
}

pub type State {
  marks: store.Table<Text, Mark> = store.Table(),
  stamps: store.Table<Text, Stamp, store.Unsaved> = store.Table(),

  // The segments that each elevator had at its latest mark. Earlier builds didn't save these.
  pub readonly segments: store.Table<Text, List<Id>> = store.Table(),

  // This rises with each change that's saved, so that a receipt can show that one was lost.
  pub readonly revision: Size = 0,
}

pub State is store.Tables { removed = ["stamps"] }

pub State is saved_state.Stored {
  // Whatever code changes the state, no mark is removed, and each gives way only to the next. So a
  // number is never used twice, and an old packet can never apply again.
  fn rules(before: State, after: State, edit tx: saved_state.Tx) {
    are_in_turn = after.marks.all_changes(before.marks, (_, earlier, later) => {
      later is some(mark) and mark.number == (earlier?.number else 0) + 1
    })

    kept_turns = tx.keeps_rule("a mark is only replaced by the elevator's next one", are_in_turn)
    proved require kept_turns

    is_revised = after.revision > before.revision
    is_counted = after.revision >= before.revision
      and after.marks.all_changes(before.marks, (_, _, _) => is_revised)
      and after.segments.all_changes(before.segments, (_, _, _) => is_revised)
    kept_count = tx.keeps_rule("each change raises the revision", is_counted)
    proved require kept_count
  }
}

pub const database = saved_state.Database<State>.new()

pub fn State.latest_mark(self, elevator: Str) -> Mark {
  claim if @marks.row(elevator) is some(saved) {
    result == saved
  } else {
    result.condition is :open and result.number == 0
  }

  @marks.get(elevator) else Mark { condition: :open, number: 0 }
}

pub fn State.revise(edit self) { @revision += 1 }

pub fn State.stamp(self, elevator: Str) -> Stamp? { @stamps.get(elevator) }

pub fn State.closed_elevators(self) -> Set<Text> {
  claim every elevator: Text {
    result.has(elevator) == (@latest_mark(elevator).condition is :closed)
  }

  Set.of(@marks.all().keys().filter(elevator => @latest_mark(elevator).condition is :closed))
}

// Whether the elevator is closed, and that closure stands for the segment.
pub spec fn State.closes(self, elevator: Str, segment: Str) -> Bool {
  @latest_mark(elevator).condition is :closed
    and @segments.row(elevator) is some(ids)
    and any id in ids { id == segment }
}

// Records a mark with its elevator's `segments` and the stamp `fresh`, if it's the next one. An
// open has to quote the current stamp too. So an early, late or replayed packet can't undo a
// closure. Returns whether the mark now stands, which is also true of a repeat of the latest.
pub fn State.record(edit self, request: MarkRequest, segments: [Id], fresh: Stamp) -> Bool {
  spec is_next = request.number == (old self).latest_mark(request.elevator).number + 1
  spec is_current = match request.action {
    :close => true
    :open(seen) => (old self).stamp(request.elevator) == seen
  }

  claim if is_next and is_current {
    @latest_mark(request.elevator) == request.mark()
      and @stamp(request.elevator) == fresh
      and @segments.row(request.elevator) == segments
  } else {
    @is_unchanged(old self, request.elevator)
  }

  claim result == (@latest_mark(request.elevator) == request.mark())
  claim every other: Text {
    if other != request.elevator { @is_unchanged(old self, other) }
  }

  elevator = request.elevator
  latest = @latest_mark(elevator)
  if request.number != latest.number + 1 { return request.mark() == latest }
  if request.action is :open(seen) and @stamp(elevator) != seen { return false }
  @marks.put(elevator, request.mark())
  @stamps.put(elevator, fresh)
  @segments.put(elevator, segments)
  @revise()
  true
}

pub spec fn State.is_unchanged(self, before: State, elevator: Str) -> Bool {
  @latest_mark(elevator) == before.latest_mark(elevator)
    and @stamp(elevator) == before.stamp(elevator)
    and @segments.row(elevator) == before.segments.row(elevator)
}

// Gives each of these elevators a new stamp, so that no open from before this start fits.
pub fn draw_stamps(elevators: [Text]) {
  drawn = elevators.map(id => (id, new_stamp()))
  database.change(rules.no_caller(), (state, _) => {
    claim every id: Text {
      state.latest_mark(id) == (old state).latest_mark(id)
        and state.segments.row(id) == (old state).segments.row(id)
    }

    for (id, stamp) in drawn { state.stamps.put(id, stamp) }
  })
}

// Gives a closure that an earlier build saved the segments that its elevator has on this map.
pub fn fill_in_segments(elevators: Map<Text, List<Id>>) {
  database.change(rules.no_caller(), (state, _) => {
    claim every id: Text {
      state.latest_mark(id) == (old state).latest_mark(id)
        and if (old state).segments.row(id) is some(saved) { state.segments.row(id) == saved }
    }

    for id, segments in elevators {
      if state.latest_mark(id).condition is :closed and not state.segments.has(id) {
        state.segments.put(id, segments)
        state.revise()
      }
    }
  })
}

// These are just the elevators that were closed at one of the times that the state was read.
pub spec fn were_closed(elevators: Set<Text>) -> Bool {
  any saved_state.Database<State>.state returned state {
    every elevator: Text {
      elevators.has(elevator) == (state.latest_mark(elevator).condition is :closed)
    }
  }
}

// These include every elevator that was closed when the state was last read.
pub spec fn has_latest_closures(elevators: Set<Text>) -> Bool {
  last saved_state.Database<State>.state returned state and every elevator: Text {
    if state.latest_mark(elevator).condition is :closed { elevators.has(elevator) }
  }
}

// Passes the closed elevators to `answer`. If another one is closed while that waits, its result
// might lead there, so it's called again.
pub fn avoiding_closures<E>(answer: fn(Set<Text>) -> Text? fails E) -> Text? fails E {
  loop {
    avoided = database.state().closed_elevators()
    reply = try answer(avoided)
    if avoided.has_all(database.state().closed_elevators()) { return reply }
  }
}
