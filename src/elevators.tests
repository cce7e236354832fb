import system { FakeDisk }

with Fs, Disk, FileInfo, FileControl = FakeDisk.new()

test "an elevator that's closed during a search is avoided too" {
  with saved_state.Store = database.open_in("data") {
    reply = avoiding_closures(closed => {
      request = MarkRequest { elevator: "bica", action: :close, number: 1 }
      fresh = new_stamp()
      expect database.change(
        rules.no_caller(),
        (state, _) => state.record(request, ["s1"], fresh),
      ) catch _ {
        false
      }

      "avoids {closed.keys().join(" ")}"
    })

    expect reply == "avoids bica"
  }
}

// Whether the store takes this change, after bica's second mark has closed it.
fn is_saved(is_revised: Bool = true, change: pure fn(edit State)) -> Bool {
  var before = State {}
  before.marks.put("bica", Mark { condition: :closed, number: 2 })
  var after = copy before, tx = saved_state.fake_tx("", Moment.epoch())
  change(edit after)
  if is_revised { after.revise() }
  saved_state.run_rules(before, after, edit tx)
  tx.broken_rule is none
}

test "the store takes only an elevator's next mark, even from code that skips `record`" {
  mark = Mark { condition: each(Condition.all), number: each(0..=4) }
  is_repeat = mark == Mark { condition: :closed, number: 2 }
  expect is_saved(state => state.marks.put("bica", mark)) == (mark.number == 3 or is_repeat)
  expect is_saved(state => state.marks.put("lavra", mark)) == (mark.number == 1)
}

test "the store never lets a mark be removed" {
  expect not is_saved(state => { _ = state.marks.remove("bica") })
}

test "the store takes no change that a receipt would miss" {
  next = Mark { condition: :open, number: 3 }
  expect not is_saved(is_revised: false, state => state.marks.put("bica", next))
  expect not is_saved(is_revised: false, state => state.segments.put("bica", ["s1"]))
}
