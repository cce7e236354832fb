import system { FakeDisk }
import server/rules

with Fs, Disk, FileInfo, FileControl = FakeDisk.new()

test "an elevator that's closed during a search is avoided too" {
  with saved_state.Store = database.open_in("data") {
    reply = avoiding_closures(closed => {
      mark = Mark { condition: :closed, number: 1 }
      expect database.change(rules.no_caller(), (state, _) => state.record("bica", mark)) catch _ {
        false
      }

      "avoids {closed.keys().join(" ")}"
    })

    expect reply == "avoids bica"
  }
}
