import system { FakeDisk }

with Fs, Disk, FileInfo, FileControl = FakeDisk.new()

fn read_back(bytes: [u8]) -> Receipt {
  Fs.files["data/receipt"] = copy bytes
  read("data") catch _ { panic("the file is there") }
}

test "a write that's torn anywhere leaves the old revision or the new, and never a mix" {
  (older, latest, next) = (slot_for(199), slot_for(200), slot_for(300))
  is_start_written = each(false, true)
  for at in 0..=80 {
    torn = if is_start_written { next[..at] + older[at..] } else { older[..at] + next[at..] }
    for (bytes, slot) in [(torn + latest, 0), (latest + torn, 1)] {
      expect read_back(bytes)
        == if torn == next { :whole(300, 1 - slot) } else { :whole(200, slot) }
    }
  }
}

test "a receipt that's cut anywhere is damaged" {
  whole = slot_for(1) + slot_for(2)
  for size in 0..whole.size { expect read_back(whole[..size]) is :damaged }
}
