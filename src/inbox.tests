import system { FakeDisk }

with Fs, Disk, FileInfo, FileControl = FakeDisk.new()

fn open_records() -> Records { records.open(io.Folder.open_or_create("out")) }

fn saved_text(own: Records) -> List<Text> {
  numbers(own).map(number => load(own, number).addition.bytes.utf8_lossy())
}

test "a new run carries on after the newest chunk" {
  own = open_records()
  for contents in ["a", "ab", "ab", "abcd"] {
    io.save("print", contents)
    var capturer = Capturer.resume(own, "print")
    capturer.catch_up(own)
  }

  expect saved_text(own) == ["a", "b", "cd"]
  remove_before(own, 3)
  expect saved_text(own) == ["cd"]
}

test "what can't be saved yet is held, even if the print file is emptied meanwhile" {
  own = open_records()
  io.save("print", "old")
  var capturer = Capturer.resume(own, "print")
  Fs.free_bytes = 0
  expect capturer.catch_up(own) fails io.Error { reason: :full, .. }
  Fs.free_bytes = 1 << 20
  io.open_to_write("print").write_at(0, "new")
  capturer.catch_up(own)
  expect saved_text(own) == ["old", "new"]
}

test "a damaged chunk isn't taken for a missing one" {
  own = open_records()
  own.save("inbox/1", "junk")
  expect Capturer.resume(own, "print") fails records.Damaged { .. }
}
