import system { FakeDisk }

with Fs, Disk, FileInfo, FileControl = FakeDisk.new()

fn open_records() -> Records { records.open(io.Folder.open_or_create("out")) }

fn saved_text(records: Records) -> List<Text> {
  numbers(records).map(number => load(records, number).addition.bytes.utf8_lossy())
}

test "a new run carries on after the newest chunk" {
  records = open_records()
  for contents in ["a", "ab", "ab", "abcd"] {
    io.save("print", contents)
    var capturer = Capturer.resume(records, "print")
    capturer.catch_up(records)
  }

  expect saved_text(records) == ["a", "b", "cd"]
  remove_before(records, 3)
  expect saved_text(records) == ["cd"]
}

test "what can't be saved yet is held, even if the print file is emptied meanwhile" {
  records = open_records()
  io.save("print", "old")
  var capturer = Capturer.resume(records, "print")
  Fs.free_bytes = 0
  expect capturer.catch_up(records) fails io.Error { reason: :full, .. }
  Fs.free_bytes = 1 << 20
  io.open_to_write("print").write_at(0, "new")
  capturer.catch_up(records)
  expect saved_text(records) == ["old", "new"]
}

test "a damaged chunk isn't taken for a missing one" {
  records = open_records()
  records.save("inbox/1", "junk")
  expect Capturer.resume(records, "print") fails records.Damaged { .. }
}
