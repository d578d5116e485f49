import system { FakeDisk }

with Fs, Disk, FileInfo, FileControl = FakeDisk.new()

fn open_records() -> io.Folder { records.open(io.Folder.open_or_create("out")) }

fn saved_text(folder: io.Folder) -> List<Text> {
  numbers(folder).map(number => load(folder, number).addition.bytes.utf8_lossy())
}

test "a new run carries on after the newest chunk" {
  folder = open_records()
  for contents in ["a", "ab", "ab", "abcd"] {
    io.save("print", contents)
    var capturer = Capturer.resume(folder, "print")
    capturer.catch_up(folder)
  }

  expect saved_text(folder) == ["a", "b", "cd"]
  remove_before(folder, 3)
  expect saved_text(folder) == ["cd"]
}

test "what can't be saved yet is held, even if the print file is emptied meanwhile" {
  folder = open_records()
  io.save("print", "old")
  var capturer = Capturer.resume(folder, "print")
  Fs.free_bytes = 0
  expect capturer.catch_up(folder) fails io.Error { reason: :full, .. }
  Fs.free_bytes = 1 << 20
  io.open_to_write("print").write_at(0, "new")
  capturer.catch_up(folder)
  expect saved_text(folder) == ["old", "new"]
}

test "a damaged chunk isn't taken for a missing one" {
  folder = open_records()
  folder.save("inbox/1", "junk")
  expect Capturer.resume(folder, "print") fails records.Damaged { .. }
}
