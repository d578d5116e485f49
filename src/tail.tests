import system { FakeDisk }

with Fs, Disk, FileInfo, FileControl = FakeDisk.new()

// Writes in place, as the front desk does, so that an open file sees it.
fn write_at(at: Int, bytes: [u8], path: Path = "print") {
  io.open_to_write(path).write_at(at, bytes)
}

fn empty() { io.open_to_write("print").resize(0) }

// Returns all that's new, with a bar where the file started again.
fn Tail.drain(edit self) -> Text {
  var seen = ""
  while @next() is some(addition) {
    if addition.is_restart { seen.add("|") }
    seen.add(addition.bytes.utf8_lossy())
  }

  seen
}

fn after_reading(contents: Str) -> Tail {
  write_at(0, contents)
  var tail = Tail.new("print", Cursor {})
  expect tail.drain() == contents
  tail
}

test "each byte is read once, even by a later run" {
  var tail = after_reading("abc")
  expect tail.drain() == ""
  write_at(3, "de")
  var later = Tail.new("print", tail.cursor)
  expect tail.drain() == "de" and later.drain() == "de"
}

test "a file that's seen empty starts again, even with the same bytes" {
  var tail = after_reading("abc")
  empty()
  expect tail.drain() == "|"
  write_at(0, "abc")
  expect tail.drain() == "abc"
}

test "an emptying is noticed after the file has grown again" {
  filler = "-".repeat(10_000)
  var tail = after_reading("a{filler}z")
  empty()
  refill = each("b", "b{filler}z", "a{filler}y", "b{filler}z and more")
  write_at(0, refill)
  expect tail.drain() == "|{refill}"
}

test "a file that's moved away is read until the new one is printed to" {
  var tail = after_reading("a")
  io.rename("print", "old")
  write_at(1, "b", "old")
  expect tail.drain() == "b"
  empty()
  expect tail.drain() == ""
  write_at(2, "c", "old")
  write_at(0, "x")
  expect tail.drain() == "c|x"
}

test "a file that's replaced by a longer copy carries on" {
  var tail = after_reading("abc")
  io.save("print", "abcd")
  expect tail.drain() == "d"
}

test "a hole is passed over" {
  var tail = after_reading("abc")
  empty()
  write_at(2 * max_read_bytes, "d")
  expect tail.drain() == "|d"
}

test "a file that was never there is reported" {
  var tail = Tail.new("print", Cursor {})
  expect tail.next() fails io.Error { reason: :missing, .. }
}
