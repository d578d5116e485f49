// Reads what's been added to the print file, and notices when the file has been emptied or
// replaced.
import file_details
import io

const max_read_bytes = 1 << 20
const sample_bytes = 4096

// How far the file has been read. It may be emptied and grow past `offset` again between two looks,
// so its size shows nothing. The first and the last bytes that were read show if it's the same
// file.
pub data Cursor { offset: Size = 0, first: List<u8> = [], last: List<u8> = [] }

// `is_restart` is true if these bytes don't follow the ones before. `cursor` is just after them.
pub data Addition { bytes: List<u8>, is_restart: Bool, cursor: Cursor }

// The file is kept open, so that its last pages can still be read once it's been renamed or
// removed.
pub type Tail { path: Path, file: io.File? = none, cursor: Cursor }

pub fn Tail.new(path: Path, cursor: Cursor) -> Tail { Tail { path, cursor } }

// Returns none if there's nothing new.
pub fn Tail.next(edit self) -> Addition? {
  // This comes first, since the writer has left the old file by the time it uses the new one.
  successor = @successor()
  if @read_open_file() is some(addition) { return addition }
  @file = try successor
  @read_open_file()
}

// Returns the file that now has the name, if that's another one and it's being printed to.
fn Tail.successor(self) -> io.File? {
  current = @file else return file_details.open_regular_file(@path)
  named = try file_details.metadata(@path, true)
  if named.size == 0 or named.is_same_file(file_details.metadata_of(current)) { return none }
  file_details.open_regular_file(@path)
}

fn Tail.read_open_file(edit self) -> Addition? {
  file = try @file
  var cursor = @cursor, is_restart = false
  loop {
    bytes = cursor.read_on(file) else {
      (cursor, is_restart) = (Cursor {}, true)
      continue
    }

    cursor.advance(bytes)

    // A writer that keeps its position when the file is emptied leaves a hole, which may be huge.
    if bytes.size == max_read_bytes and bytes.all(byte => byte == 0) { continue }
    @cursor = cursor
    if bytes.is_empty() and not is_restart { return none }
    return Addition { bytes, is_restart, cursor }
  }
}

// Returns the next bytes, or none if the file no longer has what was read from it. That's checked
// after the new bytes are read, so that an emptying just before the read can't go unnoticed.
fn Cursor.read_on(self, file: io.File) -> List<u8>? {
  unread = try Size.of(file.size() - @offset)
  var buffer = List.filled(@last.size + min(unread, max_read_bytes), u8(0))
  buffer.truncate(file.read_at(@offset - @last.size, edit buffer))
  if not buffer.starts_with(@last) or file.read_exact(0, @first.size) != @first { return none }
  buffer.split_off(@last.size)
}

fn Cursor.advance(edit self, bytes: [u8]) {
  @offset += bytes.size
  @first.extend(bytes.first_items(sample_bytes - @first.size))
  @last = copy (@last + bytes.last_items(sample_bytes)).last_items(sample_bytes)
}
