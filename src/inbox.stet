// Printing that has been captured and not yet filed. The print file may be emptied at any moment,
// so new bytes are saved here as they are, before any work is done on them.
import bytes { Bytes }
import io
import time
import ./records { Records }
import ./tail { Addition, Cursor, Tail }

// Chunks are numbered from 1. Each has the cursor that goes with its bytes, so one save keeps both.
pub data Chunk { addition: Addition, captured_on: time.Date }

pub Chunk is Bytes { is_saved = true }

fn name_of(number: Int) -> Text { "inbox/{number}" }

// Returns the numbers of the chunks that are there, lowest first.
pub fn numbers(records: Records) -> List<Int> {
  records.list_names("inbox").filter_map(name => name.to_int()).sorted()
}

pub fn load(records: Records, number: Int) -> Chunk {
  name = name_of(number)
  records.load<Chunk>(name) else fail records.missing(name)
}

// Removes the chunks before this one. The newest always has to stay, for its cursor.
pub fn remove_before(records: Records, kept: Int) {
  for number in numbers(records) {
    if number < kept { records.remove(name_of(number)) }
  }
}

pub type Capturer { tail: Tail, next_number: Int, unsaved: Chunk? = none }

// Carries on from where the last run stopped.
pub fn Capturer.resume(records: Records, print_file: Path) -> Capturer {
  newest = numbers(records).last() else 0
  cursor = if newest == 0 { Cursor {} } else { load(records, newest).addition.cursor }
  Capturer { tail: Tail.new(print_file, cursor), next_number: newest + 1 }
}

// Saves all that's new in the print file.
pub fn Capturer.catch_up(edit self, records: Records) {
  loop {
    // A save that failed may have been seen and filed, so it's tried again with the same bytes.
    if @unsaved is some(chunk) {
      records.save(name_of(@next_number), bytes.encode(chunk))
      @next_number += 1
      @unsaved = none
    }

    addition = @tail.next() else return
    if addition.is_restart { Log.line("the print file was emptied or replaced") }
    @unsaved = Chunk { addition, captured_on: time.date(Clock.now()) }
  }
}
