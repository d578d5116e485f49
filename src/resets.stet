// A job begins with a reset. So one separates two jobs if its page has text both before and after
// it.
import ./overprint { shows_text }

// `at` is how many strokes came before a reset, until text or a page break follows it.
// `needs_new_line` is true from a reset in the middle of a line until the next stroke.
pub data Reset { at: Int? = none, needs_new_line: Bool = false }

// Notes a reset after these strokes. The next job mustn't land on a line that an abandoned one left
// unfinished. If a page break comes first, the line stays unfinished.
pub fn Reset.note(edit self, strokes: [u8]) {
  @needs_new_line = strokes.last() is some(last) and last != '\n'
  @at = @at else strokes.size
}

// Removes and returns the first job's strokes, if the last line shows that there's a second job.
// That line has to be over, since only a whole line shows which of its bytes are letters.
pub fn Reset.cut_job(edit self, edit strokes: List<u8>) -> List<u8>? {
  at = try @at

  // A line that ended at a reset has been looked at already.
  if @needs_new_line { return none }
  (since, last_line) = strokes[at..].cut_last('\n')
  if not shows_text(last_line else since) { return none }
  @at = none
  if not shows_text(strokes[..at]) { return none }
  next_job = strokes.split_off(at)
  replace(edit strokes, next_job)
}
