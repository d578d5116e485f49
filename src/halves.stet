// Knows the two halves of a printing time, its date and its clock, when another line repeats them.
import ./dates { DateOrder, clock_at, date_and_clock_at, date_at, is_clock, is_weekday }
import ./times { Extent }
import ./words { Word, as_printed, words_of }

// `numbers` are the month, the day and the year, or the hour, the minute and the second. The third
// may be left out. `is_vague` marks a clock such as 0214 or 02.14, which could also be a figure.
pub data Half { extent: Extent, numbers: List<Int>, written: Text = "", is_vague: Bool = false }

// Returns the dates and clocks in a field's value.
pub fn halves_in(value: Str, order: DateOrder) -> List<Half> {
  var halves = List<Half>()
  _ = cut_halves(value, order, half => {
    halves.push(half)
    true
  })

  halves
}

// Returns the line without the dates and clocks that repeat one of `own`. A wider time may move the
// rest of its line, so a line that has one loses its spacing too.
pub fn without_repeats(line: Str, own: [Half], order: DateOrder) -> Text {
  cut_halves(line, order, half => own.any(other => half.repeats(other)))
}

// A vague clock has to be written the same way. One word may also be enough, as 2:14 is of 2:14 PM.
pub fn Half.repeats(self, other: Half) -> Bool {
  (@agrees_with(other) and (not @is_vague or @written == other.written))
    or (@extent == other.extent and other.written.words().has(@written))
}

pub fn Half.agrees_with(self, other: Half) -> Bool {
  size = min(@numbers.size, other.numbers.size)
  @extent == other.extent and @numbers[..size] == other.numbers[..size]
}

fn cut_halves(line: Str, order: DateOrder, is_cut: fn(Half) -> Bool) -> Text {
  words = words_of(line)
  var kept = List<Word>(), at = 0
  while at < words.size {
    if half_at(words[at..], order) is some((half, size)) and is_cut(half) {
      at += size
    } else {
      kept.push(words[at])
      at += 1
    }
  }

  if kept.size == words.size { line } else { as_printed(kept) }
}

// Returns the half that `words` begin with, and how many words it takes up. It takes in a weekday
// on either side.
pub fn half_at(words: [Word], order: DateOrder) -> (Half, Int)? {
  start = if words.size > 1 and is_weekday(words[0]) { 1 } else { 0 }
  (half, size) = try bare_half_at(words[start..], order)
  var end = start + size
  if words.get(end) is some(next) and is_weekday(next) and not next.starts_column { end += 1 }
  (Half { ..half, written: as_printed(words[..end]) }, end)
}

fn bare_half_at(words: [Word], order: DateOrder) -> (Half, Int)? {
  if date_and_clock_at(words) is some((numbers, size)) {
    return (Half { extent: :both, numbers }, size)
  }

  if date_at(words, order) is some((numbers, size)) {
    return (Half { extent: :date, numbers }, size)
  }

  (numbers, size) = try clock_at(words)
  (Half { extent: :clock, numbers, is_vague: not is_clock(words[0].key) }, size)
}
