// Reads the two halves of a printing time, its date and its clock, to know them in another line.
part of fields

// `numbers` are the month, the day and the year, or the hour, the minute and the second. The third
// may be left out. `is_vague` marks a clock such as 0214 or 02.14, which could also be a figure.
pub data Half { extent: Extent, numbers: List<Int>, written: Text = "", is_vague: Bool = false }

const non_digits = ascii_set_where(byte => byte is not '0'..='9')

// Returns the dates and clocks in a field's value.
pub fn halves_in(value: Str, order: DateOrder) -> List<Half> {
  var halves = List<Half>()
  _ = cut_halves(value, order, half => {
    halves.push(half)
    true
  })

  halves
}

// Returns the line without the dates and clocks that repeat one of `own`. A wider time may move the
// rest of its line, so a line that has one loses its spacing too.
pub fn without_repeats(line: Str, own: [Half], order: DateOrder) -> Text {
  cut_halves(line, order, half => own.any(other => half.repeats(other)))
}

// A vague clock has to be written the same way. One word may also be enough, as 2:14 is of 2:14 PM.
fn Half.repeats(self, other: Half) -> Bool {
  (@agrees_with(other) and (not @is_vague or @written == other.written))
    or (@extent == other.extent and other.written.words().has(@written))
}

pub fn Half.agrees_with(self, other: Half) -> Bool {
  size = min(@numbers.size, other.numbers.size)
  @extent == other.extent and @numbers[..size] == other.numbers[..size]
}

fn cut_halves(line: Str, order: DateOrder, is_cut: fn(Half) -> Bool) -> Text {
  words = words_of(line)
  var kept = List<Word>(), at = 0
  while at < words.size {
    if half_at(words[at..], order) is some((half, size)) and is_cut(half) {
      at += size
    } else {
      kept.push(words[at])
      at += 1
    }
  }

  if kept.size == words.size { line } else { as_printed(kept) }
}

// This function and the next three return the half that `words` begin with, and how many words it
// takes up. This one takes in a weekday on either side.
fn half_at(words: [Word], order: DateOrder) -> (Half, Int)? {
  start = if words.size > 1 and is_weekday(words[0]) { 1 } else { 0 }
  rest = words[start..]
  (half, size) = try (date_at(rest, order) else named_date_at(rest) else clock_at(rest))
  var end = start + size
  if words.get(end) is some(next) and is_weekday(next) and not next.starts_column { end += 1 }
  (Half { ..half, written: as_printed(words[..end]) }, end)
}

fn date_at(words: [Word], order: DateOrder) -> (Half, Int)? {
  key = words[0].key

  // 2027-01-09T02:14 has been cut after its hour.
  if key.cut('T') is (day, some(_)) and is_date(day) and words.get(1)?.is_attached == true {
    return (Half { extent: :both, numbers: numbers_in(joined(words[..2])) }, 2)
  }

  date = try (parse_date(key, order) else packed_date(key))
  (Half { extent: :date, numbers: [date.month, date.day, date.year] }, 1)
}

fn named_date_at(words: [Word]) -> (Half, Int)? {
  pair = words.first_items(2)
  month = try month_named((try pair.first_where(word => is_month(word))).key)
  day = try numbers_in((try pair.first_where(word => is_day(word))).key).first()
  var numbers: List<Int> = [month, day]
  if words.get(2) is some(next) and is_year_of(pair, next) { numbers.push(try full_year(next.key)) }

  (Half { extent: :date, numbers }, numbers.size)
}

fn clock_at(words: [Word]) -> (Half, Int)? {
  key = words[0].key
  is_vague = not is_clock(key)
  if is_vague and not (begins_with_digit(words[0]) and is_vague_clock(key)) { return none }
  var numbers = numbers_in(if key.size == 4 and is_vague { "{key[..2]}:{key[2..]}" } else { key })
  size = if words.get(1) is some(next) and next.key is "AM" | "PM" | "A.M" | "P.M" { 2 } else { 1 }
  if words[size - 1].key.has('A') { numbers[0] = numbers[0] % 12 }
  if words[size - 1].key.has('P') { numbers[0] = numbers[0] % 12 + 12 }
  (Half { extent: :clock, numbers, is_vague }, size)
}

fn is_vague_clock(key: Str) -> Bool {
  packed = if key.get(2) == '.' { "{key[..2]}{key[3..]}" } else { key }
  packed.size == 4 and whole_number(packed) is some(clock) and clock < 2400 and clock % 100 < 60
}

// Reads 09JAN27.
fn packed_date(key: Str) -> time.Date? {
  (first, last) =
    (try key.find_in(non_digits), try key.bytes.find_last_where(byte => not byte.is_digit()))
  month = try month_named(try key.slice(first, last + 1))
  time.Date.of(try full_year(key[last + 1..]), month, try whole_number(key[..first]))
}

fn numbers_in(text: Str) -> List<Int> {
  text.split_in(non_digits).filter_map(part => part.to_int())
}
