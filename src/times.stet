// Measures a time: how many words it takes up, and how much of a date and a clock it gives.
import ./dates {
  has_month, is_am_or_pm, is_clock, is_date, is_date_or_clock, is_day, is_full_year, is_month,
  is_weekday, is_year_of,
}
import ./figures { is_figure }
import ./words { Word, begins_with_digit, has_digit, has_letter, is_number }

// How much it takes for words to be a time.
pub type Strictness =
  | loose   // A heading's printing time may be written in many ways.
  | strict  // It needs a date or a clock that can be read.
  | as_row  // It has at most one of each, since any other number may be a figure.

// How much of the date and the time of day a field gives. PRINTED 0214 could be either.
pub type Extent = date | clock | either | both

const time_words: List<Text> = ["ON", "AT", "UTC", "GMT"]
const max_time_words = 9  // As in ON SAT JAN 9, 2027 AT 2:14 AM EST.

// Returns the number of words in the time that `words` begin with, if they come after a label.
pub fn size_after_label(words: [Word], strictness: Strictness) -> Int? {
  match strictness {
    :loose => loose_time_size(words)
    :strict => strict_time_size(words)
    :as_row => row_time_size(words)
  }
}

// The same, if they have no label.
pub fn size_without_label(words: [Word], strictness: Strictness) -> Int? {
  if is_date_or_clock(words[0].key) {
    return if strictness is :as_row { row_time_size(words) } else { strict_time_size(words) }
  }

  if strictness is :loose { named_time_size(words) } else { none }
}

// Takes the words of a time, with its label if that's built in.
pub fn extent_of(words: [Word]) -> Extent {
  is_named = has_month(words)
  has_date = is_named or words.any(word => word.key.contains("DATE") or is_date(word.key))
  has_clock = words.any(word => word.key.contains("TIME") or is_clock(word.key))
  numbers = words.count(word => begins_with_digit(word))
  if (has_date and has_clock) or numbers > (if is_named { 2 } else { 1 }) { return :both }
  if has_date { :date } else if has_clock { :clock } else { :either }
}

// After a label in a heading, any word that begins with a digit will do, as in 09JAN27 - 0214.
fn loose_time_size(words: [Word]) -> Int? {
  var size = 0, has_digits = false
  for at, word in words {
    is_in_reach =
      not word.starts_column or size == 0 or (not has_digits and is_month(words[at - 1]))

    // A dash is only part of the time if more of the time follows it.
    if is_in_reach and word.text is "-" | "@" { continue }

    // A figure such as #12 or .50 has the key of a day or a year.
    if has_digits and is_number(word) and not begins_with_digit(word) { break }

    is_digits = is_in_reach and begins_with_digit(word)
    if not is_digits and not continues_time(words[..at].last_items(max_time_words), word) { break }
    has_digits = has_digits or is_digits or is_date_or_clock(word.key)
    size = at + 1
  }

  if has_digits { size } else { none }
}

// A strict time has a date or a clock that can be read.
fn strict_time_size(words: [Word]) -> Int? {
  var size = 0
  while size < min(words.size, max_time_words) and continues_time(words[..size], words[size]) {
    size += 1
  }

  if words[..size].any(word => is_date_or_clock(word.key)) { size } else { none }
}

// In a row, a figure may stand right beside a time, so that has at most one date and one clock.
fn row_time_size(words: [Word]) -> Int? {
  claim if result is some(size) {
    0 <= size <= words.size
      and every word in words[..size] { not is_figure(word.key, has_month(words)) }
  }

  time = words[..try strict_time_size(words)]
  var size = 0
  while size < time.size and not is_beside_time(time, size) { size += 1 }
  if time[..size].any(word => is_date_or_clock(word.key)) { size } else { none }
}

// Whether the word at that position is a figure, and no part of the time before it.
fn is_beside_time(time: [Word], at: Int) -> Bool {
  claim if is_figure(time[at].key, has_month(time)) { result }

  (so_far, word) = (time[..at], time[at])
  if not has_digit(word.key) { return false }
  if is_clock(word.key) { return so_far.any(seen => is_clock(seen.key)) }
  in_date = so_far.filter(seen => has_digit(seen.key) and not is_clock(seen.key))
  if is_date(word.key) { return not in_date.is_empty() }

  // What's left is a day beside its month, and then a year.
  if not is_number(word) or not begins_with_digit(word) { return true }
  match in_date {
    [] => not is_day(word) or not has_month(time[max(at - 1, 0)..].first_items(3))
    [day] => not has_month(so_far)
      or is_date(day.key)
      or not (word.key.size == 2 or is_full_year(word.key))
    else => true
  }
}

// With no label, a time may begin with a weekday or a month, as in SAT 01/09/27 or JAN 9, 2027
// 02:14.
fn named_time_size(words: [Word]) -> Int? {
  [first, second, ..] = words else return none
  if not is_weekday(first) and not is_month(first) { return none }
  if is_date_or_clock(second.key) and (is_weekday(first) or not second.starts_column) {
    return 1 + (try strict_time_size(words[1..]))
  }

  if is_weekday(first) { return 1 + (try month_and_day_size(words[1..])) }
  size = try month_and_day_size(words)

  // MARCH 15 ARRIVALS is a name.
  is_name =
    size == 2 and words.get(2) is some(next) and not next.starts_column and has_letter(next.text)
  if is_name { none } else { size }
}

// Measures a time that begins with JAN 9 or 9 JAN.
fn month_and_day_size(words: [Word]) -> Int? {
  if not has_month(words.first_items(2)) or not words.first_items(2).any(word => is_day(word)) {
    return none
  }

  var size = 2
  while size < min(words.size, max_time_words) {
    (so_far, word) = (words[..size], words[size])
    goes_on = if is_number(word) { is_year_of(so_far, word) } else { continues_time(so_far, word) }
    if not goes_on { break }
    size += 1
  }

  size
}

fn continues_time(so_far: [Word], word: Word) -> Bool {
  key = word.key
  if is_date_or_clock(key) { return true }
  if word.starts_column and not so_far.is_empty() and not has_month(so_far.last_items(1)) {
    return false
  }

  is_zone = key.size == 3 and (key.ends_with("ST") or key.ends_with("DT"))
  is_day_or_year = is_number(word)
    and key.size <= 4
    and (has_month(so_far.last_items(2)) or not so_far.any(seen => is_date_or_clock(seen.key)))
  time_words.has(key)
    or is_am_or_pm(word)
    or is_zone
    or is_day_or_year
    or is_month(word)
    or is_weekday(word)
}
