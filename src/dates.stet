// Reads dates and clocks, in each form that the follower knows.
import time
import ./words { Word, begins_with_digit, is_number, joined, whole_number }

// How to read a date such as 01/08/27.
pub type DateOrder = month_first | day_first

const day_names: List<Text> = [
  "MONDAY", "TUESDAY", "WEDNESDAY", "THURSDAY", "FRIDAY", "SATURDAY", "SUNDAY",
]

const date_separators = ascii_set("/-.")
const ordinal_letters = ascii_set("STNDRH")
const non_digits = ascii_set_where(byte => byte is not '0'..='9')

pub fn is_date_or_clock(key: Str) -> Bool { is_clock(key) or is_date(key) }

pub fn is_date(key: Str) -> Bool {
  claim if result { key.bytes.count(byte => byte is '/' | '-' | '.') >= 2 }

  DateOrder.all.any(order => parse_date(key, order) is not none)
}

// Reads 2027-01-08, 08-JAN-27, and 01/08/27 or 01/08/2027 in the given order.
pub fn parse_date(key: Str, order: DateOrder) -> time.Date? {
  [first, second, third] = key.split_in(date_separators).list() else return none
  if first.size == 4 {
    return time.Date.of(try whole_number(first), try whole_number(second), try whole_number(third))
  }

  year = try full_year(third)
  if month_named(second) is some(month) {
    return time.Date.of(year, month, try whole_number(first))
  }

  (a, b) = (try whole_number(first), try whole_number(second))
  if order is :day_first { time.Date.of(year, b, a) } else { time.Date.of(year, a, b) }
}

// Returns the month, the day and any year of the date that `words` begin with, and how many words
// it takes up. It may also be such as 09JAN27 or JAN 9, 2027.
pub fn date_at(words: [Word], order: DateOrder) -> (List<Int>, Int)? {
  key = words[0].key
  date = parse_date(key, order) else packed_date(key) else return named_date_at(words)
  ([date.month, date.day, date.year], 1)
}

fn named_date_at(words: [Word]) -> (List<Int>, Int)? {
  pair = words.first_items(2)
  month = try month_named((try pair.first_where(word => is_month(word))).key)
  day = try numbers_in((try pair.first_where(word => is_day(word))).key).first()
  if words.get(2) is some(next) and is_year_of(pair, next) {
    return ([month, day, try full_year(next.key)], 3)
  }

  ([month, day], 2)
}

// Reads 09JAN27.
fn packed_date(key: Str) -> time.Date? {
  (first, last) =
    (try key.find_in(non_digits), try key.bytes.find_last_where(byte => not byte.is_digit()))
  month = try month_named(try key.slice(first, last + 1))
  time.Date.of(try full_year(key[last + 1..]), month, try whole_number(key[..first]))
}

pub fn is_day(word: Word) -> Bool {
  begins_with_digit(word)
    and whole_number(word.key.trim_chars(ordinal_letters)) is some(day)
    and 1 <= day <= 31
}

pub fn is_weekday(word: Word) -> Bool { day_names.any(day => is_short_for(word.key, day)) }

pub fn is_month(word: Word) -> Bool { month_named(word.key) is not none }

pub fn has_month(words: [Word]) -> Bool { words.any(word => is_month(word)) }

fn month_named(key: Str) -> Int? {
  (try time.month_names.find_where(name => is_short_for(key, name.upper_ascii()))) + 1
}

fn is_short_for(key: Str, name: Str) -> Bool { key.size >= 3 and name.starts_with(key) }

// The year comes right after the month and the day, or in full after the clock.
pub fn is_year_of(so_far: [Word], word: Word) -> Bool {
  year = word.text.trim_suffix(",")
  if whole_number(year) is none or word.starts_column { return false }
  if so_far.size == 2 and word.key.size == 2 { return true }
  is_full_year(year) and not so_far[2..].any(seen => is_number(seen))
}

pub fn is_full_year(text: Str) -> Bool { whole_number(text) is some(year) and 1970 <= year <= 2069 }

fn full_year(text: Str) -> Int? {
  written = try whole_number(text)
  match text.size {
    2 => written + (if written < 70 { 2000 } else { 1900 })
    4 => written
    else => none
  }
}

pub fn is_clock(key: Str) -> Bool {
  claim if result { key.has(':') }

  parts = key.trim_suffix("M").trim_suffix("A").trim_suffix("P").split(':').list()
  2 <= parts.size <= 3 and parts.all(part => part.size <= 2 and whole_number(part) is not none)
}

// Whether it's such as 0214 or 02.14, which could also be a figure.
fn is_vague_clock(key: Str) -> Bool {
  packed = if key.get(2) == '.' { "{key[..2]}{key[3..]}" } else { key }
  packed.size == 4 and whole_number(packed) is some(clock) and clock < 2400 and clock % 100 < 60
}

pub fn is_am_or_pm(word: Word) -> Bool { word.key is "AM" | "PM" | "A.M" | "P.M" }

// Returns the hour of 24, the minute and any second of the clock that `words` begin with, and how
// many words it takes up. It may be a vague one.
pub fn clock_at(words: [Word]) -> (List<Int>, Int)? {
  key = words[0].key
  is_vague = not is_clock(key)
  if is_vague and not (begins_with_digit(words[0]) and is_vague_clock(key)) { return none }
  var numbers = numbers_in(if key.size == 4 and is_vague { "{key[..2]}:{key[2..]}" } else { key })
  size = if words.get(1) is some(next) and is_am_or_pm(next) { 2 } else { 1 }
  if words[size - 1].key.has('A') { numbers[0] = numbers[0] % 12 }
  if words[size - 1].key.has('P') { numbers[0] = numbers[0] % 12 + 12 }
  (numbers, size)
}

// The same for a date and a clock such as 2027-01-09T02:14, which has been cut after its hour.
pub fn date_and_clock_at(words: [Word]) -> (List<Int>, Int)? {
  (day, some(_)) = words[0].key.cut('T') else return none
  if not is_date(day) or words.get(1)?.is_attached != true { return none }
  (numbers_in(joined(words[..2])), 2)
}

fn numbers_in(text: Str) -> List<Int> {
  text.split_in(non_digits).filter_map(part => part.to_int())
}
