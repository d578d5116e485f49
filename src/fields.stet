// Picks out the fields of a line, such as its page number and its printing time. Two spaces or more
// separate the line's columns.
import time
import unicode

// How to read a date such as 01/08/27.
pub type DateOrder = month_first | day_first

pub data PageNumber { number: Int, total: Int? }

pub type Kind =
  | page(PageNumber)
  | night(time.Date)
  | printing_time(label: Text)  // Its label says so, as in PRINTED 02:14.
  | some_time                   // It's the printing time if it's in a heading, as in TIME 02:14.
  | hotel
  | title
  | name    // Words with no label.
  | figure  // Digits with no label.
  | other

// `value` is the field without its label.
pub data Field { kind: Kind, value: Text }

const night_labels: List<Text> = ["BUSINESS DATE", "BUSINESS NIGHT", "BUS DATE", "AUDIT DATE"]

const printing_labels: List<Text> = [
  "PRINTED", "REPORT PRINTED", "PRINT DATE", "PRINT TIME", "RUN DATE", "RUN TIME",
]

const time_labels: List<Text> = ["DATE", "TIME", "RUN"]
const time_words: List<Text> = ["ON", "AT", "AM", "PM", "A.M", "P.M", "UTC", "GMT"]

const day_names: List<Text> = [
  "MONDAY", "TUESDAY", "WEDNESDAY", "THURSDAY", "FRIDAY", "SATURDAY", "SUNDAY",
]

const max_time_words = 9  // As in ON SAT JAN 9, 2027 AT 2:14 AM EST.
const digits = ascii_set("0123456789")
const date_separators = ascii_set("/-.")
const punctuation = ascii_set(":.,#")

// `key` is the word in capitals, without punctuation at its ends.
data Word { text: Text, key: Text, starts_column: Bool }

pub fn scan(line: Str, order: DateOrder) -> List<Field> {
  words = words_of(line)
  var fields = List<Field>(), at = 0
  while at < words.size {
    (field, size) = numbered_field(words[at..], order)
      else time_field(words[at..])
      else plain_field(words[at..], order)
    fields.push(field)
    at += size
  }

  fields
}

pub fn has_text(line: Str) -> Bool { has_letter(line) or line.find_in(digits) is not none }

fn has_letter(text: Str) -> Bool { text.char_list().any(mark => unicode.is_letter(mark)) }

fn words_of(line: Str) -> List<Word> {
  var words = List<Word>(), starts_column = true
  for spaced in line.split(' ') {
    if spaced.is_empty() { starts_column = true }
    for text in apart_from_label(spaced) {
      follows_label = words.last() is some(last) and last.text.ends_with(":")
      key = text.upper_ascii().trim_chars(punctuation)
      words.push(Word { text, key, starts_column: starts_column and not follows_label })

      // Decoration, as in *** ARRIVALS ***, doesn't count as the start of its column.
      starts_column = starts_column and not has_text(text)
    }
  }

  words
}

// Makes two words of PAGE:1.
fn apart_from_label(word: Str) -> List<Text> {
  if word.is_empty() { return [] }
  if word.cut(':') is (label, some(value)) and has_letter(label) and not value.is_empty() {
    return ["{label}:", value]
  }

  [word]
}

fn joined(words: [Word]) -> Text { words.map(word => word.text).join(" ") }

// Returns the number of words in the label that `words` begin with.
fn label_size(words: [Word], labels: [Text]) -> Int? {
  if labels.has(words[0].key) { return 1 }
  if words.size >= 2 and labels.has("{words[0].key} {words[1].key}") { 2 } else { none }
}

// This function and the next two return a field, and how many words it takes up.
fn numbered_field(words: [Word], order: DateOrder) -> (Field, Int)? {
  if label_size(words, night_labels) is some(size) {
    date = try parse_date((try words.get(size)).key, order)
    return (Field { kind: :night(date), value: words[size].text }, size + 1)
  }

  if words[0].key != "PAGE" { return none }
  (first, rest) = (try words.get(1)).key.cut('/')
  number = try whole_number(first)
  size = if rest is none and words.size >= 4 and words[2].key is "OF" | "/" { 4 } else { 2 }
  last = if size == 4 { some(words[3].key[..]) } else { rest }
  total = if last is some(text) { some(try whole_number(text)) } else { none }
  (Field { kind: :page(PageNumber { number, total }), value: joined(words[1..size]) }, size)
}

fn time_field(words: [Word]) -> (Field, Int)? {
  labeled = label_size(words, printing_labels)
  start = labeled else label_size(words, time_labels) else 0
  if start == 0 and not is_date_or_clock(words[0].key) { return none }
  var end = start
  while end < min(words.size, start + max_time_words)
      and continues_time(words[start..end], words[end]) {
    end += 1
  }

  value = words[start..end]
  if not value.any(word => is_date_or_clock(word.key)) { return none }
  kind: Kind = if labeled is none { :some_time } else { :printing_time(joined(words[..start])) }
  (Field { kind, value: joined(value) }, end)
}

fn plain_field(words: [Word], order: DateOrder) -> (Field, Int) {
  var size = 1
  while size < words.size and not words[size].starts_column {
    if numbered_field(words[size..], order) is not none { break }
    if label_size(words[size..], printing_labels) is not none
        and time_field(words[size..]) is not none {
      break
    }

    size += 1
  }

  text = joined(words[..size])
  is_labeled = words[0].text.ends_with(":")
  kind: Kind = match words[0].key {
    "HOTEL" | "PROPERTY" if is_labeled => :hotel
    "REPORT" | "TITLE" if is_labeled => :title
    _ if is_labeled or not words[0].starts_column or not has_text(text) => :other
    else => if has_letter(text) { :name } else { :figure }
  }

  (Field { kind, value: if kind is :hotel | :title { joined(words[1..size]) } else { text } }, size)
}

fn continues_time(so_far: [Word], word: Word) -> Bool {
  key = word.key
  if is_date_or_clock(key) { return true }
  if word.starts_column and not so_far.is_empty() and not has_month(so_far.last_items(1)) {
    return false
  }

  is_zone = key.size == 3 and (key.ends_with("ST") or key.ends_with("DT"))
  is_day_or_year = whole_number(key) is not none
    and key.size <= 4
    and (has_month(so_far.last_items(2)) or not so_far.any(seen => is_date_or_clock(seen.key)))
  time_words.has(key)
    or is_zone
    or is_day_or_year
    or month_named(key) is not none
    or day_names.any(day => is_short_for(key, day))
}

fn has_month(words: [Word]) -> Bool { words.any(word => month_named(word.key) is not none) }

fn is_short_for(key: Str, name: Str) -> Bool { key.size >= 3 and name.starts_with(key) }

fn month_named(key: Str) -> Int? {
  (try time.month_names.find_where(name => is_short_for(key, name.upper_ascii()))) + 1
}

fn is_date_or_clock(key: Str) -> Bool {
  parts = key.trim_suffix("M").trim_suffix("A").trim_suffix("P").split(':').list()
  is_clock =
    2 <= parts.size <= 3 and parts.all(part => part.size <= 2 and whole_number(part) is not none)
  is_clock or DateOrder.all.any(order => parse_date(key, order) is not none)
}

fn whole_number(text: Str) -> Int? {
  if text.bytes.all(byte => byte.is_digit()) { text.to_int() } else { none }
}

// Reads 2027-01-08, 08-JAN-27, and 01/08/27 or 01/08/2027 in the given order.
fn parse_date(key: Str, order: DateOrder) -> time.Date? {
  [first, second, third] = key.split_in(date_separators).list() else return none
  if first.size == 4 {
    return time.Date.of(try whole_number(first), try whole_number(second), try whole_number(third))
  }

  written = try whole_number(third)
  year = match third.size {
    2 => written + (if written < 70 { 2000 } else { 1900 })
    4 => written
    else => return none
  }

  if month_named(second) is some(month) {
    return time.Date.of(year, month, try whole_number(first))
  }

  (a, b) = (try whole_number(first), try whole_number(second))
  if order is :day_first { time.Date.of(year, b, a) } else { time.Date.of(year, a, b) }
}
