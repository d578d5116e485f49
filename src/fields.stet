// Picks out the fields of a line, such as its page number and its printing time.
part clerks, columns, halves, styles

import time
import unicode
import ./dates {
  DateOrder, clock_at, date_and_clock_at, date_at, has_month, is_am_or_pm, is_clock, is_date,
  is_date_or_clock, is_day, is_full_year, is_month, is_weekday, is_year_of, parse_date,
}
import ./words {
  Word, as_printed, begins_with_digit, begins_with_keys, capitals, has_digit, has_letter, has_text,
  is_number, joined, whole_number, words_of,
}

// A heading's printing time may be written in many ways. In the body those could be figures, so it
// has to have a date or a clock that can be read. A `strict_heading` has a heading's names, but
// its times need a date or a clock too.
pub type Section = heading | strict_heading | body

pub data PageNumber { number: Int, total: Int? }

pub type Kind =
  | page(PageNumber)
  | night(time.Date)
  | printing_time(label: Text)  // Its label says so, as in PRINTED 02:14.
  | some_time                   // It's the printing time if it's in a heading, as in TIME 02:14.
  | hotel
  | known_hotel  // A headings file names it.
  | title
  | name    // Words with no label.
  | figure  // Digits with no label.
  | other

// How much of the date and the time of day a field gives. PRINTED 0214 could be either.
pub type Extent = date | clock | either | both

// Where a label is. It's after words in KEY PRINTED 06:30.
pub type Label = absent | apart | after_words

// `value` is the field without its label. Only a time has an `extent`, and it or a night a `label`.
// `label_size` counts the words in the label of a night, a page number or a time.
// `ends_like_label` marks a name whose last word would spell a label with the next column's first.
pub data Field {
  kind: Kind,
  value: Text,
  extent: Extent? = none,
  label: Label = :absent,
  label_size: Int = 0,
  ends_like_label: Bool = false,
}

const time_words: List<Text> = ["ON", "AT", "UTC", "GMT"]

const max_time_words = 9  // As in ON SAT JAN 9, 2027 AT 2:14 AM EST.

// Whether a word has a digit, and isn't shaped like a clock or a date. A whole number may be a day
// or a year, but only on a line that names a month.
spec fn is_figure(key: Str, names_month: Bool) -> Bool {
  (any byte in key.bytes { '0' <= byte <= '9' })
    and not key.has(':')
    and key.bytes.count(byte => byte is '/' | '-' | '.') < 2
    and not (names_month and every byte in key.bytes { '0' <= byte <= '9' })
}

// Whether the text has each figure of the line, but for one that may be a clerk's code.
pub spec fn has_figures(text: Str, line: Str, style: Style) -> Bool {
  every at, word in words_of(line) {
    if has_to_count(words_of(line), at, style) { text.contains(word.text) }
  }
}

spec fn has_to_count(words: [Word], at: Int, style: Style) -> Bool {
  is_figure(words[at].key, has_month(words)) and not is_code(words, at, style)
}

// Whether each figure among the words is in a field that isn't the printing time.
spec fn keeps_figures(fields: [Field], words: [Word], names_month: Bool) -> Bool {
  every word in words {
    if is_figure(word.key, names_month) {
      any field in fields { keeps(field, word) }
    }
  }
}

spec fn keeps(field: Field, word: Word) -> Bool {
  field.kind is not :printing_time(_) and field.value.contains(word.text)
}

// Whether the field, which takes up `size` of the words, keeps each figure that follows its label.
spec fn takes_no_figure(field: Field, size: Int, words: [Word]) -> Bool {
  0 <= field.label_size <= size <= words.size and every word in words[field.label_size..size] {
    not is_figure(word.key, has_month(words)) or keeps(field, word)
  }
}

pub fn scan(line: Str, style: Style, section: Section) -> List<Field> {
  // Below the heading, no figure is taken for the printing time, or for a label.
  claim if section is :body {
    keeps_figures(result, words_of(line), has_month(words_of(line)))
  }

  fields_of(words_of(line), style, section)
}

fn fields_of(take words: List<Word>, style: Style, section: Section) -> List<Field> {
  if section is :body or (style.hotels.is_empty() and style.skips.is_empty()) {
    scan_words(words, style, section)
  } else {
    scan_columns(words, style, section)
  }
}

fn scan_words(take line: List<Word>, style: Style, section: Section) -> List<Field> {
  claim if section is :body { keeps_figures(result, old line, has_month(old line)) }

  var words = line, fields = List<Field>(), at = 0
  while at < words.size {
    invariant if section is :body {
      words == old line
        and 0 <= at <= words.size
        and keeps_figures(fields, words[..at], has_month(words))
    }

    (field, size) = whole_name(edit words[at..], 0, style, section)
      else labeled_field(words[at..], style, section)
      else unlabeled_time(words[at..], style, section)
      else plain_field(edit words[at..], style, section)

    // The label is left out of its field, so one that has a figure is kept apart.
    label = words[at..at + field.label_size]
    if section is :body and label.any(word => has_digit(word.key)) {
      fields.push(Field { kind: :other, value: joined(label) })
    }

    fields.push(field)
    at += size
  }

  fields
}

// This function and the next seven return the field that `words` begin with, and how many words it
// takes up. A label only counts if its value follows.
fn labeled_field(
  words: [Word],
  style: Style,
  section: Section,
  is_in_name: Bool = false,
) -> (Field, Int)? {
  claim if section is :body and result is some((field, size)) {
    takes_no_figure(field, size, words)
  }

  for label in style.labels {
    if not label.begins(words) { continue }
    start = label.keys.size
    found = match label.role {
      :night if style.keeps_nights_apart and not words[0].starts_column => none
      :night | :page => numbered_field(words, label, style.order)
      :heading_printing if section is not :heading or (start > 1 and words[1].starts_column) => none
      :time if is_in_name => none
      :printing | :heading_printing | :time => labeled_time(words, label, style, section)
    }

    if found is some((field, size)) { return (Field { ..field, label_size: start }, size) }
  }

  none
}

fn numbered_field(words: [Word], label: Phrase, order: DateOrder) -> (Field, Int)? {
  match label.role {
    :night => night_field(words, label.keys.size, order)
    :page => page_field(words, label.keys.size)
    :printing | :heading_printing | :time => none
  }
}

fn night_field(words: [Word], start: Int, order: DateOrder) -> (Field, Int)? {
  date = try parse_date((try words.get(start)).key, order)
  label: Label = if words[0].starts_column { :apart } else { :after_words }
  (Field { kind: :night(date), value: words[start].text, label }, start + 1)
}

fn page_field(words: [Word], start: Int) -> (Field, Int)? {
  value = words[start..]
  (first, rest) = (try value.first()).key.cut('/')
  number = try whole_number(first)
  size = if rest is none and value.size >= 3 and value[1].key is "OF" | "/" { 3 } else { 1 }
  last = if size == 3 { some(value[2].key[..]) } else { rest }
  total = if last is some(text) { some(try whole_number(text)) } else { none }
  (Field { kind: :page(PageNumber { number, total }), value: joined(value[..size]) }, start + size)
}

fn labeled_time(words: [Word], label: Phrase, style: Style, section: Section) -> (Field, Int)? {
  start = label.keys.size
  size = try match section {
    :heading => free_time_size(words[start..])
    :strict_heading => strict_time_size(words[start..])
    :body => body_time_size(words[start..])
  }

  end = start + before_label(words[start..], size, style)
  if section is not :heading and not words[start..end].any(word => is_date_or_clock(word.key)) {
    return none  // The only date was the next label's.
  }

  is_printing = label.role is not :time
  field = Field {
    kind: if is_printing { :printing_time(joined(words[..start])) } else { :some_time },
    value: as_printed(words[start..end]),
    extent: extent_of(if label.is_described { words[start..end] } else { words[..end] }),
    label: if is_printing and not words[0].starts_column { :after_words } else { :apart },
  }

  (field, end)
}

fn unlabeled_time(words: [Word], style: Style, section: Section) -> (Field, Int)? {
  claim if section is :body and result is some((field, size)) {
    takes_no_figure(field, size, words)
  }

  size = try if is_date_or_clock(words[0].key) {
    if section is :body { body_time_size(words) } else { strict_time_size(words) }
  } else if section is :heading {
    named_time_size(words)
  } else {
    none
  }

  time = words[..before_label(words, size, style)]
  (Field { kind: :some_time, value: as_printed(time), extent: extent_of(time) }, time.size)
}

fn plain_field(edit words: [Word], style: Style, section: Section) -> (Field, Int) {
  claim if section is :body {
    words == old words and takes_no_figure(result.0, result.1, words)
  }

  var size = 1
  while size < words.size and not words[size].starts_column {
    if whole_name(edit words, size, style, section) is some(found) { return found }
    if labeled_field(words[size..], style, section, is_in_name: true) is not none { break }
    size += 1
  }

  (field_of(words[..size]), size)
}

// A name of two words or more keeps its last words, if they'd only spell a label with the next
// column's first. That label would begin at `from`.
fn whole_name(edit words: [Word], from: Int, style: Style, section: Section) -> (Field, Int)? {
  if section is :body { return none }
  for label in style.labels {
    if not label.begins(words[from..]) { continue }
    gap = words[from + 1..from + label.keys.size].find_where(word => word.follows_gap) else continue
    size = from + 1 + gap
    if is_long_name(words[..size]) {
      words[size].starts_column = true  // The next column is read by itself, even after a colon.
      return (Field { ..field_of(words[..size]), ends_like_label: true }, size)
    }
  }

  none
}

fn field_of(words: [Word]) -> Field {
  kind: Kind = if words[0].is_skipped { :other } else { plain_kind(words) }
  start = if kind is :hotel | :title { 1 } else { 0 }
  Field { kind, value: joined(words[start..]) }
}

// Shortens a time of `size` words if it took in the next label, as it might take BDT for a zone.
fn before_label(words: [Word], size: Int, style: Style) -> Int {
  claim result <= size and (result >= 0 or result == size)

  var has_digits = false
  for at in 0..size {
    rest = words[at..]
    if has_digits
        and style.labels.any(
          label => label.begins(rest) and numbered_field(rest, label, style.order) is not none
        ) {
      return at
    }

    has_digits = has_digits or has_digit(rest[0].key)
  }

  size
}

// This may be asked at each gap in a long line, so it reads no more words than it has to.
fn plain_kind(words: [Word]) -> Kind {
  is_labeled = words[0].text.ends_with(":")
  match words[0].key {
    "HOTEL" | "PROPERTY" if is_labeled => :hotel
    "REPORT" | "TITLE" if is_labeled => :title
    _ if is_labeled or not words[0].starts_column or not words.any(word => has_text(word.text)) =>
      :other
    else => if words.any(word => has_letter(word.text)) { :name } else { :figure }
  }
}

// Whether the words are a name of two words or more, not counting its label or any decoration.
fn is_long_name(words: [Word]) -> Bool {
  name = match plain_kind(words) {
    :name => words
    :hotel | :title => words[1..]
    else => return false
  }

  name.count(word => has_text(word.text)) >= 2
}

// This function and the next four return the number of words in the time that `words` begin with.
// This one needs a date or a clock that it can read.
fn strict_time_size(words: [Word]) -> Int? {
  var size = 0
  while size < min(words.size, max_time_words) and continues_time(words[..size], words[size]) {
    size += 1
  }

  if words[..size].any(word => is_date_or_clock(word.key)) { size } else { none }
}

// In the body, a figure may stand right beside it, so it has at most one date and one clock.
fn body_time_size(words: [Word]) -> Int? {
  claim if result is some(size) {
    0 <= size <= words.size
      and every word in words[..size] { not is_figure(word.key, has_month(words)) }
  }

  time = words[..try strict_time_size(words)]
  var size = 0
  while size < time.size and not is_beside_time(time, size) { size += 1 }
  if time[..size].any(word => is_date_or_clock(word.key)) { size } else { none }
}

// Whether the word at that position is a figure, and no part of the time before it.
fn is_beside_time(time: [Word], at: Int) -> Bool {
  claim if is_figure(time[at].key, has_month(time)) { result }

  (so_far, word) = (time[..at], time[at])
  if not has_digit(word.key) { return false }
  if is_clock(word.key) { return so_far.any(seen => is_clock(seen.key)) }
  in_date = so_far.filter(seen => has_digit(seen.key) and not is_clock(seen.key))
  if is_date(word.key) { return not in_date.is_empty() }

  // What's left is a day beside its month, and then a year.
  if not is_number(word) or not begins_with_digit(word) { return true }
  match in_date {
    [] => not is_day(word) or not has_month(time[max(at - 1, 0)..].first_items(3))
    [day] => not has_month(so_far)
      or is_date(day.key)
      or not (word.key.size == 2 or is_full_year(word.key))
    else => true
  }
}

// After a label in a heading, any word that begins with a digit will do, as in 09JAN27 - 0214.
fn free_time_size(words: [Word]) -> Int? {
  var size = 0, has_digits = false
  for at, word in words {
    is_in_reach =
      not word.starts_column or size == 0 or (not has_digits and is_month(words[at - 1]))

    // A dash is only part of the time if more of the time follows it.
    if is_in_reach and word.text is "-" | "@" { continue }

    // A figure such as #12 or .50 has the key of a day or a year.
    if has_digits and is_number(word) and not begins_with_digit(word) { break }

    is_digits = is_in_reach and begins_with_digit(word)
    if not is_digits and not continues_time(words[..at].last_items(max_time_words), word) { break }
    has_digits = has_digits or is_digits or is_date_or_clock(word.key)
    size = at + 1
  }

  if has_digits { size } else { none }
}

// With no label, it may begin with a weekday or a month, as in SAT 01/09/27 or JAN 9, 2027 02:14.
fn named_time_size(words: [Word]) -> Int? {
  [first, second, ..] = words else return none
  if not is_weekday(first) and not is_month(first) { return none }
  if is_date_or_clock(second.key) and (is_weekday(first) or not second.starts_column) {
    return 1 + (try strict_time_size(words[1..]))
  }

  if is_weekday(first) { return 1 + (try month_and_day_size(words[1..])) }
  size = try month_and_day_size(words)

  // MARCH 15 ARRIVALS is a name.
  is_name =
    size == 2 and words.get(2) is some(next) and not next.starts_column and has_letter(next.text)
  if is_name { none } else { size }
}

// This one begins with JAN 9 or 9 JAN.
fn month_and_day_size(words: [Word]) -> Int? {
  if not has_month(words.first_items(2)) or not words.first_items(2).any(word => is_day(word)) {
    return none
  }

  var size = 2
  while size < min(words.size, max_time_words) {
    (so_far, word) = (words[..size], words[size])
    goes_on = if is_number(word) { is_year_of(so_far, word) } else { continues_time(so_far, word) }
    if not goes_on { break }
    size += 1
  }

  size
}

// Takes the words of a time, with its label if that's built in.
fn extent_of(words: [Word]) -> Extent {
  is_named = has_month(words)
  has_date = is_named or words.any(word => word.key.contains("DATE") or is_date(word.key))
  has_clock = words.any(word => word.key.contains("TIME") or is_clock(word.key))
  numbers = words.count(word => begins_with_digit(word))
  if (has_date and has_clock) or numbers > (if is_named { 2 } else { 1 }) { return :both }
  if has_date { :date } else if has_clock { :clock } else { :either }
}

fn continues_time(so_far: [Word], word: Word) -> Bool {
  key = word.key
  if is_date_or_clock(key) { return true }
  if word.starts_column and not so_far.is_empty() and not has_month(so_far.last_items(1)) {
    return false
  }

  is_zone = key.size == 3 and (key.ends_with("ST") or key.ends_with("DT"))
  is_day_or_year = is_number(word)
    and key.size <= 4
    and (has_month(so_far.last_items(2)) or not so_far.any(seen => is_date_or_clock(seen.key)))
  time_words.has(key)
    or is_am_or_pm(word)
    or is_zone
    or is_day_or_year
    or is_month(word)
    or is_weekday(word)
}
