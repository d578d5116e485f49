// Picks out the fields of a line, such as its page number and its printing time.
part clerks, columns

import time
import ./dates { DateOrder, has_month, is_am_or_pm, is_date_or_clock, is_month, parse_date }
import ./figures {
  has_decimal_figure, has_decimals, has_figures, has_to_count, is_decimal, is_figure,
}
import ./halves { Half, half_at }
import ./styles { Phrase, Style }
import ./times { Extent, Strictness, extent_of, size_after_label, size_without_label }
import ./words {
  Word, as_printed, begins_with_keys, has_digit, has_letter, has_text, joined, whole_number,
  words_of,
}

pub data PageNumber { number: Int, total: Int? }

pub type Kind =
  | page(PageNumber)
  | night(time.Date)
  | printing_time(label: Text)  // Its label says so, as in PRINTED 02:14.
  | some_time                   // It's the printing time if it's in a heading, as in TIME 02:14.
  | hotel
  | known_hotel  // A headings file names it.
  | title
  | name    // Words with no label.
  | figure  // Digits with no label.
  | other

// Where a label is. It's after words in KEY PRINTED 06:30.
pub type Label = absent | apart | after_words

// `value` is the field without its label. Only a time has an `extent`, and it or a night a `label`.
// `label_size` counts the words in the label of a night, a page number or a time.
// `ends_like_label` marks a name whose last word would spell a label with the next column's first.
pub data Field {
  kind: Kind,
  value: Text,
  extent: Extent? = none,
  label: Label = :absent,
  label_size: Int = 0,
  ends_like_label: Bool = false,
}

// Where a night's label counts. nights.stet says which a heading gets.
pub type NightLabels = anywhere | at_column_start

// A way to scan lines. It doesn't say where they are, since a heading's doubtful line may be
// scanned as a row.
pub data Scanner { style: read Style, strictness: Strictness, nights: NightLabels = :anywhere }

pub fn Scanner.with_strictness(self, strictness: Strictness) -> Scanner {
  Scanner { ..self, strictness }
}

// Whether each figure among the words is in a field that isn't the printing time.
spec fn keeps_figures(fields: [Field], words: [Word], names_month: Bool) -> Bool {
  every word in words {
    if is_figure(word.key, names_month) {
      any field in fields { keeps(field, word) }
    }
  }
}

spec fn keeps(field: Field, word: Word) -> Bool {
  field.kind is not :printing_time(_) and field.value.contains(word.text)
}

// Whether the field, which takes up `size` of the words, keeps each figure that follows its label.
spec fn takes_no_figure(field: Field, size: Int, words: [Word]) -> Bool {
  0 <= field.label_size <= size <= words.size and every word in words[field.label_size..size] {
    not is_figure(word.key, has_month(words)) or keeps(field, word)
  }
}

pub fn Scanner.scan(self, line: Str) -> List<Field> {
  // In a row, no figure is taken for the printing time, or for a label.
  claim if @strictness is :as_row {
    keeps_figures(result, words_of(line), has_month(words_of(line)))
  }

  @fields_of(words_of(line))
}

fn Scanner.fields_of(self, take words: List<Word>) -> List<Field> {
  if @strictness is :as_row or not @style.has_column_rules() {
    @scan_words(words)
  } else {
    @scan_columns(words)
  }
}

fn Scanner.scan_words(self, take line: List<Word>) -> List<Field> {
  claim if @strictness is :as_row { keeps_figures(result, old line, has_month(old line)) }

  var words = line, fields = List<Field>(), at = 0
  while at < words.size {
    invariant if @strictness is :as_row {
      words == old line
        and 0 <= at <= words.size
        and keeps_figures(fields, words[..at], has_month(words))
    }

    // Each of these returns the field that the words begin with, and how many words it takes up.
    (field, size) = @whole_name(edit words[at..], 0)
      else @labeled_field(words[at..])
      else @unlabeled_time(words[at..])
      else @plain_field(edit words[at..])

    // The label is left out of its field, so one that has a figure is kept apart.
    label = words[at..at + field.label_size]
    if @strictness is :as_row and label.any(word => has_digit(word.key)) {
      fields.push(Field { kind: :other, value: joined(label) })
    }

    fields.push(field)
    at += size
  }

  fields
}

// A label only counts if its value follows.
fn Scanner.labeled_field(self, words: [Word], is_in_name: Bool = false) -> (Field, Int)? {
  claim if @strictness is :as_row and result is some((field, size)) {
    takes_no_figure(field, size, words)
  }

  for label in @style.labels {
    if not label.begins(words) { continue }
    start = label.keys.size
    found = match label.role {
      :night if @nights is :at_column_start and not words[0].starts_column => none
      :night | :page => numbered_field(words, label, @style.order)
      :heading_printing if @strictness is not :loose or (start > 1 and words[1].starts_column) =>
        none
      :time if is_in_name => none
      :printing | :heading_printing | :time => @labeled_time(words, label)
    }

    if found is some((field, size)) { return (Field { ..field, label_size: start }, size) }
  }

  none
}

fn numbered_field(words: [Word], label: Phrase, order: DateOrder) -> (Field, Int)? {
  match label.role {
    :night => night_field(words, label.keys.size, order)
    :page => page_field(words, label.keys.size)
    :printing | :heading_printing | :time => none
  }
}

fn night_field(words: [Word], start: Int, order: DateOrder) -> (Field, Int)? {
  date = try parse_date((try words.get(start)).key, order)
  label: Label = if words[0].starts_column { :apart } else { :after_words }
  (Field { kind: :night(date), value: words[start].text, label }, start + 1)
}

fn page_field(words: [Word], start: Int) -> (Field, Int)? {
  value = words[start..]
  (first, rest) = (try value.first()).key.cut('/')
  number = try whole_number(first)
  size = if rest is none and value.size >= 3 and value[1].key is "OF" | "/" { 3 } else { 1 }
  last = if size == 3 { some(value[2].key[..]) } else { rest }
  total = if last is some(text) { some(try whole_number(text)) } else { none }
  (Field { kind: :page(PageNumber { number, total }), value: joined(value[..size]) }, start + size)
}

fn Scanner.labeled_time(self, words: [Word], label: Phrase) -> (Field, Int)? {
  start = label.keys.size
  size = try size_after_label(words[start..], @strictness)
  end = start + before_label(words[start..], size, @style)
  if @strictness is not :loose and not words[start..end].any(word => is_date_or_clock(word.key)) {
    return none  // The only date was the next label's.
  }

  is_printing = label.role is not :time
  field = Field {
    kind: if is_printing { :printing_time(joined(words[..start])) } else { :some_time },
    value: as_printed(words[start..end]),
    extent: extent_of(if label.is_described { words[start..end] } else { words[..end] }),
    label: if is_printing and not words[0].starts_column { :after_words } else { :apart },
  }

  (field, end)
}

fn Scanner.unlabeled_time(self, words: [Word]) -> (Field, Int)? {
  claim if @strictness is :as_row and result is some((field, size)) {
    takes_no_figure(field, size, words)
  }

  size = try size_without_label(words, @strictness)
  time = words[..before_label(words, size, @style)]
  (Field { kind: :some_time, value: as_printed(time), extent: extent_of(time) }, time.size)
}

fn Scanner.plain_field(self, edit words: [Word]) -> (Field, Int) {
  claim if @strictness is :as_row {
    words == old words and takes_no_figure(result.0, result.1, words)
  }

  var size = 1
  while size < words.size and not words[size].starts_column {
    if @whole_name(edit words, size) is some(found) { return found }
    if @labeled_field(words[size..], is_in_name: true) is not none { break }
    size += 1
  }

  (field_of(words[..size]), size)
}

// A name of two words or more keeps its last words, if they'd only spell a label with the next
// column's first. That label would begin at `from`.
fn Scanner.whole_name(self, edit words: [Word], from: Int) -> (Field, Int)? {
  if @strictness is :as_row { return none }
  for label in @style.labels {
    if not label.begins(words[from..]) { continue }
    gap = words[from + 1..from + label.keys.size].find_where(word => word.follows_gap) else continue
    size = from + 1 + gap
    if is_long_name(words[..size]) {
      words[size].starts_column = true  // The next column is read by itself, even after a colon.
      return (Field { ..field_of(words[..size]), ends_like_label: true }, size)
    }
  }

  none
}

fn field_of(words: [Word]) -> Field {
  kind: Kind = if words[0].is_skipped { :other } else { plain_kind(words) }
  start = if kind is :hotel | :title { 1 } else { 0 }
  Field { kind, value: joined(words[start..]) }
}

// Shortens a time of `size` words if it took in the next label, as it might take BDT for a zone.
fn before_label(words: [Word], size: Int, style: Style) -> Int {
  claim result <= size and (result >= 0 or result == size)

  var has_digits = false
  for at in 0..size {
    rest = words[at..]
    if has_digits
        and style.labels.any(
          label => label.begins(rest) and numbered_field(rest, label, style.order) is not none
        ) {
      return at
    }

    has_digits = has_digits or has_digit(rest[0].key)
  }

  size
}

// This may be asked at each gap in a long line, so it reads no more words than it has to.
fn plain_kind(words: [Word]) -> Kind {
  is_labeled = words[0].text.ends_with(":")
  match words[0].key {
    "HOTEL" | "PROPERTY" if is_labeled => :hotel
    "REPORT" | "TITLE" if is_labeled => :title
    _ if is_labeled or not words[0].starts_column or not words.any(word => has_text(word.text)) =>
      :other
    else => if words.any(word => has_letter(word.text)) { :name } else { :figure }
  }
}

// Whether the words are a name of two words or more, not counting its label or any decoration.
fn is_long_name(words: [Word]) -> Bool {
  name = match plain_kind(words) {
    :name => words
    :hotel | :title => words[1..]
    else => return false
  }

  name.count(word => has_text(word.text)) >= 2
}
