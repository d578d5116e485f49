// Reads the heading that a page begins with.
import time
import unicode
import ./fields { Field, NightLabels, PageNumber, Scanner }
import ./last_lines
import ./nights { Rival }
import ./styles { Style }
import ./times { Extent, Strictness }
import ./words { has_text }

// The most lines that a heading may take up, counting blank ones.
pub const max_lines = 8

pub type Positive = Int where it >= 1

// `title` is in capitals. `printed_at` is as it was printed, and empty if it wasn't.
pub data Heading {
  hotel: Text,
  title: Text,
  night: time.Date,
  number: Positive,
  total: Int?,
  printed_at: Text,
}

// Why a page can't be put in a report.
pub table Fault     | reason: Str {
  no_heading        | "it has no heading"
  no_page_number    | "its heading has no page number"
  no_night          | "its heading has no business date"
  no_names          | "its heading doesn't name a hotel and a report"
  impossible_number | "its page number is impossible"
  garbled           | "its heading has run into another"
}

const continued_marks: List<Text> = ["(CONTINUED)", "(CONT'D)", "(CONT.)", "(CONT)", "CONTINUED"]

// A line that a heading takes up, and how strictly it was scanned.
pub data Line { fields: List<Field>, strictness: Strictness }

// A heading, its lines, and where a night's label counts in them.
pub data Parsed { heading: Heading, lines: List<Line>, nights: NightLabels }

// The lines that have been taken so far, and the fields in them.
data Parts {
  lines: List<Line> = [],
  hotel: Text? = none,
  is_hotel_known: Bool = false,
  title: Text? = none,
  names: List<Text> = [],
  night: time.Date? = none,
  rivals: List<Rival> = [],
  page: PageNumber? = none,
  times: List<Text> = [],
  extents: List<Extent> = [],
  time_labels: List<Text> = [],
  is_garbled: Bool = false,
}

// Returns the heading that `lines` begin with. It fails with a Fault if they don't.
pub fn read(lines: [Text], style: Style) -> Parsed {
  var scanner = Scanner { style, strictness: :loose }
  var parts = Parts.of(lines, scanner)
  if parts.rivals.any(rival => rival.loses(lines, style)) {
    scanner.nights = :at_column_start
    parts = Parts.of(lines, scanner)
  }

  Parsed { heading: parts.heading(), lines: parts.lines, nights: scanner.nights }
}

// Takes lines until the heading ends, or runs into another.
fn Parts.of(lines: [Text], scanner: Scanner) -> Parts {
  var parts = Parts {}
  for at, text in lines.first_items(max_lines) {
    line = parts.scan_next(text, scanner)
    if Rival.among(line.fields, text, at, scanner.with_strictness(line.strictness)) is some(rival) {
      parts.rivals.push(rival)
    }

    if parts.ends_above(text, line.fields, scanner.style) { break }
    parts.add(line)
    if parts.is_garbled { break }
  }

  parts
}

// Whether the heading ends above its next line, which has the fields that were `found`.
fn Parts.ends_above(self, line: Str, found: [Field], style: Style) -> Bool {
  // These are the last lines of another page, even if a heading comes right after them.
  starts_with_figure = @lines.is_empty() and found.first()?.kind == :figure
  if starts_with_figure or is_body(line, found, style) { return true }
  if not @is_numbered() { return false }

  // What follows a blank line or a rule is the body, so it mustn't supply a missing title.
  if not has_text(line) { return true }
  if not @has_names() { return false }
  if not found.all(field => is_aside(field)) or @is_timed_row(found) { return true }

  // A label that comes again would garble the heading, but not with the heading's own time.
  found.any(field => @has_label_of(field) and last_lines.is_same_time(field, @lines, style))
}

// Whether no heading can have the line, whatever that still lacks.
pub fn is_body(line: Str, found: [Field], style: Style) -> Bool {
  found.any(field => is_decimal_column(field)) or style.is_end_mark(line)
}

// A row such as TIME 12, or a title such as RUN 2 SUMMARY, could pass for a printing time. So once
// the heading has one, a doubtful line is scanned more strictly.
fn Parts.scan_next(self, line: Str, scanner: Scanner) -> Line {
  found = scanner.scan(line)
  extents = found.filter_map(field => field.extent)
  if @times.is_empty() or extents.is_empty() { return Line { fields: found, strictness: :loose } }

  may_be_row = @is_numbered() and @has_names()
  strictness: Strictness = if may_be_row { :as_row } else { :strict }
  strict = scanner.with_strictness(strictness).scan(line)
  is_lacking = extents.any(next => @extents.all(earlier => leaves_room(earlier, next)))

  // RUN 2 AUDIT  DATE 01/09/27 has two fields either way, but only one way has the name.
  splits_name =
    found.size > strict.size or strict.any(field => field.ends_like_label and not found.has(field))
  is_doubtful = if may_be_row {
    splits_name or not is_lacking
  } else {
    splits_name and not is_lacking
  }

  if is_doubtful {
    Line { fields: strict, strictness }
  } else {
    Line { fields: found, strictness: :loose }
  }
}

// Whether the two can be the halves of one printing time.
table leaves_room(earlier: Extent, next: Extent) -> Bool {
  :date   | :clock or :either or :both => true
  :clock  | :date                      => true
  :either | :date or :clock            => true
  _       | _                          => false
}

// Whether the line has a time that isn't labeled as the printing time, and the heading has no need
// of it, as in a first row of ROOM: 104  06:30.
fn Parts.is_timed_row(self, line: [Field]) -> Bool {
  has_date = @extents.any(extent => extent is :date | :both)
  has_clock = @extents.any(extent => extent is :clock | :both)
  line.any(field => field.kind is :some_time) and line.all(field => match field.extent {
    none => true
    some(:date) => has_date
    some(:clock) => has_clock
    some(:either | :both) => has_date and has_clock
  })
}

fn Parts.has_label_of(self, field: Field) -> Bool {
  field.kind is :printing_time(label) and @time_labels.has(label)
}

// Whether a line of such fields, below the rest of a heading, is still part of it.
pub fn is_aside(field: Field) -> Bool { field.kind is :printing_time(_) | :some_time | :other }

// Whether it's a column with no letters and a point in it, such as 59.00, as only a row has.
fn is_decimal_column(field: Field) -> Bool { field.kind is :figure and field.value.has('.') }

fn Parts.is_numbered(self) -> Bool { @night is not none and @page is not none }

fn Parts.has_names(self) -> Bool {
  @names.size + [@hotel, @title].count(labeled => labeled is not none) >= 2
}

fn Parts.add(edit self, take line: Line) {
  var follows_name = false
  for field in line.fields {
    match field.kind {
      :page(page) => if replace(edit @page, page) is not none { @is_garbled = true }
      :night(night) => if replace(edit @night, night) is not none { @is_garbled = true }
      :printing_time(label) => {
        if @time_labels.has(label) { @is_garbled = true }
        @time_labels.push(label)
        @times.push(field.value)
      }
      :some_time => @times.push(field.value)
      :hotel => if has_text(field.value) and not @is_hotel_known { @hotel = field.value }
      :known_hotel => if has_text(field.value) {
        @hotel = field.value
        @is_hotel_known = true
      }
      :title => if has_text(field.value) { @title = field.value }

      // A name may have a wide gap in it, as in SUNRISE INN  #12 or ARRIVALS  BY ROOM.
      :name | :figure if follows_name and (field.kind is :figure or @has_names()) => {
        @names[@names.size - 1].add(" {field.value}")
      }
      :name => @names.push(field.value)
      :figure | :other => {}
    }

    if field.extent is some(extent) { @extents.push(extent) }
    follows_name = field.kind is :name
  }

  @lines.push(line)
}

// Of the names that have no label, the hotel's comes before the report's.
fn Parts.heading(self) -> Heading {
  if @is_garbled { fail Fault.garbled }
  if @page is none and @night is none { fail Fault.no_heading }
  PageNumber { number, total } = @page else fail Fault.no_page_number
  night = @night else fail Fault.no_night
  hotel = @hotel else @names.first() else fail Fault.no_names
  title = @title else @names.get(if @hotel is none { 1 } else { 0 }) else fail Fault.no_names
  if number < 1 or (total is some(last) and number > last) { fail Fault.impossible_number }
  Heading {
    hotel: undecorated(hotel),
    title: plain_title(title),
    night,
    number,
    total,
    printed_at: @times.join(" "),
  }
}

fn undecorated(name: Str) -> Text {
  words = name.words().list()
  first = words.find_where(word => has_text(word)) else panic("a name has text")
  last = words.find_last_where(word => has_text(word)) else panic("a name has text")
  words[first..last + 1].join(" ")
}

// Every page of a report has to give the same title, though later ones may add (CONTINUED).
fn plain_title(name: Str) -> Text {
  title = undecorated(unicode.upper(name))
  if title.cut_last(' ') is (before, some(last)) and continued_marks.has(last) {
    return undecorated(before)
  }

  title
}
