// Reads the heading that a page begins with.
import time
import unicode
import ./fields { Field, PageNumber }
import ./last_lines
import ./styles { Style }
import ./times { Extent, Section }
import ./words { has_text }

// The most lines that a heading may take up, counting blank ones.
pub const max_lines = 8

pub type Positive = Int where it >= 1

// `title` is in capitals. `printed_at` is as it was printed, and empty if it wasn't.
pub data Heading {
  hotel: Text,
  title: Text,
  night: time.Date,
  number: Positive,
  total: Int?,
  printed_at: Text,
}

// Why a page can't be put in a report.
pub table Fault     | reason: Str {
  no_heading        | "it has no heading"
  no_page_number    | "its heading has no page number"
  no_night          | "its heading has no business date"
  no_names          | "its heading doesn't name a hotel and a report"
  impossible_number | "its page number is impossible"
  garbled           | "its heading has run into another"
}

const continued_marks: List<Text> = ["(CONTINUED)", "(CONT'D)", "(CONT.)", "(CONT)", "CONTINUED"]

// The fields that have been found so far.
data Parts {
  hotel: Text? = none,
  is_hotel_known: Bool = false,
  title: Text? = none,
  names: List<Text> = [],
  night: time.Date? = none,
  page: PageNumber? = none,
  times: List<Text> = [],
  extents: List<Extent> = [],
  time_labels: List<Text> = [],
}

// Returns the heading that `lines` begin with, the fields of each line that it takes up, the
// way that each was read, and the style that it took, if that's another.
pub fn read(lines: [Text], style: Style) -> (Heading, List<List<Field>>, List<Section>, Style?) {
  var parts = Parts {}, taken = List<List<Field>>(), sections = List<Section>()
  for index, line in lines.first_items(max_lines) {
    (found, section) = parts.scan_next(line, style)

    // A night's label that follows other words is no label, if another begins its column.
    if found.any(field => field.kind is :night(_) and field.label is :after_words) {
      strict = style.with_nights_apart()
      is_time = count_dates(fields.scan(line, strict, section)) > count_dates(found)
      if has_night(lines, index, is_time, strict) {
        (heading, strictly_taken, strict_sections, _) = read(lines, strict)
        return (heading, strictly_taken, strict_sections, strict)
      }
    }

    if parts.is_numbered() {
      // What follows a blank line or a rule is the body, so it mustn't supply a missing title.
      if not has_text(line) { break }
      if parts.has_names() and not found.all(field => is_aside(field)) { break }
      if parts.has_names() and parts.is_timed_row(found) { break }

      // A label that comes again would garble the heading, but not with the heading's own time.
      if parts.has_names()
          and found.any(
            field => parts.has_label_of(field) and last_lines.is_same_time(field, taken, style)
          ) {
        break
      }
    }

    // These are the last lines of another page, even if a heading comes right after them.
    starts_with_figure = index == 0 and found.first()?.kind == :figure
    if starts_with_figure or is_body(line, found, style) { break }

    parts.add(found)
    taken.push(found)
    sections.push(section)
  }

  (parts.heading(), taken, sections, none)
}

fn count_dates(line: [Field]) -> Int { line.count(field => field.extent is some(:date | :both)) }

// Whether the heading has a night, besides the doubtful one on the line `rival`. That one would end
// the heading at a blank line or a rule. But if it `is_time` otherwise, the next text may be the
// night.
fn has_night(lines: [Text], rival: Int, is_time: Bool, style: Style) -> Bool {
  var has_page = false, has_ended = false
  for index, line in lines.first_items(max_lines) {
    if not has_text(line) {
      has_ended = has_page and index > rival
      if has_ended and not is_time { return false }
      continue
    }

    found = fields.scan(line, style, :heading)
    is_numbered = found.any(field => field.kind is :page(_))
    if (is_numbered and has_page) or is_body(line, found, style) { return false }
    if found.any(field => field.kind is :night(_)) { return true }
    if has_ended { return false }
    has_page = has_page or is_numbered
  }

  false
}

fn is_body(line: Str, found: [Field], style: Style) -> Bool {
  found.any(field => is_decimal_column(field)) or style.is_end_mark(line)
}

// A row such as TIME 12, or a title such as RUN 2 SUMMARY, could pass for a printing time. So once
// the heading has one, a doubtful line's times are read as the body's would be.
fn Parts.scan_next(self, line: Str, style: Style) -> (List<Field>, Section) {
  found = fields.scan(line, style, :heading)
  extents = found.filter_map(field => field.extent)
  if @times.is_empty() or extents.is_empty() { return (found, :heading) }

  may_be_row = @is_numbered() and @has_names()
  section: Section = if may_be_row { :body } else { :strict_heading }
  strict = fields.scan(line, style, section)
  is_lacking = extents.any(next => @extents.all(earlier => leaves_room(earlier, next)))

  // RUN 2 AUDIT  DATE 01/09/27 has two fields either way, but only one way has the name.
  splits_name =
    found.size > strict.size or strict.any(field => field.ends_like_label and not found.has(field))
  is_doubtful = if may_be_row {
    splits_name or not is_lacking
  } else {
    splits_name and not is_lacking
  }

  if is_doubtful { (strict, section) } else { (found, :heading) }
}

// Whether the two can be the halves of one printing time.
table leaves_room(earlier: Extent, next: Extent) -> Bool {
  :date   | :clock or :either or :both => true
  :clock  | :date                      => true
  :either | :date or :clock            => true
  _       | _                          => false
}

// Whether the line has a time that isn't labeled as the printing time, and the heading has no need
// of it, as in a first row of ROOM: 104  06:30.
fn Parts.is_timed_row(self, line: [Field]) -> Bool {
  has_date = @extents.any(extent => extent is :date | :both)
  has_clock = @extents.any(extent => extent is :clock | :both)
  line.any(field => field.kind is :some_time) and line.all(field => match field.extent {
    none => true
    some(:date) => has_date
    some(:clock) => has_clock
    some(:either | :both) => has_date and has_clock
  })
}

fn Parts.has_label_of(self, field: Field) -> Bool {
  field.kind is :printing_time(label) and @time_labels.has(label)
}

// Whether a line of such fields, below the rest of a heading, is still part of it.
pub fn is_aside(field: Field) -> Bool { field.kind is :printing_time(_) | :some_time | :other }

// Whether it's a column with no letters and a point in it, such as 59.00, as only a row has.
fn is_decimal_column(field: Field) -> Bool { field.kind is :figure and field.value.has('.') }

fn Parts.is_numbered(self) -> Bool { @night is not none and @page is not none }

fn Parts.has_names(self) -> Bool {
  @names.size + [@hotel, @title].count(labeled => labeled is not none) >= 2
}

fn Parts.add(edit self, line: [Field]) {
  var follows_name = false
  for field in line {
    match field.kind {
      :page(page) => if replace(edit @page, page) is not none { fail Fault.garbled }
      :night(night) => if replace(edit @night, night) is not none { fail Fault.garbled }
      :printing_time(label) => {
        if @time_labels.has(label) { fail Fault.garbled }
        @time_labels.push(label)
        @times.push(field.value)
      }
      :some_time => @times.push(field.value)
      :hotel => if has_text(field.value) and not @is_hotel_known { @hotel = field.value }
      :known_hotel => if has_text(field.value) {
        @hotel = field.value
        @is_hotel_known = true
      }
      :title => if has_text(field.value) { @title = field.value }

      // A name may have a wide gap in it, as in SUNRISE INN  #12 or ARRIVALS  BY ROOM.
      :name | :figure if follows_name and (field.kind is :figure or @has_names()) => {
        @names[@names.size - 1].add(" {field.value}")
      }
      :name => @names.push(field.value)
      :figure | :other => {}
    }

    if field.extent is some(extent) { @extents.push(extent) }
    follows_name = field.kind is :name
  }
}

// Of the names that have no label, the hotel's comes before the report's.
fn Parts.heading(self) -> Heading {
  if @page is none and @night is none { fail Fault.no_heading }
  PageNumber { number, total } = @page else fail Fault.no_page_number
  night = @night else fail Fault.no_night
  hotel = @hotel else @names.first() else fail Fault.no_names
  title = @title else @names.get(if @hotel is none { 1 } else { 0 }) else fail Fault.no_names
  if number < 1 or (total is some(last) and number > last) { fail Fault.impossible_number }
  Heading {
    hotel: undecorated(hotel),
    title: plain_title(title),
    night,
    number,
    total,
    printed_at: @times.join(" "),
  }
}

fn undecorated(name: Str) -> Text {
  words = name.words().list()
  first = words.find_where(word => has_text(word)) else panic("a name has text")
  last = words.find_last_where(word => has_text(word)) else panic("a name has text")
  words[first..last + 1].join(" ")
}

// Every page of a report has to give the same title, though later ones may add (CONTINUED).
fn plain_title(name: Str) -> Text {
  title = undecorated(unicode.upper(name))
  if title.cut_last(' ') is (before, some(last)) and continued_marks.has(last) {
    return undecorated(before)
  }

  title
}
