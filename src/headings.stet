// Reads the heading that a page begins with.
import time
import unicode
import ./fields { DateOrder, Field, PageNumber }

// The most lines that a heading may take up, counting blank ones.
pub const max_lines = 8

pub type Positive = Int where it >= 1

// `title` is in capitals. `printed_at` is as it was printed, and empty if it wasn't.
pub data Heading {
  hotel: Text,
  title: Text,
  night: time.Date,
  number: Positive,
  total: Int?,
  printed_at: Text,
}

// Why a page can't be put in a report.
pub table Fault     | reason: Str {
  no_heading        | "it has no heading"
  no_page_number    | "its heading has no page number"
  no_night          | "its heading has no business date"
  no_names          | "its heading doesn't name a hotel and a report"
  impossible_number | "its page number is impossible"
  garbled           | "its heading has run into another"
}

const continued_marks: List<Text> = ["(CONTINUED)", "(CONT'D)", "(CONT.)", "(CONT)", "CONTINUED"]

// The fields that have been found so far.
data Parts {
  hotel: Text? = none,
  title: Text? = none,
  names: List<Text> = [],
  night: time.Date? = none,
  page: PageNumber? = none,
  times: List<Text> = [],
  time_labels: List<Text> = [],
}

// Returns the heading that `lines` begin with, and how many of them it takes up.
pub fn read(lines: [Text], order: DateOrder) -> (Heading, Int) {
  var parts = Parts {}, size = 0
  for index, line in lines.first_items(max_lines) {
    found = fields.scan(line, order)
    if parts.night is not none and parts.page is not none {
      // What follows a blank line or a rule is the body, so it mustn't supply a missing title.
      if not fields.has_text(line) { break }
      if parts.has_names() and not found.all(field => is_aside(field)) { break }
    }

    // These are the last lines of another page, even if a heading comes right after them.
    starts_with_figure = index == 0 and found.first()?.kind == :figure
    if starts_with_figure or found.any(field => is_amount(field)) or is_end_mark(line) { break }

    parts.add(found)
    size = index + 1
  }

  (parts.heading(), size)
}

// Whether a line of such fields, below the rest of a heading, is still part of it.
fn is_aside(field: Field) -> Bool { field.kind is :printing_time(_) | :some_time | :other }

fn is_amount(field: Field) -> Bool { field.kind is :figure and field.value.has('.') }

const decoration = ascii_set(" *-=#<>[]~.")

pub fn is_end_mark(line: Str) -> Bool {
  line.trim_chars(decoration).first_bytes(13).equals_no_case_ascii("END OF REPORT")
}

fn Parts.has_names(self) -> Bool {
  @names.size + [@hotel, @title].count(labeled => labeled is not none) >= 2
}

fn Parts.add(edit self, line: [Field]) {
  var follows_name = false
  for field in line {
    match field.kind {
      :page(page) => if replace(edit @page, page) is not none { fail Fault.garbled }
      :night(night) => if replace(edit @night, night) is not none { fail Fault.garbled }
      :printing_time(label) => {
        if @time_labels.has(label) { fail Fault.garbled }
        @time_labels.push(label)
        @times.push(field.value)
      }
      :some_time => @times.push(field.value)
      :hotel => if fields.has_text(field.value) { @hotel = field.value }
      :title => if fields.has_text(field.value) { @title = field.value }

      // A name may have a wide gap in it, as in SUNRISE INN  #12 or ARRIVALS  BY ROOM.
      :name | :figure if follows_name and (field.kind is :figure or @has_names()) => {
        @names[@names.size - 1].add(" {field.value}")
      }
      :name => @names.push(field.value)
      :figure | :other => {}
    }

    follows_name = field.kind is :name
  }
}

// Of the names that have no label, the hotel's comes before the report's.
fn Parts.heading(self) -> Heading {
  if @page is none and @night is none { fail Fault.no_heading }
  PageNumber { number, total } = @page else fail Fault.no_page_number
  night = @night else fail Fault.no_night
  hotel = @hotel else @names.first() else fail Fault.no_names
  title = @title else @names.get(if @hotel is none { 1 } else { 0 }) else fail Fault.no_names
  if number < 1 or (total is some(last) and number > last) { fail Fault.impossible_number }
  Heading {
    hotel: undecorated(hotel),
    title: plain_title(title),
    night,
    number,
    total,
    printed_at: @times.join(" "),
  }
}

fn undecorated(name: Str) -> Text {
  words = name.words().list()
  first = words.find_where(word => fields.has_text(word)) else panic("a name has text")
  last = words.find_last_where(word => fields.has_text(word)) else panic("a name has text")
  words[first..last + 1].join(" ")
}

// Every page of a report has to give the same title, though later ones may add (CONTINUED).
fn plain_title(name: Str) -> Text {
  title = undecorated(unicode.upper(name))
  if title.cut_last(' ') is (before, some(last)) and continued_marks.has(last) {
    return undecorated(before)
  }

  title
}
