// Turns a sheet into pages. A sheet is usually one page, but a job that's abandoned sends no page
// break, so the next job's heading lands further down the same sheet.
import time
import ./fields { DateOrder, Field, has_figures }
import ./headings { Fault, Heading }
import ./overprint
import ./proofs/texts
import ./sheets { Sheet }

// `serial` counts all the pages that were ever captured, from 1. `content` is what has to be the
// same in a reprint. `was_fed` is true if a page break ended the page.
pub data Page {
  serial: Int,
  heading: Heading,
  text: Text,
  content: Text,
  was_fed: Bool,
  says_end: Bool,
}

pub data Leftover { serial: Int, captured_on: time.Date, fault: Fault, text: Text }

pub type Captured = page(Page) | leftover(Leftover)

pub fn Captured.serial(self) -> Int {
  match self {
    :page(page) => page.serial
    :leftover(leftover) => leftover.serial
  }
}

// A page count is believed over an END OF REPORT, which may only end one part of the report.
pub fn Page.is_final(self) -> Bool {
  if @heading.total is some(total) { @heading.number == total } else { @says_end }
}

// The number that the report should go up to, if the page says.
pub fn Page.report_end(self) -> Int? {
  if @is_final() { @heading.number } else { @heading.total }
}

pub fn Page.is_whole(self) -> Bool { @was_fed or (@says_end and @is_final()) }

pub spec fn are_numbered_from(captured: [Captured], first: Int) -> Bool {
  every at, one in captured { one.serial() == first + at }
}

// Returns the pages on a sheet, numbered from `first_serial`. Blank paper isn't a page.
pub fn read_sheet(
  sheet: Sheet,
  first_serial: Int,
  captured_on: time.Date,
  order: DateOrder,
) -> List<Captured> {
  claim are_numbered_from(result, first_serial)

  var captured = List<Captured>()
  pieces = split_at_headings(overprint.lines(sheet.strokes), order)
  for index, lines in pieces {
    first = lines.find_where(line => not line.is_empty()) else continue
    text = lines[first..].join("\n").trim_end()
    serial = first_serial + captured.size
    was_fed = sheet.was_fed and index == pieces.size - 1
    captured.push(read_page(lines, serial, text, was_fed, order) catch fault {
      Captured.leftover(Leftover { serial, captured_on, fault, text })
    })
  }

  captured
}

fn read_page(lines: [Text], serial: Int, text: Str, was_fed: Bool, order: DateOrder) -> Captured {
  claim if succeeds {
    result is :page(page) and page.serial == serial and page.text == text
  }

  // The line that the printing stopped in can't be trusted, since PAGE 1 may have been PAGE 12.
  is_finished = was_fed or lines.last() is some(last) and headings.is_end_mark(last)
  sure = between_decorations(if is_finished { lines } else { lines[..lines.size - 1] }, was_fed)
  (heading, taken) = headings.read(sure, order)
  content = compared_text(taken, sure[taken.size..], order)
  says_end = sure.any(line => headings.is_end_mark(line))
  :page(Page { serial, heading, text, content, was_fed, says_end })
}

// Returns what has to be the same in a reprint.
fn compared_text(heading: [List<Field>], body: [Text], order: DateOrder) -> Text {
  // Each line below the heading counts as it is, or at least with all its figures.
  claim every line in body { result.contains(line) or has_figures(result, line) }

  lines = heading.map(line => heading_content(line)) + body.map(line => body_content(line, order))
  kept = lines.filter(line => not line.is_empty())
  prove every at, line in body {
    kept.join("\n").contains(line) or has_figures(kept.join("\n"), line)
  } by {
    part = lines[heading.size + at]
    prove part == line or has_figures(part, line)
    texts.joined_has_all_of(kept, "\n", part)
  }

  kept.join("\n")
}

// Leaves out the rules above a heading. Without a page break, the next heading's may be at the end.
fn between_decorations(lines: [Text], was_fed: Bool) -> [Text] {
  first = lines.find_where(line => fields.has_text(line)) else return lines[..0]
  last = lines.find_last_where(line => fields.has_text(line)) else panic("the first has text")
  if was_fed { lines[first..] } else { lines[first..last + 1] }
}

// This function and the next return a line without its printing time.
fn heading_content(line: [Field]) -> Text {
  values(line.filter(field => field.kind is not :printing_time(_) | :some_time))
}

// A wider time may move the rest of its line, so such a line loses its spacing too. Other lines
// keep theirs, since a figure means something else in another column.
fn body_content(line: Str, order: DateOrder) -> Text {
  claim result == line or has_figures(result, line)

  if not mentions(line, "PRINT") and not mentions(line, "RUN") { return line }
  found = fields.scan(line, order, :body)
  kept = found.filter(field => field.kind is not :printing_time(_))
  if kept.size == found.size { line } else { values(kept) }
}

fn values(line: [Field]) -> Text {
  claim every field in line {
    every part: Text {
      if field.value.contains(part) { result.contains(part) }
    }
  }

  line.map(field => field.value).join(" ")
}

fn mentions(line: Str, word: Str) -> Bool { line.upper_ascii().contains(word) }

// The last line of each piece is the one that its printing stopped in, and may be empty.
fn split_at_headings(take sheet: List<Text>, order: DateOrder) -> List<List<Text>> {
  var lines = sheet, pieces = List<List<Text>>(), start = 0
  while next_heading(lines[start..], order) is some((offset, column)) {
    at = start + offset
    pieces.push(lines[start..at] + [copy lines[at][..column]])
    lines[at] = copy lines[at][column..]
    start = at
  }

  pieces.push(copy lines[start..])
  pieces
}

// Returns the line and the column of the first heading that isn't at the top of `lines`.
fn next_heading(lines: [Text], order: DateOrder) -> (Int, Int)? {
  top = try lines.find_where(line => fields.has_text(line))
  var own: Heading? = none, body = top + 1, has_hotel = true
  {
    (heading, taken) = headings.read(lines[top..], order)
    (own, body) = (heading, top + taken.size)
  } catch fault {
    has_hotel = fault is :garbled
  }

  hotel = if has_hotel { first_name(lines[top], order) } else { none }
  for at in top..lines.size {
    // The same hotel's name shows where a heading starts, even in the middle of a line.
    if hotel is some(name) and column_of_repeat(lines[at], lines[top], name) is some(column) {
      rest = [copy lines[at][column..]] + lines[at + 1..].first_items(headings.max_lines + 1)
      if (at > top or column > 0)
          and first_name(rest[0], order) == name
          and starts_page(rest, own, order) {
        return (at, column)
      }
    }

    // Any other heading is taken to start as close to its page number as it can.
    if at >= body and has_page_number(lines[at], order) {
      for start in reverse max(body, at + 1 - headings.max_lines)..at + 1 {
        if fields.has_text(lines[start]) and starts_page(lines[start..], own, order) {
          return (start, 0)
        }
      }
    }
  }

  none
}

fn first_name(line: Str, order: DateOrder) -> Text? {
  (try fields.scan(line, order, :heading).first_where(field => field.kind is :name | :hotel)).value
}

// Returns where `line` would have to start for `name` to be in the same place as in `model`.
fn column_of_repeat(line: Str, model: Str, name: Str) -> Int? {
  var at = try line.find_bytes(name)
  if line[at + name.size..].find_bytes(name) is some(further) { at += name.size + further }
  column = at - (try model.find_bytes(name))
  if column > 0 and line.slice(column, line.size) is not none { column } else { 0 }
}

fn has_page_number(line: Str, order: DateOrder) -> Bool {
  mentions(line, "PAGE") and fields.scan(line, order, :heading).any(field => field.kind is :page(_))
}

// A footer may repeat the page's own heading, but it has nothing below it.
fn starts_page(lines: [Text], own: Heading?, order: DateOrder) -> Bool {
  (heading, taken) = headings.read(lines, order) catch _ { return false }
  own?.number != heading.number or lines[taken.size..].any(line => fields.has_text(line))
}
