// Turns a sheet into pages. A sheet is usually one page, but a job that's abandoned sends no page
// break, so the next job's heading lands further down the same sheet.
import time
import ./contents
import ./headings { Fault, Heading }
import ./last_lines
import ./overprint
import ./sheets { PageBreak, Sheet }
import ./splitting
import ./styles { Style }
import ./words { has_text }

// Whether a line end came after a page's text.
pub type LastLine = finished | unfinished | unknown

// What it takes to read a page again, besides its text.
pub data Ending { page_break: PageBreak, last_line: LastLine }

// `serial` counts all the pages that were ever captured, from 1. `content` is what has to be the
// same in a reprint. `was_fed` is true if a page break ended the page. `stops_mid_line` is true if
// the last line of its content may be unfinished, as it may in any page that an earlier version
// saved. If the heading's last lines have its printing time, `readings` has the start of `content`
// down to those lines, and then the other ways to read that. An older version kept no `captured_on`
// or `ending`.
pub data Page {
  serial: Int,
  heading: Heading,
  text: Text,
  content: Text,
  was_fed: Bool,
  says_end: Bool,
  stops_mid_line: Bool = true,
  readings: List<Text> = [],
  captured_on: time.Date? = none,
  ending: Ending? = none,
}

pub data Leftover {
  serial: Int,
  captured_on: time.Date,
  fault: Fault,
  text: Text,
  ending: Ending = Ending { page_break: :absent, last_line: :unknown },
}

pub type Captured = page(Page) | leftover(Leftover)

pub fn Captured.serial(self) -> Int {
  match self {
    :page(page) => page.serial
    :leftover(leftover) => leftover.serial
  }
}

pub fn Captured.text(self) -> Str {
  match self {
    :page(page) => page.text
    :leftover(leftover) => leftover.text
  }
}

// A page count is believed over an END OF REPORT, which may only end one part of the report.
pub fn Page.is_final(self) -> Bool {
  if @heading.total is some(total) { @heading.number == total } else { @says_end }
}

// The number that the report should go up to, if the page says.
pub fn Page.report_end(self) -> Int? {
  if @is_final() { @heading.number } else { @heading.total }
}

pub fn Page.is_whole(self) -> Bool { @was_fed or (@says_end and @is_final()) }

// Whether this page's content could be the start of the other's. The next job's margin may have
// ended the last line of a page that was cut short, so only a whole page's is known to be finished.
pub fn Page.is_start_of(self, other: Page) -> Bool {
  other.content.starts_with(@content)
    and (@stops_mid_line or not @is_whole() or other.content.get(@content.size) == '\n')
}

// A line such as ARRIVAL DATE 01/09/27 may only happen to have the day that it was printed. That
// shows if another copy of the page has the same line, and it counts there. Then it does here too.
pub fn Page.beside(self, copies: [Page]) -> Page {
  claim is_reading_of(result, self)

  [usual, ..] = @readings else return self
  reading = @readings[1..].first_where(lines => copies.any(other => other.begins_with(lines)))
    else return self
  Page { ..self, content: reading + @content.trim_prefix(usual) }
}

// Whether it's the same page, at most with another of its own readings at the start of its content.
pub spec fn is_reading_of(one: Page, page: Page) -> Bool {
  one == Page { ..page, content: one.content }
    and (one.content == page.content or any reading in page.readings {
      one.content == reading + page.content.trim_prefix(page.readings[0])
    })
}

fn Page.begins_with(self, lines: Str) -> Bool {
  @content.strip_prefix(lines) is some(rest) and (rest.is_empty() or rest.starts_with("\n"))
}

pub spec fn are_numbered_from(captured: [Captured], first: Int) -> Bool {
  every at, one in captured { one.serial() == first + at }
}

// Returns the pages on the sheets, numbered from `first_serial`. Blank paper isn't a page.
pub fn read_sheets(
  sheets: [Sheet],
  first_serial: Int,
  captured_on: time.Date,
  style: Style,
) -> List<Captured> {
  claim are_numbered_from(result, first_serial)
  claim every read_sheet(_, _, _, _) returned found {
    every one in found { result.has(one) }
  }

  var captured = List<Captured>()
  for sheet in sheets {
    captured.append(read_sheet(sheet, first_serial + captured.size, captured_on, style))
  }

  captured
}

fn read_sheet(
  sheet: Sheet,
  first_serial: Int,
  captured_on: time.Date,
  style: Style,
) -> List<Captured> {
  claim are_numbered_from(result, first_serial)

  lines = overprint.lines(sheet.strokes)
  ending = Ending { page_break: sheet.page_break, last_line: last_line_of(lines) }
  Paper { lines, ending, captured_on }.read(first_serial, captured_on, style)
}

fn last_line_of(lines: [Text]) -> LastLine {
  if lines[lines.size - 1].trim().is_empty() { :finished } else { :unfinished }
}

// A sheet, or a page that was filed. The last of its lines is the one that the head stopped on.
pub data Paper { lines: List<Text>, ending: Ending, captured_on: time.Date? }

// Returns the lines of each page that's on it.
pub fn Paper.pieces(self, style: Style) -> List<List<Text>> {
  page_break = if @ending.page_break is :absent { none } else { some(@lines.size) }
  splitting.split_at_headings(@lines, page_break, style)
}

// A leftover goes under `today` if its day of capture isn't known.
pub fn Paper.read(self, first_serial: Int, today: time.Date, style: Style) -> List<Captured> {
  claim are_numbered_from(result, first_serial)

  var captured = List<Captured>()
  pieces = @pieces(style)
  for index, lines in pieces {
    first = lines.find_where(line => not line.is_empty()) else continue
    text = lines[first..].join("\n").trim_end()
    serial = first_serial + captured.size
    ending = if index == pieces.size - 1 {
      @ending
    } else {
      Ending { page_break: :absent, last_line: last_line_of(lines) }
    }

    captured.push(read_page(lines, serial, text, ending, @captured_on, style) catch fault {
      Captured.leftover(Leftover {
        serial,
        captured_on: @captured_on else today,
        fault,
        text,
        ending,
      })
    })
  }

  captured
}

fn read_page(
  lines: [Text],
  serial: Int,
  text: Str,
  ending: Ending,
  captured_on: time.Date?,
  style: Style,
) -> Captured {
  claim if succeeds {
    result is :page(page) and page.serial == serial and page.text == text
  }

  // The line that the printing stopped in can't be trusted, since PAGE 1 may have been PAGE 12.
  was_fed = ending.page_break is not :absent
  is_finished = was_fed or lines.last() is some(line) and style.is_end_mark(line)
  sure = between_decorations(if is_finished { lines } else { lines[..lines.size - 1] }, was_fed)
  parsed = headings.read(sure, style)

  // A line that may be unfinished is compared, so that no figure is lost. But no heading rests on
  // it.
  if ending.last_line is :unknown {
    _ = headings.read(between_decorations(lines[..lines.size - 2], false), style)
  }

  last = last_lines.find(sure, parsed, style)
  heading = Heading { ..parsed.heading, printed_at: last.complete(parsed.heading.printed_at) }
  content = contents.of(sure, parsed, last, style)
  says_end = sure.any(line => style.is_end_mark(line))
  stops_mid_line = is_finished and lines.last() != ""
  :page(Page {
    serial,
    heading,
    text,
    content: content.text,
    was_fed,
    says_end,
    stops_mid_line,
    readings: content.readings.map(all => [all.usual] + all.others) else [],
    captured_on,
    ending,
  })
}

// Leaves out the rules above a heading. Without a page break, the next heading's may be at the end.
fn between_decorations(lines: [Text], was_fed: Bool) -> [Text] {
  first = lines.find_where(line => has_text(line)) else return lines[..0]
  last = lines.find_last_where(line => has_text(line)) else panic("the first has text")
  if was_fed { lines[first..] } else { lines[first..last + 1] }
}
