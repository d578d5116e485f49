// Turns a sheet into pages. A sheet is usually one page, but a job that's abandoned sends no page
// break, so the next job's heading lands further down the same sheet.
import bytes { Bytes }
import time
import ./contents { Readings }
import ./headings { Fault, Heading }
import ./last_lines
import ./older_pages { PageV1 }
import ./overprint
import ./sheets { PageBreak, Sheet }
import ./splitting
import ./styles { Style }
import ./words { has_text }

// Whether a line end came after a page's text. Only an older version's records have the last two.
pub type LineState =
  | finished
  | unfinished
  | unknown     // It was a leftover, and nothing shows which.
  | unrecorded  // A refile works it out from the page's content.

// How a page's paper ended. With its text, that's all that it takes to read the page again.
pub data Ending { page_break: PageBreak, last_line: LineState }

pub fn Ending.has_break(self) -> Bool { @page_break is not :absent }

// Whether a page has a line such as END OF REPORT. It's `unfinished` if the page has no page break,
// and the printing may have stopped in that line.
pub type EndMark = absent | present | unfinished

// `serial` counts all the pages that were ever captured, from 1. An older version kept no
// `captured_on`. The fields from `heading` on were read from the text, so a refile may change them.
// `content` is what has to be the same in a reprint.
pub data Page {
  serial: Int,
  captured_on: time.Date?,
  text: Text,
  ending: Ending,
  heading: Heading,
  content: Text,
  readings: Readings?,
  end_mark: EndMark,
}

pub Page is Bytes {
  is_saved = true
  version = 2
  fn upgrade(take old: PageV1) -> Page { old.upgraded() }
}

pub data Leftover {
  serial: Int,
  captured_on: time.Date,
  fault: Fault,
  text: Text,
  ending: Ending = Ending { page_break: :absent, last_line: :unknown },
}

pub type Captured = page(Page) | leftover(Leftover)

pub fn Captured.serial(self) -> Int {
  match self {
    :page(page) => page.serial
    :leftover(leftover) => leftover.serial
  }
}

pub fn Captured.ending(self) -> Ending {
  match self {
    :page(page) => page.ending
    :leftover(leftover) => leftover.ending
  }
}

pub fn Captured.text(self) -> Str {
  match self {
    :page(page) => page.text
    :leftover(leftover) => leftover.text
  }
}

pub fn Page.says_end(self) -> Bool { @end_mark is not :absent }

// A page count is believed over an END OF REPORT, which may only end one part of the report.
pub fn Page.is_final(self) -> Bool {
  if @heading.total is some(total) { @heading.number == total } else { @says_end() }
}

// The number that the report should go up to, if the page says.
pub fn Page.report_end(self) -> Int? {
  if @is_final() { @heading.number } else { @heading.total }
}

pub fn Page.is_whole(self) -> Bool { @ending.has_break() or (@says_end() and @is_final()) }

// Whether the last line of its content may be unfinished. With no page break, the line that the
// printing stopped in is only compared if it's an end mark.
pub fn Page.stops_mid_line(self) -> Bool {
  if @ending.has_break() { @ending.last_line is :unfinished } else { @end_mark is :unfinished }
}

// Whether this page's content could be the start of the other's. The next job's margin may have
// ended the last line of a page that was cut short, so only a whole page's is known to be finished.
pub fn Page.is_start_of(self, other: Page) -> Bool {
  other.content.starts_with(@content)
    and (@stops_mid_line() or not @is_whole() or other.content.get(@content.size) == '\n')
}

// A line such as ARRIVAL DATE 01/09/27 may only happen to have the day that it was printed. That
// shows if another copy of the page has the same line, and it counts there. Then it does here too.
pub fn Page.beside(self, copies: [Page]) -> Page {
  claim is_reading_of(result, self)

  Readings { usual, others } = @readings else return self
  reading =
    others.first_where(lines => copies.any(other => other.begins_with(lines))) else return self
  Page { ..self, content: reading + @content.trim_prefix(usual) }
}

// Whether it's the same page, at most with another of its own readings at the start of its content.
pub spec fn is_reading_of(one: Page, page: Page) -> Bool {
  one == Page { ..page, content: one.content }
    and (one.content == page.content
      or (page.readings is some(readings) and any reading in readings.others {
        one.content == reading + page.content.trim_prefix(readings.usual)
      }))
}

fn Page.begins_with(self, lines: Str) -> Bool {
  @content.strip_prefix(lines) is some(rest) and (rest.is_empty() or rest.starts_with("\n"))
}

pub spec fn are_numbered_from(captured: [Captured], first: Int) -> Bool {
  every at, one in captured { one.serial() == first + at }
}

// Returns the pages on the sheets, numbered from `first_serial`. Blank paper isn't a page.
pub fn read_sheets(
  sheets: [Sheet],
  first_serial: Int,
  captured_on: time.Date,
  style: Style,
) -> List<Captured> {
  claim are_numbered_from(result, first_serial)
  claim every read_sheet(_, _, _, _) returned found {
    every one in found { result.has(one) }
  }

  var captured = List<Captured>()
  for sheet in sheets {
    captured.append(read_sheet(sheet, first_serial + captured.size, captured_on, style))
  }

  captured
}

fn read_sheet(
  sheet: Sheet,
  first_serial: Int,
  captured_on: time.Date,
  style: Style,
) -> List<Captured> {
  claim are_numbered_from(result, first_serial)

  lines = overprint.lines(sheet.strokes)
  ending = Ending { page_break: sheet.page_break, last_line: last_line_of(lines) }
  Paper { lines, ending, captured_on }.read(first_serial, captured_on, style)
}

fn last_line_of(lines: [Text]) -> LineState {
  if lines[lines.size - 1].trim().is_empty() { :finished } else { :unfinished }
}

// A sheet, or a page that was filed. The last of its lines is the one that the head stopped on.
pub data Paper { lines: List<Text>, ending: Ending, captured_on: time.Date? }

// Returns the lines of each page that's on it.
pub fn Paper.pieces(self, style: Style) -> List<List<Text>> {
  page_break = if @ending.has_break() { some(@lines.size) } else { none }
  splitting.split_at_headings(@lines, page_break, style)
}

// A leftover goes under `today` if its day of capture isn't known.
pub fn Paper.read(self, first_serial: Int, today: time.Date, style: Style) -> List<Captured> {
  claim are_numbered_from(result, first_serial)

  var captured = List<Captured>()
  pieces = @pieces(style)
  for index, lines in pieces {
    first = lines.find_where(line => not line.is_empty()) else continue
    text = lines[first..].join("\n").trim_end()
    serial = first_serial + captured.size
    ending = if index == pieces.size - 1 {
      @ending
    } else {
      Ending { page_break: :absent, last_line: last_line_of(lines) }
    }

    captured.push(read_page(lines, serial, text, ending, @captured_on, style) catch fault {
      Captured.leftover(Leftover {
        serial,
        captured_on: @captured_on else today,
        fault,
        text,
        ending,
      })
    })
  }

  captured
}

fn read_page(
  lines: [Text],
  serial: Int,
  text: Str,
  ending: Ending,
  captured_on: time.Date?,
  style: Style,
) -> Captured {
  claim if succeeds {
    result is :page(page) and page.serial == serial and page.text == text
  }

  // The line that the printing stopped in can't be trusted, since PAGE 1 may have been PAGE 12.
  has_break = ending.has_break()
  stops_in_end_mark = not has_break and lines.last() is some(line) and style.is_end_mark(line)
  trusted = if has_break or stops_in_end_mark { lines } else { lines[..lines.size - 1] }
  sure = between_decorations(trusted, has_break)
  parsed = headings.read(sure, style)

  // A line that may be unfinished is compared, so that no figure is lost. But no heading rests on
  // it.
  if ending.last_line is :unknown {
    _ = headings.read(between_decorations(lines[..lines.size - 2], false), style)
  }

  last = last_lines.find(sure, parsed, style)
  heading = Heading { ..parsed.heading, printed_at: last.complete(parsed.heading.printed_at) }
  content = contents.of(sure, parsed, last, style)
  end_mark: EndMark = if not sure.any(line => style.is_end_mark(line)) {
    :absent
  } else if stops_in_end_mark {
    :unfinished
  } else {
    :present
  }

  :page(Page {
    serial,
    captured_on,
    text,
    ending,
    heading,
    content: content.text,
    readings: content.readings,
    end_mark,
  })
}

// Leaves out the rules above a heading. Without a page break, the next heading's may be at the end.
fn between_decorations(lines: [Text], has_break: Bool) -> [Text] {
  first = lines.find_where(line => has_text(line)) else return lines[..0]
  last = lines.find_last_where(line => has_text(line)) else panic("the first has text")
  if has_break { lines[first..] } else { lines[first..last + 1] }
}
