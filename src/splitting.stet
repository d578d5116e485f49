// Finds the headings that come further down a sheet, after a job that sent no page break.
import ./fields { Field, Scanner }
import ./headings { Heading }
import ./slugs
import ./styles { Style }
import ./words { has_text }

// The most lines of text that may come between a footer and the page break.
const max_lines_below_footer = 2

pub type Slot = name | page | night | time

// A heading, and what each of its lines has on it. One system's headings are usually laid out
// alike.
data Found { heading: Heading, layout: List<List<Slot>> }

fn read(lines: [Text], style: Style) -> Found {
  parsed = headings.read(lines, style)
  layout = parsed.lines.map(line => line.fields.filter_map(field => slot_of(field)))
  Found { heading: parsed.heading, layout }
}

fn slot_of(field: Field) -> Slot? {
  match field.kind {
    :name | :hotel | :known_hotel | :title => :name
    :page(_) => :page
    :night(_) => :night
    :printing_time(_) | :some_time => :time
    :figure | :other => none
  }
}

// The last line of each piece is the one that its printing stopped in, and may be empty.
// `page_break` is how many of the lines come before the page break, if there is one.
pub fn split_at_headings(
  take sheet: List<Text>,
  page_break: Int?,
  style: Style,
) -> List<List<Text>> {
  var lines = sheet, pieces = List<List<Text>>(), start = 0
  while next_heading(lines[start..], page_break.map(at => at - start), style)
      is some((offset, column)) {
    at = start + offset
    pieces.push(lines[start..at] + [copy lines[at][..column]])
    lines[at] = copy lines[at][column..]
    start = at
  }

  pieces.push(copy lines[start..])
  pieces
}

// Where a heading is. It starts on `line`, and has its page number on the line `numbered`.
pub data Place { line: Int, numbered: Int, layout: List<List<Slot>>, is_mid_line: Bool = false }

pub fn find_headings(lines: [Text], page_break: Int?, style: Style) -> List<Place> {
  var places = List<Place>(), at = 0, is_mid_line = false
  for piece in split_at_headings(copy lines, page_break, style) {
    if top_heading(piece, 0, style) is some(top) {
      places.push(Place { ..top, line: at + top.line, numbered: at + top.numbered, is_mid_line })
    }

    at += piece.size - 1
    is_mid_line = has_text(piece[piece.size - 1])
  }

  places
}

// Returns the heading that the text from line `from` begins with, if it has one.
pub fn top_heading(lines: [Text], from: Int, style: Style) -> Place? {
  line = from + (try lines[from..].find_where(each => has_text(each)))
  found = read(lines[line..], style) catch _ { return none }
  below = found.layout.find_where(slots => slots.has(:page)) else panic("a heading has a number")
  Place { line, numbered: line + below, layout: found.layout }
}

// Returns the line and the column of the first heading that isn't at the top of `lines`.
fn next_heading(lines: [Text], page_break: Int?, style: Style) -> (Int, Int)? {
  top = try lines.find_where(line => has_text(line))
  var own: Found? = none, body = top + 1, has_hotel = true
  {
    found = read(lines[top..], style)
    (own, body) = (found, top + found.layout.size)
  } catch fault {
    has_hotel = fault is :garbled
  }

  hotel = if has_hotel { first_name(lines[top], style) } else { none }
  for at in top..lines.size {
    // The same hotel's name shows where a heading starts, even in the middle of a line.
    if hotel is some(name) and column_of_repeat(lines[at], lines[top], name) is some(column) {
      rest = [copy lines[at][column..]] + lines[at + 1..].first_items(headings.max_lines + 1)
      if (at > top or column > 0)
          and first_name(rest[0], style) == name
          and starts_page(rest, to_break(lines, at, page_break), own, style) {
        return (at, column)
      }
    }

    if at >= body and has_page_number(lines[at], style) {
      from = max(body, at + 1 - headings.max_lines)
      if start_above(lines[from..], at - from, page_break.map(end => end - from), own, style)
          is some(start) {
        return (from + start, 0)
      }
    }
  }

  none
}

// Returns where the heading starts whose page number is on line `at`. It's taken to be laid out
// like the page's own, or else to start as close to that line as it can.
fn start_above(lines: [Text], at: Int, page_break: Int?, own: Found?, style: Style) -> Int? {
  var closest: Int? = none
  for start in reverse 0..at + 1 {
    if not has_text(lines[start]) { continue }
    found = read(lines[start..], style) catch _ { continue }
    if not found.is_footer(own, lines[start..], style) {
      if found.layout == own?.layout { return start }
      if found.is_at_foot(own, to_break(lines, start, page_break)) { continue }
      closest = closest else start
    } else if found.repeats(own) {
      break  // The rows above a footer mustn't make a heading of it.
    }
  }

  closest
}

fn first_name(line: Str, style: Style) -> Text? {
  (try Scanner { style, strictness: :loose }.scan(line)
    .first_where(field => field.kind is :name | :hotel | :known_hotel)).value
}

// Returns where `line` would have to start for `name` to be in the same place as in `model`.
fn column_of_repeat(line: Str, model: Str, name: Str) -> Int? {
  var at = try line.find_bytes(name)
  if line[at + name.size..].find_bytes(name) is some(further) { at += name.size + further }
  column = at - (try model.find_bytes(name))
  rest = line.slice(column, line.size) else return 0

  // A wider report may have the name further along, with no other job's text before its heading.
  if opening(line) == opening(model) and opening(rest) != opening(model) { 0 } else { column }
}

// Returns the first word of a line, with all its digits made the same.
fn opening(line: Str) -> List<u8> {
  (line.words().first() else "").bytes.map(byte => if byte.is_digit() { '0' } else { byte })
}

fn has_page_number(line: Str, style: Style) -> Bool {
  style.may_find_page(line)
    and Scanner { style, strictness: :loose }.scan(line).any(field => field.kind is :page(_))
}

// Returns the lines from `at` to the page break, or no lines if there's no break below it.
fn to_break(lines: [Text], at: Int, page_break: Int?) -> [Text] {
  if page_break is some(end) and at < end { lines[at..end] } else { lines[..0] }
}

fn starts_page(lines: [Text], foot: [Text], own: Found?, style: Style) -> Bool {
  found = read(lines, style) catch _ { return false }
  not found.is_footer(own, lines, style) and not found.is_at_foot(own, foot)
}

// A footer has the page's own number, and nothing below it but perhaps END OF REPORT. So may a
// report with no rows, but that's laid out as a heading. `lines` begin with this one.
fn Found.is_footer(self, own: Found?, lines: [Text], style: Style) -> Bool {
  if own?.heading.number != @heading.number { return false }
  is_alike = own?.layout == @layout
  below = lines[@layout.size..].first_where(line => has_text(line))
    else return @repeats(own) or not is_alike
  @repeats(own) and not is_alike and style.is_end_mark(below)
}

// It's also a footer if it has the page's own night and number close above the page break, whatever
// rows were taken for its names. `foot` has the lines from its first to the break.
fn Found.is_at_foot(self, own: Found?, foot: [Text]) -> Bool {
  above = own else return false
  if (@heading.night, @heading.number) != (above.heading.night, above.heading.number) {
    return false
  }

  if @layout == above.layout { return false }

  // The same hotel may print another report, or start again below a heading that was broken off.
  if slugs.slug(@heading.hotel) == slugs.slug(above.heading.hotel)
      and (@heading.title != above.heading.title
        or @layout.first_items(above.layout.size) == above.layout) {
    return false
  }

  last = @layout.find_last_where(slots => slots.has(:night) or slots.has(:page))
    else panic("a heading has a number")
  if last >= foot.size { return false }
  var below = 0
  for line in foot[last + 1..] {
    if has_text(line) { below += 1 }
    if below > max_lines_below_footer { return false }
  }

  true
}

fn Found.repeats(self, own: Found?) -> Bool {
  other = own?.heading else return false
  @heading.hotel == other.hotel and @heading.title == other.title and @heading.night == other.night
}
