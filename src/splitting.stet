// Finds the headings that come further down a sheet, after a job that sent no page break.
import ./fields { DateOrder }
import ./headings { Heading }

// The last line of each piece is the one that its printing stopped in, and may be empty.
pub fn split_at_headings(take sheet: List<Text>, order: DateOrder) -> List<List<Text>> {
  var lines = sheet, pieces = List<List<Text>>(), start = 0
  while next_heading(lines[start..], order) is some((offset, column)) {
    at = start + offset
    pieces.push(lines[start..at] + [copy lines[at][..column]])
    lines[at] = copy lines[at][column..]
    start = at
  }

  pieces.push(copy lines[start..])
  pieces
}

// Returns the line that each heading starts on, and whether that's in the middle of the line.
pub fn heading_starts(lines: [Text], order: DateOrder) -> List<(Int, Bool)> {
  pieces = split_at_headings(copy lines, order)
  var starts = List<(Int, Bool)>(), at = 0
  if top_heading(pieces[0], order) is some(top) { starts.push((top, false)) }
  for piece in pieces[..pieces.size - 1] {
    at += piece.size - 1
    starts.push((at, fields.has_text(piece[piece.size - 1])))
  }

  starts
}

// Returns the first line that has text, if a heading starts there.
pub fn top_heading(lines: [Text], order: DateOrder) -> Int? {
  top = try lines.find_where(line => fields.has_text(line))
  _ = headings.read(lines[top..], order) catch _ { return none }
  top
}

// Returns the line and the column of the first heading that isn't at the top of `lines`.
fn next_heading(lines: [Text], order: DateOrder) -> (Int, Int)? {
  top = try lines.find_where(line => fields.has_text(line))
  var own: Heading? = none, body = top + 1, has_hotel = true
  {
    (heading, taken) = headings.read(lines[top..], order)
    (own, body) = (heading, top + taken.size)
  } catch fault {
    has_hotel = fault is :garbled
  }

  hotel = if has_hotel { first_name(lines[top], order) } else { none }
  for at in top..lines.size {
    // The same hotel's name shows where a heading starts, even in the middle of a line.
    if hotel is some(name) and column_of_repeat(lines[at], lines[top], name) is some(column) {
      rest = [copy lines[at][column..]] + lines[at + 1..].first_items(headings.max_lines + 1)
      if (at > top or column > 0)
          and first_name(rest[0], order) == name
          and starts_page(rest, own, order) {
        return (at, column)
      }
    }

    // Any other heading is taken to start as close to its page number as it can.
    if at >= body and has_page_number(lines[at], order) {
      for start in reverse max(body, at + 1 - headings.max_lines)..at + 1 {
        if fields.has_text(lines[start]) and starts_page(lines[start..], own, order) {
          return (start, 0)
        }
      }
    }
  }

  none
}

fn first_name(line: Str, order: DateOrder) -> Text? {
  (try fields.scan(line, order, :heading).first_where(field => field.kind is :name | :hotel)).value
}

// Returns where `line` would have to start for `name` to be in the same place as in `model`.
fn column_of_repeat(line: Str, model: Str, name: Str) -> Int? {
  var at = try line.find_bytes(name)
  if line[at + name.size..].find_bytes(name) is some(further) { at += name.size + further }
  column = at - (try model.find_bytes(name))
  if column > 0 and line.slice(column, line.size) is not none { column } else { 0 }
}

fn has_page_number(line: Str, order: DateOrder) -> Bool {
  fields.mentions(line, "PAGE")
    and fields.scan(line, order, :heading).any(field => field.kind is :page(_))
}

// A footer may repeat the page's own heading, but it has nothing below it.
fn starts_page(lines: [Text], own: Heading?, order: DateOrder) -> Bool {
  (heading, taken) = headings.read(lines, order) catch _ { return false }
  own?.number != heading.number or lines[taken.size..].any(line => fields.has_text(line))
}
