// Paper that has no form feeds is cut by counting its lines. A job that stops in the middle of a
// form would put every later break in the wrong place, so the count follows the headings.
import ./headings
import ./overprint
import ./splitting { Place }
import ./styles { Style }
import ./words { has_text }

pub type FormLines = Int where it >= 1

// The length of a form, and how to read its heading.
pub data Form { lines: FormLines, style: Style }

// A break may fall in a heading, so it isn't settled until this many more lines have been printed.
pub const lines_ahead = 2 * headings.max_lines

// Paper with a wider top margin than this has one at its foot too.
const max_narrow_margin = 6

// A heading that starts on `line`, below a `gap` of lines that have no text. Its page number is on
// the line `numbered`.
pub data Start { line: Int, numbered: Int, gap: Int, is_mid_line: Bool }

// Returns the headings that start on the form whose first line is `top`. `paper` has the strokes of
// each line that the head has been on.
pub fn Form.starts(self, paper: [[u8]], top: Int) -> List<Start> {
  end = top + min(@lines, paper.size - top)
  var shown = List<Text>(), sources = List<Int>()
  for at, strokes in paper.first_items(end + lines_ahead) {
    shown.append(overprint.lines(strokes))
    sources.grow_to(shown.size, at)
  }

  // With the next page below it, a footer would pass for a heading. So that page is left out.
  on_form = sources.partition_point(at => at < end)
  page_break = if end < paper.size { some(on_form) } else { none }
  var places = splitting.find_headings(shown, page_break, @style)
  if splitting.top_heading(shown, on_form, @style) is some(next) and not is_misread(next, places) {
    places = splitting.find_headings(shown[..on_form], page_break, @style)
  }

  places.filter_map(place => {
    (at, is_mid_line) = (place.line, place.is_mid_line)
    above = shown[..at].find_last_where(line => has_text(line)).map(found => sources[found]) else -1
    line = sources[at]
    gap = if is_mid_line { 0 } else { max(line - above - 1, 0) }
    numbered = sources[place.numbered]
    if top <= line < end { some(Start { line, numbered, gap, is_mid_line }) } else { none }
  })
}

// The blank lines above a page are its form's margin, unless the form's end would then cut the page
// off. If it would, they're stray, and this returns the page's first line. `heading` is the last
// one that starts on the form.
pub fn Form.below_strays(self, paper: [[u8]], top: Int, heading: Start?) -> Int? {
  // So the form moves down each time, and the cutter can't get stuck.
  claim if result is some(line) { line > top }

  if paper.size - top < @lines or heading?.line == top { return none }
  end = top + @lines
  from = heading.map(own => max(own.line - own.gap, top)) else top
  first = from + (try paper[from..end].find_where(line => is_printed(line)))

  // The printing may have stopped on that last line, or the break may fall in the heading.
  if first - top > max_narrow_margin
      and (is_printed(paper[end - 1]) or end - first < headings.max_lines) {
    return first
  }

  // A page may have text for a whole form, counting from any ruled lines on top of its heading.
  own = try heading
  last_blank = paper[from..own.line].find_last_where(line => not is_printed(line))
  start = last_blank.map(at => from + at + 1) else from
  next_text = paper[end..].find_where(line => shows_text(line))
  if next_text is some(at) and at < start - top {
    if @starts_next_page(paper, end + at, own) { return none }
    return if first > top { first } else { start }
  }

  // Its last line may be a ruled one, though the next heading keeps as many as this one has.
  reach = next_text.map(at => min(first - top, at - (own.line - start))) else first - top
  if paper[end..].first_items(max(reach, 0)).any(line => is_printed(line)) { first } else { none }
}

// Whether a heading with a narrower margin starts on `line`, which is less than a form below `own`.
fn Form.starts_next_page(self, paper: [[u8]], line: Int, own: Start) -> Bool {
  // The first test tells a heading from a footer, but may miss one that runs over that form's end.
  @starts(paper, own.line).any(next => next.line == line and not next.is_mid_line)
    or @starts(paper, line).any(
      next => next.line == line and not next.is_mid_line and next.numbered - own.line >= @lines
    )
}

fn is_printed(line: [u8]) -> Bool { overprint.lines(line).any(shown => not shown.is_empty()) }

pub fn shows_text(strokes: [u8]) -> Bool {
  strokes.split('\n').any(line => overprint.lines(line).any(shown => has_text(shown)))
}

// Whether the heading that seems to begin the next form really starts somewhere else. That takes
// one with the same page number, and a reason to prefer it: it's laid out like the first on the
// paper, or `next` isn't, and had to take a name from below its other fields.
fn is_misread(next: Place, places: [Place]) -> Bool {
  first = places.first() else return false
  ends_in_name = next.layout.last() is some(last) and last.all(slot => slot is :name)
  next.layout != first.layout and places.any(other => {
    other.numbered == next.numbered
      and other.line != next.line
      and (ends_in_name or (other.layout == first.layout and other.line > first.line))
  })
}
