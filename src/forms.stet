// Paper that has no form feeds is cut by counting its lines. A job that stops in the middle of a
// form would put every later break in the wrong place, so the count follows the headings.
import ./fields { Style, has_text }
import ./headings
import ./overprint
import ./splitting { Place }

pub type FormLines = Int where it >= 1

// The length of a form, and how to read its heading.
pub data Form { lines: FormLines, style: Style }

// A break may fall in a heading, so it isn't settled until this many more lines have been printed.
pub const lines_ahead = 2 * headings.max_lines

// A heading that starts on `line`, below a `gap` of lines that have no text.
pub data Start { line: Int, gap: Int, is_mid_line: Bool }

// Returns the headings that start on the form whose first line is `top`. `paper` has the strokes of
// each line that the head has been on.
pub fn Form.starts(self, paper: [[u8]], top: Int) -> List<Start> {
  end = top + min(@lines, paper.size - top)
  var shown = List<Text>(), sources = List<Int>()
  for at, strokes in paper.first_items(end + lines_ahead) {
    shown.append(overprint.lines(strokes))
    sources.grow_to(shown.size, at)
  }

  // With the next page below it, a footer would pass for a heading. So that page is left out.
  on_form = sources.partition_point(at => at < end)
  page_break = if end < paper.size { some(on_form) } else { none }
  var places = splitting.find_headings(shown, page_break, @style)
  if splitting.top_heading(shown, on_form, @style) is some(next) and not is_misread(next, places) {
    places = splitting.find_headings(shown[..on_form], page_break, @style)
  }

  places.filter_map(place => {
    (at, is_mid_line) = (place.line, place.is_mid_line)
    above = shown[..at].find_last_where(line => has_text(line)).map(found => sources[found]) else -1
    line = sources[at]
    gap = if is_mid_line { 0 } else { max(line - above - 1, 0) }
    if top <= line < end { some(Start { line, gap, is_mid_line }) } else { none }
  })
}

// Whether the heading that seems to begin the next form really starts somewhere else. That takes
// one with the same page number, and a reason to prefer it: it's laid out like the first on the
// paper, or `next` isn't, and had to take a name from below its other fields.
fn is_misread(next: Place, places: [Place]) -> Bool {
  first = places.first() else return false
  ends_in_name = next.layout.last() is some(last) and last.all(slot => slot is :name)
  next.layout != first.layout and places.any(other => {
    other.numbered == next.numbered
      and other.line != next.line
      and (ends_in_name or (other.layout == first.layout and other.line > first.line))
  })
}
