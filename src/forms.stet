// Paper that has no form feeds is cut by counting its lines. A job that stops in the middle of a
// form would put every later break in the wrong place, so the count follows the headings.
import ./headings
import ./margins { Margin, Window }
import ./overprint
import ./sheets { PageBreak, Sheet }
import ./splitting { Place }
import ./styles { Style }
import ./words { has_text }

pub type FormLines = Int where it >= 1

// The length of a form, and how to read its heading.
pub data Form { lines: FormLines, style: Style }

// A break may fall in a heading, so it isn't settled until this many more lines have been printed.
pub const lines_ahead = 2 * headings.max_lines

// `lines` counts from the top of the form that the head is on.
pub data Count { lines: Int = 0, margin: Margin = Margin {} }

// Starts a new form at the head's line.
pub fn Count.restart(edit self) { @resume_at(0) }

// Carries on from that far down a form, whose upper part is gone.
pub fn Count.resume_at(edit self, lines: Int) { (@lines, @margin.is_adrift) = (lines, lines > 0) }

// Cuts each form off the strokes that has at least `ahead` more lines below it.
pub fn Count.cut_forms(
  edit self,
  edit strokes: List<u8>,
  form: Form,
  ahead: Int = 0,
) -> List<Sheet> {
  var finished = List<Sheet>()
  while @lines - ahead >= form.lines {
    // If the margin turns out to be stray lines, the form ends that much further down.
    if ahead > 0 and @lines - ahead - @window(strokes, form).most_strays() < form.lines { break }
    if @realign(edit strokes, form, edit finished) { continue }
    @lines -= form.lines
    finished.push(@cut_above_form(edit strokes, :form_end))
  }

  finished
}

// Moves the top of the form down, if the margin shows that it's out of its place. Returns whether
// it did.
pub fn Count.realign(
  edit self,
  edit strokes: List<u8>,
  form: Form,
  edit finished: List<Sheet>,
) -> Bool {
  move = @margin.realign(@window(strokes, form)) else return false
  @lines -= move.lines
  if move.ends_page { finished.push(@cut_above_form(edit strokes, :absent)) }
  true
}

fn Count.window(self, strokes: [u8], form: Form) -> Window {
  from strokes, form

  paper = strokes.split('\n').list()
  Window { form, top: paper.size - 1 - @lines, paper }
}

fn Count.cut_above_form(self, edit strokes: List<u8>, page_break: PageBreak) -> Sheet {
  form_bytes = strokes.split('\n').list().last_items(@lines + 1).sum(line => line.size) + @lines
  form = strokes.split_off(strokes.size - form_bytes)
  Sheet { strokes: replace(edit strokes, form), page_break }
}

// A heading that starts on `line`, below a `gap` of lines that have no text. Its page number is on
// the line `numbered`.
pub data Start { line: Int, numbered: Int, gap: Int, is_mid_line: Bool }

// Returns the headings that start on the form whose first line is `top`. `paper` has the strokes of
// each line that the head has been on.
pub fn Form.starts(self, paper: [[u8]], top: Int) -> List<Start> {
  end = top + min(@lines, paper.size - top)
  var shown = List<Text>(), sources = List<Int>()
  for at, strokes in paper.first_items(end + lines_ahead) {
    shown.append(overprint.lines(strokes))
    sources.grow_to(shown.size, at)
  }

  // With the next page below it, a footer would pass for a heading. So that page is left out.
  on_form = sources.partition_point(at => at < end)
  page_break = if end < paper.size { some(on_form) } else { none }
  var places = splitting.find_headings(shown, page_break, @style)
  if splitting.top_heading(shown, on_form, @style) is some(next) and not is_misread(next, places) {
    places = splitting.find_headings(shown[..on_form], page_break, @style)
  }

  places.filter_map(place => {
    (at, is_mid_line) = (place.line, place.is_mid_line)
    above = shown[..at].find_last_where(line => has_text(line)).map(found => sources[found]) else -1
    line = sources[at]
    gap = if is_mid_line { 0 } else { max(line - above - 1, 0) }
    numbered = sources[place.numbered]
    if top <= line < end { some(Start { line, numbered, gap, is_mid_line }) } else { none }
  })
}

// Whether the heading that seems to begin the next form really starts somewhere else. That takes
// one with the same page number, and a reason to prefer it: it's laid out like the first on the
// paper, or `next` isn't, and had to take a name from below its other fields.
fn is_misread(next: Place, places: [Place]) -> Bool {
  first = places.first() else return false
  ends_in_name = next.layout.last() is some(last) and last.all(slot => slot is :name)
  next.layout != first.layout and places.any(other => {
    other.numbered == next.numbered
      and other.line != next.line
      and (ends_in_name or (other.layout == first.layout and other.line > first.line))
  })
}
