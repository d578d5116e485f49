// Cuts the printer's bytes into sheets of paper. The bytes may arrive in pieces of any size.
import bytes { Bytes }
import ./commands { Command, Filter, form_feed, is_stroke }
import ./forms { Form, shows_text }
import ./styles { Style }

// A `form_end` was only counted, and no form feed was sent.
pub type PageBreak = absent | form_feed | form_end

// `strokes` has the printable bytes, and the controls that move the head: LF, CR, tab and
// backspace. Nothing is missing from a sheet that has a page break.
pub data Sheet { strokes: List<u8>, page_break: PageBreak }

// A stream with no page breaks is cut at the first line end after this many bytes, or at twice as
// many, so that the sheet in progress stays small enough to save.
const long_sheet_bytes = 1 << 20

// - `lines` counts from the top of the form.
// - `needs_new_line` is true from a reset in the middle of a line until the next stroke.
// - `margin` is how far down its form the last heading was.
// - `is_adrift` is true from an emptying in the middle of a form until the next heading.
// - `reset_at` is how many strokes came before a reset, until text or a page break follows it.
pub type Cutter {
  strokes: List<u8> = [],
  filter: Filter = Filter {},
  lines: Int = 0,
  needs_new_line: Bool = false,
  margin: Int = 0,
  is_adrift: Bool = false,
  reset_at: Int? = none,
}

pub fn Cutter.new() -> Cutter { Cutter {} }

// Whether the counts fit the strokes, as they do unless the saved cutter was damaged.
pub fn Cutter.is_sound(self) -> Bool {
  counted = @strokes.slice(@reset_at else 0, @strokes.size) else return false
  0 <= @lines <= counted.count(byte => byte == '\n') and @margin >= 0
}

// Returns the sheets that `printed` finishes. With a `form`, its last line makes a page break too.
pub fn Cutter.feed(edit self, printed: [u8], form: Form?, style: Style) -> List<Sheet> {
  page_labels = style.described_page_labels()
  var finished = List<Sheet>()
  for byte in printed {
    match @filter.next(byte, page_labels) {
      :printing => @print(byte, form, edit finished)
      :skipped => {}
      :reset => {
        finished.append(@end_paper(form))
        @reset()
      }
      :rescued(printing) => finished.append(@feed(printing, form, style))
    }
  }

  finished
}

fn Cutter.print(edit self, byte: u8, form: Form?, edit finished: List<Sheet>) {
  if byte == '\n' and @end_job(form) is some(sheet) { finished.push(sheet) }
  if is_stroke(byte) {
    if replace(edit @needs_new_line, false) { @strokes.push('\n') }
    @strokes.push(byte)
  }

  if byte == '\n' {
    @lines += 1
    finished.append(@end_forms(form, forms.lines_ahead))
  }

  longest = long_sheet_bytes * (if byte == '\n' { 1 } else { 2 })
  if byte == form_feed or @strokes.size >= longest {
    finished.append(@end_paper(form))
    finished.push(@eject(if byte == form_feed { :form_feed } else { :absent }))
  }
}

// Returns what has been printed so far on the paper that's still in the printer.
pub fn Cutter.in_progress(self, form: Form?) -> List<Sheet> {
  var rest = copy self
  rest.tear_off(form)
}

// Takes the paper out of the printer, for when what comes next may not be the rest of it.
pub fn Cutter.tear_off(edit self, form: Form?) -> List<Sheet> {
  var torn = @end_paper(form)
  paper = form else return torn + [@eject(:absent)]
  while @realign(paper, edit torn) {}
  lines = @lines
  torn.push(@eject(:absent))

  // The printing may go on from the same place in the form.
  (@strokes, @lines, @is_adrift) = (List.filled(lines, u8('\n')), lines, lines > 0)
  torn
}

// Cuts off all that's finished, when nothing more will be added to the line that the head is on.
fn Cutter.end_paper(edit self, form: Form?) -> List<Sheet> {
  if @end_job(form) is some(sheet) { [sheet] } else { @end_forms(form) }
}

// A reset separates two jobs if its page has text both before and after it. Returns the first job's
// sheet if the head's line shows that. Only a whole line shows which of its bytes are letters.
fn Cutter.end_job(edit self, form: Form?) -> Sheet? {
  if form is some(paper) and @lines >= paper.lines { @reset_at = none }
  at = try @reset_at

  // A line that ended at a reset has been looked at already.
  if @needs_new_line { return none }
  (since, last_line) = @strokes[at..].cut_last('\n')
  if not shows_text(last_line else since) { return none }
  @reset_at = none
  if not shows_text(@strokes[..at]) { return none }
  next_job = @strokes.split_off(at)
  Sheet { strokes: replace(edit @strokes, next_job), page_break: :absent }
}

// Cuts off each form that has at least `ahead` more lines below it.
fn Cutter.end_forms(edit self, form: Form?, ahead: Int = 0) -> List<Sheet> {
  paper = form else return []
  var finished = List<Sheet>()
  while @lines - ahead >= paper.lines {
    // If the margin turns out to be stray lines, the form ends that much further down.
    if ahead > 0 and @lines - ahead - @most_margin(paper) < paper.lines { break }
    if @realign(paper, edit finished) { continue }
    @lines -= paper.lines
    finished.push(@cut_above_form(:form_end))
  }

  finished
}

// Returns how far down the form its first text is. Its top line may be an abandoned job's last.
fn Cutter.most_margin(self, form: Form) -> Int {
  paper = @strokes.split('\n').list()
  below_top = paper.last_items(@lines).first_items(form.lines - 1)
  below_top.find_where(line => shows_text(line)).map(at => at + 1) else 0
}

// Moves the top of the form down to a heading that's out of its place, or past stray blank lines.
// Returns false if there are neither.
fn Cutter.realign(edit self, form: Form, edit finished: List<Sheet>) -> Bool {
  paper = @strokes.split('\n').list()
  top = paper.size - 1 - @lines
  (starts, last_margin) = (form.starts(paper, top), @margin)
  for start in starts {
    blank_from = start.line - start.gap
    if blank_from <= top and not start.is_mid_line and not @is_adrift { @margin = start.line - top }
    @is_adrift = false

    // The first line of the margin may have ended a row that the last job left unfinished.
    new_top = max(start.line - @margin, blank_from - 1)
    if new_top <= top { continue }
    @lines -= new_top - top
    if new_top >= blank_from and not start.is_mid_line { finished.push(@cut_above_form(:absent)) }
    return true
  }

  // After an emptying, blank lines stand in for the upper part of the form.
  if @is_adrift { return false }
  first = form.below_strays(paper, top, starts.last()) else return false

  // The last heading's margin is tried first, and then none.
  at_margin = (starts.last()?.line else first) - last_margin
  @lines -= (if top < at_margin < first { at_margin } else { first }) - top
  @margin = last_margin
  true
}

fn Cutter.cut_above_form(edit self, page_break: PageBreak) -> Sheet {
  form_bytes = @strokes.split('\n').list().last_items(@lines + 1).sum(line => line.size) + @lines
  form = @strokes.split_off(@strokes.size - form_bytes)
  Sheet { strokes: replace(edit @strokes, form), page_break }
}

fn Cutter.eject(edit self, page_break: PageBreak) -> Sheet {
  sheet = Sheet { strokes: replace(edit @strokes, []), page_break }
  self = Cutter { margin: @margin, reset_at: none }
  sheet
}

// A job begins with a reset, which mustn't land on a line that an abandoned job left unfinished. If
// a page break comes first, the line stays unfinished.
fn Cutter.reset(edit self) {
  @needs_new_line = @strokes.last() is some(last) and last != '\n'
  (@lines, @is_adrift) = (0, false)
  @reset_at = @reset_at else @strokes.size
}

pub Cutter is Bytes {
  is_saved = true
  version = 2
  fn upgrade(take old: CutterV1) -> Cutter {
    Cutter {
      strokes: old.strokes,
      filter: Filter { command: old.command, picture: old.picture },
      lines: old.lines,
      needs_new_line: old.needs_new_line,
      margin: old.margin,
      is_adrift: old.is_adrift,
      reset_at: old.reset_at,
    }
  }
}

// This is only kept so that older records open.
data CutterV1 {
  strokes: List<u8> = [],
  lines: Int = 0,
  command: Command = :outside,
  picture: List<u8> = [],
  needs_new_line: Bool = false,
  margin: Int = 0,
  is_adrift: Bool = false,
  reset_at: Int? = none,
}

pub CutterV1 is Bytes
