// Cuts the printer's bytes into sheets of paper. The bytes may arrive in pieces of any size.
import bytes { Bytes }
import ./commands { Command, Filter, form_feed, is_stroke }
import ./forms { Count, Form }
import ./margins { Margin }
import ./resets { Reset }
import ./styles { Style }

// A `form_end` was only counted, and no form feed was sent.
pub type PageBreak = absent | form_feed | form_end

// `strokes` has the printable bytes, and the controls that move the head: LF, CR, tab and
// backspace. Nothing is missing from a sheet that has a page break.
pub data Sheet { strokes: List<u8>, page_break: PageBreak }

// A stream with no page breaks is cut at the first line end after this many bytes, or at twice as
// many, so that the sheet in progress stays small enough to save.
const long_sheet_bytes = 1 << 20

// `strokes` are those of the paper that's still in the printer.
pub type Cutter {
  strokes: List<u8> = [],
  filter: Filter = Filter {},
  reset: Reset = Reset {},
  count: Count = Count {},
}

pub fn Cutter.new() -> Cutter { Cutter {} }

// Whether the counts fit the strokes, as they do unless the saved cutter was damaged.
pub fn Cutter.is_sound(self) -> Bool {
  counted = @strokes.slice(@reset.at else 0, @strokes.size) else return false
  0 <= @count.lines <= counted.count(byte => byte == '\n') and @count.margin.size >= 0
}

// Returns the sheets that `printed` finishes. With a `form`, its last line makes a page break too.
pub fn Cutter.feed(edit self, printed: [u8], form: Form?, style: Style) -> List<Sheet> {
  page_labels = style.described_page_labels()
  var finished = List<Sheet>()
  for byte in printed {
    match @filter.next(byte, page_labels) {
      :printing => @print(byte, form, edit finished)
      :skipped => {}
      :reset => {
        finished.append(@end_paper(form))
        @reset.note(@strokes)
        @count.restart()
      }
      :rescued(printing) => finished.append(@feed(printing, form, style))
    }
  }

  finished
}

fn Cutter.print(edit self, byte: u8, form: Form?, edit finished: List<Sheet>) {
  if byte == '\n' and @end_job(form) is some(sheet) { finished.push(sheet) }
  if is_stroke(byte) {
    if replace(edit @reset.needs_new_line, false) { @strokes.push('\n') }
    @strokes.push(byte)
  }

  if byte == '\n' {
    @count.lines += 1
    if form is some(paper) {
      finished.append(@count.cut_forms(edit @strokes, paper, forms.lines_ahead))
    }
  }

  longest = long_sheet_bytes * (if byte == '\n' { 1 } else { 2 })
  if byte == form_feed or @strokes.size >= longest {
    finished.append(@end_paper(form))
    finished.push(@eject(if byte == form_feed { :form_feed } else { :absent }))
  }
}

// Returns what has been printed so far on the paper that's still in the printer.
pub fn Cutter.in_progress(self, form: Form?) -> List<Sheet> {
  var rest = copy self
  rest.tear_off(form)
}

// Takes the paper out of the printer, for when what comes next may not be the rest of it.
pub fn Cutter.tear_off(edit self, form: Form?) -> List<Sheet> {
  var torn = @end_paper(form)
  paper = form else return torn + [@eject(:absent)]
  while @count.realign(edit @strokes, paper, edit torn) {}
  lines = @count.lines
  torn.push(@eject(:absent))

  // The printing may go on from the same place in the form.
  @strokes = List.filled(lines, u8('\n'))
  @count.resume_at(lines)
  torn
}

// Cuts off all that's finished, when nothing more will be added to the line that the head is on.
fn Cutter.end_paper(edit self, form: Form?) -> List<Sheet> {
  if @end_job(form) is some(sheet) { return [sheet] }
  if form is some(paper) { @count.cut_forms(edit @strokes, paper) } else { [] }
}

// Returns the sheet of the job before a reset, once the head's line shows that another has begun.
fn Cutter.end_job(edit self, form: Form?) -> Sheet? {
  // A form's end is a page break, so what follows it isn't on the reset's page.
  if form is some(paper) and @count.lines >= paper.lines { @reset.at = none }
  Sheet { strokes: try @reset.cut_job(edit @strokes), page_break: :absent }
}

fn Cutter.eject(edit self, page_break: PageBreak) -> Sheet {
  (@filter, @reset) = (Filter {}, Reset {})
  @count.restart()
  Sheet { strokes: replace(edit @strokes, []), page_break }
}

pub Cutter is Bytes {
  is_saved = true
  version = 2
  fn upgrade(take old: CutterV1) -> Cutter {
    Cutter {
      strokes: old.strokes,
      filter: Filter { command: old.command, picture: old.picture },
      reset: Reset { at: old.reset_at, needs_new_line: old.needs_new_line },
      count: Count {
        lines: old.lines,
        margin: Margin { size: old.margin, is_adrift: old.is_adrift },
      },
    }
  }
}

// This is only kept so that older records open.
data CutterV1 {
  strokes: List<u8> = [],
  lines: Int = 0,
  command: Command = :outside,
  picture: List<u8> = [],
  needs_new_line: Bool = false,
  margin: Int = 0,
  is_adrift: Bool = false,
  reset_at: Int? = none,
}

pub CutterV1 is Bytes
