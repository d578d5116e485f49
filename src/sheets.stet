// Cuts the printer's bytes into sheets of paper, and takes out the printer's commands, which are
// those of Epson's ESC/P. The bytes may arrive in pieces of any size.
import bytes { Bytes }
import ./forms { Form, shows_text }
import ./overprint
import ./styles { Style }
import ./words { capitals }

// A `form_end` was only counted, and no form feed was sent.
pub type PageBreak = absent | form_feed | form_end

// `strokes` has the printable bytes, and the controls that move the head: LF, CR, tab and
// backspace. Nothing is missing from a sheet that has a page break.
pub data Sheet { strokes: List<u8>, page_break: PageBreak }

const backspace: u8 = 0x08
const form_feed: u8 = 0x0c
const escape: u8 = 0x1b
const delete: u8 = 0x7f

// A stream with no page breaks is cut at the first line end after this many bytes, or at twice as
// many, so that the sheet in progress stays small enough to save.
const long_sheet_bytes = 1 << 20

// The widest carriage is 13.6 inches, at 360 dots to the inch. A wider picture is line noise, and
// skipping its supposed data would swallow real pages.
const max_picture_columns = 4896
const max_tab_stops = 32

// Fewer letters than this in a picture's data may be chance.
const min_letters = 8

// How far the cutter is into a printer command.
type Command =
  | outside
  | after_escape
  | after_two_escapes
  | skipping(left: Int)
  | form_length
  | tab_stops(seen: Int)
  | picture_density
  | extended
  | width_low(column_bytes: Int)
  | width_high(column_bytes: Int, low: Int)
  | in_picture(left: Int)

// - `lines` counts from the top of the form.
// - `picture` has the data of the picture that's being skipped.
// - `needs_new_line` is true from a reset in the middle of a line until the next stroke.
// - `margin` is how far down its form the last heading was.
// - `is_adrift` is true from an emptying in the middle of a form until the next heading.
// - `reset_at` is how many strokes came before a reset, until text or a page break follows it.
pub type Cutter {
  strokes: List<u8> = [],
  lines: Int = 0,
  command: Command = :outside,
  picture: List<u8> = [],
  needs_new_line: Bool = false,
  margin: Int = 0,
  is_adrift: Bool = false,
  reset_at: Int? = none,
}

pub Cutter is Bytes

pub fn Cutter.new() -> Cutter { Cutter {} }

// Whether the counts fit the strokes, as they do unless the saved cutter was damaged.
pub fn Cutter.is_sound(self) -> Bool {
  counted = @strokes.slice(@reset_at else 0, @strokes.size) else return false
  0 <= @lines <= counted.count(byte => byte == '\n') and @margin >= 0
}

// Returns the sheets that `printed` finishes. With a `form`, its last line makes a page break too.
pub fn Cutter.feed(edit self, printed: [u8], form: Form?, style: Style) -> List<Sheet> {
  page_labels = style.described_page_labels()
  var finished = List<Sheet>()
  for byte in printed {
    if @command is :in_picture(_) {
      if @skip_picture(byte, page_labels) is some(swallowed) {
        finished.append(@feed(swallowed, form, style))
      }

      continue
    }

    // A job may be abandoned right after an ESC, and the next one still begins with its reset.
    if @command is :after_two_escapes {
      @command = if byte == '@' { :after_escape } else { :outside }
    }

    if @command is :after_escape and byte == '@' {
      finished.append(@end_paper(form))
      @reset()
    }

    if @command is not :outside or byte == escape {
      @command = after_byte(@command, byte)
      continue
    }

    if byte == '\n' and @end_job(form) is some(sheet) { finished.push(sheet) }
    if is_stroke(byte) {
      if replace(edit @needs_new_line, false) { @strokes.push('\n') }
      @strokes.push(byte)
    }

    if byte == '\n' {
      @lines += 1
      finished.append(@end_forms(form, forms.lines_ahead))
    }

    longest = long_sheet_bytes * (if byte == '\n' { 1 } else { 2 })
    if byte == form_feed or @strokes.size >= longest {
      finished.append(@end_paper(form))
      finished.push(@eject(if byte == form_feed { :form_feed } else { :absent }))
    }
  }

  finished
}

// Returns what has been printed so far on the paper that's still in the printer.
pub fn Cutter.in_progress(self, form: Form?) -> List<Sheet> {
  var rest = copy self
  rest.tear_off(form)
}

// Takes the paper out of the printer, for when what comes next may not be the rest of it.
pub fn Cutter.tear_off(edit self, form: Form?) -> List<Sheet> {
  var torn = @end_paper(form)
  paper = form else return torn + [@eject(:absent)]
  while @realign(paper, edit torn) {}
  lines = @lines
  torn.push(@eject(:absent))

  // The printing may go on from the same place in the form.
  (@strokes, @lines, @is_adrift) = (List.filled(lines, u8('\n')), lines, lines > 0)
  torn
}

// A job may be abandoned in the middle of a picture, and no real one has a page's label in its
// data, or a job's first line. If this one does, it returns what was taken for its data, from the
// next job's reset on.
fn Cutter.skip_picture(edit self, byte: u8, page_labels: [List<Text>]) -> List<u8>? {
  @picture.push(byte)
  next = after_byte(@command, byte)
  is_text = @picture.last_items(4).equals_no_case_ascii("PAGE")
    or page_labels.any(label => ends_in_page_label(@picture, label, is_last: next is :outside))
    or (byte == '\n' and has_only_words_after_reset(@picture))
  @command = if is_text { :outside } else { next }
  if @command is not :outside { return none }
  var data = replace(edit @picture, [])
  if is_text { data.split_off(data.find_bytes("\x1b@") else 0) } else { none }
}

const between_words = ascii_set(" \t:.,#")

// A label as short as PG may be chance. So it has to be whole words, and a number has to begin
// after it, unless the picture has no room left for that.
fn ends_in_page_label(data: [u8], label: [Text], is_last: Bool) -> Bool {
  has_number = data[data.size - 1].is_digit()
  if not has_number and not is_last { return false }
  var end = data.size - (if has_number { 1 } else { 0 })
  for at, word in reverse label {
    next = end
    while end > 0 and between_words.has(data[end - 1]) and not data[..end].ends_with(word) {
      end -= 1
    }

    if end == next and (has_number or at < label.size - 1) { return false }

    // The printer may send UTF-8, or one byte for each character.
    size = [word.size, word.char_count()].first_where(
      bytes => capitals(overprint.decode(data[..end].last_items(bytes))) == word
    ) else return false
    end = max(end - size, 0)
  }

  match data[..end] {
    [] | [.., sheets.escape, _] => true
    [.., before] => not before.is_letter() and not before.is_digit()
  }
}

fn has_only_words_after_reset(data: [u8]) -> Bool {
  (_, some(after)) = data.cut_bytes("\x1b@") else return false
  after.all(byte => byte < delete and (is_stroke(byte) or byte == form_feed or byte == escape))
    and after.count(byte => byte.is_letter()) >= min_letters
}

// Cuts off all that's finished, when nothing more will be added to the line that the head is on.
fn Cutter.end_paper(edit self, form: Form?) -> List<Sheet> {
  if @end_job(form) is some(sheet) { [sheet] } else { @end_forms(form) }
}

// A reset separates two jobs if its page has text both before and after it. Returns the first job's
// sheet if the head's line shows that. Only a whole line shows which of its bytes are letters.
fn Cutter.end_job(edit self, form: Form?) -> Sheet? {
  if form is some(paper) and @lines >= paper.lines { @reset_at = none }
  at = try @reset_at

  // A line that ended at a reset has been looked at already.
  if @needs_new_line { return none }
  (since, last_line) = @strokes[at..].cut_last('\n')
  if not shows_text(last_line else since) { return none }
  @reset_at = none
  if not shows_text(@strokes[..at]) { return none }
  next_job = @strokes.split_off(at)
  Sheet { strokes: replace(edit @strokes, next_job), page_break: :absent }
}

// Cuts off each form that has at least `ahead` more lines below it.
fn Cutter.end_forms(edit self, form: Form?, ahead: Int = 0) -> List<Sheet> {
  paper = form else return []
  var finished = List<Sheet>()
  while @lines - ahead >= paper.lines {
    // If the margin turns out to be stray lines, the form ends that much further down.
    if ahead > 0 and @lines - ahead - @most_margin(paper) < paper.lines { break }
    if @realign(paper, edit finished) { continue }
    @lines -= paper.lines
    finished.push(@cut_above_form(:form_end))
  }

  finished
}

// Returns how far down the form its first text is. Its top line may be an abandoned job's last.
fn Cutter.most_margin(self, form: Form) -> Int {
  paper = @strokes.split('\n').list()
  below_top = paper.last_items(@lines).first_items(form.lines - 1)
  below_top.find_where(line => shows_text(line)).map(at => at + 1) else 0
}

// Moves the top of the form down to a heading that's out of its place, or past stray blank lines.
// Returns false if there are neither.
fn Cutter.realign(edit self, form: Form, edit finished: List<Sheet>) -> Bool {
  paper = @strokes.split('\n').list()
  top = paper.size - 1 - @lines
  (starts, last_margin) = (form.starts(paper, top), @margin)
  for start in starts {
    blank_from = start.line - start.gap
    if blank_from <= top and not start.is_mid_line and not @is_adrift { @margin = start.line - top }
    @is_adrift = false

    // The first line of the margin may have ended a row that the last job left unfinished.
    new_top = max(start.line - @margin, blank_from - 1)
    if new_top <= top { continue }
    @lines -= new_top - top
    if new_top >= blank_from and not start.is_mid_line { finished.push(@cut_above_form(:absent)) }
    return true
  }

  // After an emptying, blank lines stand in for the upper part of the form.
  if @is_adrift { return false }
  first = form.below_strays(paper, top, starts.last()) else return false

  // The last heading's margin is tried first, and then none.
  at_margin = (starts.last()?.line else first) - last_margin
  @lines -= (if top < at_margin < first { at_margin } else { first }) - top
  @margin = last_margin
  true
}

fn Cutter.cut_above_form(edit self, page_break: PageBreak) -> Sheet {
  form_bytes = @strokes.split('\n').list().last_items(@lines + 1).sum(line => line.size) + @lines
  form = @strokes.split_off(@strokes.size - form_bytes)
  Sheet { strokes: replace(edit @strokes, form), page_break }
}

fn Cutter.eject(edit self, page_break: PageBreak) -> Sheet {
  sheet = Sheet { strokes: replace(edit @strokes, []), page_break }
  self = Cutter { margin: @margin, reset_at: none }
  sheet
}

// A job begins with a reset, which mustn't land on a line that an abandoned job left unfinished. If
// a page break comes first, the line stays unfinished.
fn Cutter.reset(edit self) {
  @needs_new_line = @strokes.last() is some(last) and last != '\n'
  (@lines, @is_adrift) = (0, false)
  @reset_at = @reset_at else @strokes.size
}

fn is_stroke(byte: u8) -> Bool {
  (byte >= ' ' and byte != delete) or byte is '\n' | '\r' | '\t' or byte == backspace
}

fn after_byte(command: Command, byte: u8) -> Command {
  match command {
    :outside | :after_two_escapes => :after_escape
    :after_escape => command_named(byte)
    :skipping(left) => skip(left - 1)
    :in_picture(left) => if left > 1 { :in_picture(left - 1) } else { :outside }
    :form_length => skip(if byte == 0 { 1 } else { 0 })  // A zero means that inches follow.
    :tab_stops(seen) => if byte == 0 or seen >= max_tab_stops {
      :outside
    } else {
      :tab_stops(seen + 1)
    }
    :picture_density => :width_low(if byte >= 32 { 3 } else { 1 })
    :extended => :width_low(1)  // A letter, and then data with its length, as in a picture.
    :width_low(column_bytes) => :width_high(column_bytes, Int(byte))
    :width_high(column_bytes, low) => {
      columns = low + 256 * Int(byte)
      if 1 <= columns <= max_picture_columns {
        :in_picture(columns * column_bytes)
      } else {
        :outside
      }
    }
  }
}

fn skip(bytes: Int) -> Command {
  if bytes > 0 { :skipping(bytes) } else { :outside }
}

fn command_named(letter: u8) -> Command {
  match letter {
    sheets.escape => :after_two_escapes
    'C' => :form_length
    'B' | 'D' => :tab_stops(0)
    '*' => :picture_density
    'K' | 'L' | 'Y' | 'Z' => :width_low(1)
    '(' => :extended
    else => {
      if " !%+-/3AIJNQRSUWajklpqrstwx".has(letter) { return skip(1) }
      if `$\?cef`.has(letter) { skip(2) } else if letter == 'X' { skip(3) } else { :outside }
    }
  }
}
