// Draws two jobs with a reset between them.
import ./forms { FormLines }
import ./pages { Captured, Leftover, Page }
import ./samples { capture, printed }

// What a job may have around its first letter or digit.
table Blank | bytes: Str {
  line      | "\r\n"
  space     | "  "
  rule      | "=-="
  box       | "──"
  bold      | "\x1bE"
}

table Opening | bytes: Str {
  heading     | "SUNRISE INN  ARRIVALS  PAGE 1 OF 1  BUSINESS DATE 01/08/2027\r\n"
  letter      | "DEAR GUEST"
  digit       | "7"
  accent      | "é"
  end_mark    | "END OF REPORT\r\n"
}

type Blanks = List<Blank> where it.size <= 6

fn text_of(blanks: [Blank]) -> Text { blanks.map(blank => blank.bytes).join("") }

// It may stop at any byte after the first, even in a date or a printer command.
const abandoned: Text = printed("1 OF 1", "\x1bESMITH  59.00\x1bF\r\nPRINTED 01/09/27 02:14")
  .replace("01/08/27", "01/08/2027")

fn unnumbered(captured: [Captured]) -> List<Captured> {
  captured.map(one => match one {
    :page(page) => Captured.page(Page { ..page, serial: 0 })
    :leftover(leftover) => Captured.leftover(Leftover { ..leftover, serial: 0 })
  })
}

test "two jobs read the same with a reset between them as apart" (
  stop: u8,
  above: Blanks,
  opening: Opening,
  below: Blanks,
) {
  form_lines: FormLines? = each(none, some(7), some(66))
  first = abandoned[..1 + Int(stop) % abandoned.size]
  second = text_of(above) + opening.bytes + text_of(below) + each("", "\x0c")
  expect unnumbered(capture(first + "\x1b@".repeat(each(1, 2)) + second, form_lines))
    == unnumbered(capture(first, form_lines) + capture(second, form_lines))
}

test "a reset with no letter or digit on one side of it leaves its page in one piece" (
  blanks: Blanks,
) {
  (page, blank) = (printed("1 OF 1", "SMITH  59.00"), text_of(blanks))
  stream = each("{blank}\x1b@{page}\x0c", "{page}\x1b@{blank}\x0c")
  expect capture(stream + page) is [:page(found), :page(_)] and found.is_whole()
}

test "the end of a form is a page break, even with a reset just before it" {
  stream =
    printed("1 OF 1", "SMITH  59.00") + "\x1b@" + "\r\n".repeat(each(7, 8, 30)) + "DEAR GUEST"
  expect capture(stream, 7) is [:page(found), :leftover(_)] and found.is_whole()
}

const long_letter: Text = "DEAR GUEST\r\n" + "WELCOME TO THE INN\r\n".repeat(30) + "\x0c"

test "a job that stops in a printer command doesn't take the next job's reset with it" {
  first = printed("1 OF 1", "SMITH  59.00") + each("\x1b", "\x1bK\x7f\x01~~~~")
  expect capture("{first}\x1b@{long_letter}") is [:page(found), :leftover(letter)]
    and not found.is_whole()
    and letter.text.starts_with("DEAR GUEST")
}

// Bytes that are hard to tell from printing, though they make no line of it.
table Dots | bytes: Str {
  blank    | "\x00"
  reset    | "\x1b@"
  letters  | "\x00ppppppppp"
  line     | "\n"
  feed     | "\x0c"
}

test "a letter outlasts a picture that's abandoned anywhere, and a whole picture leaves nothing" (
  dots: List<Dots>,
  stop: u8,
  above: Blanks,
) {
  data = (dots.map(one => one.bytes).join("") + "\x00".repeat(383)).first_bytes(383)
  (page, picture) = (printed("1 OF 1", "SMITH  59.00"), "\x1bK\x7f\x01")
  expect capture("{page}{picture}{data}\x0c") == capture("{page}\x0c")

  sent = data.replace("@", "A")[..Int(stop)]
  letter = text_of(above.filter(blank => blank is not :box)) + long_letter
  expect capture("{page}{picture}{sent}\x1b@{letter}") == capture("{page}\x1b@{letter}")
}
