// Draws printing with the built-in labels, and then again with labels that a headings file gives.
import time
import unicode
import ./forms { FormLines }
import ./headings { Heading }
import ./pages { Captured }
import ./samples { business_night, capture, only_page, page_under }

// What's printed in place of BUSINESS DATE, PAGE and PRINTED, and the rules that say so.
table Labels | night: Str         | page: Str  | printed: Str     | rules: Str {
  plain      | "HOTEL DATE"       | "PG"       | "GENERATED"      | "night HOTEL DATE\npage PG\nprinted GENERATED"
  long       | "FOR THE NIGHT OF" | "SHEET NO" | "AS OF THIS DAY" | "night for the night of\npage Sheet No.\nprinted as of this day:"
  accented   | "Journée"          | "Pág."     | "Édité le"       | "night JOURNÉE\npage PÁG\nprinted éDITÉ LE"
  misleading | "BDT"              | "#"        | "UPDATED MAY"    | "night BDT\npage #\nprinted UPDATED MAY"
}

// N is the night's label, P the page's and T the printing time's.
table Piece | text: Str {
  stacked   | "SUNRISE INN   <T> 01/09/27 02:14\nSALES   <P> 1 OF 1\n<N> 01/08/27\n"
  one_line  | "HARBOR INN  NO SHOWS  <T> 0214 <N>: 01/08/27 <P> 2\n"
  top       | "SUNRISE INN   <T> 01/09/27\n"
  title     | "NIGHT AUDIT <P>  1/2\n"
  night     | "<N>   01/08/27\n"
  footer    | "<N> 01/08/27   <P> 1 OF 1\n"
  clock     | "<T> 02:14  CLERK JB\n"
  bare      | "TIME 0214\n"
  row       | "KEYS <T> 12  06:30\n"
  amount    | "104  SMITH  59.00\n"
  broken    | "104  SMI"
  blank     | "\n"
  feed      | "\x0c"
  reset     | "\x1b@"
}

fn worded(text: Str, night: Str, page: Str, printed: Str) -> Text {
  text.replace("<N>", night).replace("<P>", page).replace("<T>", printed)
}

// What's read of a page, in capitals, with any labels that are left in it written as in a Piece.
fn outline(one: Captured, night: Str, page: Str, printed: Str) -> Text {
  read = match one {
    :page(found) => {
      Heading { hotel, title, number, total, printed_at, .. } = found.heading
      "{(hotel, title, found.heading.night, number, total else 0, printed_at)}"
        + " {found.is_whole()} {found.content}"
    }
    :leftover(left) => "{Int(left.fault)} {left.text}"
  }

  unicode.upper(read)
    .replace(unicode.upper(night), "<N>")
    .replace(unicode.upper(page), "<P>")
    .replace(unicode.upper(printed), "<T>")
}

test "described labels are read just as the built-in ones are" (
  labels: Labels,
  pieces: List<Piece>,
  form_lines: FormLines?,
) {
  (stream, form) = (pieces.map(piece => piece.text).join(""), form_lines.map(size => size % 12 + 1))
  usual = worded(stream, "BUSINESS DATE", "PAGE", "PRINTED")
  own = worded(stream, labels.night, labels.page, labels.printed)
  expect capture(own, form, labels.rules)
      .map(one => outline(one, labels.night, labels.page, labels.printed))
    == capture(usual, form).map(one => outline(one, "BUSINESS DATE", "PAGE", "PRINTED"))

  // The built-in ones still work.
  expect capture(usual, form, labels.rules) == capture(usual, form)
}

// Returns the hotel, the title and the night of a page with this heading.
fn filed(heading: Str, rules: Str) -> (Text, Text, time.Date)? {
  found = try page_under(heading, rules)
  (found.heading.hotel, found.heading.title, found.heading.night)
}

test "a label is made of whole words" {
  line = each("PGS 1", "JPG 1", "PG1", "P G 1")
  expect filed("SUN INN   SALES   {line}\nBUS DATE 01/08/27", "page PG") is none
}

test "no label takes a name's last words from across a gap, however long it is" {
  (title, next) = each(
    ("OUR NIGHT", "AUDIT DATE 01/08/27"),
    ("OUR NIGHT AUDIT", "DATE 01/09/27\nBUS DATE 01/08/27"),
    ("NIGHT AUDIT", "DATE 01/09/27\nBUS DATE 01/08/27"),
  )
  rules = "{each("night", "printed")} NIGHT AUDIT DATE"
  expect filed("SUN INN   PAGE 1\n{each("", "REPORT: ", "** ")}{title}   {next}", rules)
    == ("SUN INN", title, business_night)
}

test "a described label's first word may stand alone in its column" {
  expect filed("SUN INN  SALES  PAGE 1\nFOR   NIGHT OF 01/08/27", "night FOR NIGHT OF")
    == ("SUN INN", "SALES", business_night)
}

test "of two labels that overlap, the longer wins, and then the described one" {
  (lines, rules) = each(
    ("DATE PRINTED 01/09/27\nDATE 01/08/27", "night DATE"),
    ("DATE 02:14\nDATE 01/08/27", "night DATE"),
    ("BUSINESS DATE 01/08/27   DATE 01/09/27", "printed DATE"),
    ("RUN DATE 01/08/27", "night RUN DATE"),
    ("AUDIT DATE 01/09/27\nBUS DATE 01/08/27", "printed AUDIT DATE"),
    ("AS OF 01/09/27\nCLOSED AS OF 01/08/27", "printed AS OF\nnight CLOSED AS OF"),
    ("LAST PRINT DATE 01/08/27", "night LAST PRINT DATE"),
  )
  expect filed("SUN INN   SALES   PAGE 1\n{lines}", rules) == ("SUN INN", "SALES", business_night)
}

test "a figure in a label counts below the heading" {
  rules = "printed SHIFT 1\nprinted SHIFT 2"
  contents = ["SHIFT 1 02:14", "SHIFT 1 03:14", "SHIFT 2 02:14"].map(row => {
    found = only_page(samples.page("1", row), rules) else panic("expected a page")
    copy found.content
  })

  expect contents[0] == contents[1] and contents[0] != contents[2]
}

test "a described end mark is read just as END OF REPORT is" (
  pieces: List<(Piece, Bool)>,
  form_lines: FormLines?,
) {
  end = each("END OF REPORT\n", "** END OF REPORT - GL100 **")
  stream = pieces.map(((piece, ends)) => "{piece.text}{if ends { end } else { "" }}").join("")
  (usual, form) =
    (worded(stream, "BUSINESS DATE", "PAGE", "PRINTED"), form_lines.map(size => size % 12 + 1))
  own = capture(usual.replace("END OF REPORT", "That is all"), form, "end that IS ALL")
  expect own.map(one => outline(one, "THAT IS ALL", "PAGE", "PRINTED"))
    == capture(usual, form).map(one => outline(one, "END OF REPORT", "PAGE", "PRINTED"))
}

test "an end mark is whole words at the start of a line, with any decoration that its rule has" {
  style = samples.described("end Report complete\nend *** END ***\nend terminé")
  expect style.is_end_mark(
    each(
      "REPORT COMPLETE",
      "<< report  complete. 12 rooms",
      "  **** End ***",
      "TERMINÉ",
      "END OF REPORT",
    )
  )
  expect not style.is_end_mark(
    each(
      "REPORT COMPLETED",
      "REPORT COMPLETE2",
      "REPORTCOMPLETE",
      "A REPORT COMPLETE",
      "END OF SHIFT",
      "TERMINÉÉ",
      "",
    )
  )
}

const logo = "\x1bK\x7f\x01"  // Its data is 383 bytes.

test "an abandoned picture doesn't swallow a page that has a described label" (labels: Labels) {
  text = worded(Piece.stacked.text, labels.night, labels.page, labels.printed) + "\nSMITH\n\x0c"
  label_end = (text.find_bytes(" 1 OF 1") else panic("it has a number")) + 1

  // The picture's data may run out anywhere after the label.
  dots = "\x00".repeat(383 - label_end - each(0, 1, 2, 100))
  expect capture("{logo}{dots}\n{text}", none, labels.rules) == capture(text, none, labels.rules)
}

test "an abandoned picture doesn't swallow a page whose described label is in bold, or in code page 437" {
  number = each(concat(["\x1bEPág 1"]), concat(["P", [0xa0], "g:1"]))
  text = concat(["SUN INN  SALES  BUS DATE 01/08/27  ", number, "\n\x0c"])
  expect capture(concat([logo, text]), none, "page PÁG") is [:page(_)]
}

test "a whole picture leaves nothing, even with a described label's letters in it" {
  data = (each("PG", " PG \x00", "JPG 1", "PGS 1", "PG1") + "\x00".repeat(383)).first_bytes(383)
  expect capture("{logo}{data}\x0c", none, "page PG").is_empty()
}
