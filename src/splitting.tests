// Draws two pages in one layout, and prints the second right below the first.
import ./samples { capture }

// H is the hotel, T the title, N the night and P the page number. A wider report has more spaces
// for each ~.
table Layout | heading: Str {
  stacked    | "<H>~PRINTED 02:14\n<T>~PAGE <P>\nBUSINESS DATE <N>"
  centered   | "USER: JB  02:14~<H>\n~<T>~PAGE <P>\nBUSINESS DATE <N>"
  dated      | "01/09/27 02:14~<H>~PAGE <P>\nAUDIT DATE <N>~<T>"
  airy       | "~<H>\n\n~<T>\nBUSINESS DATE <N>~PAGE <P>"
  labeled    | "HOTEL: <H>~RUN 02:14\nREPORT: <T>\nBUS DATE <N>~PAGE <P>"
  one_line   | "<H>~<T>~BUSINESS DATE <N>~PAGE <P>"
}

table Body | text: Str {
  empty    | ""
  ended    | "\nEND OF REPORT\n"
  rows     | "\n104  SMITH  59.00\n"
  tight    | "ROOM   GUEST\n104    SMITH\n"
}

type Width = Int where 2 <= it <= 30

data Identity { is_other_hotel: Bool, is_other_title: Bool, is_other_night: Bool, is_second: Bool }
data Drawn { identity: Identity, width: Width, body: Body }

fn Drawn.text(self, layout: Layout) -> Text {
  heading = layout.heading
    .replace("<H>", if @identity.is_other_hotel { "HARBOR LODGE" } else { "SUNRISE INN" })
    .replace("<T>", if @identity.is_other_title { "NO SHOWS" } else { "GUEST LEDGER" })
    .replace("<N>", if @identity.is_other_night { "01/07/27" } else { "01/08/27" })
    .replace("<P>", if @identity.is_second { "2" } else { "1" })
    .replace("~", " ".repeat(@width))
  "{heading}\n{@body.text}"
}

fn as_read(stream: Str) -> List<(headings.Heading, Text, Bool)> {
  capture(stream).map(captured => match captured {
    :page(found) => (found.heading, found.content, found.ending.has_break())
    :leftover(_) => panic("every page should have a heading")
  })
}

test "two pages read the same on one sheet as apart" (upper: Drawn, lower: Drawn) {
  // A heading that's only repeated is a footer.
  if lower.identity == upper.identity and lower.body is :empty { return }
  layout = each(Layout.all)
  (first, second) = (upper.text(layout), lower.text(layout) + each("", "\x0c"))
  expect as_read(first + second) == as_read(first) + as_read(second)
}

table Footer | text: Str {
  bare       | "BUSINESS DATE 01/08/27   PAGE 1"
  two_lines  | "PAGE 1\nAUDIT DATE 2027-01-08"
  titled     | "GUEST LEDGER   PAGE 1   BUS DATE 01/08/27"
  named      | "SUNRISE INN  GUEST LEDGER  PAGE 1  BUSINESS DATE 01/08/27"
  in_words   | "Sunrise Inn.\nGuest Ledger (continued)  Page 1  Business date 01/08/27"
}

table Row | text: Str {
  guest   | "SMITH JOHN"
  columns | "JONES  MARY"
  amount  | "104  LEE  59.00"
  rule    | "-----"
}

table Closing | text: Str {
  notice      | "CONFIDENTIAL"
  columns     | "DO NOT COPY   FORM 12"
  end_mark    | "END OF REPORT"
  time        | "PRINTED 02:14"
}

table Space | text: Str {
  tight     | ""
  ruled     | "=====\n"
  wide      | "\n\n\n\n\n\n\n\n\n\n"
}

type Rows = List<Row> where it.size <= 4
type Closings = List<(Space, Closing)> where it.size <= 2

const usual = Drawn {
  identity: Identity {
    is_other_hotel: false,
    is_other_title: false,
    is_other_night: false,
    is_second: false,
  },
  width: 3,
  body: :rows,
}

test "a page is whole with up to two lines below its footer, however it's ended" (
  layout: Layout,
  rows: Rows,
  footer: Footer,
  closings: Closings,
) {
  // With these rows above it, it's another hotel's heading in the page's own layout.
  if layout is :airy and footer is :bare and rows is [.., :guest, :rule, :guest] { return }
  text = usual.text(layout)
    + rows.map(row => "{row.text}\n").join("")
    + "{footer.text}\n"
    + closings.map(((space, closing)) => "{space.text}{closing.text}\n").join("")
  (page_break, form_lines) =
    each(("\x0c", none), ("", some(text.count("\n"))), ("\n\n\n", some(text.count("\n") + 3)))
  next = each("", usual.text(layout), "104  LEE  59.00\n")
  expect capture(text + page_break + next, form_lines) is [:page(found), ..]
    and found.ending.has_break()
    and found.text == text.trim_end()
}

test "a heading in another layout starts a page, unless it has all the marks of a footer" (
  space: Space,
) {
  line = "SUNRISE INN  GUEST LEDGER  PAGE 1  BUSINESS DATE 01/08/27\n"
  other = line.replace("SUNRISE", "HARBOR")
  second = each(
    "{line}A\nB\n{space.text}C\n\x0c",
    "{other}{space.text}A\nB\nC\n\x0c",
    "{other}{space.text}A\n",
    other.replace("PAGE 1", "PAGE 2") + "{space.text}A\n\x0c",
    other.replace("01/08", "01/07") + "{space.text}A\n\x0c",
    line.replace("SUNRISE INN  GUEST LEDGER", "Sunrise Inn.  NO SHOWS") + "{space.text}A\n\x0c",
  )
  first = usual.text(each(Layout.all))
  expect as_read(first + second) == as_read(first) + as_read(second)
}

test "a short reprint starts a page, even below a heading that lacks its last line" {
  heading = "TIME 02:14\nSUNRISE INN\nGUEST LEDGER  PAGE 1\nBUSINESS DATE 01/08/27\n"
  (first, second) = (heading + each("", "USER: JB\n\nA\n"), "{heading}USER: JB\n\nA\n\x0c")
  expect as_read(first + second).map(found => found.2) == [false, true]
}
