import ./forms { FormLines }
import ./samples { capture, only_page, page, printed }

fn outline(stream: Str, form_lines: FormLines? = none) -> List<Text> {
  capture(stream, form_lines).map(captured => match captured {
    :page(found) => "{found.heading.hotel}, {found.heading.title} {found.heading.number}"
      + if found.is_whole() { "" } else { " cut" }
    :leftover(leftover) => "{leftover.fault.name}"
  })
}

fn content_of(stream: Str) -> Text {
  found = only_page(stream) else panic("expected one page")
  found.content
}

const first = "SUNRISE INN, GUEST LEDGER 1"

test "blank paper isn't a page, but anything else is" {
  stream = "\x0c \r\n\x0c\r\n=====\r\n" + page("1", "a") + "Dear guest\x0c---\x0c"
  expect outline(stream) == [first, "no_heading", "no_heading"]
  expect capture(stream).map(captured => captured.serial()) == [1, 2, 3]
}

test "a page with no page break is whole only if it ends its report" {
  expect outline(printed("1 OF 1", "a")) == ["{first} cut"]
  expect outline(printed("1", "a\r\n** END OF REPORT **").trim_suffix(each("", "\r\n"))) == [first]
  expect outline(printed("1 OF 2", "END OF REPORT")) == ["{first} cut"]
}

test "a heading that stops in its page number isn't believed" {
  expect outline("SUNRISE INN  ARRIVALS  BUSINESS DATE 01/08/27\r\nPAGE 1") == ["no_page_number"]
}

test "wherever a job is abandoned, the next job's page is found" {
  abandoned = printed("1", "104  SMITH  59.00\r\n105  JONES  61.00")
  start = each("", "\r", "\r\n", "\x1b@")
  next = page("1", "a", title: "ARRIVALS")

  // With less than the hotel's name, the first letters can't be told from a longer name.
  before = abandoned[..each(13..abandoned.size + 1)] + start
  captured = capture(before + next)
  expect captured.last() is some(:page(found)) and found.content == content_of(next)

  // A first line that's printed over again is only bold.
  is_overprinted = before.ends_with("\r") and not before.has('\n')
  expect captured.size == if is_overprinted { 1 } else { 2 }
  expect captured.count(each => each is :page(one) and one.is_whole()) == 1
}

test "another hotel's page is found below an abandoned job" {
  other = page("1", "a").replace("SUNRISE INN", "MOTEL 9")
  expect outline(printed("1", "SMITH  JOHN") + other) == ["{first} cut", "MOTEL 9, GUEST LEDGER 1"]
}

test "a job that's abandoned in the middle of its logo doesn't take the next pages with it" {
  abandoned = printed("1", "a") + "\x1bK\x7f\x01~~~~"
  next = page("1", "a", title: "ARRIVALS") + page("2", "b", title: "ARRIVALS")
  expect outline(abandoned + "\x1b@" + next)
    == ["{first} cut", "SUNRISE INN, ARRIVALS 1", "SUNRISE INN, ARRIVALS 2"]
}

test "another printer's command that looks like a picture doesn't take the next page with it" {
  expect outline("\x1b(8U\r\n" + page("1", "a")) == [first]
}

test "whichever command is left unfinished, the next page's rows aren't lost in it" (
  letter: u8,
  rest: List<u8>,
  width: u8,
) {
  command = concat([[0x1b, each(letter, 'K', '*', '(')], rest.first_items(1), [width, width % 19]])
  stream = concat([command, rest, " ".repeat(40), page("7", "104  SMITH  59.00")])
  expect capture(stream).any(captured => {
    text = match captured {
      :page(found) => found.text
      :leftover(leftover) => leftover.text
    }

    text.contains("104  SMITH  59.00")
  })
}

test "the tail of a page isn't taken for the top of the next heading" {
  tail = each("ROOM CHARGE  59.00\r\n", "END OF REPORT\r\n", "SMITH  JOHN\r\n".repeat(9))
  expect outline(tail + page("1", "a")) == ["no_heading", first]
}

test "a footer or a row that looks like a heading doesn't start a page" {
  body = each(
    "TOTAL  DUE\r\nBUSINESS DATE 01/08/27   PAGE 1",
    "a\r\nSUNRISE INN  GUEST LEDGER  BUSINESS DATE 01/08/27   PAGE 1",
    "SUNRISE INN  SHUTTLE\r\nSEE PAGE 2\r\na",
  )
  expect outline(page("1", body)) == [first]
}

test "a footer that has END OF REPORT below it doesn't start a page" {
  footer = "SUNRISE INN  GUEST LEDGER  BUSINESS DATE 01/08/27   PAGE 1"
  expect outline(page("1", "a\r\n{footer}\r\nEND OF REPORT")) == [first]
}

test "a report with no rows isn't the footer of an abandoned page" {
  expect outline(printed("1 OF 1", "a") + page("1 OF 1", "", title: "NO SHOWS"))
    == ["{first} cut", "SUNRISE INN, NO SHOWS 1"]
}

test "another hotel's heading keeps its first line, even with the column names right below it" {
  other =
    page("1", "ROOM   GUEST\r\n104    LEE").replace("SUNRISE", "HARBOR").replace("\r\n\r\n", "\r\n")
  expect outline(printed("1", "a") + other) == ["{first} cut", "HARBOR INN, GUEST LEDGER 1"]
}

test "a wider report's heading keeps the start of its first line" {
  narrow = "USER: JB  02:14   SUNRISE INN\r\nLEDGER  PAGE 1\r\nBUS DATE 01/08/27\r\n\r\na\r\n"
  wide = narrow.replace("   SUNRISE", " ".repeat(20) + "SUNRISE").replace("LEDGER", "ARRIVALS")
  expect capture(narrow + wide).last() is some(:page(found)) and found.content == content_of(wide)
}

test "on paper without form feeds, a footer isn't a heading with the next page below it" {
  footer = each(
    "SUNRISE INN  GUEST LEDGER  BUSINESS DATE 01/08/27   PAGE %",
    "BUSINESS DATE 01/08/27   PAGE %",
    "SUNRISE INN",
    "PAGE %",
  )
  (form, hotel) = (printed("%", "a\r\n{footer}"), each("SUNRISE", "HARBOR"))
  expect outline(form.replace("%", "1") + form.replace("%", "2").replace("SUNRISE", hotel), 6)
    == [first, "{hotel} INN, GUEST LEDGER 2"]
}

test "a heading that runs over the end of a form begins the next one" {
  form = printed("1", "a\r\n".repeat(7) + "b")
  abandoned = printed("1", "a\r\n".repeat(each(3..=6)) + "a", title: "ARRIVALS")
  expect outline(abandoned + form.repeat(4), 12)
    == ["SUNRISE INN, ARRIVALS 1 cut", first, first, first, first]
}

test "a heading that runs over a form's end begins the next form, even if its rest could begin another heading" {
  upper = printed("1", "a\r\n".repeat(each(5, 6)) + "a", title: "ARRIVALS")
  middle = printed("1", each("", "ROOM   GUEST\r\n104    LEE"), title: "NO SHOWS")
  expect outline(
    upper + middle.replace("\r\n\r\n", "\r\n") + printed("1", "a\r\n".repeat(7) + "b"),
    12,
  ) == ["SUNRISE INN, ARRIVALS 1 cut", "SUNRISE INN, NO SHOWS 1 cut", first]
}

test "the printing time is no part of a page's content, and nor is bold type" {
  early = page("1", "a\r\n  Printed 9:59 AM   Thank you", "9:59")
  late = page("1", "a\ra\r\n Printed 10:01 AM   Thank you", "10:01").replace("01/09", "01/10")
  expect content_of(early) == content_of(late)
}

test "a row's time is part of a page's content, and so is the column that a figure is in" {
  (before, after) = each(
    ("104  WAKE UP  06:30", "104  WAKE UP  06:45"),
    ("AIRPORT RUN 06:30", "AIRPORT RUN 06:45"),
    ("PRINTED 02:14  59.00", "PRINTED 02:14  61.00"),
    ("PRINTING  59.00", "PRINTING         59.00"),
    ("104  59.00", "104  59.00\r----------"),
  )
  expect content_of(page("1", before)) != content_of(page("1", after))
}

test "a figure right beside a printing time below the heading is part of the page's content" {
  row = each(
    "FOLIOS PRINTED 1%   02:14",
    "KEYS PRINTED   1%   01/09/27",
    "CHECK PRINTED 120% 01/09/27",
    "TIP PRINTED .5% 01/09/27",
    "FOLIO PRINTED 01/09/27 MAY 10%",
    "FOLIO PRINTED 01/09/27 02:14   06:3%",
    "FOLIO PRINTED 01/09/27   01/1%/27",
    "PRINTED 02:14 JAN 9 12%",
    "PRINTED JAN 9, 2027 1% 02:14",
    "PRINTED 02:14 %ST",
  )
  expect content_of(page("1", row.replace("%", "1")))
    != content_of(page("1", row.replace("%", "2")))
}

test "a footer's date may have the name of its month" {
  footer = each(
    "PRINTED JAN %, 2027 0%:14",
    "Printed Sat % January 27 %:14 p.m.",
    "RUN DATE: JAN  %   0%:14 EST",
    "PRINTED 0%:14 JAN %, 202%",
  )
  expect content_of(page("1", footer.replace("%", "1")))
    == content_of(page("1", footer.replace("%", "2")))
}

test "a time in the first row counts, even with no blank line above it" {
  row = each("TIME 06:3%", "06:3%", "ROOM: 104  06:3%", "01/1%/27", "01/10/27 06:3%")
  tight = page("1", row).replace("\r\n\r\n", "\r\n")
  expect content_of(tight.replace("%", "1")) != content_of(tight.replace("%", "2"))
}

table Piece | text: Str {
  hotel     | "SUNRISE INN"
  title     | "  CAFÉ SALES  "
  number    | " PAGE 1 "
  night     | " BUSINESS DATE 01/08/27 "
  heading   | "SUNRISE INN  A  PAGE 2  AUDIT DATE 01/08/27\n"
  end_mark  | "END OF REPORT"
  rule      | "=="
  line      | "\n"
  feed      | "\x0c"
}

test "every character that was printed is on exactly one page" (
  pieces: List<Piece>,
  form_lines: FormLines?,
) {
  stream = pieces.map(piece => piece.text).join("")
  texts = capture(stream, form_lines.map(lines => lines % 9 + 1)).map(captured => match captured {
    :page(found) => found.text
    :leftover(leftover) => leftover.text
  })

  expect texts.join("").bytes.filter(byte => byte > ' ') == stream.bytes.filter(byte => byte > ' ')
}
