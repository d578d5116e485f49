// Prints a page twice, under a headings file that gives the labels of a clerk's name.
import ./forms { FormLines }
import ./pages { Captured, Page }
import ./samples { capture, file_names, page, revisions }

const rules = "clerk USER\nclerk Prepared by\nclerk USER NO\nclerk Opérateur"

// Counts the revisions of a page that has one line below its heading, and then the other.
fn with_rows(first: Str, again: Str, rules_used: Str = rules) -> Int {
  revisions(page("1 OF 1", first) + page("1 OF 1", again, "03:14"), rules_used)
}

test "a clerk's name below the heading doesn't count, and nor does the spacing of its line" {
  (first, again) = each(
    ("USER JB", "USER MARY K"),
    ("user:jb", "user:    mk"),
    ("USER : JB", "USER :    MK"),
    ("USER ID: JB", "USER ID:    MK"),
    ("OPÉRATEUR Zoé", "OPÉRATEUR Léa"),
    ("*** USER: JB ***", "*** USER: MARY K ***"),
    ("      Prepared by JB", "Prepared by Mary King"),
    ("NOTE:   USER: JB   12   A", "NOTE:  USER: MARY K  12 A"),
    ("Prepared by      DRAFT", "Prepared by JB   DRAFT"),
    ("USER: JB   Prepared by AL", "USER: MARY K Prepared by BO"),
    ("USER: JB", "USER: {each("TEST USER", "USER ONE", "JIM PAGE", "MAY")}"),
    ("Prepared by JB PAGE 1", "Prepared by Test User PAGE 1"),
    ("Prepared by JB   DATE 01/09/27", "Prepared by Night Audit  DATE 01/09/27"),
    ("USER: JB   PRINTED 02:14", "USER: MARY K PRINTED 03:14"),
    ("Prepared by JB on 01/09/27 02:14", "Prepared by MK on 01/09/27 02:14"),
  )
  expect with_rows(first, again) == 1
  expect with_rows(first, again, "") == 2
}

test "a clerk's name ends at a gap or a label, and the rest of its line counts" {
  rest = each("  SHIFT A%", " SHIFT: %", " PAGE %", " TIME 06:3%", " BUS DATE 01/0%/27", " PG %")
  (first, again) = ("USER: JB  {rest}".replace("%", "1"), "USER: MARY K{rest}")
  expect with_rows(first, again.replace("%", "1"), rules + "\npage PG") == 1
  expect with_rows(first, again.replace("%", "2"), rules + "\npage PG") == 2
}

test "the labels on a clerk's line count, and so do words that don't follow a clerk's label" {
  (first, again) = each(
    ("USER: JB   DATE 01/09/27", "USER: JB   RUN 01/09/27"),
    ("USER: JB", "Prepared by JB"),
    ("USER   JB", "USER   MK"),
    ("PREPARED   BY NOON", "PREPARED   BY DAWN"),
    ("06:30 USER JB", "06:30 USER MK"),
    ("USERS   12", "USERS        12"),
  )
  expect with_rows(first, again) == 2
}

test "a night's label that begins with a clerk's label still gives the night's date" {
  expect with_rows("USER DATE 01/08/27", "USER DATE 01/07/27", "clerk USER\nnight USER DATE") == 2
}

test "below the heading, a clerk may go by a code that's one space after a colon" {
  code = each("1042", "#7", "FD01", "j.brown2", "104 MARY")
  for label in ["USER: ", "USER : ", "USER NO: ", "Prepared by: "] {
    expect with_rows("{label}JB", label + code) == 1
  }

  for label in ["USER ", "USER:", "USER:   ", "USER NO. ", "Prepared by "] {
    expect with_rows("{label}JB", label + code) == 2
  }
}

test "a figure in the clerk's column counts" {
  row = each(
    "USER FEE 5?.00",
    "USER COUNT 1?",
    "USER TOTAL: 1?",
    "USER: JB ROOM 10?B",
    "USER: JB PRINTED 02:14 1?",
    "USER:      {each("5?.00", ".5?", "1,20?", "$5?", "5?€", "-5?", "5?%")}",
  )
  expect with_rows(row.replace("?", "1"), row.replace("?", "2")) == 2
}

// Where the clerk's column goes, at the @, in a page that's printed at <T>.
table Place | text: Str {
  top       | "SUNRISE INN   @   PRINTED <T>\nGUEST LEDGER   PAGE 1 OF 1\nBUS DATE 01/08/27\n"
  one_line  | "SUNRISE INN  GUEST LEDGER  BUS DATE 01/08/27  PAGE 1 OF 1  @  <T>\n"
  paged     | "SUNRISE INN   PRINTED <T>\nGUEST LEDGER   @ PAGE 1 OF 1\nBUS DATE 01/08/27\n"
  dated     | "SUNRISE INN   PRINTED <T>\nGUEST LEDGER   PAGE 1 OF 1\n@ BUS DATE 01/08/27\n"
  timed     | "SUNRISE INN   @ TIME: <T>\nGUEST LEDGER   PAGE 1 OF 1\nBUS DATE 01/08/27\n"
  last      | "<HEAD>@\n"
  repeat    | "<HEAD>@   <T>\n"
  chance    | "<HEAD>@   ARRIVAL DATE 01/09/27   WAKE UP 02:14\n"
  supplied  | "SUNRISE INN  GUEST LEDGER  BUS DATE 01/08/27  PAGE 1 OF 1\nTIME <T>  @\n"
  row       | "<HEAD>\n104   @   59\n105   @   61\n"
  footer    | "<HEAD>\nSMITH  59.00\n\n@ PRINTED <T>   CONFIDENTIAL\n"
  both      | "<HEAD>@\n\nSMITH  59.00\n\nEND OF REPORT   @\n"
}

fn Place.printed(self, column: Str, at: Str) -> Text {
  head = "SUNRISE INN   PRINTED <T>\nGUEST LEDGER   PAGE 1 OF 1\nBUS DATE 01/08/27\n"
  @text.replace("<HEAD>", head).replace("<T>", at).replace("@", column) + "\x0c"
}

table Clerk | text: Str {
  initials  | "JB"
  full      | "Mary K. O'Neil-Smith"
  accented  | "ZOÉ"
  month     | "MAY"
  weekday   | "SUN LI"
  zone      | "EST"
  label     | "PAGE TURNER"
  own_label | "TEST USER"
  code      | "FD01"
  number    | "0214"
}

table Gap  | text: Str {
  attached | ""
  one      | " "
  wide     | "     "
}

test "wherever the clerk is, only the name and the printing time are left out" (
  first: (Gap, Clerk),
  again: (Gap, Clerk),
) {
  place = each(Place.all)
  original = place.printed(
    "USER:{first.0.text}{first.1.text}  SHIFT: A  DESK:{first.0.text}{first.1.text}",
    "02:14",
  )
  reprint = place.printed(
    "USER:{again.0.text}{again.1.text}  SHIFT: A  DESK:{again.0.text}{again.1.text}",
    "03:14",
  )

  // Below the heading, a number is only a code one space after its colon.
  numbers = [first, again].map(((gap, clerk)) => {
    is_number =
      clerk is :code | :number and gap is not :one and place is :chance | :row | :footer | :both
    if is_number { clerk.text } else { "" }
  })

  expect revisions(original + reprint, rules + "\nclerk DESK")
    == if numbers[0] == numbers[1] { 1 } else { 2 }
  expect revisions(original + reprint.replace("SHIFT: A", "SHIFT: B"), rules + "\nclerk DESK") == 2
}

test "wherever the clerk is, an amount beside the name counts" (gap: Gap, clerk: Clerk) {
  text = each(Place.all).printed("USER:{gap.text}{each("", "{clerk.text} ")}7?.00", "02:14")
  expect revisions(text.replace("?", "1") + text.replace("?", "2"), rules) == 2
}

test "in a heading, a clerk's code is the first word of the name" {
  place = each(Place.top, Place.paged, Place.last)
  again = place.printed("USER: JB", "03:14")
  expect revisions(place.printed("USER:   2 DESK", "02:14") + again, rules) == 1
  expect revisions(place.printed("USER: DESK 2", "02:14") + again, rules) == 2
}

test "a row right below the heading keeps its figures, though it has a clerk" {
  text = Place.last.printed(each("USER: JB   TIME 1?", "USER: JB   PRINTED 02:14 1?"), "02:14")
  expect revisions(text.replace("?", "1") + text.replace("?", "2"), rules) == 2
}

test "a skip rule keeps a clerk with no colon out of the title" {
  stream = Place.paged.printed("USER JB ", "02:14") + Place.paged.printed("USER MARY K ", "03:14")
  expect capture(stream, none, rules)[0] is :page(found)
    and found.heading.title == "GUEST LEDGER USER JB"
  expect revisions(stream, rules + "\nskip USER *\nskip USER * *") == 1
}

table Piece | text: Str {
  heading   | "SUNRISE INN   PRINTED 02:14\nSALES   PAGE 1 OF 1\nBUS DATE 01/08/27"
  numbers   | "BUS DATE 01/08/27  PAGE 1  "
  hotel     | "USER INN  "
  title     | "USER NIGHT AUDIT  "
  labeled   | "REPORT:  "
  clerk     | "USER: JB "
  bare      | "Prepared by Mary King "
  blank     | "USER:  "
  date      | "DATE 01/09/27 "
  clock     | "TIME 0214 "
  amount    | "59.00 "
  gap       | " "
  line      | "\n"
  feed      | "\x0c"
}

fn without_words(one: Captured) -> Captured {
  if one is :page(found) { :page(Page { ..found, content: "", readings: none }) } else { one }
}

test "a clerk rule changes nothing of a page but the words that are compared" (
  pieces: List<Piece>,
  form_lines: FormLines?,
) {
  (stream, form) = (pieces.map(piece => piece.text).join(""), form_lines.map(size => size % 12 + 1))
  more = each("", "clerk SUNRISE\nclerk SALES\nclerk BUS\nclerk PAGE\nclerk PRINTED\nclerk REPORT")
  expect capture(stream, form, "{rules}\n{more}").map(one => without_words(one))
    == capture(stream, form).map(one => without_words(one))
}

test "wherever a page jams, another clerk may print it again" {
  body = "SMITH  59.00\n\nPrepared by J Brown      CONFIDENTIAL"
  first = samples.printed("1 OF 2", body).replace("01/08/27", "01/08/27   USER: JB")
  again = first.replace("02:14", "03:14").replace("JB", "MARY K").replace("J Brown   ", "Mary King")
  size = each((first.find_bytes("SMITH") else panic("it has a row"))..first.size)
  stream = "{first[..size]}{each("", "\n", "\x0c")}{again}\x0c{page("2 OF 2", "a", "03:14")}"
  expect file_names(capture(stream, none, rules)) == ["01-guest-ledger.rev1.txt", "index.txt"]
}
