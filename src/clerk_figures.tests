// Changes a figure on a line that a clerk rule covers.
import ./samples { capture, head, ledger, revisions, smith }

const rules = "clerk USER\nclerk CASHIER"

// `beside` is in the heading, four spaces after the business date.
type Place = beside | row | footer

fn Place.printed(self, text: Str) -> Text {
  match self {
    :beside => ledger.replace("01/08/27", "01/08/27    {text}")
    :row => "{head}{text}\n\x0c"
    :footer => "{head}{smith}\n{text}\n\x0c"
  }
}

fn Place.revisions(self, first: Str, again: Str, rules_used: Str = rules) -> Int {
  stream = @printed(first) + @printed(again).replace("01/09/27 02:14", "01/09/27 03:14")
  revisions(stream, rules_used)
}

test "a clerk rule hides no changed figure" {
  (first, again) = each(
    ("CASHIER OVER      59.00", "CASHIER SHORT     59.00"),
    ("USER JB 120.00 CR", "USER JB 120.00 DR"),
    ("USER FEE 59.00", "USER FEE - 59.00"),
    ("USER JB  120.00", "USER JB            120.00"),
    ("CASHIER:      150", "CASHIER:      175"),
    ("USER:  (120)", "USER:  (150)"),
    ("USER 12", "USER 13"),
  )
  expect Place.row.revisions(first, again) == 2
}

test "a clerk rule hides no changed count in a heading" {
  expect Place.beside.revisions("USER: JB 3 VOIDS", "USER: JB 4 VOIDS") == 2
}

test "a clerk's code or name may change without making a revision" {
  (place, first, again) = each(
    (Place.beside, "USER 1042", "USER 1077"),
    (Place.beside, "USER: JB    SHIFT 1", "USER:   MARY K  SHIFT 1"),
    (Place.footer, "USER: 1042", "USER: 1077"),
    (Place.footer, "USER: JB    PRINTED 01/09/27 02:14", "USER: MARY K  PRINTED 01/09/27 03:14"),
  )
  expect place.revisions(first, again) == 1
}

table Gap | text: Str {
  one     | " "
  wide    | "    "
}

table Token | text: Str {
  initials  | "JB"
  word      | "OVER"
  credit    | "CR"
  minus     | "-"
  count     | "12"
  bracketed | "(120)"
  code      | "FD01"
  clock     | "06:30"
  date      | "01/02/27"
}

type Tokens = List<(Gap, Token)> where it.size <= 3

fn text_of(tokens: [(Gap, Token)]) -> Text {
  tokens.map(((gap, token)) => "{gap.text}{token.text}").join("")
}

fn content(stream: Str, rules_used: Str) -> List<Text> {
  capture(stream, none, rules_used).map(one => if one is :page(page) { page.content } else { "" })
}

test "a line with an amount is compared as it is with no clerk rule" (
  place: Place,
  before: Tokens,
  gap: Gap,
  after: Tokens,
) {
  amount = each("59.00", ".50", "1,200", "-59", "$59", "59€", "5%", "(59.00)", "$ 59", "5 %")
  stream = place.printed("USER{each("", ":")}{text_of(before)}{gap.text}{amount}{text_of(after)}")
  expect content(stream, rules) == content(stream, "")
}

test "a number counts wherever it is on a clerk's line, unless it's a code" (
  place: Place,
  before: Tokens,
  gap: Gap,
  after: Tokens,
) {
  (label, number) = (each("USER", "USER:"), each("1?", "(12?)", "#?", "FD0?", "06:3?", "01/1?/27"))
  line = "{label}{text_of(before)}{gap.text}{number}{text_of(after)}"
  (first, again) = (line.replace("?", "1"), line.replace("?", "2"))
  is_in_name = before.is_empty() and (gap is :one or label == "USER:")
  if is_in_name and (place is :beside or (gap is :one and label == "USER:")) {
    expect place.revisions(first, again) == 1
  } else {
    expect place.revisions(first, again) == place.revisions(first, again, "")
  }
}

test "a sign beside a number in a clerk's name counts" {
  signed = each("- 59", "59 -", "59-", "59 CR", "59 DR")
  expect each(Place.all).revisions("USER: JB 59", "USER: JB {signed}") == 2
}

test "a date or a time with dots in it is no amount" {
  (stamp, line) = each(
    ("09.01.27 02.14", "BUSINESS DATE 01.08.27   USER: JB"),
    ("09.01.27 02.14", "BUSINESS DATE 01/08/27\nUSER: JB   02.14"),
    ("09.01.27", "BUSINESS DATE 01/08/27   USER: JB TIME 02.14"),
    ("09.01.27 02.14", "BUSINESS DATE 01/08/27\n\nUSER: JB   PRINTED 09.01.27 02:14"),
  )
  first = "SUNRISE INN   PRINTED {stamp}\nGUEST LEDGER   PAGE 1 OF 1\n{line}\n\nSMITH\n\x0c"
  again = first.replace("JB", "MARY K").replace("02", "03")
  expect content(first, rules) == content(again, rules) and content(first, rules) != [""]
}

test "a heading's last line may have a code, and the printing time in its clerk's column" {
  (first, again) = each(
    ("USER 1042   02:14", "USER 1077   03:14"),
    ("USER 1042   PRINTED 02:14", "USER 1077   PRINTED 03:14"),
    ("USER: JB 2:14 AM", "USER: MARY K 3:14 AM"),
    ("USER: JB JAN 9, 2027", "USER: MARY K JAN 9, 2027"),
  )
  expect Place.beside.revisions("\n{first}", "\n{again}") == 1
}

test "a first row that only happens to have the printing time is still a row" {
  row = "\n{each("USER 12", "CASHIER:   12")}   02:14"
  expect Place.beside.revisions(row, row) == 1
  expect Place.beside.revisions(row, row.replace("12", "13")) == 2
}
