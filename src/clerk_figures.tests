// Changes a figure on a line that a clerk rule covers.
import ./folders
import ./samples { capture }

const rules = "clerk USER\nclerk CASHIER"

const ledger = "SUNRISE INN    PRINTED 01/09/27 02:14\nGUEST LEDGER   PAGE 1 OF 1\n"
  + "BUSINESS DATE 01/08/27<beside>\n\nSMITH  59.00\n<below>\x0c"

// `beside` is in the heading, four spaces after the business date.
type Place = beside | row | footer

fn Place.printed(self, text: Str) -> Text {
  match self {
    :beside => ledger.replace("<beside>", "    {text}").replace("<below>", "")
    :row => ledger.replace("<beside>", "").replace("<below>", "").replace("SMITH  59.00", text)
    :footer => ledger.replace("<beside>", "").replace("<below>", "\n{text}\n")
  }
}

fn Place.revisions(self, first: Str, again: Str, rules_used: Str = rules) -> Int {
  stream = @printed(first) + @printed(again).replace("01/09/27 02:14", "01/09/27 03:14")
  files = folders.documents(capture(stream, none, rules_used), 0)
  expect files.all(file => file.name == "index.txt" or file.name.starts_with("01-guest-ledger.rev"))
  files.size - 1
}

test "a clerk rule hides no changed figure" {
  (first, again) = each(
    ("CASHIER OVER      59.00", "CASHIER SHORT     59.00"),
    ("USER JB 120.00 CR", "USER JB 120.00 DR"),
    ("USER FEE 59.00", "USER FEE - 59.00"),
    ("USER JB  120.00", "USER JB            120.00"),
    ("CASHIER:      150", "CASHIER:      175"),
    ("USER:  (120)", "USER:  (150)"),
    ("USER 12", "USER 13"),
  )
  expect Place.row.revisions(first, again) == 2
}

test "nor a count in a heading" {
  expect Place.beside.revisions("USER: JB 3 VOIDS", "USER: JB 4 VOIDS") == 2
}

test "but a code or a name may still change" {
  (place, first, again) = each(
    (Place.beside, "USER 1042", "USER 1077"),
    (Place.beside, "USER: JB    SHIFT 1", "USER:   MARY K  SHIFT 1"),
    (Place.footer, "USER: 1042", "USER: 1077"),
    (Place.footer, "USER: JB    PRINTED 01/09/27 02:14", "USER: MARY K  PRINTED 01/09/27 03:14"),
  )
  expect place.revisions(first, again) == 1
}
