// Reads headings that could give two nights.
import ./folders
import ./samples { capture }

const top = "SUNRISE INN    PRINTED 01/09/27 02:14\n"
const title_line = "GUEST LEDGER   PAGE 1 OF 1\n"
const night_line = "BUSINESS DATE 01/08/27\n"
const body = "\nSMITH  59.00\n\x0c"

// Returns the names of the reports' files, which all have to be in the folder of 8 January.
fn filed(stream: Str, rules: Str = "") -> List<Text> {
  captured = capture(stream, none, rules)
  expect captured.all(one => folders.folder_of(one) == "sunrise-inn/2027-01-08")
  folders.documents(captured, 0).map(file => file.name).filter(name => name != "index.txt")
}

test "a clerk called NIGHT AUDIT gives no night" {
  first = "SUNRISE INN    USER: NIGHT AUDIT    DATE: 01/09/27\n{title_line}{night_line}{body}"
  stream = first + first.replace("NIGHT AUDIT", "MARY")
  expect filed(stream, "clerk USER") == ["01-guest-ledger.rev1.txt"]
  expect filed(stream) == ["01-guest-ledger.rev1.txt", "01-guest-ledger.rev2.txt"]
}

test "nor does a title that ends in a night's label" {
  first =
    "SUNRISE INN   PAGE 1 OF 1\nREVENUE BY BUSINESS DATE    01/09/27 02:14\n{night_line}{body}"
  expect filed(first + first.replace("01/09/27 02:14", "01/10/27 09:00"))
    == ["01-revenue-by-business-date.rev1.txt"]
}

test "nor does the last audit's date" {
  expect filed("{top}{title_line}LAST AUDIT DATE 01/07/27\n{night_line}{body}")
    == ["01-guest-ledger.rev1.txt"]
}

test "but a heading's only night may follow its title" {
  rows = each(
    "",
    "\nAUDIT DATE 01/07/27\n",
    "=====\nAUDIT DATE 01/07/27\n",
    "LAST AUDIT DATE 01/07/27\n",
  )
  expect filed("{top}ARRIVALS BUSINESS DATE 01/08/27   PAGE 1 OF 1\n{rows}{body}")
    == ["01-arrivals.rev1.txt"]
}
