// Prints on paper that has no form feeds, with stray blank lines among the jobs.
import ./folders
import ./samples { capture }

const ledger_heading =
  "SUNRISE INN    PRINTED 01/09/27 02:14\n<T>   PAGE 1 OF 1\nBUSINESS DATE 01/08/27\n\n"

fn ledger(number: Int) -> Text {
  ledger_heading.replace("<T>", "LEDGER {number}")
    + List.filled_by(56, row => "ROOM {100 + row}  59.00\n").join("")
    + "\n".repeat(6)
}

fn ledgers(from: Int, to: Int) -> Text {
  List.filled_by(to - from, at => ledger(from + at)).join("")
}

test "stray blank lines cost no report a row" {
  (stray, before) = ("\n".repeat(each(7, 10, 30, 65)), each(0, 50))
  captured = capture(ledgers(0, before) + stray + ledgers(before, 100), 66)
  expect captured.size == 100
  for one in captured {
    expect one is :page(found) and found.is_whole() and found.text.count("ROOM") == 56
  }
}

test "so a reprint is a revision just when its last row has changed" {
  reprints = (ledger(0) + ledger(1).replace("155  59.00", "155  61.00")).replace("02:14", "03:14")
  files = folders.documents(capture("\n".repeat(10) + ledgers(0, 100) + reprints, 66), 0)
  expect files.size == 102
    and files.first_items(3).map(file => file.name)
      == ["01-ledger-0.rev1.txt", "02-ledger-1.rev1.txt", "02-ledger-1.rev2.txt"]
}
