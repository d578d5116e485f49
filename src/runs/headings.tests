// Files pages whose headings have their titles and printing times in all sorts of places.
import server/scenarios
import ./desk {
  file_into, file_with, index, leftover_files, names, one_ledger, print, visible, with_tool,
}
import ../samples { head, hotel_line, ledger, night_line, reprint, smith }

with scenarios

// A page whose printing time is written as `stamp`.
fn stamped(stamp: Str, title: Str = "GUEST LEDGER", row: Str = "SMITH  59.00") -> Text {
  head.replace("PRINTED 01/09/27 02:14", stamp).replace("GUEST LEDGER", title) + "{row}\n\x0c"
}

// A page with `line` between its hotel and its night.
fn titled(line: Str, number: Str = "1 OF 1") -> Text {
  "SUNRISE INN    PAGE {number}\n{line}\n{night_line}\nSMITH  59.00\n\x0c"
}

fn without_night(line: Str) -> Text { titled(line).replace("\n{night_line}\n", "\n\n") }

fn with_fourth_line(line: Str) -> Text { head.replace("\n\n", "\n{line}\n\n") + "{smith}\x0c" }

const clerks_page: Text =
  "SUNRISE INN   PAGE 1 OF 1\nGUEST LEDGER\n{night_line}TIME 02:14  CLERK JB\n\n{smith}\x0c"

// Returns the reason that's given for each page, all of which have to be leftovers.
fn reasons() -> List<Text> {
  expect names() == leftover_files
  visible()[0].1.lines().filter_map(line => line.cut_text("): ").1.map(reason => copy reason))
}

test "a reprint is a duplicate, in each way of writing its printing time" {
  (first, second) = each(
    ("PRINTED 01/09/27 - 02:14", "PRINTED 01/09/27 - 03:14"),
    ("PRINTED 01/09/27 @ 02:14", "PRINTED 01/09/27 @ 03:14"),
    ("DATE/TIME: 01/09/27 02:14", "DATE/TIME: 01/09/27 03:14"),
    ("PRINTED 01/09/27 0214", "PRINTED 01/09/27 0314"),
    ("PRINTED 09.01.27 02.14", "PRINTED 09.01.27 03.14"),
    ("PRINTED 09JAN27 02:14", "PRINTED 09JAN27 03:14"),
    ("PRINTED 2027-01-09T02:14:00", "PRINTED 2027-01-09T03:14:00"),
    ("TIME 0214", "TIME 0314"),
    ("SAT 01/09/27 02:14", "SUN 01/10/27 03:14"),
    ("JAN 9, 2027 02:14", "JAN 10, 2027 03:14"),
  )
  with_tool(() => {
    print(stamped(first) + stamped(second))
    file_into()
    expect names() == ["01-guest-ledger.rev1.txt", "index.txt"]
    expect index().contains("revision 1: complete, 1 page")
    expect index().contains("- original: page 1") and index().contains("- duplicate: page 1")
  })
}

test "a printing time's label isn't a report's title" {
  label = each("DATE PRINTED: 01/09/27", "TIME PRINTED:")
  with_tool(() => {
    print(stamped("{label} 02:14") + stamped("{label} 03:14", "ARRIVALS"))
    file_into()
    expect names() == ["01-guest-ledger.rev1.txt", "02-arrivals.rev1.txt", "index.txt"]
  })
}

test "a change after the printing time, or below the heading, makes a revision" {
  (early, late) = ("PRINTED 01/09/27 - 02:14", "PRINTED 01/09/27 - 03:14")
  stream = each(
    stamped(early) + stamped(late, row: "SMITH  61.00"),
    stamped("{early} SHIFT 1") + stamped("{late} SHIFT 2"),
    stamped("PRINTED 02:14", row: "FOLIOS PRINTED 12")
      + stamped("PRINTED 03:14", row: "FOLIOS PRINTED 13"),
    stamped("PRINTED 02:14", row: "CHECK PRINTED 01/09/27 59.00")
      + stamped("PRINTED 03:14", row: "CHECK PRINTED 01/09/27 61.00"),
  )
  with_tool(() => {
    print(stream)
    file_into()
    expect names() == ["01-guest-ledger.rev1.txt", "01-guest-ledger.rev2.txt", "index.txt"]
  })
}

test "a time in a title is part of the title" {
  with_tool(() => {
    print(stamped("PRINTED 02:14", "CHECKOUTS AFTER 11:00"))
    print(stamped("PRINTED 03:14", "CHECKOUTS AFTER 14:00"))
    file_into()
    expect names()
      == ["01-checkouts-after-11-00.rev1.txt", "02-checkouts-after-14-00.rev1.txt", "index.txt"]
  })
}

test "a date beside the title isn't the business date" {
  line = "NIGHT AUDIT    DATE: 01/09/27"
  stream = each(titled(line), without_night(night_line + line))
  with_tool(() => {
    print(stream)
    file_into()
    expect names() == ["01-night-audit.rev1.txt", "index.txt"]
    expect index().contains("NIGHT AUDIT, revision 1: complete, 1 page")
  })
}

test "a heading whose only date is beside its title makes a leftover" {
  with_tool(() => {
    print(without_night("NIGHT AUDIT    DATE: 01/09/27"))
    file_into()
    expect names() == ["_leftovers/2027-03-01/index.txt", "_leftovers/2027-03-01/pages.txt"]
    expect visible()[0].1.contains("its heading has no business date")
  })
}

test "a reprint is a duplicate when its printing time is beside its title" {
  with_tool(() => {
    for at in ["02:14", "03:14"] { print(titled("MANAGER'S REPORT    PRINTED {at}")) }
    file_into()
    expect names() == ["01-managers-report.rev1.txt", "index.txt"]
    expect index().contains("- original: page 1") and index().contains("- duplicate: page 1")
  })
}

test "a page that adds (CONTINUED) to a title that ends in REPORT is in the same report" {
  with_tool(() => {
    print(titled("SHIFT REPORT    PRINTED 02:14", "1 OF 2"))
    print(titled("SHIFT REPORT (CONTINUED)    PRINTED 02:14", "2 OF 2"))
    file_into()
    expect names() == ["01-shift-report.rev1.txt", "index.txt"]
    expect index().contains("revision 1: complete, 2 pages")
  })
}

test "titles that differ only in their last word are different reports" {
  with_tool(() => {
    print(titled("SHIFT REPORT    PRINTED 02:14"))
    print(titled("SHIFT AUDIT    DATE 01/08/27").replace("SMITH", "TOTAL"))
    file_into()
    expect names() == ["01-shift-report.rev1.txt", "02-shift-audit.rev1.txt", "index.txt"]
  })
}

test "a title keeps a last word that could start a label" {
  with_tool(() => {
    print(titled("SOURCE OF BUSINESS  DATE 01/09/27"))
    print(titled("CHECK RUN  TIME 0214"))
    print(titled("REPORT: NIGHT AUDIT  DATE: 01/09/27"))
    file_into()
    expect names() == [
      "01-source-of-business.rev1.txt",
      "02-check-run.rev1.txt",
      "03-night-audit.rev1.txt",
      "index.txt",
    ]
  })
}

test "words one space apart make a label beside a title" {
  with_tool(() => {
    print(without_night("NIGHT AUDIT    AUDIT DATE: 01/08/27"))
    print(titled("GUEST LEDGER    REPORT PRINTED 02:14"))
    print(without_night("ARRIVALS BUSINESS DATE 01/08/27"))
    file_into()
    expect names() == [
      "01-night-audit.rev1.txt", "02-guest-ledger.rev1.txt", "03-arrivals.rev1.txt", "index.txt",
    ]
  })
}

test "a word that stands alone in its column makes a label with the next column's first" {
  with_tool(() => {
    print(titled("GUEST LEDGER    RUN  DATE 01/09/27").replace("BUSINESS DATE", "BUSINESS  DATE"))
    file_into()
    expect names() == ["01-guest-ledger.rev1.txt", "index.txt"]
  })
}

test "a time in a heading's last line doesn't make a reprint a revision" {
  first = each(
    clerks_page,
    with_fourth_line("USER: JB   02:14"),
    with_fourth_line("TIME 02:14"),
    with_fourth_line("02:14"),
  )
  with_tool(() => {
    print(first + reprint(first))
    file_into()
    expect names() == one_ledger
    expect index().contains("02:14 (#1)") and index().contains("- duplicate: page 1, printed")
  })
}

test "the rest of a heading's last line still counts, and so does another time there" {
  stream = each(
    clerks_page + reprint(clerks_page).replace("CLERK JB", "CLERK AL"),
    with_fourth_line("06:30  ROOM: 101") + reprint(with_fourth_line("07:30  ROOM: 101")),
  )
  with_tool(() => {
    print(stream)
    file_into()
    expect names() == ["01-guest-ledger.rev1.txt", "01-guest-ledger.rev2.txt", "index.txt"]
  })
}

test "a title's later pages may say that they're continued in several ways" {
  title = "GUEST LEDGER {each("(CONT'D)", "(CONT.)", "(CONT)", "CONTINUED")}"
  with_tool(() => {
    print(ledger.replace("1 OF 1", "1 OF 2"))
    print(ledger.replace("1 OF 1", "2 OF 2").replace("GUEST LEDGER", title))
    file_into()
    expect names() == one_ledger and index().contains("revision 1: complete, 2 pages")
  })
}

test "the title and the hotel may be labeled TITLE: and PROPERTY:" {
  with_tool(() => {
    print("TITLE: Guest Ledger   PAGE 1 OF 1\nPROPERTY: SUNRISE INN\n")
    print("BUSINESS NIGHT 2027-01-08\n\n{smith}\x0c")
    file_into()
    expect names() == one_ledger
  })
}

test "the index of the leftovers says what's wrong with each heading" {
  with_tool(() => {
    print(ledger.replace("1 OF 1", "3 OF 2"))
    print(ledger.replace("GUEST LEDGER", ""))
    print(ledger.replace("PAGE 1 OF 1", ""))
    print(ledger.replace(night_line, "PRINTED 03:14\n{night_line}"))
    file_into()
    expect reasons() == [
      "its page number is impossible",
      "its heading doesn't name a hotel and a report",
      "its heading has no page number",
      "its heading has run into another",
    ]
  })
}

test "a heading has to fit in eight lines, counting blank ones" {
  blanks = each(5, 6)
  with_tool(() => {
    print(ledger.replace(hotel_line, hotel_line + "\n".repeat(blanks)))
    file_into()
    if blanks == 5 {
      expect names() == one_ledger
    } else {
      expect reasons() == ["its heading has no business date"]
    }
  })
}

test "a heading that begins with a number makes a leftover, unless a rule skips the number" {
  is_skipped = each(false, true)
  with_tool(() => {
    print("0412  {ledger}")
    file_with(if is_skipped { "skip 0412" } else { "" })
    if is_skipped {
      expect names() == one_ledger
    } else {
      expect reasons() == ["it has no heading"]
    }
  })
}
