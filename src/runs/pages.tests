// Files printing that has resets, pictures, footers and overprinting in it.
import server/scenarios
import ./desk {
  cut_ledger_and_arrivals, file_into, ledger_file, leftover_files, leftovers, names, one_ledger,
  print, two_ledgers, undisturbed, visible, with_tool,
}
import ../samples { arrivals, head, ledger, reprint, reset, smith }

with scenarios

const foot = "BUSINESS DATE 01/08/27   PAGE 1 OF 1\n"

test "a letter that follows a reset isn't the rest of an abandoned page" {
  with_tool(() => {
    print("{head}{smith}{reset}DEAR GUEST\nWELCOME\n\x0c")
    file_into()
    expect names() == leftover_files + ["01-guest-ledger.rev1.INCOMPLETE.txt", "index.txt"]
    expect leftovers() == "DEAR GUEST\nWELCOME\n\x0c"
    print("{reset}{reprint(head)}{smith}TOTAL  59.00\n\x0c")
    file_into()
    expect names() == leftover_files + one_ledger
    expect ledger_file().ends_with("\n\n{reprint(head)}{smith}TOTAL  59.00\n\x0c")
  })
}

test "a note above a reset isn't the next heading's hotel" {
  with_tool(() => {
    print("PRINTER TEST\n{reset}{head}{smith}\x0c")
    file_into()
    expect names() == leftover_files + one_ledger and leftovers() == "PRINTER TEST\n\x0c"
  })
}

test "a reset at the top of a page, or just before its break, separates nothing" {
  with_tool(() => {
    print("{reset}{head}{smith}{reset}\x0c")
    file_into()
    expect names() == one_ledger
  })
}

test "a business date that's broken off at a reset isn't believed" {
  with_tool(() => {
    print(head.replace("01/08/27\n\n", "01/08/20") + reset)
    print(reprint(head).replace("01/08/27", "01/08/2027") + "{smith}\x0c")
    file_into()
    expect names() == leftover_files + one_ledger
    expect leftovers() == head.replace("01/08/27\n\n", "01/08/20\n\x0c")
  })
}

test "a footer that's broken off at a reset makes no revision" {
  with_tool(() => {
    print("{head}{smith}PRINTED 01/09/27 02:{reset}")
    print("{reprint(head)}{smith}PRINTED 01/09/27 03:14\n\x0c")
    file_into()
    expect names() == one_ledger
  })
}

test "an abandoned picture doesn't swallow a page whose number is in small letters" {
  with_tool(() => {
    print("{head}{smith}\x1bK\x7f\x01~~~~{each(reset, "\n")}")
    print(arrivals.replace("PAGE", each("Page", "page")) + "{smith}\x0c")
    file_into()
    expect names() == cut_ledger_and_arrivals
  })
}

test "a footer with a line below it doesn't split its page" {
  text =
    "{head}SMITH JOHN\nJONES MARY\n{each("", "SUNRISE INN  GUEST LEDGER  ")}{foot}CONFIDENTIAL\n"
  with_tool(() => {
    print("{text}\x0c")
    file_into()
    expect names() == one_ledger and ledger_file().ends_with("{text}\x0c")
  })
}

test "the same hotel's next report isn't a footer, however short it is" {
  with_tool(() => {
    print("{head}{smith}SUNRISE INN  NO SHOWS  {foot}NONE\n\x0c")
    file_into()
    expect names() == ["01-guest-ledger.rev1.INCOMPLETE.txt", "02-no-shows.rev1.txt", "index.txt"]
  })
}

test "an amount that's struck out by backspaces is filed, with the strokes under it" {
  first = "{head}SMITH  59.00\x08\x08\x08\x08\x08XXXXX\n\x0c"
  with_tool(() => {
    print(first + reprint(first).replace("59.00", "61.00"))
    file_into()
    expect names() == two_ledgers
    expect visible()[0].1.contains("\nSMITH  59.00\n       XXXXX\n")
    expect visible()[1].1.contains("\nSMITH  61.00\n       XXXXX\n")
  })
}

test "a reprint that strikes a figure out is a revision, but not one that's bold or slashes its zeros" {
  (first, again, files) = each(
    ("SMITH  59", "SMITH  59\x08\x08--", two_ledgers),
    ("SMITH  59.00", "S\x08SMITH  59.0\x08/0\x08/", one_ledger),
  )
  with_tool(() => {
    print("{head}{first}\n\x0c{reprint(head)}{again}\n\x0c")
    file_into()
    expect names() == files
  })
}

test "slashes over zeros get a line of their own after a carriage return" {
  slashes = " ".repeat(10) + "//"
  with_tool(() => {
    print("{head}SMITH  59.00\r{slashes}\n\x0c")
    file_into()
    expect ledger_file().ends_with("\n{smith}{slashes}\n\x0c")
  })
}

test "a command with three arguments leaves nothing, even if one is a form feed" {
  with_tool(() => {
    print("{head}SMITH  \x1bX\x01\x0c\x0059.00\n\x0c")
    file_into()
    expect visible() == undisturbed(ledger)
  })
}
