// These tests run the real main on a simulated machine, as do those in runs/.
import server/scenarios { CommandResult, read_file, run_command }
import ./runs/desk {
  empty_print_file, file_into, index, names, print, two_ledgers, visible, with_tool,
}
import ./samples { ledger, page, printed, reprint }

with scenarios

table Sent    | printed: Str | folder: Str {
  tonight     | "SUNRISE INN  ARRIVALS  PAGE 1 OF 1  BUSINESS DATE 01/08/27" | "sunrise-inn/2027-01-08"
  last_night  | "SUNRISE INN  ARRIVALS  PAGE 1 OF 1  BUSINESS DATE 01/07/27" | "sunrise-inn/2027-01-07"
  other_hotel | "LEFTOVERS  ARRIVALS  PAGE 1 OF 1  BUSINESS DATE 01/08/27" | "leftovers/2027-01-08"
  letter      | "Dear guest" | "_leftovers/2027-03-01"
}

type Pause = no_pause | run_mid_page | run | run_and_empty
type Sending = List<(Sent, Pause)> where it.size <= 6

const busy_night: Text = page("1 OF 2", "a")
  + printed("2 OF 2", "b")
  + "\x1b@"
  + page("2 OF 2", "b\r\nc", "02:30")
  + "Dear guest\x0c"
  + page("1 OF 2", "x", "03:00")
  + printed("1", "END OF REPORT").replace("SUNRISE", "HARBOR")

test "each hotel and night gets its own folder" {
  with_tool(() => {
    one = page("1 OF 1", "a")
    print(one + one.replace("01/08/27", "01/07/27") + one.replace("SUNRISE", "HARBOR") + "Hi\x0c")
    expect run_command("print out --once") == CommandResult {}
    expect visible().map(file => file.0) == [
      "_leftovers/2027-03-01/index.txt",
      "_leftovers/2027-03-01/pages.txt",
      "harbor-inn/2027-01-08/01-guest-ledger.rev1.txt",
      "harbor-inn/2027-01-08/index.txt",
      "sunrise-inn/2027-01-07/01-guest-ledger.rev1.txt",
      "sunrise-inn/2027-01-07/index.txt",
      "sunrise-inn/2027-01-08/01-guest-ledger.rev1.txt",
      "sunrise-inn/2027-01-08/index.txt",
    ]
  })
}

test "each page is in one file and one index, in its own folder" (sending: Sending) {
  with_tool(() => {
    for at, (sent, pause) in sending {
      print(sent.printed[..5])
      if pause is :run_mid_page { file_into() }
      print("{sent.printed[5..]}\n\nROW <{at}>\n\x0c")
      if pause is :run | :run_and_empty { file_into() }
      if pause is :run_and_empty {
        empty_print_file()
        file_into()
      }
    }

    file_into()
    files = visible()
    for at, (sent, _) in sending {
      for mark in ["ROW <{at}>", "(#{at + 1})"] {
        expect files.sum(file => file.1.count(mark)) == 1
        expect files.any(file => file.0.starts_with("{sent.folder}/") and file.1.contains(mark))
      }
    }

    expect files.all(file => sending.any(one => file.0.starts_with("{one.0.folder}/")))
  })
}

test "a report is finished by a later run, after the print file was emptied" {
  with_tool(() => {
    print(page("1 OF 2", "a"))
    file_into()
    expect names() == ["01-guest-ledger.rev1.INCOMPLETE.txt", "index.txt"]
    empty_print_file()
    print(page("2 OF 2", "b"))
    file_into()
    expect names() == ["01-guest-ledger.rev1.txt", "index.txt"]
  })
}

test "the halves of a page aren't joined across an emptying" {
  with_tool(() => {
    print(printed("1 OF 1", "a"))
    file_into()
    empty_print_file()
    print("c\r\n\x0c")
    file_into()
    expect index().contains("INCOMPLETE, abandoned, page 1 cut short")
    expect read_file("out/_leftovers/2027-03-01/pages.txt") == "c\n\x0c"
  })
}

test "a report is called abandoned once another hotel prints" {
  with_tool(() => {
    print(page("1 OF 2", "a"))
    file_into()
    expect index().contains("INCOMPLETE, still printing or abandoned, missing page 2")
    print(page("1 OF 1", "a").replace("SUNRISE", "HARBOR"))
    file_into()
    expect index().contains("INCOMPLETE, abandoned, missing page 2")
  })
}

test "the folders are the same however the printing is split between runs" (cuts: [u16; 3]) {
  with_tool(() => {
    var done = 0
    for cut in cuts.map(each => Int(each) % busy_night.size).sorted() + [busy_night.size] {
      print(busy_night.bytes[done..cut])
      done = cut
      file_into()
    }

    file_into("at-once")
    expect visible() == visible("at-once") and visible().size == 7
  })
}

test "going back to earlier figures marks that revision as the one printed last" {
  with_tool(() => {
    print(ledger + reprint(ledger).replace("59.00", "61.00") + ledger.replace("02:14", "04:14"))
    file_into()
    expect names() == two_ledgers and index().count("<- printed last") == 1
    entry = index().split_text("\n\n").list()[1]
    expect entry.starts_with("01-guest-ledger.rev1.txt  <- printed last\n")
    expect entry.ends_with("- duplicate: page 1, printed 01/09/27 04:14 (#3)")
  })
}
