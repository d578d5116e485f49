import ./samples { capture, page, printed }

fn documents_of(stream: Str) -> List<Document> {
  captured = capture(stream)
  documents(captured, captured.size)
}

fn folder_for(hotel: Str) -> Text {
  folder_of(capture(page("1", "a").replace("SUNRISE INN", hotel))[0])
}

test "a folder is named for the hotel and the business night, not the day of printing" {
  expect folder_for(each("SUNRISE INN", "Sunrise Inn.")) == "sunrise-inn/2027-01-08"
  expect folder_for("JOE'S HÔTEL #2") == "joes-hôtel-2/2027-01-08"
  expect folder_of(capture("Dear guest")[0]) == "_leftovers/2027-01-09"
}

test "no hotel's name leads out of the folder, or is too long for one" {
  expect folder_for("../../.etc/_leftovers") == "etc-leftovers/2027-01-08"
  long = "É".repeat(300)
  expect folder_for(long + "A").size < 255 and folder_for(long + "A") != folder_for(long + "B")
}

test "the index accounts for every page" {
  stream = [
    page("1 OF 2", "a"),
    page("2 OF 2", "b", "02:20"),
    page("2 OF 5", "x", title: "A/R AGING"),
    printed("4 OF 5", "y", title: "A/R AGING"),
    page("1 OF 2", "a", "03:00"),
    page("1 OF 2", "a", "04:00"),
    page("2 OF 2", "c", "04:00"),
    page("1", "z", title: "A-R AGING"),
  ].join("")
  expect documents_of(stream).last()?.text == """
    SUNRISE INN
    Business night of 2027-01-08

    01-guest-ledger.rev1.txt
      GUEST LEDGER, revision 1: complete, 2 pages, put together from 2 printings
      - original: page 1, printed 01/09/27 02:14 (#1)
      - continuation: page 2, printed 01/09/27 02:20 (#2)
      - duplicate: page 1, printed 01/09/27 03:00 (#5)

    01-guest-ledger.rev2.txt  <- printed last
      GUEST LEDGER, revision 2: complete, 2 pages
      - revision: pages 1-2, printed 01/09/27 04:00 (#6-7)

    02-a-r-aging.rev1.INCOMPLETE.txt
      A/R AGING, revision 1: INCOMPLETE, abandoned, missing pages 1 and 3 and 5, page 4 cut short
      - original: pages 2 and 4, printed 01/09/27 02:14 (#3-4)

    03-a-r-aging.rev1.INCOMPLETE.txt
      A-R AGING, revision 1: INCOMPLETE, still printing or abandoned
      - original: page 1, printed 01/09/27 02:14 (#8)

    """
}

test "a report's file shows where something is missing" {
  (first, last) = (printed("1 OF 4", "a"), printed("4 OF 4", "d"))
  expect documents_of(first + last + "\x0c")[0].text
    == (
      "[GUEST LEDGER, revision 1: INCOMPLETE, missing pages 2-3, page 1 cut short]\n\n"
        + "{first}[This page was cut short]\n\x0c[Missing pages 2-3]\n\x0c{last}\x0c"
    ).replace("\r", "")
}

test "leftovers are kept with their reasons" {
  [text, index] = documents_of("Dear guest\x0cPAGE 2\x0c") else panic("expected two files")
  expect text == Document { name: "pages.txt", text: "Dear guest\n\x0cPAGE 2\n\x0c" }
  expect index.text.ends_with("Page 2 of pages.txt (#2): its heading has no business date\n")
}

test "a report is labeled complete just when it has every page" (is_printed: [Bool; 4]) {
  stream = List.filled_by(4, at => if is_printed[at] { page("{at + 1} OF 4", "a") } else { "" })
  for document in documents_of(stream.join("")) {
    expect document.text.contains(": complete") == not is_printed.has(false)
    expect (document.name + document.text).count("INCOMPLETE")
      == if is_printed.has(false) { 2 } else { 0 }
  }
}
