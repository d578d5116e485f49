import ./samples { capture, page, printed }

fn documents_of(stream: Str) -> List<Document> {
  captured = capture(stream)
  documents(captured, captured.size)
}

fn folder_for(hotel: Str) -> Text {
  folder_of(capture(page("1", "a").replace("SUNRISE INN", hotel))[0])
}

test "a folder is named for the hotel and the business night, not the day of printing" {
  expect folder_for(each("SUNRISE INN", "Sunrise Inn.")) == "sunrise-inn/2027-01-08"
  expect folder_for("JOE'S HÔTEL #2") == "joes-hôtel-2/2027-01-08"
  expect folder_of(capture("Dear guest")[0]) == "_leftovers/2027-01-09"
}

test "no hotel's name leads out of the folder, or is too long for one" {
  expect folder_for("../../.etc/_leftovers") == "etc-leftovers/2027-01-08"
  long = "É".repeat(300)
  expect folder_for(long + "A").size < 255 and folder_for(long + "A") != folder_for(long + "B")
}

test "the index accounts for every page" {
  stream = [
    page("1 OF 2", "a"),
    page("2 OF 2", "b", "02:20"),
    page("2 OF 5", "x", title: "A/R AGING"),
    printed("4 OF 5", "y", title: "A/R AGING"),
    page("1 OF 2", "a", "03:00"),
    page("1 OF 2", "a", "04:00"),
    page("2 OF 2", "c", "04:00"),
    page("1", "z", title: "A-R AGING"),
  ].join("")
  expect documents_of(stream).last()?.text == """
    SUNRISE INN
    Business night of 2027-01-08

    01-guest-ledger.rev1.txt
      GUEST LEDGER, revision 1: complete, 2 pages, put together from 2 printings
      - original: page 1, printed 01/09/27 02:14 (#1)
      - continuation: page 2, printed 01/09/27 02:20 (#2)
      - duplicate: page 1, printed 01/09/27 03:00 (#5)

    01-guest-ledger.rev2.txt  <- printed last
      GUEST LEDGER, revision 2: complete, 2 pages
      - revision: pages 1-2, printed 01/09/27 04:00 (#6-7)

    02-a-r-aging.rev1.INCOMPLETE.txt
      A/R AGING, revision 1: INCOMPLETE, abandoned, missing pages 1 and 3 and 5, page 4 cut short
      - original: pages 2 and 4, printed 01/09/27 02:14 (#3-4)

    03-a-r-aging.rev1.INCOMPLETE.txt
      A-R AGING, revision 1: INCOMPLETE, still printing or abandoned
      - original: page 1, printed 01/09/27 02:14 (#8)

    """
}

test "a report's file shows where something is missing" {
  (first, last) = (printed("1 OF 4", "a"), printed("4 OF 4", "d"))
  expect documents_of(first + last + "\x0c")[0].text
    == (
      "[GUEST LEDGER, revision 1: INCOMPLETE, missing pages 2-3, page 1 cut short]\n\n"
        + "{first}[This page was cut short]\n\x0c[Missing pages 2-3]\n\x0c{last}\x0c"
    ).replace("\r", "")
}

test "leftovers are kept with their reasons" {
  [text, index] = documents_of("Dear guest\x0cPAGE 2\x0c") else panic("expected two files")
  expect text == Document { name: "pages.txt", text: "Dear guest\n\x0cPAGE 2\n\x0c" }
  expect index.text.ends_with("Page 2 of pages.txt (#2): its heading has no business date\n")
}

test "a report is labeled complete just when it has every page" (is_printed: [Bool; 4]) {
  stream = List.filled_by(4, at => if is_printed[at] { page("{at + 1} OF 4", "a") } else { "" })
  for document in documents_of(stream.join("")) {
    expect document.text.contains(": complete") == not is_printed.has(false)
    expect (document.name + document.text).count("INCOMPLETE")
      == if is_printed.has(false) { 2 } else { 0 }
  }
}

type Third = Int where 1 <= it <= 3

// A page of one of two reports, whose titles give the same slug.
data Drawn { number: Third, is_other: Bool, is_changed: Bool, is_late: Bool, is_cut: Bool }

fn Drawn.text(self) -> Text {
  printed(
    "{@number} OF 3",
    if @is_changed { "SMITH  61.00" } else { "SMITH  59.00" },
    if @is_late { "03:00" } else { "02:14" },
    if @is_other { "A-R AGING" } else { "A/R AGING" },
  )
}

// Reads the serials in a line of the index, such as "- original: pages 1-3 (#1-2 and 4)".
fn serials_in(line: Str) -> List<Int> {
  (line.cut('#').1 else "").trim_suffix(")").split_text(" and ").list().flat_map(span => {
    (first, last) = span.cut('-')
    (from, to) = (first.to_int() else return [], (last else first).to_int() else return [])
    List.filled_by(to - from + 1, at => from + at)
  })
}

test "the index leads from each page to a file that has it in its place" (drawn: List<Drawn>) {
  stream = drawn.map(one => one.text() + if one.is_cut { "" } else { "\x0c" }).join("")
  files = documents_of(stream)
  index = files.last() else return
  entries =
    index.text.split_text("\n\n").list()[1..].map(entry => entry.lines().map(line => copy line))
  expect entries.map(lines => copy lines[0].cut(' ').0) + ["index.txt"]
    == files.map(file => file.name)
  expect entries.flat_map(lines => lines.flat_map(line => serials_in(line))).sorted()
    == List.filled_by(drawn.size, at => at + 1)

  for at, lines in entries {
    (label, text) = files[at].text.cut_text("\n\n")
    expect label == "[{lines[1].trim()}]"
    sheets = (text else "").split('\x0c').list()
    is_sound = sheets.size == 4 and not sheets.any(sheet => sheet.contains("["))
    expect label.contains(": complete, 3 pages") == is_sound
    expect files[at].name.contains("INCOMPLETE") == not is_sound

    // The file may have another printing of the page, so the times are made the same.
    for serial in lines.flat_map(line => serials_in(line)) {
      one = drawn[serial - 1]
      wanted = Drawn { ..one, is_late: false }.text().replace("\r", "")
      place = sheets.find_where(sheet => sheet.replace("03:00", "02:14").starts_with(wanted))
      expect place is not none and (not is_sound or place == one.number - 1)
    }
  }
}
