// Reads headings that could give two nights.
import ./folders
import ./samples { capture, file_names, hotel_line, night_line, page_under, smith, title_line }

const body: Text = "\n{smith}\x0c"

// Returns the names of the reports' files, which all have to be in the folder of 8 January.
fn filed(stream: Str, rules: Str = "") -> List<Text> {
  captured = capture(stream, none, rules)
  expect captured.all(one => folders.folder_of(one) == "sunrise-inn/2027-01-08")
  file_names(captured).filter(name => name != "index.txt")
}

test "a clerk called NIGHT AUDIT gives no night" {
  first = "SUNRISE INN    USER: NIGHT AUDIT    DATE: 01/09/27\n{title_line}{night_line}{body}"
  stream = first + first.replace("NIGHT AUDIT", "MARY")
  expect filed(stream, "clerk USER") == ["01-guest-ledger.rev1.txt"]
  expect filed(stream) == ["01-guest-ledger.rev1.txt", "01-guest-ledger.rev2.txt"]
}

test "a title that ends in a night's label gives no night" {
  first =
    "SUNRISE INN   PAGE 1 OF 1\nREVENUE BY BUSINESS DATE    01/09/27 02:14\n{night_line}{body}"
  expect filed(first + first.replace("01/09/27 02:14", "01/10/27 09:00"))
    == ["01-revenue-by-business-date.rev1.txt"]
}

test "the last audit's date gives no night" {
  expect filed("{hotel_line}{title_line}LAST AUDIT DATE 01/07/27\n{night_line}{body}")
    == ["01-guest-ledger.rev1.txt"]
}

test "a heading's only night may follow its title" {
  rows = each(
    "",
    "\nAUDIT DATE 01/07/27\n",
    "=====\nAUDIT DATE 01/07/27\n",
    "LAST AUDIT DATE 01/07/27\n",
  )
  expect filed("{hotel_line}ARRIVALS BUSINESS DATE 01/08/27   PAGE 1 OF 1\n{rows}{body}")
    == ["01-arrivals.rev1.txt"]
}

// A column in which a night's label follows other words. It has @ for the label's first word.
table Column | text: Str {
  clerk      | "USER: NIGHT @    DATE: 01/09/27"
  close      | "USER: NIGHT @ DATE: 01/09/27"
  title      | "REVENUE BY @ DATE    01/09/27 02:14"
  earlier    | "LAST @ DATE 01/07/27"
  labeled    | "NOTE: NEXT @ DATE:  01/10/27"
}

test "wherever a night's label loses, the page reads as if it were other words" (
  rival: Column,
  places: [u8; 4],
  breaks: [Bool; 4],
) {
  own = each("BUSINESS DATE 01/08/27", "** AUDIT  DATE:  01/08/27", "HOTEL DATE 01/08/27")
  columns = ["GUEST LEDGER", "PAGE 1 OF 1", own, rival.text]
  var heading = "SUNRISE INN"
  for at in [0, 1, 2, 3].sorted_by(column => places[column]) {
    heading.add("{if breaks[at] { "\n" } else { "   " }}{columns[at]}")
  }

  (word, rules) = (each("AUDIT", "BUS", "HOTEL"), "night HOTEL DATE{each("", "\nclerk USER")}")
  found = page_under(heading.replace("@", word), rules) else panic("expected a page with a heading")
  plain =
    page_under(heading.replace("@", "<X>"), rules) else panic("expected a page with a heading")
  expect "{found.heading.night}" == "2027-01-08"
    and found.heading.printed_at == plain.heading.printed_at
  expect found.heading.title == plain.heading.title.replace("<X>", word)
  expect found.content == plain.content.replace("<X>", word)
}

test "a blank line may come above the night, if the other date is in a column of its own" {
  rival = each(Column.clerk, Column.title).text.replace("@", "AUDIT")
  expect filed("SUNRISE INN\n{title_line}{rival}\n\n{night_line}{body}").size == 1
}

test "of two nights' labels that are placed alike, the first wins" {
  before = each("", "THIS ")
  expect filed(
    "{hotel_line}{title_line}{before}{night_line}{before}AUDIT DATE 01/07/27\n{body}"
  ).size == 1
}

test "the heading below an abandoned one isn't its night" {
  first = "{hotel_line}ARRIVALS BUSINESS DATE 01/08/27   PAGE 1 OF 1\n"
  expect capture("{first}{hotel_line}{title_line}AUDIT DATE 01/07/27\n{body}")
      .map(one => folders.folder_of(one))
    == ["sunrise-inn/2027-01-08", "sunrise-inn/2027-01-07"]
}

test "a night's label that loses isn't taken for a time zone" {
  heading = "SUNRISE INN  NO SHOWS  PRINTED 0214 BDT: 01/07/27 PAGE 2\nBDT   01/08/27"
  expect page_under(heading, "night BDT")?.heading.printed_at == "0214"
}

test "a losing night's date doesn't make a doubtful time a sure one" {
  heading = "PRINTED 02:14  SUNRISE INN\nBDT 01/08/27\nNO SHOWS  PRINTED 0214 BDT 01/07/27 PAGE 2"
  expect page_under(heading, "night BDT")?.heading.printed_at == "02:14"
}
