// Draws names of two words or more, with each kind of label in the next column, and reads them in
// each place that a heading has for a name.
import time
import ./samples { business_night, only_page, page_under }

table Start | text: Str {
  plain     | "NIGHT"
  long      | "Source of"
  number    | "2027"
  month     | "MARCH 15"
  label     | "PRINT"
}

// Each word that's in a label of two words, and one that isn't.
table Last  | text: Str {
  audit     | "AUDIT"
  business  | "Business"
  bus       | "BUS."
  report    | "REPORT"
  print     | "PRINT"
  run       | "RUN"
  date      | "DATE"
  time      | "TIME"
  date_time | "DATE/TIME"
  night     | "NIGHT"
  printed   | "PRINTED"
  ledger    | "LEDGER"
}

// A printing time, and a reprint's.
table Column   | first: Str                 | again: Str {
  date         | "DATE: 01/09/27"           | "DATE: 01/10/27"
  padded       | "Date    01/09/27 02:14"   | "Date    01/10/27 03:14"
  time         | "TIME 0214"                | "TIME 0314"
  printed      | "PRINTED 02:14"            | "PRINTED 03:14"
  run          | "RUN 09JAN27"              | "RUN 10JAN27"
  date_time    | "DATE/TIME:01/09/27 02:14" | "DATE/TIME:01/10/27 03:14"
  date_printed | "DATE PRINTED 01/09/27"    | "DATE PRINTED 01/10/27"
  report       | "REPORT PRINTED 02:14"     | "REPORT PRINTED 03:14"
  wide_label   | "RUN  DATE 01/09/27"       | "RUN  DATE 01/10/27"
}

table Place     | is_hotel: Bool | heading: Str {
  title         | false          | "SUN INN   PAGE 1 OF 1\n%\nBUSINESS DATE 01/08/27"
  below_night   | false          | "SUN INN   PAGE 1 OF 1\nBUSINESS  DATE 01/08/27\n%"
  one_line      | false          | "SUN INN   %   PAGE 1 OF 1 AUDIT  DATE 01/08/27"
  decorated     | false          | "SUN INN   PAGE 1 OF 1\n*** %\nBUSINESS DATE 01/08/27"
  labeled_title | false          | "SUN INN   PAGE 1 OF 1\nREPORT:  %\nBUS DATE 01/08/27"
  second_time   | false          | "SUN INN   01/09/27 02:14\n%\nBUS DATE 01/08/27   PAGE 1 OF 1"
  hotel         | true           | "%\nSALES   PAGE 1 OF 1\nBUSINESS DATE 01/08/27"
  labeled_hotel | true           | "SALES   PAGE 1 OF 1\nHOTEL: %\nBUSINESS DATE 01/08/27"
}

fn Place.with_line(self, line: Str) -> Text { @heading.replace("%", line) }

type Gap = Int where 2 <= it <= 6

// Returns the hotel, the title and the night that the page is filed under.
fn filed(place: Place, line: Str) -> (Text, Text, time.Date)? {
  heading = (try page_under(place.with_line(line))).heading
  (heading.hotel, heading.title, heading.night)
}

test "a page has its whole name and its own night" (place: Place, start: Start, gap: Gap) {
  name = "{start.text} {each(Last.all).text}"
  (hotel, title) = if place.is_hotel { (name, "SALES") } else { ("SUN INN", name.upper_ascii()) }
  for column in Column.all {
    expect filed(place, name + " ".repeat(gap) + column.first) == (hotel, title, business_night)
  }
}

test "a business date in the next column is the page's" (start: Start, last: Last) {
  name = "{start.text} {last.text}"
  label = each("BUSINESS DATE", "BUSINESS  NIGHT", "BUS DATE", "AUDIT DATE:")
  found = only_page("SUN INN   PAGE 1\n{name}  {label} 01/08/27\n\x0c")
    else panic("expected one page with a heading")
  expect (found.heading.title, found.heading.night) == (name.upper_ascii(), business_night)
}

test "a reprint reads the same, whatever its name ends with" (place: Place, start: Start) {
  name = "{start.text} {each(Last.all).text}"
  for column in Column.all {
    content = page_under(place.with_line("{name}  {column.first}"))?.content
    expect content is not none
      and content == page_under(place.with_line("{name}  {column.again}"))?.content
  }
}

// Such a line is only searched for the forms of time that a footer may have, as README.md says.
test "a title below the printing time is whole, though it begins like one" {
  title = "{each("RUN 2", "FOLIOS PRINTED 12", "SUNDAY 11:00")} {each(Last.all).text}"
  for column in [Column.date, :padded, :printed, :report, :wide_label] {
    expect filed(:second_time, "{title}  {column.first}")
      == ("SUN INN", title.upper_ascii(), business_night)
  }
}
