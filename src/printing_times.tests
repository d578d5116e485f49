// Draws printing times by README.md's rule, and reads them in each place that a heading has for
// one.
import ./pages { Page }
import ./samples { only_page }

table Label    | text: Str {
  printed      | "PRINTED"
  printed_on   | "Printed on"
  report       | "REPORT PRINTED"
  print_date   | "PRINT DATE"
  print_time   | "PRINT TIME:"
  run_date     | "RUN DATE:"
  run_time     | "RUN TIME"
  date         | "DATE"
  time         | "TIME"
  run          | "RUN"
  date_printed | "DATE PRINTED:"
  time_printed | "Time Printed"
  date_time    | "DATE/TIME:"
  run_both     | "RUN DATE/TIME"
  print_both   | "PRINT DATE/TIME:"
  both_printed | "DATE/TIME PRINTED:"
}

table Filler | text: Str {
  weekday    | "SAT"
  long_day   | "Wednesday,"
  month      | "JAN"
  long_month | "September"
  am         | "AM"
  pm         | "p.m."
  dash       | "-"
  at         | "@"
}

table Tail | text: Str {
  bare     | ""
  date     | "/09/27"
  clock    | ":14"
  dotted   | ".14"
  month    | "JAN27"
  ordinal  | "th,"
  iso      | "-01-09T02:14:00Z"
}

// A word that begins with a digit, and the other words that come before it.
data Number { after: List<Filler>, digits: u16, tail: Tail }

table Weekday | text: Str {
  short       | "SAT "
  long        | "Wednesday, "
  padded      | "MONDAY    "
}

table NamedDate | text: Str {
  month_first   | "JAN 9, 2027"
  padded        | "Sept.  3 2027"
  ordinal       | "JANUARY 22ND, 2027"
  short_year    | "MAY 31 27"
  no_year       | "DEC 31"
}

table OtherDate | text: Str {
  slashes       | "01/09/27"
  iso           | "2027-01-09"
  day_first     | "9 JAN 2027"
  clock_only    | "2:14 PM"
  year_last     | "Jan 9 02:14:00 EST 2027"
}

table Clock24 | text: Str {
  absent      | ""
  plain       | " 02:14"
  worded      | " AT 2:14:09 AM"
  apart       | "   23:59"
}

type Stamp =
  | labeled(Label, Number, List<Number>)
  | named(Weekday?, NamedDate, Clock24)
  | weekday(Weekday, OtherDate, Clock24)

fn Stamp.text(self) -> Text {
  match self {
    :labeled(label, first, rest) => {
      var text = copy label.text
      for number in [first] + rest {
        for filler in number.after { text.add(" {filler.text}") }
        text.add(" {number.digits}{number.tail.text}")
      }

      text
    }
    :named(weekday, date, clock) => "{weekday?.text else ""}{date.text}{clock.text}"
    :weekday(weekday, date, clock) => "{weekday.text}{date.text}{clock.text}"
  }
}

table Place   | heading: Str {
  first       | "%   SUN INN\nMAY SALES   PAGE 1 OF 1\nBUSINESS DATE 01/08/27"
  after_hotel | "SUN INN   %\nMAY SALES   PAGE 1 OF 1\nBUSINESS DATE 01/08/27"
  own_line    | "SUN INN\n%\nMAY SALES   PAGE 1 OF 1\nBUSINESS DATE 01/08/27"
  after_title | "SUN INN\nMAY SALES   %   PAGE 1 OF 1\nBUSINESS DATE 01/08/27"
  after_night | "SUN INN\nMAY SALES   PAGE 1 OF 1\nBUSINESS DATE 01/08/27   %"
  last_line   | "SUN INN\nMAY SALES   PAGE 1 OF 1\nBUSINESS DATE 01/08/27\n%"
}

fn Place.stamped(self, stamp: Str, below: Str = "\nSMITH  59.00") -> Page {
  only_page("{@heading.replace("%", stamp)}\n{below}\n\x0c")
    else panic("expected one page with a heading")
}

test "a page reads the same with any printing time as with none" (place: Place, stamp: Stamp) {
  found = place.stamped(stamp.text())
  expect (found.heading.hotel, found.heading.title) == ("SUN INN", "MAY SALES")
  expect found.content == place.stamped("").content
}

test "the printing time is recorded as it was printed" (place: Place, stamp: Stamp) {
  recorded = place.stamped(stamp.text()).heading.printed_at
  expect not recorded.is_empty() and stamp.text().words().list().join(" ").ends_with(recorded)
}

test "a figure after the printing time always counts" (place: Place, stamp: Stamp) {
  before = each(" SHIFT ", " - SHIFT ", " #", " $", " -", " PM   ")
  expect place.stamped("{stamp.text()}{before}12").content
    != place.stamped("{stamp.text()}{before}13").content
}

test "a figure below the heading counts, whatever time comes before it" (
  place: Place,
  stamp: Stamp,
) {
  row = "{each("", "CHECK ")}{stamp.text()}"

  // A heading that has its date and time ends there, with or without a blank line.
  (gap, printed) = each(("\n", ""), ("\n", "DATE 01/09/27"), ("", "DATE 01/09/27 02:14"))
  expect place.stamped(printed, "{gap}{row} 59.00").content
    != place.stamped(printed, "{gap}{row} 61.00").content
}

// What a row is made of. A % is the digit that changes.
table Cell | text: Str {
  count    | "1%"
  room     | "10%"
  check    | "120%"
  numbered | "#%"
  amount   | "59.0%"
  cents    | ".5%"
  credit   | "-1,204.5%"
  ordinal  | "%ST"
  label    | "PRINTED"
  run_time | "RUN TIME"
  date     | "01/09/27"
  clock    | "02:14"
  weekday  | "SAT"
  noon     | "PM"
  name     | "SMITH"
  key      | "ROOM:"
  hotel    | "HOTEL:"
  page     | "PAGE"
  of       | "OF"
  night    | "BUSINESS DATE"
}

// Returns none if the line is a whole heading and not a row. It then starts a page of its own,
// where RUN TIME 02.14 is a printing time.
fn content_with(row: Str) -> Text? { (try only_page(samples.page("1", row))).content }

test "each figure in a row counts, whatever labels and times are around it" (
  cells: List<(Cell, Bool)>,
) {
  row = cells.map(((cell, is_apart)) => "{if is_apart { "   " } else { " " }}{cell.text}").join("")
  unchanged = content_with(row.replace("%", "1")) else return
  for at, byte in row.bytes {
    if byte != '%' { continue }
    expect content_with("{row[..at]}2{row[at + 1..]}".replace("%", "1")) != unchanged
  }
}
