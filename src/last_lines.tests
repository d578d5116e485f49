// Draws the line right below a heading's other fields, and prints its page twice.
import ./samples { capture, ledger, only_page, revisions }

// A date, and a reprint's.
table Day | first: Str       | again: Str {
  slashes | "01/09/27"       | "01/10/27"
  iso     | "2027-01-09"     | "2027-01-10"
  weekday | "SAT 1/9/2027"   | "SUN 1/10/2027"
  trailed | "01/09/27 SAT"   | "01/10/27 SUN"
  named   | "JAN 9, 2027"    | "JAN 10, 2027"
  turned  | "9 January 2027" | "10 January 2027"
  packed  | "09JAN27"        | "10JAN27"
}

// A time of day, and a reprint's.
table Hour | first: Str | again: Str {
  plain    | "02:14"    | "15:14"
  seconds  | "02:14:09" | "15:14:51"
  worded   | "2:14 AM"  | "3:14 PM"
  attached | "2:14a"    | "3:14p"
  packed   | "0214"     | "1514"
  dotted   | "02.14"    | "15.14"
}

table Label | text: Str {
  printed   | "PRINTED"
  run       | "RUN"
  both      | "DATE/TIME:"
  worded    | "Report printed on"
}

// What else the line has. The time goes at the @, and the % is a digit that may change.
table Rest | text: Str {
  clerk    | "@  CLERK J%"
  user     | "USER: J%   @"
  amount   | "@   59.0%"
  shift    | "SHIFT %  @"
  wake_up  | "@  WAKE UP 06:3%"
  due      | "@  DUE 02/0%/27"
}

// The ledger, with `above` in place of its printing time, and one more line in its heading.
fn ledger_with(above: Str, last: Str) -> Text {
  ledger.replace("\n\n", "\n{last}\n\n").replace("INN    PRINTED 01/09/27 02:14", "INN    {above}")
}

// Takes the time above and the time in the last line, for each printing.
fn expect_only_time_left_out(rest: Rest, first: (Text, Text), again: (Text, Text)) {
  original = ledger_with(first.0, rest.text.replace("@", first.1)).replace("%", "1")
  reprint = ledger_with(again.0, rest.text.replace("@", again.1))
  expect revisions(original + reprint.replace("%", "1")) == 1
  expect revisions(original + reprint.replace("%", "2")) == 2
}

test "a labeled time in a heading's last line supplies what the heading lacks" (
  label: Label,
  day: Day,
  hour: Hour,
  rest: Rest,
) {
  (above, last) = each(
    ("", "{label.text} <D>{each(" ", " - ")}<H>"),
    ("", "DATE <D> TIME <H>"),
    ("PRINTED <D>", "{label.text} <H>"),
    ("PRINTED <H>", "{label.text} <D>"),
  )
  expect_only_time_left_out(
    rest,
    written(above, last, day.first, hour.first),
    written(above, last, day.again, hour.again),
  )
}

fn written(above: Str, last: Str, day: Str, hour: Str) -> (Text, Text) {
  (above.replace("<D>", day).replace("<H>", hour), last.replace("<D>", day).replace("<H>", hour))
}

test "a heading's last line may supply the date and the clock in one word" (rest: Rest) {
  expect_only_time_left_out(
    rest,
    ("", "RUN 2027-01-09T02:14:00Z"),
    ("", "RUN 2027-01-10T15:14:00Z"),
  )
}

test "a last line's repeat of the heading's time is left out, however it's written" (
  label: Label,
  own: (Day, Hour),
  day: Day,
  hour: Hour,
  rest: Rest,
) {
  last = each("{label.text} <D> <H>", "TIME <H>", "<D>", "BY JB <H>")

  // With no label, 0214 and 02.14 are figures, unless the heading writes its time that way.
  is_figure = last.starts_with("BY") and hour is :packed | :dotted
  clock = if is_figure { own.1 } else { hour }
  expect_only_time_left_out(
    rest,
    written("PRINTED {own.0.first} {own.1.first}", last, day.first, clock.first),
    written("PRINTED {own.0.again} {own.1.again}", last, day.again, clock.again),
  )
}

test "a line that only happens to have the first printing's time makes no revision" (
  day: Day,
  hour: Hour,
) {
  last = each("ARRIVAL DATE {day.first}", "{hour.first}  WAKE UP", "{day.first} {hour.first}  LEE")
  first = ledger_with("PRINTED {day.first} {hour.first}", last)
  again = ledger_with("PRINTED {day.again} {hour.again}", last)
  expect revisions(each(first + again, again + first, first + first + again)) == 1
}

test "a last line with both a chance repeat and the printing time makes no revision" (
  day: Day,
  hour: Hour,
) {
  last = "ARRIVAL DATE {day.first}  TIME <H>"
  first = written("PRINTED <D> <H>", last, day.first, hour.first)
  again = written("PRINTED <D> <H>", last, day.again, hour.again)
  expect revisions(ledger_with(first.0, first.1) + ledger_with(again.0, again.1)) == 1
}

test "a date, clock or figure near the heading counts if it isn't the printing time" {
  (above, last) = each(
    ("PRINTED 01/09/27 0%:14", "\n0%:14  LEE"),
    ("PRINTED 01/09/27 0%:14", "ROOM  GUEST\n0%:14  LEE"),
    ("PRINTED 01/09/27 0%:14", "0%:14 PM  LEE"),
    ("PRINTED 01/09/27 0%:14", "0%.14  LEE"),
    ("PRINTED 01/0%/27 02:14", "LAST YEAR 01/0%/26"),
    ("PRINTED 01/09/27 02:14", "TIME 06:3%  LEE"),
    ("PRINTED 010927 021409", "DATE 01/1%/27  LEE"),
    ("PRINTED 01/09/27", "RUN 01/1%/27 02:14  LEE"),
    ("", "06:3%  LEE"),
    ("", "ARRIVAL DATE 01/1%/27"),
    ("", "TIME 02:14 06:3%  LEE"),
    ("", "TIME 02:14 1%  LEE"),
    ("", "RUN 1%  LEE"),
    ("", "CHECK PRINTED 120%"),
  )
  page = ledger_with(above, last)
  expect revisions(page.replace("%", "1") + page.replace("%", "2")) == 2
}

test "the date and the clock may be on two last lines, and are recorded as the printing time" {
  page = ledger_with("", "DATE 01/09/27  CLERK JB\nTIME 2:14 AM  SHIFT 1")
  expect only_page(page)?.heading.printed_at == "01/09/27 2:14 AM"
  expect revisions(page + page.replace("01/09", "01/10").replace("2:14 AM", "3:14 PM")) == 1
}

test "a label that comes again with another time still garbles the heading" {
  expect capture(ledger_with("PRINTED 02:14", "PRINTED 03:14")) is [:leftover(leftover)]
    and leftover.fault is :garbled
}
