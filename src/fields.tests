import ./samples { business_night }
import ./styles { heading_labels, night_labels, printing_labels }

fn scan(line: Str, order: DateOrder, strictness: Strictness) -> List<Field> {
  style = Style.new(order)
  Scanner { style, strictness }.scan(line)
}

fn kinds(line: Str, strictness: Strictness = :loose) -> List<Kind> {
  scan(line, :month_first, strictness).map(field => field.kind)
}

fn values(line: Str, strictness: Strictness = :loose) -> List<Text> {
  scan(line, :month_first, strictness).map(field => field.value)
}

test "a page number is read in each of its forms" {
  expect kinds(each("PAGE 2", "Page:2", "PAGE:    002", "PAGE #2"))
    == [:page(PageNumber { number: 2, total: none })]
  expect kinds(each("PAGE 2 OF 13", "page 2/13", "PAGE   2 OF  13", "PAGE 2 / 13"))
    == [:page(PageNumber { number: 2, total: 13 })]
}

test "a page number that can't be read isn't guessed" {
  line = each("PAGE", "PAGE TWO", "PAGE -2", "PAGE 2 OF ***", "PAGE 99999999999999999999")
  expect not kinds(line).any(kind => kind is :page(_))
}

test "a business date is read in each of its forms" {
  label = each("BUSINESS DATE ", "Business Date:", "AUDIT DATE:   ", "BUS. DATE ")
  date = each("01/08/27", "1/8/2027", "2027-01-08", "08-Jan-27")
  expect kinds(label + date) == [:night(business_night)]
}

test "a two-digit year is from 1970 to 2069" {
  year = each(1970, 1999, 2000, 2069)
  expect kinds("BUSINESS DATE 01/08/{(year % 100).zero_pad(2)}")
    == [:night(time.Date { ..business_night, year })]
}

test "the day may come first, and a date has to exist" {
  expect scan("BUSINESS DATE 08.01.27", :day_first, :loose)[0].kind == :night(business_night)
  line = "BUSINESS DATE " + each("02/29/27", "13/01/27", "01/08/202", "01/08", "99999-01-08")
  expect not kinds(line).any(kind => kind is :night(_))
}

test "a printing time is taken whole, and no more than that" {
  printed = each(
    "01/09/27 02:14",
    "2:14:09 PM",
    "2:14pm",
    "ON 2027-01-09 AT 02:14 EST",
    "Sat Jan 9, 2027 2:14 a.m.",
    "9 JANUARY 2027 02:14",
  )
  expect values("SUN INN PRINTED {printed}   104   59.00", each(Strictness.all))
    == ["SUN INN", printed, "104", "59.00"]
  expect kinds("PRINTED {printed} 104", :as_row) == [:printing_time("PRINTED"), :other]
}

test "other dates and times aren't taken for the printing time" {
  expect kinds("ARRIVAL DATE 01/10/27   KEYS PRINTED   12", :as_row) == [:name, :name, :figure]
  expect kinds("ARRIVAL DATE 01/10/27") == [:name]
  expect kinds("01/09/27   SUN INN   TIME: 02:14", each(Strictness.all))
    == [:some_time, :name, :some_time]
}

test "a name is read with or without a label" {
  expect kinds("HOTEL ASTOR   REPORT:  ARRIVALS   USER:  JB") == [:name, :title, :other]
  expect values("Hotel: Café  Report: Guest Ledger PAGE 1") == ["Café", "Guest Ledger", "1"]
  expect kinds("*** ARRIVALS ***") == [:other, :name]
}

test "any line can be scanned" (line: Text, order: DateOrder, strictness: Strictness) {
  expect scan(line, order, strictness).is_empty() == line.bytes.all(byte => byte == ' ')
}

test "in a heading, a labeled time ends at another word or a new column" {
  printed = each("01/09/27 - 0214", "0th,", "@ 2.14 PM", "JAN  9TH", "1 2 3 4 5 6 7 8 9 10 11")
  after = each(" SHIFT 1", " - SHIFT 1", " #12", " -5", "   104")
  expect values("PRINTED{each(" ", "   ", ":")}{printed}{after}")
    == [printed.replace("  ", " "), after.trim()]
}

test "a label needs a digit, and doesn't reach into the column before it" {
  expect kinds(each("PRINTED MONDAY", "TIME - PM", "RUN #12", "DATE PRINTED")) == [:name]
  expect values("ARRIVALS BY DATE   PRINTED 02:14") == ["ARRIVALS BY DATE", "02:14"]
  expect values("SUN INN {each(heading_labels)} 0214") == ["SUN INN", "0214"]
}

test "a name may begin with a weekday or a month" {
  name = each("SUN INN", "SUN 7", "MAY 5 INN", "AUGUST", "MAY 2027", "MARCH 15 ARRIVALS")
  expect values("{name}   01/09/27 02:14") == [name, "01/09/27 02:14"]
}

test "a time with no label takes in a year, but no other number" {
  printed = each("JAN 9, 2027", "SAT 9 JAN 27", "SAT 02:14 JAN 9, 2027", "JAN 9 02:14", "JAN 02:14")
  figure = each("12", "120", "59.00")
  expect values("{printed} {figure}") == [printed, figure]
}

// These come from the lists, so a label that's added later is tried too.
const two_word_labels: List<Text> =
  (night_labels + printing_labels + heading_labels).filter(label => label.has(' '))

test "no label takes a name's last word from across a gap" {
  [first, second] = each(two_word_labels).words().list() else panic("it has two words")
  name = "{each("", "HOTEL: ", "REPORT:  ")}OUR {first}{each("", ":")}"
  next = "{second} {each("01/09/27", "09JAN27 0214", "UNKNOWN")}"
  expect kinds("{name}  {next}") == kinds(name) + kinds(next)
  expect values("{name}  {next}") == values(name) + values(next)
}

test "a label may have a gap in it, unless it's at the end of a name" {
  label = each(night_labels + printing_labels)
  before = each("", "SUN INN  ", "*** ", "TITLE: ", "TITLE: - ", "PAGE 1 ", "USER: JB ", "02:14 A ")
  expect kinds("{before}{label.replace(" ", "  ")} 01/08/27")
    == kinds(before) + kinds("{label} 01/08/27")
}

test "a label after a name may have a gap before its value" {
  label = each(night_labels + printing_labels + heading_labels)
  expect values("SUN INN {label}{each("", ":")}   01/08/27") == ["SUN INN", "01/08/27"]
}

test "below the heading, a printing label does reach across a gap" {
  expect values(each("SHIFT REPORT   PRINTED 02:14", "SHIFT RUN  TIME 02:14"), :as_row)
    == ["SHIFT", "02:14"]
}

test "a long line of labels' words is scanned in time" {
  expect kinds("USER: " + "AUDIT:  DATE ".repeat(80_000)) == [:other]
}
