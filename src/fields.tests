fn kinds(line: Str) -> List<Kind> { scan(line, :month_first).map(field => field.kind) }

fn values(line: Str) -> List<Text> { scan(line, :month_first).map(field => field.value) }

const night = time.Date { year: 2027, month: 1, day: 8 }

test "page numbers" {
  expect kinds(each("PAGE 2", "Page:2", "PAGE:    002", "PAGE #2"))
    == [:page(PageNumber { number: 2, total: none })]
  expect kinds(each("PAGE 2 OF 13", "page 2/13", "PAGE   2 OF  13", "PAGE 2 / 13"))
    == [:page(PageNumber { number: 2, total: 13 })]
}

test "a page number that can't be read isn't guessed" {
  line = each("PAGE", "PAGE TWO", "PAGE -2", "PAGE 2 OF ***", "PAGE 99999999999999999999")
  expect not kinds(line).any(kind => kind is :page(_))
}

test "business dates" {
  label = each("BUSINESS DATE ", "Business Date:", "AUDIT DATE:   ", "BUS. DATE ")
  date = each("01/08/27", "1/8/2027", "2027-01-08", "08-Jan-27")
  expect kinds(label + date) == [:night(night)]
}

test "the day may come first, and a date has to exist" {
  expect scan("BUSINESS DATE 08.01.27", :day_first)[0].kind == :night(night)
  line = "BUSINESS DATE " + each("02/29/27", "13/01/27", "01/08/202", "01/08", "99999-01-08")
  expect not kinds(line).any(kind => kind is :night(_))
}

test "a printing time is taken whole, and no more than that" {
  printed = each(
    "01/09/27 02:14",
    "2:14:09 PM",
    "2:14pm",
    "ON 2027-01-09 AT 02:14 EST",
    "Sat Jan 9, 2027 2:14 a.m.",
    "9 JANUARY 2027 02:14",
  )
  expect values("SUN INN PRINTED {printed}   104   59.00") == ["SUN INN", printed, "104", "59.00"]
  expect kinds("PRINTED {printed} 104") == [:printing_time("PRINTED"), :other]
}

test "other dates and times aren't taken for the printing time" {
  expect kinds("ARRIVAL DATE 01/10/27   KEYS PRINTED   12") == [:name, :name, :figure]
  expect kinds("01/09/27   SUN INN   TIME: 02:14") == [:some_time, :name, :some_time]
}

test "names, with or without a label" {
  expect kinds("HOTEL ASTOR   REPORT:  ARRIVALS   USER:  JB") == [:name, :title, :other]
  expect values("Hotel: Café  Report: Guest Ledger PAGE 1") == ["Café", "Guest Ledger", "1"]
  expect kinds("*** ARRIVALS ***") == [:other, :name]
}

test "any line can be scanned" (line: Text, order: DateOrder) {
  expect scan(line, order).is_empty() == line.bytes.all(byte => byte == ' ')
}
