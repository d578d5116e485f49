fn heading_of(text: Str) -> Heading {
  read(text.split('\n').map(line => copy line), Style.new()).heading
}

fn is_end_mark(line: Str) -> Bool { Style.new().is_end_mark(line) }

fn size_of(text: Str) -> Int {
  read(text.split('\n').map(line => copy line), Style.new()).lines.size
}

const usual = """
  SUNRISE INN                 PRINTED 01/09/27 02:14
  GUEST LEDGER                PAGE 2 OF 3
  BUSINESS DATE 01/08/27
  """

test "a heading's fields may be laid out in many ways" {
  layout = each(
    usual,
    usual.replace("GUEST LEDGER  ", "*** Guest Ledger (continued) ***  "),
    usual.replace("GUEST LEDGER  ", "GUEST  LEDGER  "),
    "SUNRISE INN  GUEST LEDGER  BUSINESS DATE 01/08/27  RUN 01/09/27 02:14  PAGE 2/3",
    "01/09/27   SUNRISE INN   PAGE 2 OF 3\n02:14  AUDIT DATE: 01/08/27\n      GUEST LEDGER",
    "SUNRISE INN   USER: JB\n\nGUEST LEDGER\nBUS DATE 01/08/27 PAGE 2 OF 3\nDATE 01/09/27 TIME 02:14",
    "Report: Guest Ledger   Page 2 of 3\nHotel: SUNRISE INN  Printed: 01/09/27 02:14\nBusiness date: 1/8/27",
  )
  page = "{layout}\nROOM  GUEST\n104   SMITH"
  expect size_of(page) == layout.lines().size
  expect heading_of(page) == Heading {
    hotel: "SUNRISE INN",
    title: "GUEST LEDGER",
    night: time.Date { year: 2027, month: 1, day: 8 },
    number: 2,
    total: 3,
    printed_at: "01/09/27 02:14",
  }
}

test "a hotel's number is part of its name" {
  expect heading_of(usual.replace("INN     ", "INN  #12")).hotel == "SUNRISE INN #12"
}

test "a row that begins with a time isn't part of the heading" {
  expect size_of("{usual}\n06:30   104") == 3
}

test "a row that looks like a printing time isn't part of a heading that has one" {
  printed = each("01/09/27 02:14", "02:14", "09JAN27 0214", "09.01.27 02.14")
  row = each("PRINTED 12", "TIME 1.50", "RUN 12", "SAT 06:30", "JAN 9 120", "RUN 09JAN27 59.00")
  page = usual.replace("01/09/27 02:14", printed) + "\n{row}"
  expect size_of(page) == 3 and heading_of(page).printed_at == printed
}

test "a line with the other half of the printing time is part of the heading" {
  (first, second, both) = each(
    ("DATE 01/09/27", "TIME 0214", "01/09/27 0214"),
    ("DATE PRINTED: 01/09/27", "TIME PRINTED: 02:14", "01/09/27 02:14"),
    ("PRINTED 09JAN27", "TIME 0214", "09JAN27 0214"),
    ("JAN 9, 2027", "PRINTED 0214", "JAN 9, 2027 0214"),
    ("PRINTED 02:14", "SAT 01/09/27", "02:14 SAT 01/09/27"),
    ("PRINTED 02:14", "RUN 01/09/27 02:14", "02:14 01/09/27 02:14"),
  )
  page = usual.replace("PRINTED 01/09/27 02:14", first) + "\n{second}"
  expect size_of(page) == 4 and heading_of(page).printed_at == both
}

test "a second printing time isn't cut out of a title" {
  title = each("RUN 2 SUMMARY", "FOLIOS PRINTED 12", "SUNDAY 11:00 CHECKOUTS")
  page = usual.replace(each("01/09/27 ", "nothing"), "").replace("GUEST LEDGER", title)
  expect heading_of(page).title == title
}

test "headings that ran together are garbled, however their times are written" {
  free = usual.replace("01/09/27 02:14", "09JAN27 0214")
  expect heading_of(free[..55] + free) fails :garbled
}

test "a page that can't be placed says why" {
  expect heading_of("") fails :no_heading
  expect heading_of("Dear guest,\nwelcome") fails :no_heading
  expect heading_of(
    each("104   SMITH", "TAX   4.50", "END OF REPORT") + "\n{usual}"
  ) fails :no_heading
  expect heading_of(usual.replace("PAGE 2 OF 3", "")) fails :no_page_number
  expect heading_of(usual.replace("01/08/27", "01/32/27")) fails :no_night
  expect heading_of(usual.replace("GUEST LEDGER", "") + "\n\nROOM  GUEST") fails :no_names
  expect heading_of(usual.replace("PAGE 2", each("PAGE 0", "PAGE 4"))) fails :impossible_number
  expect heading_of(usual[..each(55, 80, 95)] + usual) fails :garbled
}

test "the end of a report is a line of its own" {
  expect is_end_mark(each("END OF REPORT", "  *** End of Report - 12 rooms ***"))
  expect not is_end_mark("104  SEE END OF REPORT")
}

type Letter = u8 where 'A' <= it <= 'Z'

test "the end mark is made of whole words" (first: Letter, rest: List<Letter>) {
  word = ([first] + rest).map(letter => "{Char(letter)}").join("")
  line = "END OF REPORT{word}"
  expect not is_end_mark("{each("", "*** ")}{line}{each("", "  59.00", " ***")}")
  expect heading_of(usual.replace("GUEST LEDGER", line)).title == line
  expect is_end_mark("END OF REPORT{each(" ", " - ", " *** ", ": ")}{word}")
}
