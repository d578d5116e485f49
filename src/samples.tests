// Made-up printing, for the tests of every module.
import time
import ./pages { Captured }
import ./sheets { Cutter }

pub const today = time.Date { year: 2027, month: 1, day: 9 }

// A page of the Sunrise Inn's report, with no page break. `number` is such as "2" or "2 OF 3".
pub fn printed(number: Str, body: Str, at: Str = "02:14", title: Str = "GUEST LEDGER") -> Text {
  "SUNRISE INN      PRINTED 01/09/27 {at}\r\n{title}     PAGE {number}\r\n"
    + "BUSINESS DATE 01/08/27\r\n\r\n{body}\r\n"
}

// The same, with its page break.
pub fn page(number: Str, body: Str, at: Str = "02:14", title: Str = "GUEST LEDGER") -> Text {
  printed(number, body, at, title) + "\x0c"
}

pub fn capture(stream: [u8]) -> List<Captured> {
  var cutter = Cutter.new(), captured = List<Captured>()
  finished = cutter.feed(stream, none)
  for sheet in finished + [cutter.in_progress()] {
    captured.append(pages.read_sheet(sheet, captured.size + 1, today, :month_first))
  }

  captured
}
