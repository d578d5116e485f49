// Made-up printing, for the tests of every module.
import time
import ./fields { Style }
import ./forms { Form, FormLines }
import ./headings_file
import ./pages { Captured }
import ./sheets { Cutter }

pub const today = time.Date { year: 2027, month: 1, day: 9 }

// A page of the Sunrise Inn's report, with no page break. `number` is such as "2" or "2 OF 3".
pub fn printed(number: Str, body: Str, at: Str = "02:14", title: Str = "GUEST LEDGER") -> Text {
  "SUNRISE INN      PRINTED 01/09/27 {at}\r\n{title}     PAGE {number}\r\n"
    + "BUSINESS DATE 01/08/27\r\n\r\n{body}\r\n"
}

// The same, with its page break.
pub fn page(number: Str, body: Str, at: Str = "02:14", title: Str = "GUEST LEDGER") -> Text {
  printed(number, body, at, title) + "\x0c"
}

// The style that a headings file gives.
pub fn described(rules: Str) -> Style {
  Style.new(:month_first, headings_file.parse(rules) catch bad { panic("{bad}") })
}

pub fn form_of(length: FormLines?, rules: Str = "") -> Form? {
  length.map(lines => Form { lines, style: described(rules) })
}

pub fn capture(stream: [u8], form_lines: FormLines? = none, rules: Str = "") -> List<Captured> {
  form = form_of(form_lines, rules)
  var cutter = Cutter.new()
  finished = cutter.feed(stream, form, described(rules))
  pages.read_sheets(finished + cutter.in_progress(form), 1, today, described(rules))
}

// A heading that can't be read without a headings file, and the blank line below it.
pub const odd: Text = "NA010    SUNRISE INN    GENERATED 01/09/27 02:14\n12 MAIN ST, DAYTON OH\n"
  + "GUEST LEDGER   PG 1 OF 1\nHOTEL DATE 01/08/27\n\n"

pub const odd_arrivals: Text = odd.replace("NA010", "NA020").replace("GUEST LEDGER", "ARRIVALS")

pub const odd_rules = """
  # Our front desk
  skip NA0*
  skip 12 Main St, Dayton OH
  night HOTEL DATE
  page PG
  printed GENERATED
  """
