// Made-up printing, and ways to read it, for the tests of every module.
import time
import ./folders
import ./forms { Form, FormLines }
import ./headings_file
import ./pages { Captured, Page }
import ./sheets { Cutter }
import ./styles { Style }

pub const today = time.Date { year: 2027, month: 1, day: 9 }
pub const business_night = time.Date { year: 2027, month: 1, day: 8 }

// The lines of the Sunrise Inn's guest ledger.
pub const hotel_line = "SUNRISE INN    PRINTED 01/09/27 02:14\n"
pub const title_line = "GUEST LEDGER   PAGE 1 OF 1\n"
pub const night_line = "BUSINESS DATE 01/08/27\n"
pub const smith = "SMITH  59.00\n"

// Its heading, with the blank line below that, and its whole page.
pub const head: Text = "{hotel_line}{title_line}{night_line}\n"
pub const ledger: Text = "{head}{smith}\x0c"

pub const arrivals: Text = head.replace("GUEST LEDGER", "ARRIVALS")
pub const reset = "\x1b@"

// Returns the same printing, an hour later.
pub fn reprint(text: Str) -> Text { text.replace("02:14", "03:14") }

// A page with the ledger's heading, CR LF line ends and no page break. `number` is such as "2" or
// "2 OF 3".
pub fn printed(number: Str, body: Str, at: Str = "02:14", title: Str = "GUEST LEDGER") -> Text {
  top = head.replace("1 OF 1", number).replace("02:14", at).replace("GUEST LEDGER", title)
  "{top.replace("\n", "\r\n")}{body}\r\n"
}

// The same, with its page break.
pub fn page(number: Str, body: Str, at: Str = "02:14", title: Str = "GUEST LEDGER") -> Text {
  printed(number, body, at, title) + "\x0c"
}

// The style that a headings file gives.
pub fn described(rules: Str) -> Style {
  Style.new(:month_first, headings_file.parse(rules) catch bad { panic("{bad}") })
}

pub fn form_of(length: FormLines?, rules: Str = "") -> Form? {
  length.map(lines => Form { lines, style: described(rules) })
}

pub fn capture(stream: [u8], form_lines: FormLines? = none, rules: Str = "") -> List<Captured> {
  form = form_of(form_lines, rules)
  var cutter = Cutter.new()
  finished = cutter.feed(stream, form, described(rules))
  pages.read_sheets(finished + cutter.in_progress(form), 1, today, described(rules))
}

// Returns none unless the stream is just one page, with a heading.
pub fn only_page(stream: Str, rules: Str = "") -> Page? {
  [:page(found)] = capture(stream, none, rules) else return none
  found
}

// The same, for a page that has these lines above the ledger's row.
pub fn page_under(heading: Str, rules: Str = "") -> Page? {
  only_page("{heading}\n\n{smith}\x0c", rules)
}

// Returns the names of the files that one folder would have for these pages.
pub fn file_names(captured: [Captured]) -> List<Text> {
  folders.documents(captured, 0).map(file => file.name)
}

// Counts the revisions in a stream, which mustn't have any other report.
pub fn revisions(stream: Str, rules: Str = "", slug: Str = "guest-ledger") -> Int {
  names = file_names(capture(stream, none, rules))
  expect names.all(name => name == "index.txt" or name.starts_with("01-{slug}.rev"))
  names.size - 1
}

// A heading that can't be read without a headings file, and the blank line below it.
pub const odd: Text = "NA010    SUNRISE INN    GENERATED 01/09/27 02:14\n12 MAIN ST, DAYTON OH\n"
  + "GUEST LEDGER   PG 1 OF 1\nHOTEL DATE 01/08/27\n\n"

pub const odd_arrivals: Text = odd.replace("NA010", "NA020").replace("GUEST LEDGER", "ARRIVALS")

pub const odd_rules = """
  # Our front desk
  skip NA0*
  skip 12 Main St, Dayton OH
  night HOTEL DATE
  page PG
  printed GENERATED
  """
