// Tries the rules that say which of a heading's columns is the hotel, and which are no name.
import ./pages { Page }
import ./samples { capture, odd, odd_arrivals, odd_rules, only_page, page_under }

// Returns the hotel and the title of a page whose heading has `line` above its other fields.
fn names(line: Str, rules: Str) -> (Text, Text)? {
  heading = (try page_under("{line}\nBUSINESS DATE 01/08/27   PAGE 1", rules)).heading
  (heading.hotel, heading.title)
}

table Column | text: Str {
  hotel      | "21 Palms Hôtel"
  title      | "GUEST LEDGER"
  night      | "BUSINESS DATE 01/08/27"
  page       | "PAGE 1 OF 1"
  time       | "PRINTED 02:14"
  code       | "NA010"
  address    | "12 MAIN ST, DAYTON OH"
  version    | "4.20"
  motto      | "** YOUR NIGHT AUDIT **"
}

const column_rules =
  "hotel 21 PALMS HÔTEL\nskip na0*\nskip 12 Main St Dayton OH\nskip 4.*\nskip your night audit"

test "a described heading's columns may come in any order" (places: [u8; 9], breaks: [Bool; 9]) {
  var heading = ""
  for at, column in Column.all.sorted_by(each => places[Int(each)]) {
    heading.add("{column.text}{if at < 7 and breaks[at] { "\n" } else { "   " }}")
  }

  found = page_under(heading, column_rules) else panic("expected one page with a heading")
  expect (found.heading.hotel, found.heading.title) == ("21 Palms Hôtel", "GUEST LEDGER")
  expect found.content == page_under(heading.replace("02:14", "03:14"), column_rules)?.content
  expect found.content != page_under(heading.replace("NA010", "NA011"), column_rules)?.content
}

test "a hotel or skip rule is for a column that has just its words" {
  column = each("SUN INN ANNEX", "OLD SUN INN", "SUN INNS", "SUN")
  expect names("SALES   {column}", "{each("hotel", "skip")} SUN INN") == ("SALES", column)
}

test "a hotel or skip rule matches despite decoration, punctuation or a label in the column before" {
  column = each("*** SUN INN ***", "HOTEL:   SUN INN", "SITE:   SUN INN", "HOTEL: 42   SUN INN")
  expect names(each("SALES   {column}", "{column}   SALES"), "hotel Sun Inn.")
    == ("SUN INN", "SALES")
  expect names("SUN INN:   SALES", "hotel SUN INN")?.1 == "SALES"
  expect names("SUN INN   HOTEL: 42   SALES", "hotel SUN INN") == ("SUN INN", "SALES")
  expect names(each("SUN INN   REPORT:  NA010  SALES", "SUN INN  NA010:  SALES"), "skip NA0*")
    == ("SUN INN", "SALES")
}

test "a star matches the rest of one word, and only in a skip rule" {
  expect names("{each("NA0", "na010-B", "#NA0.1")}   SUN INN   SALES", "skip NA0*")?.0 == "SUN INN"
  expect names("{each("NA010 B", "XNA010", "NA")}   SUN INN", "skip NA0*")?.1 == "SUN INN"
  expect names("FORM 7B   SUN INN   SALES", "skip FORM *\nskip #*\nskip S*N INN")?.0 == "SUN INN"
  expect names("SALES   SUN INN", "hotel SUN IN*") == ("SALES", "SUN INN")
}

test "a hotel rule outranks a skip rule" {
  expect names("SUN DECK   SALES   SUN INN", "skip SUN *\nhotel SUN INN") == ("SUN INN", "SALES")
}

test "a skipped column isn't joined to a name, and gives no word to a label" {
  expect names("SUN INN   SALES  NA010  12", "skip NA0*") == ("SUN INN", "SALES")
  expect names("SUN INN  SALES  OUR AUDIT  DATE 01/09/27", "skip OUR AUDIT") == ("SUN INN", "SALES")
}

test "a skip rule hides no night or printing time" {
  heading = "SUN INN   SALES   02:14\nBUSINESS DATE   01/08/27   PAGE   01"
  expect page_under(heading, "skip 0*") == page_under(heading, "")
}

test "a row is compared as it is, whatever the rules say of its columns" {
  heading = "SUN INN   SALES   PAGE 1\nBUSINESS DATE 01/08/27\n\nHARBOR INN   NA010   PRINTED 02:14"
  expect page_under(heading, "hotel HARBOR INN\nskip NA0*") == page_under(heading, "")
}

test "wherever a job with a described heading is abandoned, the next job's page is found" {
  abandoned = "{odd}104  SMITH  59.00\n"

  // A shorter page may be taken for a footer, as README.md says.
  (next, all) = ("{odd_arrivals}a\nb\nc\n\x0c", odd_rules + each("", "\nhotel SUNRISE INN"))
  alone = only_page(next, all) else panic("expected one page with a heading")

  // Without the hotel's name and a gap, the first letters can't be told from a longer name.
  captured = capture(abandoned[..each(22..abandoned.size + 1)] + next, none, all)
  expect captured is [_, :page(found)] and found == Page { ..alone, serial: 2 }
}
