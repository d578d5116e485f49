import ./folders
import ./forms { FormLines }
import ./older_pages { PageV1 }
import ./pages { Leftover }
import ./samples { capture, described, file_names, odd, odd_arrivals, odd_rules, page, printed }

const later = time.Date { year: 2027, month: 6, day: 1 }

fn again(filed: [Captured], rules: Str = "") -> List<Captured> {
  var kept = copy filed
  drop_false_breaks(edit kept, later, described(rules))
  read_again(kept, 1, later, described(rules))
}

// How a job stops, wherever that is.
table Stop | bytes: Str {
  fed      | "\x0c"
  reset    | "\x1b@"
  line     | "\n"
  silent   | ""
}

table Job  | text: Str {
  ledger   | "<ODD>104  SMITH  59.00\nGENERATED 01/09/27 02:14\n"
  arrivals | "\n=====\n<ARRIVALS>LEE\n\n\n"
  footed   | "<ODD>SMITH JOHN\nHOTEL DATE 01/08/27   PG 1 OF 1\nCONFIDENTIAL\n"
  ended    | "SUNRISE INN  SALES  BUSINESS DATE 01/08/27  PAGE 1\n\nROOMS  12\nEND OF REPORT\n"
  letter   | "DEAR GUEST\nWELCOME\n"
}

// Each job may be cut off after some of its bytes.
type Jobs = List<(Job, u8?, Stop)> where it.size <= 5

fn stream_of(jobs: Jobs) -> Text {
  jobs
    .map(((job, size, stop)) => {
      text = job.text.replace("<ODD>", odd).replace("<ARRIVALS>", odd_arrivals)
      "{text.first_bytes(size.map(bytes => Int(bytes)) else text.size)}{stop.bytes}"
    })
    .join("")
}

test "pages read as they would have with the headings file from the start" (jobs: Jobs) {
  // A split that was made the first time stays, so the usual heading only starts a sheet here.
  stream = stream_of(jobs).replace("SUNRISE INN  SALES", "\x1b@SUNRISE INN  SALES")
  expect again(capture(stream), odd_rules) == capture(stream, none, odd_rules)
}

test "pages read the same again, if the options are" (jobs: Jobs, form_lines: FormLines?) {
  rules = each("", odd_rules)
  filed = capture(stream_of(jobs), form_lines.map(size => size % 12 + 1), rules)
  expect again(filed, rules) == filed
}

test "whatever the options, every character is on one page, in order, and none is joined" (
  jobs: Jobs,
) {
  filed = capture(stream_of(jobs), none, each("", odd_rules))
  rules = each("", odd_rules, "page 12\npage PG\nnight DATE\nskip *")
  expect marks(again(filed, rules)) == marks(filed)
  expect again(filed, rules).size == filed.sum(one => again([one], rules).size)
}

fn marks(captured: [Captured]) -> List<u8> {
  captured.map(one => one.text()).join("").bytes.filter(byte => byte > ' ')
}

fn as_saved_before(page: Page) -> PageV1 {
  PageV1 {
    serial: page.serial,
    heading: page.heading,
    text: page.text,
    content: page.content,
    was_fed: page.ending.has_break(),
    says_end: page.says_end(),
    stops_mid_line: page.stops_mid_line(),
    readings: page.readings.map(all => [all.usual] + all.others) else [],
  }
}

// The pages as they're loaded from an older version's records.
fn older(filed: [Captured]) -> List<Captured> {
  filed.map(one => match one {
    :page(found) => Captured.page(as_saved_before(found).upgraded())
    :leftover(Leftover { serial, captured_on, fault, text, .. }) =>
      Captured.leftover(Leftover { serial, captured_on, fault, text })
  })
}

test "an older version's page reads as it did, wherever it stopped" {
  text = printed("1", "SMITH  59.00\r\nSMITH  59.00\r\nPRINTED 02:14\r\nEND OF REPORT")
  filed = capture(text[..each(1..=text.size)] + each("", "\x0c"))
  if filed is [:page(_)] { expect older(again(older(filed))) == older(filed) }
}

test "an older version's page that becomes a leftover goes under the day of refiling" {
  (filed, rules) = (capture(page("1", "a")), "printed BUSINESS DATE")
  expect folders.folder_of(again(again(older(filed)), rules)[0]) == "_leftovers/2027-06-01"
  expect folders.folder_of(again(filed, rules)[0]) == "_leftovers/2027-01-09"
  expect folders.folder_of(again(older(capture("Hi")))[0]) == "_leftovers/2027-01-09"
}

test "an older version's leftover has no page break, but its last row counts" {
  (first, second) = ("{odd}TOTAL  59.00\n\x0c", "{odd}TOTAL  61.00\n\x0c")
  filed = older(capture(first))
  expect file_names(again(filed, odd_rules)) == ["01-guest-ledger.rev1.INCOMPLETE.txt", "index.txt"]
  expect file_names(again(filed + capture(first), odd_rules))
    == ["01-guest-ledger.rev1.txt", "index.txt"]
  expect file_names(again(again(older(capture(first + second))), odd_rules)).size == 3
}

test "the last line of an older version's leftover isn't believed as part of a heading" {
  broken = "SUNRISE INN  SALES  PAGE 1\nBUSINESS DATE 01/08/20"
  expect again(again(older(capture(broken)))) is [:leftover(_)]
}

type Rows = Int where 1 <= it <= 15
type Forms = List<Rows> where it.size <= 4

test "after a job stopped in the middle of a form, a page is whole just when it has all its rows" (
  abandoned: Rows,
  forms: Forms,
) {
  var stream = odd + "104  LEE  59.00\n".repeat(abandoned % 10)
  for rows in forms {
    stream.add(odd_arrivals + "104  SMITH  59.00\n".repeat(rows) + "\n".repeat(15 - rows))
  }

  refiled = again(capture(stream, 20), odd_rules)
  found = refiled.filter_map(one => if one is :page(page) { some(page) } else { none })
  expect found.size == 1 + forms.size and not found[0].is_whole()
  for at, rows in forms {
    expect found[at + 1].is_whole() == (found[at + 1].text.count("SMITH") == rows)
  }

  expect again(refiled, odd_rules) == refiled
}

test "an older version's leftover keeps its reason" {
  expect again(older(capture("SUNRISE INN  SALES\nPAGE 1\n\x0c"))) is [:leftover(leftover)]
    and leftover.fault is :no_night
}

test "a last page with no page break becomes whole if a refile finds its end line" {
  filed = capture(printed("1", "SMITH  59.00\r\nREPORT COMPLETE"))
  expect file_names(filed)[0] == "01-guest-ledger.rev1.INCOMPLETE.txt"
  expect file_names(again(filed, "end REPORT COMPLETE"))[0] == "01-guest-ledger.rev1.txt"
}
