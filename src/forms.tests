// Prints on paper that has no form feeds, with stray blank lines among the jobs.
import ./samples { capture, file_names, head, reprint }

// A ledger that fills a form of 66 lines, down to its bottom margin.
fn full_form(number: Int) -> Text {
  head.replace("GUEST LEDGER", "LEDGER {number}")
    + List.filled_by(56, row => "ROOM {100 + row}  59.00\n").join("")
    + "\n".repeat(6)
}

fn full_forms(from: Int, to: Int) -> Text {
  List.filled_by(to - from, at => full_form(from + at)).join("")
}

test "stray blank lines cost no report a row" {
  (stray, before) = ("\n".repeat(each(7, 10, 30, 65)), each(0, 50))
  captured = capture(full_forms(0, before) + stray + full_forms(before, 100), 66)
  expect captured.size == 100
  for one in captured {
    expect one is :page(found) and found.is_whole() and found.text.count("ROOM") == 56
  }
}

test "after stray blank lines, a reprint is a revision just when its last row has changed" {
  reprints = reprint(full_form(0) + full_form(1).replace("155  59.00", "155  61.00"))
  files = file_names(capture("\n".repeat(10) + full_forms(0, 100) + reprints, 66))
  expect files.size == 102
    and files.first_items(3)
      == ["01-ledger-0.rev1.txt", "02-ledger-1.rev1.txt", "02-ledger-1.rev2.txt"]
}

const length = 30

table Top | text: Str {
  plain   | "SUNRISE INN   PRINTED 02:14\n<T>   PAGE 1 OF 1\nBUSINESS DATE 01/08/27\n\n"
  ruled   | "=====\nSUNRISE INN   <T>   PAGE 1 OF 1\nBUSINESS DATE 01/08/27\n=====\n"
  airy    | "SUNRISE INN\n\n<T>\nALL ROOMS\nBUSINESS DATE 01/08/27   PAGE 1 OF 1\n\n"
}

table Foot | text: Str {
  row      | "TOTAL  59.00\n"
  name     | "SMITH JOHN\n"
  rule     | "-----\n"
  spaced   | "\n\n\nTOTAL  59.00\n"
  footer   | "\nSUNRISE INN  <T>  BUSINESS DATE 01/08/27  PAGE 1 OF 1\nCONFIDENTIAL\n"
}

// A job of one page, below some stray blank lines. `spare` is how much of its form it leaves blank.
data Job { stray: u8, spare: u8, foot: Foot, is_abandoned: Bool }

type Jobs = List<Job> where it.size <= 4
type TopMargin = Int where 0 <= it <= 9

fn Job.text(self, top: Top, margin: Int, title: Str) -> Text {
  room = length - margin - (top.text + @foot.text).count("\n")
  rows = "104  LEE  59.00\n".repeat(room - Int(@spare) % room)
  (top.text + rows + if @is_abandoned { "" } else { @foot.text }).replace("<T>", title)
}

test "whatever blank lines come between jobs, a page has all its own lines, and no others" (
  margin: TopMargin,
  top: Top,
  jobs: Jobs,
) {
  var stream = ""
  for at, job in jobs {
    form = "\n".repeat(margin) + job.text(top, margin, "R{at}")
    stream.add("\n".repeat(Int(job.stray) % (2 * length)) + form)
    if not job.is_abandoned { stream.add("\n".repeat(length - form.count("\n"))) }
  }

  captured = capture(stream + "\n".repeat(margin) + top.text, length)
  expect captured.size == jobs.size + 1
  for at, job in jobs {
    // After a jam, a ruled line above a heading may go with the page before, as README.md says.
    has_jammed = jobs[..at + 1].any(one => one.is_abandoned)
    ends = ascii_set(if has_jammed { "=\n" } else { "\n" })
    expect captured[at] is :page(found)
      and found.text.trim_chars(ends) == job.text(top, margin, "R{at}").trim_chars(ends)
      and (found.is_whole() or job.is_abandoned)
  }
}

test "stray blank lines don't make a page whole that stopped above the last six lines of its form" {
  (stray, size) = ("\n".repeat(each(0..66)), each(5, 20, 36, 56, 59))
  stopped = full_form(0).lines()[..size].join("\n") + "\n"
  expect capture(stray + stopped + each("", full_form(1)), 66) is [:page(found), ..]
    and not found.is_whole()
}

test "a real top margin of any size still counts toward its form" {
  margin = each(0..20)
  form = "\n".repeat(margin) + full_form(0).lines()[..40].join("\n") + "\n".repeat(27 - margin)
  captured = capture(form + each("", "\x1b@") + form, 66)
  expect captured is [:page(first), :page(second)] and first.is_whole() and second.is_whole()
}

test "a ruled line above a heading isn't stray" {
  form = Job { stray: 0, spare: 0, foot: :row, is_abandoned: false }.text(:ruled, 0, "SALES")
  expect capture("{form}DEAR GUEST\n", length) is [:page(found), :leftover(_)]
    and found.text == form.trim_end()
}

test "a ruled line that a jam left above stray blank lines costs the next page no row" {
  jammed = "\n".repeat(30) + head + "-----\n"
  expect capture(jammed + "\n".repeat(10) + full_form(1), 66) is [:page(_), :page(found)]
    and found.text.count("ROOM") == 56
}

// A page has room for fewer rows than this.
type Spare = u8 where it < 24

test "the next job may have a narrower margin, and another layout" (spare: Spare) {
  (upper, lower) = (each(Top.plain, Top.airy), each(Top.plain, Top.airy))
  job = Job { stray: 0, spare, foot: each(Foot.all), is_abandoned: false }
  (first, second) = (job.text(upper, 6, "SALES"), job.text(lower, 6, "ARRIVALS"))
  stream =
    "\n".repeat(6) + first + "\n".repeat(length - 6 - first.count("\n") + each(0..6)) + second
  expect capture(stream + "\n".repeat(length), length).map(one => copy one.text())
    == [first, second].map(text => copy text.trim_end())
}
