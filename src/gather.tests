import ./samples { capture, page, printed }

fn reports_of(stream: Str) -> List<Report> {
  gather(capture(stream).map(captured => match captured {
    :page(found) => found
    :leftover(_) => panic("every page should have a heading")
  }))
}

// Shows a report as the body of each page, such as "a _ c", with "?" after it if it's incomplete.
fn bodies(report: Report) -> Text {
  shown = List.filled_by(report.last, index => match report.pages.get(index + 1) {
    some(found) => found.text.lines()[4..].join("/")
    none => "_"
  })

  shown.join(" ") + if report.is_complete() { "" } else { "?" }
}

fn outline(stream: Str) -> List<Text> { reports_of(stream).map(report => bodies(report)) }

// Prints a job such as "a _ c", which has pages 1 and 3 of 3.
fn job(words: Str, at: Str = "02:14") -> Text {
  all = words.words().list()
  var stream = ""
  for index, body in all {
    if body != "_" {
      stream.add(page("{index + 1} OF {all.size}", body.replace("/", "\r\n"), at))
    }
  }

  stream
}

test "a report is complete if it has every page up to its count or its end mark" {
  expect outline(job("a b c")) == ["a b c"]
  expect outline(page("1", "a") + page("2", "END OF REPORT")) == ["a END OF REPORT"]
  expect outline(page("1", "a") + page("2", "b")) == ["a b?"]
  expect outline(page("1 OF 2", "END OF REPORT")) == ["END OF REPORT?"]
}

test "a row that only begins like the end mark doesn't end a report" {
  row = "END OF REPORTING PERIOD 01/31/27"
  expect outline(page("1", row)) == ["{row}?"]
  expect outline(page("1", row) + page("2", "END OF REPORT")) == ["{row} END OF REPORT"]
}

test "missing pages are found at the start, in the middle and at the end" {
  [report] = reports_of(job("_ b _ _ e _")) else panic("expected one report")
  expect report.gaps() == [(1, 1), (3, 4), (6, 6)]
  expect not report.is_complete() and not report.has_ending()
  expect outline(job("a _ c")) == ["a _ c?"]
  expect outline(page("2", "END OF REPORT")) == ["_ END OF REPORT?"]
}

test "a page that was cut short leaves its report incomplete" {
  expect outline(printed("1 OF 2", "a") + job("_ b")) == ["a b?"]
  expect outline(job("a _") + printed("2 OF 2", "b")) == ["a b?"]
}

test "a huge page number is one gap" {
  [report] = reports_of(page("{Int.max_value()}", "END OF REPORT")) else panic("expected one")
  expect report.gaps() == [(1, Int.max_value() - 1)] and not report.is_complete()
}

test "another report may be printed in the middle of one" {
  expect outline(job("a _") + page("1 OF 1", "x", title: "ARRIVALS") + job("_ b")) == ["a b", "x"]
}

test "pages that disagree about where the report ends aren't one report" {
  expect outline(job("a _") + job("_ b c")) == ["a?", "_ b c?"]
  expect outline(page("1", "END OF REPORT") + page("2", "b")) == ["END OF REPORT", "_ b?"]
}

// Prints each job a minute after the one before.
fn jobs(each_job: [Str]) -> Text {
  List.filled_by(each_job.size, index => job(each_job[index], "03:{index.zero_pad(2)}")).join("")
}

fn roles(stream: Str) -> List<Text> {
  reports_of(stream).map(report => report.jobs.map(one => one.role.name).join(" "))
}

test "a reprint of all or part of a report is a duplicate" {
  stream = jobs(["a b c", each("a b c", "a b _", "_ b _", "_ _ c", "a _ c")])
  expect outline(stream) == ["a b c"] and roles(stream) == ["original duplicate"]
}

test "a job that's resumed or restarted after a jam completes its report" {
  stream = jobs(["a b _", each("_ _ c", "_ b c", "a b c")])
  expect outline(stream) == ["a b c"] and roles(stream) == ["original continuation"]
}

test "reprinting a lost page fills its gap" {
  expect outline(jobs(["a _ c", "_ b _"])) == ["a b c"]
  expect outline(jobs(["_ b c", "a _ _"])) == ["a b c"]
}

test "a page that jammed halfway gives way to its reprint, even if it was ejected" {
  jammed = job("a _ _") + printed("2 OF 3", "b1\r\nb").trim_suffix("\r\n") + each("", "\x0c")
  whole = job(each("a b1/b2 c", "_ b1/b2 c"), "02:30")
  expect outline(jammed + whole) == ["a b1/b2 c"]
  expect roles(job("a b1/b2 c", "01:00") + jammed) == ["original duplicate"]
}

test "a change on any page makes a revision, even a row more or less at the foot of one" {
  changed = each("x b c", "a b x", "a b/x c", "a b c/x", "a b c d", "a b")
  expect outline(jobs(["a b c", changed])) == ["a b c", changed]
  expect outline(jobs([changed, "a b c"])) == [changed, "a b c"]
  expect roles(jobs(["a b c", changed])) == ["original", "revision"]
}

test "a row more or less makes a revision of a report that never says where it ends" {
  expect outline(page("1", "a\r\nb") + page("1", "a")) == ["a/b?", "a?"]
  expect outline(page("1", "a") + page("1", "a\r\nb")) == ["a?", "a/b?"]
}

test "a figure in a page's last row isn't the start of a longer one, once the row is finished" {
  expect outline(jobs(["12 b", "1 _"])) == ["12 b", "1?"]
  ended = printed("1", "END OF REPORT - ROOMS SOLD %")
  expect outline(ended.replace("%", "12") + ended.replace("%", "1")).size == 2
}

table Foot | number: Str | below: Str {
  fed      | "1 OF 2"    | "\r\n\x0c"
  final    | "1 OF 1"    | "\r\n\x0c"
  ended    | "1"         | "\r\n"
}

// Returns a page whose last line is `row`, and then whatever comes `below` it.
fn ending_in(number: Str, row: Str, below: Str) -> Text {
  printed(number, if number == "1" { "END OF REPORT\r\n{row}" } else { row }).trim_end() + below
}

test "each finished row of a whole page is in a report, however another printing's goes on" (
  foot: Foot,
  figure: u16,
  more: u8,
) {
  rows = each(["SOLD {figure}", "SOLD {figure}{each("", ".", ",", " ", "-")}{more}"], ["5", "5 CR"])
  first = each(0, 1)
  stream = [rows[first], rows[1 - first]].map(row => ending_in(foot.number, row, foot.below))
  shown =
    reports_of(stream[0] + stream[1]).map(report => copy report.pages[1].text.cut_last('\n').1)
  expect shown == [some(rows[first]), some(rows[1 - first])]
}

test "a row that the printing may have stopped in is the start of the full one" {
  jammed = ending_in("1 OF 2", "SOLD 1", each("\x0c", "\x1b@\x0c", "\x1b@", "\r\n\r\n"))
  expect roles(jammed + ending_in("1 OF 2", "SOLD 12", "\r\n\x0c")) == ["original continuation"]
}

test "going back to earlier figures is a duplicate of that revision" {
  expect roles(jobs(["a", "b", "a"])) == ["original duplicate", "revision"]
}

test "a revision that jams before its first change is still put together" {
  expect outline(jobs(["a b c", "a b _", each("_ b x", "_ _ x")])) == ["a b c", "a b x"]
}

test "a revision doesn't borrow pages from an older one" {
  expect outline(jobs(["a b c", "_ x _"])) == ["a b c", "_ x?"]
  expect outline(jobs(["a b _", "x b y", "_ b z"])) == ["a b?", "x b y", "_ b z?"]
  expect outline(jobs(["a b _", "x b y", "a b z"])) == ["a b z", "x b y"]
}

test "a clock that ticks between pages doesn't split a report" {
  expect outline(jobs(["a _ _", "_ b _", "_ _ c", "a _ _", "_ x c"])) == ["a b c", "a x c"]
}

// A job that prints some of a report's four pages, and may stop partway down the last of them.
data Attempt { wanted: [Bool; 4], stop: Stop }

type Stop = at_page_break | mid_page | mid_page_and_ejected

fn attempt(one: Attempt, rows: [Text], minute: Int) -> Text {
  var stream = ""
  for index, is_wanted in one.wanted {
    if not is_wanted { continue }
    (number, at) = ("{index + 1} OF 4", "03:{(minute % 60).zero_pad(2)}")
    is_last = not one.wanted[index + 1..].has(true)
    stream.add(match one.stop {
      :mid_page if is_last => printed(number, "top", at)
      :mid_page_and_ejected if is_last and index < 3 => page(number, "top", at)
      else => page(number, "top\r\n{rows[index]}", at)
    })
  }

  stream
}

test "however a report's printing goes wrong, a whole printing of it is complete" (
  attempts: List<Attempt>,
) {
  rows: List<Text> = ["a", "b", "c", "d"]
  tries = attempts + [Attempt { wanted: [true; 4], stop: :at_page_break }]
  stream = List.filled_by(tries.size, index => attempt(tries[index], rows, index)).join("")
  expect outline(stream).count(shown => shown == "top/a top/b top/c top/d") == 1

  // An ejected page that's never printed again can't be told from a whole one.
  if attempts.all(one => one.stop is not :mid_page_and_ejected) { expect outline(stream).size == 1 }
}

test "whole printings make one revision for each set of figures" (versions: List<[Bool; 3]>) {
  texts = versions.first_items(60)
    .map(version => version.map(is_changed => if is_changed { "x" } else { "a" }).join(" "))
  expect outline(jobs(texts.map(text => text[..]))) == Set.of(texts).keys()
}

test "each page is in one job, and a gap is never complete" (attempts: List<(Attempt, [Bool; 4])>) {
  stream = List
    .filled_by(attempts.size, index => {
      attempt(attempts[index].0, attempts[index].1.map(figure => "{figure}"), index)
    })
    .join("")
  reports = reports_of(stream)
  serials = reports
    .flat_map(report => report.jobs)
    .flat_map(one => one.members)
    .map(member => member.serial)
  expect serials.sorted() == capture(stream).map(captured => captured.serial())
  expect reports.all(report => {
    report.is_complete()
      == (report.gaps().is_empty() and report.pages.all((_, one) => one.ending.has_break()))
  })
}

test "a whole copy of an older revision's cut page isn't a new revision" {
  cut = printed("1 OF 2", "a") + job("_ b")
  expect outline(cut + jobs(["x y", "a _"])) == ["a b", "x y"]
}

type Row = absent | a | x
type Print = [Row; 3]
type Prints = List<Print> where it.size <= 8

fn print_all(prints: [Print]) -> Text {
  texts = prints.map(rows => rows.map(row => if row is :absent { "_" } else { row.name }).join(" "))
  jobs(texts.map(text => text[..]))
}

test "whatever came before a whole printing, any reprints of its pages are duplicates" (
  earlier: Prints,
  is_changed: [Bool; 3],
  reprints: List<[Bool; 3]>,
) {
  var whole: Print = [Row.a; 3]
  for at, is_x in is_changed {
    if is_x { whole[at] = :x }
  }

  before = earlier + [whole]
  var after = copy before
  for is_wanted in reprints.first_items(4) {
    var part = whole
    for at in 0..3 {
      if not is_wanted[at] { part[at] = :absent }
    }

    after.push(part)
  }

  expect outline(print_all(after)) == outline(print_all(before))
  first_reprint = capture(print_all(before)).size + 1
  for one in reports_of(print_all(after)).flat_map(report => report.jobs) {
    if one.members.any(member => member.serial >= first_reprint) { expect one.role is :duplicate }
  }
}

test "no two revisions are the same" (prints: Prints) {
  shown = outline(print_all(prints))
  expect Set.of(shown).size == shown.size
}

// This can't be told from one printing of "a y z" whose clock ticked, and no figure may be hidden.
test "a job that picks up after page 1 is judged together with the unfinished one before it" {
  expect outline(jobs(["a b c", "x y z", "a _ _", "_ y z"])) == ["a b c", "x y z", "a y z"]
  expect outline(jobs(["a b c", "x y z", "a b c", "_ y z"])) == ["a b c", "x y z"]
}
