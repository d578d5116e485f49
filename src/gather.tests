import ./samples { capture, page, printed }

fn reports_of(stream: Str) -> List<Report> {
  gather(capture(stream).map(captured => match captured {
    :page(found) => found
    :leftover(_) => panic("every page should have a heading")
  }))
}

// Shows a report as the body of each page, such as "a _ c", with "?" after it if it's incomplete.
fn bodies(report: Report) -> Text {
  shown = List.filled_by(report.last, index => match report.pages.get(index + 1) {
    some(found) => found.text.lines()[4..].join("/")
    none => "_"
  })

  shown.join(" ") + if report.is_complete() { "" } else { "?" }
}

fn outline(stream: Str) -> List<Text> { reports_of(stream).map(report => bodies(report)) }

// Prints a job such as "a _ c", which has pages 1 and 3 of 3.
fn job(words: Str, at: Str = "02:14") -> Text {
  all = words.words().list()
  var stream = ""
  for index, body in all {
    if body != "_" {
      stream.add(page("{index + 1} OF {all.size}", body.replace("/", "\r\n"), at))
    }
  }

  stream
}

test "a report is complete if it has every page up to its count or its end mark" {
  expect outline(job("a b c")) == ["a b c"]
  expect outline(page("1", "a") + page("2", "END OF REPORT")) == ["a END OF REPORT"]
  expect outline(page("1", "a") + page("2", "b")) == ["a b?"]
  expect outline(page("1 OF 2", "END OF REPORT")) == ["END OF REPORT?"]
}

test "missing pages are found at the start, in the middle and at the end" {
  [report] = reports_of(job("_ b _ _ e _")) else panic("expected one report")
  expect report.gaps() == [(1, 1), (3, 4), (6, 6)]
  expect not report.is_complete() and not report.has_ending()
  expect outline(job("a _ c")) == ["a _ c?"]
  expect outline(page("2", "END OF REPORT")) == ["_ END OF REPORT?"]
}

test "a page that was cut short leaves its report incomplete" {
  expect outline(printed("1 OF 2", "a") + job("_ b")) == ["a b?"]
  expect outline(job("a _") + printed("2 OF 2", "b")) == ["a b?"]
}

test "a huge page number is one gap" {
  [report] = reports_of(page("{Int.max_value()}", "END OF REPORT")) else panic("expected one")
  expect report.gaps() == [(1, Int.max_value() - 1)] and not report.is_complete()
}

test "another report may be printed in the middle of one" {
  expect outline(job("a _") + page("1 OF 1", "x", title: "ARRIVALS") + job("_ b")) == ["a b", "x"]
}

test "pages that disagree about where the report ends aren't one report" {
  expect outline(job("a _") + job("_ b c")) == ["a?", "_ b c?"]
  expect outline(page("1", "END OF REPORT") + page("2", "b")) == ["END OF REPORT", "_ b?"]
}
