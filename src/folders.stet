// Decides what the managers see: the folder that a page goes in, and the files that a folder has.
import codec
import sha256
import unicode
import ./gather
import ./pages { Captured, Leftover, Page }
import ./report { Job, Report }

pub data Document { name: Text, text: Text }

// File systems allow 255 bytes in a name.
const max_slug_bytes = 120

// Returns a path such as sunrise-inn/2027-01-08. No hotel's name gives an underscore.
pub fn folder_of(captured: Captured) -> Text {
  match captured {
    :page(page) => "{slug(page.heading.hotel)}/{page.heading.night}"
    :leftover(leftover) => "_leftovers/{leftover.captured_on}"
  }
}

// Keeps only letters and digits, so that nothing printed can name another folder.
fn slug(name: Str) -> Text {
  var spaced = ""
  for mark in unicode.lower(name).chars {
    if mark != '\'' {
      spaced.push_char(if mark.is_digit() or unicode.is_letter(mark) { mark } else { ' ' })
    }
  }

  full = spaced.words().list().join("-")
  if full.size <= max_slug_bytes { return full }
  "{full.first_bytes(max_slug_bytes)}-{codec.hex(sha256.sha256(full)[..8])}"
}

// Returns the files of the folder that has these pages, with its index last. `newest` is the serial
// of the latest page in any folder.
pub fn documents(captured: [Captured], newest: Int) -> List<Document> {
  night = captured.filter_map(one => if one is :page(page) { some(page) } else { none })
  leftovers = captured.filter_map(one => if one is :leftover(left) { some(left) } else { none })
  night_documents(night, newest) + leftover_documents(leftovers)
}

fn leftover_documents(leftovers: [Leftover]) -> List<Document> {
  first = leftovers.first() else return []
  var index = "Pages that belong to no report\nCaptured on {first.captured_on} (UTC)\n\n", text = ""
  for at, leftover in leftovers {
    index.add("Page {at + 1} of pages.txt (#{leftover.serial}): {leftover.fault.reason}\n")
    text.add("{leftover.text}\n\x0c")
  }

  [Document { name: "pages.txt", text }, Document { name: "index.txt", text: index }]
}

fn night_documents(night: [Page], newest: Int) -> List<Document> {
  heading = night.first()?.heading else return []
  var files = List<Document>(), position = 0
  var index = "{heading.hotel}\nBusiness night of {heading.night}\n"
  for title, revisions in gather.gather(night).group_by(each => each.title) {
    position += 1
    latest = revisions.find_max_by(each => each.newest)
    for at, each in revisions {
      mark = if each.is_complete() { "" } else { ".INCOMPLETE" }
      name = "{position.zero_pad(2)}-{slug(title)}.rev{at + 1}{mark}.txt"
      summary = "{title}, revision {at + 1}: {status(each, newest)}"
      files.push(Document { name, text: "[{summary}]\n\n{body(each)}" })

      is_marked = revisions.size > 1 and latest == at
      index.add("\n{name}{if is_marked { "  <- printed last" } else { "" }}\n  {summary}\n")
      for job in each.jobs { index.add("  - {describe(job)}\n") }
    }
  }

  files + [Document { name: "index.txt", text: index }]
}

fn status(one: Report, newest: Int) -> Text {
  var notes = List<Text>()
  if one.is_complete() {
    notes.push("complete, {one.last.with_noun("page", "pages")}")
  } else {
    notes.push("INCOMPLETE")
    if not one.has_ending() {
      notes.push(if one.newest == newest { "still printing or abandoned" } else { "abandoned" })
    }

    gaps = one.gaps()
    cut = spans(
      one.pages
        .filter_map((number, page) => if page.is_whole() { none } else { some(number) })
        .sorted()
    )
    if not gaps.is_empty() { notes.push("missing {page_list(gaps)}") }
    if not cut.is_empty() { notes.push("{page_list(cut)} cut short") }
  }

  kept = Set.of(one.pages.map((_, page) => page.serial))
  sources = one.jobs.count(job => job.members.any(member => kept.has(member.serial)))
  if sources > 1 { notes.push("put together from {sources} printings") }
  notes.join(", ")
}

// The pages in order, each with a page break, and a note wherever something is missing.
fn body(one: Report) -> Text {
  var parts = one.gaps().map(gap => (gap.0, "[Missing {page_list([gap])}]\n"))
  for number, page in one.pages {
    note = if page.is_whole() { "" } else { "[This page was cut short]\n" }
    parts.push((number, "{page.text}\n{note}"))
  }

  parts.sort_by(part => part.0)
  parts.map(part => "{part.1}\x0c").join("")
}

fn describe(job: Job) -> Text {
  numbers = page_list(spans(job.members.map(member => member.number)))
  serials = span_list(spans(job.members.map(member => member.serial)))
  printed = if job.printed_at.is_empty() { "" } else { ", printed {job.printed_at}" }
  "{job.role.name}: {numbers}{printed} (#{serials})"
}

// Returns the first and last of each run of consecutive numbers.
fn spans(rising: [Int]) -> List<(Int, Int)> {
  var found = List<(Int, Int)>()
  for number in rising {
    if found.last() is some((_, last)) and last == number - 1 {
      found[found.size - 1].1 = number
    } else {
      found.push((number, number))
    }
  }

  found
}

fn span_list(list: [(Int, Int)]) -> Text {
  list
    .map(((first, last)) => if first == last { "{first}" } else { "{first}-{last}" })
    .join(" and ")
}

fn page_list(list: [(Int, Int)]) -> Text {
  "{if list is [(first, last)] and first == last { "page" } else { "pages" }} {span_list(list)}"
}
