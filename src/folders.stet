// Decides what the managers see: the folder that a page goes in, and the files that a folder has.
part proofs/folders

import ./gather
import ./pages { Captured, Leftover, Page }
import ./proofs/texts
import ./report { Job, Report, lists, shows }
import ./slugs

pub data Document { name: Text, text: Text }

// Returns a path such as sunrise-inn/2027-01-08. No hotel's name gives an underscore.
pub fn folder_of(captured: Captured) -> Text {
  claim if captured is :leftover(_) { result.starts_with("_leftovers/") }
  claim if captured is :page(page) { result.ends_with("/{page.heading.night}") }

  match captured {
    :page(page) => "{slugs.slug(page.heading.hotel)}/{page.heading.night}"
    :leftover(leftover) => "_leftovers/{leftover.captured_on}"
  }
}

// Returns the files of the folder that has these pages, with its index last. `newest` is the serial
// of the latest page in any folder.
pub fn documents(captured: [Captured], newest: Int) -> List<Document> {
  // Each page is shown by a report that lists it, and that report has a file. A leftover's text is
  // in the file of leftovers.
  claim every page in as_compared(pages_among(captured)) {
    any each in gather.gather(as_compared(pages_among(captured))) {
      lists(each.jobs, page) and shows(each.pages, each.jobs, page) and has_file(result, each)
    }
  }

  claim every one in captured {
    match one {
      :page(page) => any same in as_compared(pages_among(captured)) {
        pages.is_reading_of(same, page)
      }
      :leftover(leftover) => any file in result {
        file.name == "pages.txt" and file.text.contains(leftover.text)
      }
    }
  }

  night_documents(as_compared(pages_among(captured)), newest)
    + leftover_documents(leftovers_among(captured))
}

// Settles each page's content in the light of its other copies.
fn as_compared(night: [Page]) -> List<Page> {
  claim result.size == night.size
    and every at, page in night { pages.is_reading_of(result[at], page) }

  if night.all(page => page.readings is none) { return night }
  copies = night.group_by(page => (page.heading.title, page.heading.number))
  night.map(page => page.beside(copies[(page.heading.title, page.heading.number)]))
}

fn pages_among(captured: [Captured]) -> List<Page> {
  claim every page: Page { result.has(page) == captured.has(:page(page)) }

  captured.filter_map(one => if one is :page(page) { some(page) } else { none })
}

fn leftovers_among(captured: [Captured]) -> List<Leftover> {
  claim every left: Leftover { result.has(left) == captured.has(:leftover(left)) }

  captured.filter_map(one => if one is :leftover(left) { some(left) } else { none })
}

fn leftover_documents(leftovers: [Leftover]) -> List<Document> {
  claim every leftover in leftovers {
    result.size == 2 and result[0].name == "pages.txt" and result[0].text.contains(leftover.text)
  }

  first = leftovers.first() else return []
  var index = "Pages that belong to no report\nCaptured on {first.captured_on} (UTC)\n\n", text = ""
  for at, leftover in leftovers {
    proof texts.added_to(text, leftover.text, "\n\x0c")
    index.add("Page {at + 1} of pages.txt (#{leftover.serial}): {leftover.fault.reason}\n")
    text.add("{leftover.text}\n\x0c")
  }

  [Document { name: "pages.txt", text }, Document { name: "index.txt", text: index }]
}

// Whether the file has the text of each of the report's pages, and its name and its first line say
// truly whether the report is complete.
spec fn is_file_of(file: Document, one: Report) -> Bool {
  opaque
  file.name.ends_with(".INCOMPLETE.txt") == not one.is_complete()
    and (any revision: Int { file.text.starts_with(label(one, revision)) })
    and every _, page in one.pages { file.text.contains(page.text) }
}

spec fn label(one: Report, revision: Int) -> [u8] {
  "[{one.title}, revision {revision}: {if one.is_complete() { "complete" } else { "INCOMPLETE" }}"
}

spec fn has_file(files: [Document], one: Report) -> Bool {
  any file in files { is_file_of(file, one) }
}

spec fn have_own_names(files: [Document]) -> Bool {
  every at in 0..files.size {
    every earlier in 0..at { files[earlier].name != files[at].name }
  }
}

// Whether the files are one for each report, and then the index.
spec fn are_files_of(files: [Document], reports: [Report]) -> Bool {
  files.size == reports.size + 1
    and files[reports.size].name == "index.txt"
    and (every one in reports { has_file(files, one) })
    and every file in files[..reports.size] {
      any one in reports { is_file_of(file, one) }
    }
}

fn night_documents(night: [Page], newest: Int) -> List<Document> {
  claim if night.is_empty() {
    result.is_empty()
  } else {
    are_files_of(result, gather.gather(night))
  }

  // No file is written over another.
  claim have_own_names(result)

  heading = night.first()?.heading else return []
  var files = List<Document>(), position = 0
  var index = "{heading.hotel}\nBusiness night of {heading.night}\n"
  reports = gather.gather(night)
  by_title = reports.group_by(each => each.title)
  proof sum_by_groups(reports, each => each.title, by_title, _ => 1)
  for _, revisions in by_title {
    invariant files.size == by_title.entry_list()[..position].sum(entry => entry.value.sum(_ => 1))
    invariant position + _rest.size() == by_title.size
    invariant every one in reports { _rest.has(one.title) or has_file(files, one) }
    invariant every file in files {
      any one in reports { is_file_of(file, one) }
    }

    invariant have_own_names(files)
    invariant every file in files { 1 <= position_in(file.name) <= position }

    spec before = files
    position += 1
    latest = revisions.find_max_by(each => each.newest)
    for at, each in revisions {
      invariant files.size == before.size + at
      invariant have_own_names(files)
      invariant every file in files {
        1 <= position_in(file.name) < position
          or (position_in(file.name) == position and revision_in(file.name) <= at)
      }

      invariant every one in reports {
        if has_file(before, one) { has_file(files, one) }
      }

      invariant every one in revisions[..at] { has_file(files, one) }
      invariant every file in files {
        any one in reports { is_file_of(file, one) }
      }

      (file, entry) =
        report_file(each, position, at + 1, revisions.size > 1 and latest == at, newest)
      files.push(file)
      index.add(entry)
    }
  }

  prove position_in("index.txt") == 0
  files + [Document { name: "index.txt", text: index }]
}

// Returns the report's file, and its entry in the index.
fn report_file(
  one: Report,
  position: Int,
  revision: Int,
  is_marked: Bool,
  newest: Int,
) -> (Document, Text) {
  claim is_file_of(result.0, one)
  claim if position > 0 and revision > 0 {
    position_in(result.0.name) == position and revision_in(result.0.name) == revision
  }

  name = file_name(position, slugs.slug(one.title), revision, one.is_complete())
  summary = "{one.title}, revision {revision}: {status(one, newest)}"
  var entry = "\n{name}{if is_marked { "  <- printed last" } else { "" }}\n  {summary}\n"
  for job in one.jobs { entry.add("  - {describe(job)}\n") }
  (Document { name, text: "[{summary}]\n\n{body(one)}" }, entry)
}

fn file_name(position: Int, title: Str, revision: Int, is_complete: Bool) -> Text {
  claim result.ends_with(".INCOMPLETE.txt") == not is_complete
  claim if position > 0 and revision > 0 {
    position_in(result) == position and revision_in(result) == revision
  }

  ending = if is_complete { "txt" } else { "INCOMPLETE.txt" }
  proof name_reads_back(position, title, revision, ending)
  "{position.zero_pad(2)}-{title}.rev{revision}.{ending}"
}

fn status(one: Report, newest: Int) -> Text {
  claim result.starts_with(if one.is_complete() { "complete" } else { "INCOMPLETE" })

  var notes = List<Text>()
  if one.is_complete() {
    notes.push("complete, {one.last.with_noun("page", "pages")}")
  } else {
    notes.push("INCOMPLETE")
    if not one.has_ending() {
      notes.push(if one.newest == newest { "still printing or abandoned" } else { "abandoned" })
    }

    gaps = one.gaps()
    cut = spans(
      one.pages
        .filter_map((number, page) => if page.is_whole() { none } else { some(number) })
        .sorted()
    )
    if not gaps.is_empty() { notes.push("missing {page_list(gaps)}") }
    if not cut.is_empty() { notes.push("{page_list(cut)} cut short") }
  }

  kept = Set.of(one.pages.map((_, page) => page.serial))
  sources = one.jobs.count(job => job.members.any(member => kept.has(member.serial)))
  if sources > 1 { notes.push("put together from {sources} printings") }
  notes.join(", ")
}

// The pages in order, each with a page break, and a note wherever something is missing.
fn body(one: Report) -> Text {
  claim every _, page in one.pages { result.contains(page.text) }

  var parts = one.gaps().map(gap => (gap.0, "[Missing {page_list([gap])}]\n"))
  for number, page in one.pages {
    invariant every done, kept in one.pages {
      _rest.has(done) or any part in parts { part.1.starts_with(kept.text) }
    }

    note = if page.is_whole() { "" } else { "[This page was cut short]\n" }
    parts.push((number, "{page.text}\n{note}"))
  }

  parts.sort_by(part => part.0)
  sheets = parts.map(part => "{part.1}\x0c")
  prove every _, page in one.pages { sheets.join("").contains(page.text) } by {
    prove any part in parts { part.1.starts_with(page.text) }
    prove any sheet in sheets { sheet.starts_with(page.text) }
    prove every sheet in sheets {
      if sheet.starts_with(page.text) { sheet.contains(page.text) }
    } by {
      texts.at_start(sheet, page.text)
    }
  }

  sheets.join("")
}

fn describe(job: Job) -> Text {
  numbers = page_list(spans(job.members.map(member => member.number)))
  serials = span_list(spans(job.members.map(member => member.serial)))
  printed = if job.printed_at.is_empty() { "" } else { ", printed {job.printed_at}" }
  "{job.role.name}: {numbers}{printed} (#{serials})"
}

// Returns the first and last of each run of consecutive numbers.
fn spans(rising: [Int]) -> List<(Int, Int)> {
  var found = List<(Int, Int)>()
  for number in rising {
    if found.last() is some((_, last)) and last == number - 1 {
      found[found.size - 1].1 = number
    } else {
      found.push((number, number))
    }
  }

  found
}

fn span_list(list: [(Int, Int)]) -> Text {
  list
    .map(((first, last)) => if first == last { "{first}" } else { "{first}-{last}" })
    .join(" and ")
}

fn page_list(list: [(Int, Int)]) -> Text {
  "{if list is [(first, last)] and first == last { "page" } else { "pages" }} {span_list(list)}"
}
