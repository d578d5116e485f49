// Gathers the pages of one hotel's night into reports. Pages of other reports may come in between.
part proofs/gather

import ./pages { Page }
import ./report { Report, lists, shows }

spec fn listings(reports: [Report], serial: Int) -> Int {
  reports.sum(each => each.listings(serial))
}

spec fn is_listed(reports: [Report], page: Page) -> Bool {
  any each in reports { lists(each.jobs, page) }
}

// Takes the pages in the order they were captured, and returns the reports in the order they began.
pub fn gather(night: [Page]) -> List<Report> {
  // Every page is in one report, once, and no report lists a page that wasn't captured.
  claim every serial: Int {
    listings(result, serial) == night.count(page => page.serial == serial)
  }

  claim every page: Page { is_listed(result, page) == night.has(page) }

  // The report that lists a page has its title, and its words under its number.
  claim every page in night {
    any each in result {
      lists(each.jobs, page)
        and each.title == page.heading.title
        and shows(each.pages, each.jobs, page)
    }
  }

  place_all(join_resumed(into_jobs(night)))
}

// A reprint never becomes a new revision. It may be any of a report's pages, in any order and with
// any printing times, if it begins with page 1. A job that doesn't may be the rest of another.
pub proof fn reprint_adds_no_report(night: [Page], start: Int, of: Report) {
  require 0 <= start < night.size and night[start].heading.number == 1
  require every page in night[start..] { is_in(page, of) }
  claim if gather(night[..start]) returns before and gather(night) returns after {
    if any each in before { identical(each, of) } { after.size == before.size }
  }

  if gather(night[..start]) returns before
      and gather(night) returns _
      and any each in before { identical(each, of) } {
    (earlier, jobs) = (into_jobs(night[..start]), into_jobs(night))
    jobs_end_in_reprint(night, start, of)
    printings_end_in_reprint(earlier, jobs, of)
    reprints_are_absorbed(join_resumed(earlier), join_resumed(jobs), of)
  }
}

// Whether the report has the page already, apart from its printing time.
spec fn is_in(page: Page, report: Report) -> Bool {
  page.heading.title == report.title
    and report.pages.get(page.heading.number) is some(earlier)
    and earlier.content == page.content
}

// A job lasts while its page numbers rise and its printing time stays the same.
fn into_jobs(night: [Page]) -> List<Report> {
  claim every serial: Int {
    listings(result, serial) == night.count(page => page.serial == serial)
  }

  claim every page: Page { is_listed(result, page) == night.has(page) }

  var jobs = List<Report>()
  for done, page in night {
    invariant every one: Page { is_listed(jobs, one) == night[..done].has(one) }

    add_page(edit jobs, page)
  }

  jobs
}

fn add_page(edit jobs: List<Report>, page: Page) {
  next = Report.new(page)
  if jobs.find_last_where(job => job.title == next.title) is some(at) and jobs[at].runs_into(next) {
    jobs[at].extend(page)
  } else {
    jobs.push(next)
  }
}

// Joins each job that picks up after page 1 to the unfinished one before it. That comes before any
// comparing with older reports, since a revision may only differ from them after its jam.
fn join_resumed(jobs: [Report]) -> List<Report> {
  claim every serial: Int { listings(result, serial) == listings(jobs, serial) }
  claim every page: Page { is_listed(result, page) == is_listed(jobs, page) }

  var printings = List<Report>()
  for job in jobs { add_job(edit printings, job) }
  printings
}

fn add_job(edit printings: List<Report>, job: Report) {
  if not job.pages.has(1)
      and printings.find_last_where(each => each.title == job.title) is some(at)
      and not printings[at].is_complete()
      and printings[at].agrees_with(job) {
    if printings[at].holds(job) {
      printings[at].add_duplicate(job)
    } else {
      printings[at].add_continuation(job)
    }
  } else {
    printings.push(job)
  }
}

fn place_all(printings: [Report]) -> List<Report> {
  claim every serial: Int { listings(result, serial) == listings(printings, serial) }
  claim every page: Page { is_listed(result, page) == is_listed(printings, page) }

  var reports = List<Report>()
  for printing in printings { place(edit reports, printing) }
  reports
}

// What a printing is to the reports before it. The numbers are their positions.
type Verdict = original | revision | duplicate(of: Int) | continuation(of: Int)

fn judge(reports: [Report], printing: Report) -> Verdict {
  latest = find_newest(reports, each => each.title == printing.title) else return :original
  if find_newest(reports, each => each.holds(printing)) is some(at) { return :duplicate(at) }
  if reports[latest].agrees_with(printing) { return :continuation(latest) }
  if find_newest(reports, each => each.has_words_of(printing)) is some(at) {
    return :continuation(at)
  }

  // The figures have changed since any older report, so none of its pages may be borrowed.
  restarted = find_newest(reports, each => printing.holds(each) and each.agrees_with(printing))
  if restarted is some(at) { :continuation(at) } else { :revision }
}

// Returns the position of the report that was printed last, of those that pass the test.
fn find_newest(reports: [Report], passes: fn(Report) -> Bool) -> Int? {
  claim if result is some(at) {
    0 <= at < reports.size and passes(reports[at])
  } else {
    not reports.any(passes)
  }

  var found: Int? = none
  for at, each in reports {
    if passes(each) and not (found is some(best) and reports[best].newest > each.newest) {
      found = at
    }
  }

  found
}

// Whether every page of the printing is in the report already, apart from its printing time.
spec fn is_reprint(printing: Report, of: Report) -> Bool {
  printing.title == of.title and every number, page in printing.pages {
    of.pages.get(number) is some(earlier) and earlier.content == page.content
  }
}

fn place(edit reports: List<Report>, take printing: Report) {
  // A reprint never becomes a new revision.
  claim if old (any each in reports { is_reprint(printing, each) }) {
    reports.size == old reports.size
  }

  // Nor does it take any words from the report that it repeats.
  claim every of: Report {
    if old (is_reprint(printing, of) and any each in reports { is_reprint(of, each) }) {
      any each in reports { is_reprint(of, each) }
    }
  }

  claim every serial: Int {
    listings(reports, serial) == old (listings(reports, serial) + printing.listings(serial))
  }

  claim every page: Page {
    is_listed(reports, page) == old (is_listed(reports, page) or lists(printing.jobs, page))
  }

  match judge(reports, printing) {
    :duplicate(at) => reports[at].add_duplicate(printing)
    :continuation(at) => reports[at].add_continuation(printing)
    :original => reports.push(printing)
    :revision => {
      printing.mark_as_revision()
      reports.push(printing)
    }
  }
}
