// Gathers the pages of one hotel's night into reports. Pages of other reports may come in between.
import ./pages { Page }
import ./report { Report, lists, shows }

spec fn listings(reports: [Report], serial: Int) -> Int {
  reports.sum(each => each.listings(serial))
}

spec fn is_listed(reports: [Report], page: Page) -> Bool {
  any each in reports { lists(each.jobs, page) }
}

// Takes the pages in the order they were captured, and returns the reports in the order they began.
pub fn gather(night: [Page]) -> List<Report> {
  // Every page is in one report, once, and no report lists a page that wasn't captured.
  claim every serial: Int {
    listings(result, serial) == night.count(page => page.serial == serial)
  }

  claim every page: Page { is_listed(result, page) == night.has(page) }

  // The report that lists a page has its title, and its words under its number.
  claim every page in night {
    any each in result {
      lists(each.jobs, page)
        and each.title == page.heading.title
        and shows(each.pages, each.jobs, page)
    }
  }

  var reports = List<Report>()
  printings = join_resumed(into_jobs(night))
  for done, printing in printings {
    invariant every serial: Int {
      listings(reports, serial) == listings(printings[..done], serial)
    }

    invariant every page: Page {
      is_listed(reports, page) == is_listed(printings[..done], page)
    }

    place(edit reports, printing)
  }

  reports
}

// A job lasts while its page numbers rise and its printing time stays the same.
fn into_jobs(night: [Page]) -> List<Report> {
  claim every serial: Int {
    listings(result, serial) == night.count(page => page.serial == serial)
  }

  claim every page: Page { is_listed(result, page) == night.has(page) }

  var jobs = List<Report>()
  for done, page in night {
    invariant every one: Page { is_listed(jobs, one) == night[..done].has(one) }
    invariant every job in jobs { job.is_one_job() }

    next = Report.new(page)
    if jobs.find_last_where(job => job.title == next.title) is some(at)
        and jobs[at].runs_into(next) {
      jobs[at].extend(page)
    } else {
      jobs.push(next)
    }
  }

  jobs
}

// Joins each job that picks up after page 1 to the unfinished one before it. That comes before any
// comparing with older reports, since a revision may only differ from them after its jam.
fn join_resumed(jobs: [Report]) -> List<Report> {
  claim every serial: Int { listings(result, serial) == listings(jobs, serial) }
  claim every page: Page { is_listed(result, page) == is_listed(jobs, page) }

  var printings = List<Report>()
  for done, job in jobs {
    invariant every page: Page { is_listed(printings, page) == is_listed(jobs[..done], page) }

    if not job.pages.has(1)
        and printings.find_last_where(each => each.title == job.title) is some(at)
        and not printings[at].is_complete()
        and printings[at].agrees_with(job) {
      if printings[at].holds(job) {
        printings[at].add_duplicate(job)
      } else {
        printings[at].add_continuation(job)
      }
    } else {
      printings.push(job)
    }
  }

  printings
}

// What a printing is to the reports before it. The numbers are their positions.
type Verdict = original | revision | duplicate(of: Int) | continuation(of: Int)

fn judge(reports: [Report], printing: Report) -> Verdict {
  latest = find_newest(reports, each => each.title == printing.title) else return :original
  if find_newest(reports, each => each.holds(printing)) is some(at) { return :duplicate(at) }
  if reports[latest].agrees_with(printing) { return :continuation(latest) }
  if find_newest(reports, each => each.has_words_of(printing)) is some(at) {
    return :continuation(at)
  }

  // The figures have changed since any older report, so none of its pages may be borrowed.
  restarted = find_newest(reports, each => printing.holds(each) and each.agrees_with(printing))
  if restarted is some(at) { :continuation(at) } else { :revision }
}

// Returns the position of the report that was printed last, of those that pass the test.
fn find_newest(reports: [Report], passes: fn(Report) -> Bool) -> Int? {
  claim if result is some(at) {
    0 <= at < reports.size and passes(reports[at])
  } else {
    not reports.any(passes)
  }

  var found: Int? = none
  for at, each in reports {
    if passes(each) and not (found is some(best) and reports[best].newest > each.newest) {
      found = at
    }
  }

  found
}

// Whether every page of the printing is in the report already, apart from its printing time.
spec fn is_reprint(printing: Report, of: Report) -> Bool {
  printing.title == of.title and every number, page in printing.pages {
    of.pages.get(number) is some(earlier) and earlier.content == page.content
  }
}

fn place(edit reports: List<Report>, take printing: Report) {
  // A reprint never becomes a new revision.
  claim if old (any each in reports { is_reprint(printing, each) }) {
    reports.size == old reports.size
  }

  claim every serial: Int {
    listings(reports, serial) == old (listings(reports, serial) + printing.listings(serial))
  }

  claim every page: Page {
    is_listed(reports, page) == old (is_listed(reports, page) or lists(printing.jobs, page))
  }

  match judge(reports, printing) {
    :duplicate(at) => reports[at].add_duplicate(printing)
    :continuation(at) => reports[at].add_continuation(printing)
    :original => reports.push(printing)
    :revision => {
      printing.mark_as_revision()
      reports.push(printing)
    }
  }
}
