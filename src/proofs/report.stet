// Lemmas for the rule that a report shows each page that it lists.
part of report

// Whether `all` lists what the other two do, and breaks off where they do.
spec fn is_union(all: [Job], first: [Job], second: [Job]) -> Bool {
  (every page: Page {
    lists(all, page) == (lists(first, page) or lists(second, page))
  })
    and every page: Page {
      if breaks_off(first, page) or breaks_off(second, page) { breaks_off(all, page) }
    }
}

proof fn joined_jobs(all: [Job], first: [Job], second: [Job]) {
  require all.size == first.size + second.size
  require every at, job in first { all[at].members == job.members }
  require every at, job in second { all[first.size + at].members == job.members }
  claim is_union(all, first, second)
}

proof fn one_more_member(after: [Job], before: [Job], page: Page) {
  require after.size == 1 and before.size == 1
  require after[0].members == before[0].members + [Member.of(page)]
  claim every other: Page {
    lists(after, other) == (other == page or lists(before, other))
  }
}

// Whether `kept` may stand for the report's page of that number.
spec fn stands_for(kept: Page, report: Report, number: Int) -> Bool {
  if report.pages.get(number) is some(page) {
    kept.content == page.content
      or (kept.content.starts_with(page.content)
        and (not page.ending.has_break() or (number == report.last and not page.is_final())))
  }
}

proof fn shorter_page_breaks_off(report: Report, number: Int, page: Page) {
  require report.pages.get(number) == page
  require not page.ending.has_break() or (number == report.last and not page.is_final())
  claim breaks_off(report.jobs, page)

  prove every job in report.jobs {
    every member in job.members {
      lists(report.jobs, member.page) and member.number <= report.last
    }
  }
}

proof fn still_shown(pages: Map<Int, Page>, jobs: [Job], from: Report, page: Page) {
  require lists(from.jobs, page)
  require every cut: Page {
    if breaks_off(from.jobs, cut) { breaks_off(jobs, cut) }
  }

  require pages.get(page.heading.number) is some(kept)
    and stands_for(kept, from, page.heading.number)
  claim shows(pages, jobs, page)

  number = page.heading.number
  if pages[number].content != from.pages[number].content {
    shorter_page_breaks_off(from, number, from.pages[number])
  }
}

proof fn joined_pages(pages: Map<Int, Page>, jobs: [Job], first: Report, second: Report) {
  require is_union(jobs, first.jobs, second.jobs)
  require every number, _ in first.pages {
    pages.get(number) is some(kept) and stands_for(kept, first, number)
  }

  require every number, _ in second.pages {
    pages.get(number) is some(kept) and stands_for(kept, second, number)
  }

  claim every page: Page {
    if lists(jobs, page) { shows(pages, jobs, page) }
  } by {
    // The page comes from one report or the other.
    still_shown(pages, jobs, if lists(first.jobs, page) { first } else { second }, page)
  }
}

proof fn joined_ends(jobs: [Job], first: Report, second: Report) {
  require is_union(jobs, first.jobs, second.jobs)
  require first.agrees_with(second) or first.has_words_of(second)
  claim if ends_go_by_words(jobs) {
    every number: Int {
      if ends_on(first, number) or ends_on(second, number) {
        max(first.last, second.last) == number and (first.ends_at else second.ends_at) == number
      }
    }
  }
}

spec fn ends_on(report: Report, number: Int) -> Bool {
  report.pages.get(number) is some(page) and page.is_final()
}
