// One version of a report: its best copy of each page, and every print job that went into it.
part proofs/report

import ./pages { Page }

pub type Role = original | revision | continuation | duplicate

// A captured page, and the page number that was printed on it.
pub type Member { pub readonly serial: Int, pub readonly number: Int, page: ProofOnly<Page> }
  claim @serial == @page.serial and @number == @page.heading.number

fn Member.of(page: Page) -> Member {
  Member { serial: page.serial, number: page.heading.number, page: proof_only(page) }
}

// Pages that were printed in one go.
pub data Job { role: Role, printed_at: Text, members: List<Member> }

// `pages` is by page number, and `last` is the highest of those. `ends_at` is the number that the
// report should go up to, if a page has said. `newest` is the serial of the latest page captured.
pub type Report {
  pub readonly title: Text,
  pub readonly pages: Map<Int, Page>,
  pub readonly last: Int,
  pub readonly ends_at: Int?,
  pub readonly newest: Int,
  pub readonly jobs: List<Job>,
}
  claim @pages.has(@last) and @jobs.size > 0
  claim every number, page in @pages { page.heading.number == number and 1 <= number <= @last }
  // It shows each page that it lists, so no page is listed whose words are lost or contradicted.
  claim every page: Page {
    if lists(@jobs, page) { page.heading.title == @title and shows(@pages, @jobs, page) }
  }
  // And it shows no page that it doesn't list.
  claim every _, page in @pages { lists(@jobs, page) }
  // One job has only one copy of each page.
  claim every page: Page {
    if @jobs.size == 1 and lists(@jobs, page) { @pages.get(page.heading.number) == page }
  }
  // No page follows one that ends the report.
  claim if ends_go_by_words(@jobs) {
    every number, page in @pages {
      if page.is_final() { @last == number and @ends_at == number }
    }
  }

// Whether pages with the same words agree on whether they end their report, as pages that were read
// from print do.
pub spec fn ends_go_by_words(jobs: [Job]) -> Bool {
  every one: Page {
    every other: Page {
      if lists(jobs, one) and lists(jobs, other) and one.content == other.content {
        one.is_final() == other.is_final()
      }
    }
  }
}

pub spec fn lists(jobs: [Job], page: Page) -> Bool {
  opaque
  any job in jobs {
    any member in job.members { member.page == page }
  }
}

// Whether the copy that's kept has the page's words. It may only have more if a printing broke off
// after just those.
pub spec fn shows(pages: Map<Int, Page>, jobs: [Job], page: Page) -> Bool {
  pages.get(page.heading.number) is some(kept)
    and kept.content.starts_with(page.content)
    and (kept.content == page.content or any cut: Page {
      breaks_off(jobs, cut)
        and cut.heading.number == page.heading.number
        and cut.content == page.content
    })
}

// Whether a job has the page, and it has no page break, or the job stopped there before the end.
pub spec fn breaks_off(jobs: [Job], page: Page) -> Bool {
  opaque
  any job in jobs {
    (any member in job.members { member.page == page })
      and (not page.ending.has_break()
        or (not page.is_final()
          and every other in job.members { other.number <= page.heading.number }))
  }
}

// How many times the report lists the captured page.
pub spec fn Report.listings(self, serial: Int) -> Int {
  @jobs.sum(job => job.members.count(member => member.serial == serial))
}

pub fn Report.new(page: Page) -> Report {
  claim every other: Page { lists(result.jobs, other) == (other == page) }
  claim every serial: Int {
    result.listings(serial) == if serial == page.serial { 1 } else { 0 }
  }

  heading = page.heading
  members: List<Member> = [Member.of(page)]
  Report {
    title: heading.title,
    pages: Map.of_pairs([(heading.number, page)]),
    last: heading.number,
    ends_at: page.report_end(),
    newest: page.serial,
    jobs: [Job { role: :original, printed_at: heading.printed_at, members }],
  }
}

pub fn Report.is_complete(self) -> Bool {
  claim result
    == (@pages[@last].is_final() and every number in 1..=@last {
      @pages.get(number) is some(page)
        and page.is_whole()
        and (page.heading.total else @last) == @last
    })

  // A complete report has no gap below any of its pages, nor below any count that they give.
  claim if result {
    every _, page in @pages {
      every number in 1..=max(page.heading.number, page.heading.total else 0) {
        @pages.get(number) is some(found)
          and found.heading.number == number
          and (found.ending.has_break() or found.says_end())
      }
    }
  }

  for number in 1..=@last {
    page = @pages.get(number) else return false
    if not page.is_whole() or (page.heading.total else @last) != @last { return false }
  }

  @pages.get(@last) is some(page) and page.is_final()
}

// Whether the printing got as far as the end of the report, whatever it lost on the way.
pub fn Report.has_ending(self) -> Bool { @pages[@last].is_final() and @pages[@last].is_whole() }

// Returns the first and last numbers of each run of pages that's known to be missing.
pub fn Report.gaps(self) -> List<(Int, Int)> {
  var gaps = List<(Int, Int)>(), previous = 0
  for number in @pages.keys().sorted() {
    if number - 1 > previous { gaps.push((previous + 1, number - 1)) }
    previous = number
  }

  if @ends_at is some(end) and end > @last { gaps.push((@last + 1, end)) }
  gaps
}

// Whether `next` carries on from this report's only job, without a break in the printing.
pub fn Report.runs_into(self, next: Report) -> Bool {
  @jobs.size == 1
    and next.last > @last
    and @jobs.last()?.printed_at == next.jobs.first()?.printed_at
    and @has_room_for(next)
    and next.has_room_for(self)
}

// Whether the other report's pages fit before this one's end, and give the same end if they give
// one.
fn Report.has_room_for(self, other: Report) -> Bool {
  end = @ends_at else return true
  other.last <= end and (other.ends_at else end) == end
}

// Whether a reader of this report misses nothing by not seeing the other. Only a page where the
// printing broke off may be shorter there than here, and a whole page's finished lines never are.
pub spec fn Report.shows_all_of(self, other: Report) -> Bool {
  @title == other.title and every number, page in other.pages {
    @pages.get(number) is some(mine)
      and (mine.content == page.content
        or (mine.content.starts_with(page.content)
          and (not page.ending.has_break() or (number == other.last and not page.is_final()))
          and (page.stops_mid_line()
            or not page.is_whole()
            or mine.content.get(page.content.size) == '\n')))
  }
}

// Whether the other report adds nothing to this one.
pub fn Report.holds(self, other: Report) -> Bool {
  claim if result { @shows_all_of(other) }

  @title == other.title and other.pages.all((number, _) => @holds_page(other, number))
}

// Whether this report has the words of each of the other's pages, though it may not know that a
// page ends there.
pub fn Report.has_words_of(self, other: Report) -> Bool {
  @title == other.title
    and other.pages.all(
      (number, page) => @pages.get(number) is some(mine) and mine.content == page.content
    )
}

// Whether the two could be parts of the same printout.
pub fn Report.agrees_with(self, other: Report) -> Bool {
  @title == other.title
    and @has_room_for(other)
    and other.has_room_for(self)
    and other.pages.all((number, _) => {
      not @pages.has(number) or @holds_page(other, number) or other.holds_page(self, number)
    })
}

// Whether this report's page of that number is at least as good as the other's.
fn Report.holds_page(self, other: Report, number: Int) -> Bool {
  mine = @pages.get(number) else return false
  theirs = other.pages.get(number) else return true
  if mine.content == theirs.content { return mine.is_whole() or not theirs.is_whole() }

  // A jammed page may have been ejected, so a page break doesn't show that all of it was printed.
  // But in a report that never says where it ends, a shorter last page is just a shorter report.
  goes_on = other.ends_at is not none or @last > number or mine.is_final()
  has_jammed = number == other.last and not theirs.is_final() and goes_on
  (has_jammed or not theirs.ending.has_break()) and theirs.is_start_of(mine)
}

// Records a later printing, which this report holds already.
pub fn Report.add_duplicate(edit self, take later: Report) {
  proved require @shows_all_of(later)
  claim every page: Page {
    lists(@jobs, page) == old (lists(@jobs, page) or lists(later.jobs, page))
  }

  claim identical(@pages, old @pages)
  claim every serial: Int {
    @listings(serial) == old (@listings(serial) + later.listings(serial))
  }

  spec before = self
  @newest = max(@newest, later.newest)
  @jobs.append(later.jobs.map(job => Job { ..job, role: :duplicate }))
  proof joined_jobs(@jobs, before.jobs, later.jobs)
  proof joined_pages(@pages, @jobs, before, later)
}

// Takes in a later printing, which agrees with this report.
pub fn Report.add_continuation(edit self, take later: Report) {
  proved require @agrees_with(later) or @has_words_of(later)
  claim @title == old @title
  claim every number, _ in old @pages { @pages.has(number) }
  claim every number, page in @pages {
    (old @pages).get(number) == page or (old later.pages).get(number) == page
  }

  claim every page: Page {
    lists(@jobs, page) == old (lists(@jobs, page) or lists(later.jobs, page))
  }

  claim every serial: Int {
    @listings(serial) == old (@listings(serial) + later.listings(serial))
  }

  spec before = self

  // Of two good copies the later is kept, so a report that was restarted comes from one printing.
  better = later.pages.keys().filter(number => later.holds_page(self, number))
  copy_pages(edit @pages, later.pages, better)
  @last = max(@last, later.last)
  @ends_at = @ends_at else later.ends_at
  @newest = max(@newest, later.newest)
  later.jobs[0].role = :continuation
  @jobs.append(later.jobs)
  proof joined_jobs(@jobs, before.jobs, (old later).jobs)
  proof joined_pages(@pages, @jobs, before, old later)
  proof joined_ends(@jobs, before, old later)
}

fn copy_pages(edit pages: Map<Int, Page>, from: Map<Int, Page>, numbers: [Int]) {
  claim every number: Int {
    pages.get(number)
      == if numbers.has(number) { from.get(number) } else { (old pages).get(number) }
  }

  for number in numbers { pages[number] = from[number] }
}

pub fn Report.mark_as_revision(edit self) {
  claim every page: Page { lists(@jobs, page) == old lists(@jobs, page) }
  claim every serial: Int { @listings(serial) == old @listings(serial) }

  @jobs[0].role = :revision
  proof joined_jobs(@jobs, old @jobs, [])
}

// Adds the next page of this report's only job.
pub fn Report.extend(edit self, page: Page) {
  proved require @jobs.size == 1 and page.heading.title == @title and page.heading.number > @last
  proved require if @ends_at is some(end) {
    page.heading.number <= end and (page.report_end() else end) == end
  }

  claim every other: Page {
    lists(@jobs, other) == (other == page or old lists(@jobs, other))
  }

  claim every serial: Int {
    @listings(serial) == old @listings(serial) + if serial == page.serial { 1 } else { 0 }
  }

  @jobs[0].members.push(Member.of(page))
  proof one_more_member(@jobs, old @jobs, page)
  @pages[page.heading.number] = page
  @last = page.heading.number
  @ends_at = @ends_at else page.report_end()
  @newest = max(@newest, page.serial)
}
