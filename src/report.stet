// One version of a report: its best copy of each page, and every print job that went into it.
import ./pages { Page }

pub type Role = original | revision | continuation | duplicate

// A captured page, and the page number that was printed on it.
pub data Member { serial: Int, number: Int }

// Pages that were printed in one go.
pub data Job { role: Role, printed_at: Text, members: List<Member> }

// `pages` is by page number, and `last` is the highest of those. `ends_at` is the number that the
// report should go up to, if a page has said. `newest` is the serial of the latest page captured.
pub type Report {
  pub readonly title: Text,
  pub readonly pages: Map<Int, Page>,
  pub readonly last: Int,
  pub readonly ends_at: Int?,
  pub readonly newest: Int,
  pub readonly jobs: List<Job>,
}

pub fn Report.new(page: Page) -> Report {
  heading = page.heading
  members: List<Member> = [Member { serial: page.serial, number: heading.number }]
  Report {
    title: heading.title,
    pages: Map.of_pairs([(heading.number, page)]),
    last: heading.number,
    ends_at: if page.is_final() { heading.number } else { heading.total },
    newest: page.serial,
    jobs: [Job { role: :original, printed_at: heading.printed_at, members }],
  }
}

pub fn Report.is_complete(self) -> Bool {
  for number in 1..=@last {
    page = @pages.get(number) else return false
    if not page.is_whole() or (page.heading.total else @last) != @last { return false }
  }

  @pages.get(@last) is some(page) and page.is_final()
}

// Whether the printing got as far as the end of the report, whatever it lost on the way.
pub fn Report.has_ending(self) -> Bool { @pages[@last].is_final() and @pages[@last].is_whole() }

// Returns the first and last numbers of each run of pages that's known to be missing.
pub fn Report.gaps(self) -> List<(Int, Int)> {
  var gaps = List<(Int, Int)>(), previous = 0
  for number in @pages.keys().sorted() {
    if number - 1 > previous { gaps.push((previous + 1, number - 1)) }
    previous = number
  }

  if @ends_at is some(end) and end > @last { gaps.push((@last + 1, end)) }
  gaps
}

// Whether `next` carries on from this report's latest job, without a break in the printing.
pub fn Report.runs_into(self, next: Report) -> Bool {
  next.last > @last
    and @jobs.last()?.printed_at == next.jobs.first()?.printed_at
    and @has_room_for(next)
    and next.has_room_for(self)
}

// Whether the other report's pages fit before this one's end, and give the same end if they give
// one.
fn Report.has_room_for(self, other: Report) -> Bool {
  end = @ends_at else return true
  other.last <= end and (other.ends_at else end) == end
}

// Whether the other report adds nothing to this one.
pub fn Report.holds(self, other: Report) -> Bool {
  @title == other.title and other.pages.all((number, _) => @holds_page(other, number))
}

// Whether this report has the words of each of the other's pages, though it may not know that a
// page ends there.
pub fn Report.has_words_of(self, other: Report) -> Bool {
  @title == other.title
    and other.pages.all(
      (number, page) => @pages.get(number) is some(mine) and mine.content == page.content
    )
}

// Whether the two could be parts of the same printout.
pub fn Report.agrees_with(self, other: Report) -> Bool {
  @title == other.title
    and @has_room_for(other)
    and other.has_room_for(self)
    and other.pages.all((number, _) => {
      not @pages.has(number) or @holds_page(other, number) or other.holds_page(self, number)
    })
}

// Whether this report's page of that number is at least as good as the other's.
fn Report.holds_page(self, other: Report, number: Int) -> Bool {
  mine = @pages.get(number) else return false
  theirs = other.pages.get(number) else return true
  if mine.content == theirs.content { return mine.is_whole() or not theirs.is_whole() }

  // A jammed page may have been ejected, so a page break doesn't show that all of it was printed.
  // But in a report that never says where it ends, a shorter last page is just a shorter report.
  goes_on = other.ends_at is not none or @last > number or mine.is_final()
  has_jammed = number == other.last and not theirs.is_final() and goes_on
  (has_jammed or not theirs.was_fed) and mine.content.starts_with(theirs.content)
}

// Records a later printing, which this report holds already.
pub fn Report.add_duplicate(edit self, take later: Report) {
  @newest = max(@newest, later.newest)
  for job in later.jobs { @jobs.push(Job { ..job, role: :duplicate }) }
}

// Takes in a later printing, which agrees with this report.
pub fn Report.add_continuation(edit self, take later: Report) {
  @take_pages(later)
  later.jobs[0].role = :continuation
  @jobs.append(later.jobs)
}

pub fn Report.mark_as_revision(edit self) { @jobs[0].role = :revision }

// Adds the pages of `next` to the latest job.
pub fn Report.extend(edit self, take next: Report) {
  edit members = @jobs[@jobs.size - 1].members
  for job in next.jobs { members.extend(job.members) }
  @take_pages(next)
}

// Of two good copies the later is kept, so a report that was restarted comes from one printing.
fn Report.take_pages(edit self, other: Report) {
  for number, page in other.pages {
    if other.holds_page(self, number) { @pages[number] = page }
  }

  @last = max(@last, other.last)
  @ends_at = @ends_at else other.ends_at
  @newest = max(@newest, other.newest)
}
