// Lemmas for the rule that a reprint never becomes a new revision. For each of `gather`'s three
// stages, one says that the reprint doesn't change what's made of the pages before it, and one
// follows the stage through the reprint.
part of gather

// Whether `after` is `before` and then a reprint, which begins with page 1.
spec fn adds_reprint(before: [Report], after: [Report], of: Report) -> Bool {
  after.size > before.size
    and identical(after[..before.size], before)
    and after[before.size].pages.has(1)
    and every at in before.size..after.size { is_reprint(after[at], of) }
}

proof fn jobs_so_far(all: [Page], first: [Page], done: Int) {
  require 0 <= done <= first.size <= all.size and identical(all[..first.size], first)
  require into_jobs.given(all).reaches(done), into_jobs.given(first).reaches(done)
  decreases done
  claim identical(into_jobs.given(all).after(done).jobs, into_jobs.given(first).after(done).jobs)

  if done > 0 { jobs_so_far(all, first, done - 1) }
}

proof fn jobs_through_reprint(night: [Page], start: Int, done: Int, of: Report) {
  require 0 <= start < done <= night.size and night[start].heading.number == 1
  require every page in night[start..] { is_in(page, of) }
  require into_jobs.given(night).reaches(done)
  decreases done
  claim adds_reprint(
    into_jobs.given(night).after(start).jobs,
    into_jobs.given(night).after(done).jobs,
    of,
  )

  prove is_in(night[done - 1], of)

  if done > start + 1 {
    jobs_through_reprint(night, start, done - 1, of)
    prove into_jobs.given(night)
        .after(done - 1).jobs[into_jobs.given(night).after(start).jobs.size].title
      == of.title
  }
}

proof fn jobs_end_in_reprint(night: [Page], start: Int, of: Report) {
  require 0 <= start < night.size and night[start].heading.number == 1
  require every page in night[start..] { is_in(page, of) }
  require into_jobs(night[..start]) returns _, into_jobs(night) returns _
  claim adds_reprint(into_jobs(night[..start]), into_jobs(night), of)

  jobs_so_far(night, night[..start], start)
  jobs_through_reprint(night, start, night.size, of)
}

proof fn printings_so_far(all: [Report], first: [Report], done: Int) {
  require 0 <= done <= first.size <= all.size and identical(all[..first.size], first)
  require join_resumed.given(all).reaches(done), join_resumed.given(first).reaches(done)
  decreases done
  claim identical(
    join_resumed.given(all).after(done).printings,
    join_resumed.given(first).after(done).printings,
  )

  if done > 0 { printings_so_far(all, first, done - 1) }
}

proof fn printings_through_reprint(earlier: [Report], jobs: [Report], done: Int, of: Report) {
  require adds_reprint(earlier, jobs, of) and earlier.size < done <= jobs.size
  require join_resumed.given(jobs).reaches(done)
  decreases done
  claim adds_reprint(
    join_resumed.given(jobs).after(earlier.size).printings,
    join_resumed.given(jobs).after(done).printings,
    of,
  )

  prove is_reprint(jobs[done - 1], of)

  if done > earlier.size + 1 {
    printings_through_reprint(earlier, jobs, done - 1, of)
    prove join_resumed.given(jobs)
        .after(done - 1).printings[
          join_resumed.given(jobs).after(earlier.size).printings.size
        ].title
      == of.title
  }
}

proof fn printings_end_in_reprint(earlier: [Report], jobs: [Report], of: Report) {
  require adds_reprint(earlier, jobs, of)
  require join_resumed(earlier) returns _, join_resumed(jobs) returns _
  claim adds_reprint(join_resumed(earlier), join_resumed(jobs), of)

  printings_so_far(jobs, earlier, earlier.size)
  printings_through_reprint(earlier, jobs, jobs.size, of)
}

proof fn reports_so_far(all: [Report], first: [Report], done: Int) {
  require 0 <= done <= first.size <= all.size and identical(all[..first.size], first)
  require place_all.given(all).reaches(done), place_all.given(first).reaches(done)
  decreases done
  claim identical(
    place_all.given(all).after(done).reports,
    place_all.given(first).after(done).reports,
  )

  if done > 0 { reports_so_far(all, first, done - 1) }
}

proof fn reports_through_reprint(earlier: [Report], printings: [Report], done: Int, of: Report) {
  require adds_reprint(earlier, printings, of) and earlier.size <= done <= printings.size
  require place_all.given(printings).reaches(done)
  require any each in place_all.given(printings).after(earlier.size).reports {
    is_reprint(of, each)
  }

  decreases done
  claim place_all.given(printings).after(done).reports.size
    == place_all.given(printings).after(earlier.size).reports.size
  claim any each in place_all.given(printings).after(done).reports { is_reprint(of, each) }

  if done > earlier.size {
    reports_through_reprint(earlier, printings, done - 1, of)
    prove is_reprint(printings[done - 1], of)
    prove any each in place_all.given(printings).after(done - 1).reports {
      is_reprint(printings[done - 1], each)
    }
  }
}

proof fn reprints_are_absorbed(earlier: [Report], printings: [Report], of: Report) {
  require adds_reprint(earlier, printings, of)
  require place_all(earlier) returns _, place_all(printings) returns _
  require any each in place_all(earlier) { identical(each, of) }
  claim place_all(printings).size == place_all(earlier).size

  reports_so_far(printings, earlier, earlier.size)
  prove is_reprint(of, of)
  reports_through_reprint(earlier, printings, printings.size, of)
}
