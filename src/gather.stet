// Gathers the pages of one hotel's night into reports. Pages of other reports may come in between.
import ./pages { Page }
import ./report { Report }

// Takes the pages in the order they were captured, and returns the reports in the order they began.
pub fn gather(night: [Page]) -> List<Report> { into_jobs(night) }

// A job lasts while its page numbers rise and its printing time stays the same.
fn into_jobs(night: [Page]) -> List<Report> {
  var jobs = List<Report>()
  for page in night {
    next = Report.new(page)
    if jobs.find_last_where(job => job.title == next.title) is some(at)
        and jobs[at].runs_into(next) {
      jobs[at].extend(next)
    } else {
      jobs.push(next)
    }
  }

  jobs
}
