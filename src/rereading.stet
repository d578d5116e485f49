// Reads pages that were filed once more, from the text that was kept of each.
import time
import ./dates { DateOrder }
import ./pages { Captured, Ending, Page, Paper, are_numbered_from }
import ./splitting
import ./styles { Style }

// Returns the pages that are found now, numbered from `first_serial`.
pub fn read_again(
  filed: [Captured],
  first_serial: Int,
  today: time.Date,
  style: Style,
) -> List<Captured> {
  claim are_numbered_from(result, first_serial)

  var captured = List<Captured>()
  for one in filed {
    captured.append(paper_of(one, today).read(first_serial + captured.size, today, style))
  }

  captured
}

// Forms are counted from their headings. If one shows in the middle of a form, the count was wrong
// from there on, and a form's end may have cut a page in two. Its upper half mustn't pass for
// whole.
pub fn drop_false_breaks(edit filed: [Captured], today: time.Date, style: Style) {
  var is_adrift = false
  for at in 0..filed.size {
    ending = filed[at].ending()
    is_adrift = ending.page_break is :form_end
      and (is_adrift or paper_of(filed[at], today).pieces(style).size > 1)
    if is_adrift
        and filed.get(at + 1) is some(next)
        and splitting.top_heading(paper_of(next, today).lines, 0, style) is none {
      cut_short = Ending { ..ending, page_break: :absent }
      match edit filed[at] {
        :page(page) => page.ending = cut_short
        :leftover(leftover) => leftover.ending = cut_short
      }
    }
  }
}

fn paper_of(one: Captured, today: time.Date) -> Paper {
  match one {
    :page(page) => paper_with(page.text, full_ending(page, today), page.captured_on)
    :leftover(leftover) => paper_with(leftover.text, leftover.ending, leftover.captured_on)
  }
}

fn paper_with(text: Str, ending: Ending, captured_on: time.Date?) -> Paper {
  var lines = text.split('\n').map(line => copy line)
  if ending.last_line is not :unfinished { lines.push("") }
  Paper { lines, ending, captured_on }
}

// Returns the page's ending, and works out its last line if an older version didn't record that.
fn full_ending(page: Page, today: time.Date) -> Ending {
  if page.ending.last_line is not :unrecorded { return page.ending }

  // With no page break, an unfinished line was left out of the content.
  unfinished = Ending { page_break: :absent, last_line: :unfinished }
  reads_the_same = DateOrder.all.any(order => {
    paper_with(page.text, unfinished, none).read(page.serial, today, Style.new(order))
        is [:page(again)]
      and (again.heading, again.content) == (page.heading, page.content)
      and (page.stops_mid_line() or not again.stops_mid_line())
  })

  if reads_the_same { unfinished } else { Ending { ..unfinished, last_line: :finished } }
}
