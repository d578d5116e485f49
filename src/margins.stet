// Decides where a form's top is, from the blank lines above its page. It has two rules:
// - A heading that has text above it on its form starts a new form, at the last heading's margin.
// - Blank lines above a page are its margin, unless the form's end would then cut the page off. If
//   it would, they're stray, and the form is counted from the page, with the last margin if that
//   fits.
import ./forms { Form, Start }
import ./headings
import ./overprint { shows_text }

// Paper with a wider top margin than this has one at its foot too.
const max_narrow_margin = 6

// `size` is how far down its form the last heading was. `is_adrift` is true from an emptying in the
// middle of a form until the next heading, while blank lines stand in for the form's upper part.
pub data Margin { size: Int = 0, is_adrift: Bool = false }

// A form that's taken to begin on the line `top`. `paper` has the strokes of each line that the
// head has been on.
pub data Window { form: read Form, paper: List<[u8]>, top: Int }

// How far down the form's top goes. It `ends_page` if it's clear of an abandoned page above it.
pub data Move { lines: Int, ends_page: Bool = false }

// Returns none if the form is in its place.
pub fn Margin.realign(edit self, window: Window) -> Move? {
  (starts, last_size) = (window.form.starts(window.paper, window.top), @size)
  if @follow(starts, window.top) is some(move) { return move }
  if @is_adrift { return none }

  page_top = try window.page_below_strays(starts.last())
  @size = last_size
  with_margin = (starts.last()?.line else page_top) - last_size
  fits = window.top < with_margin < page_top
  Move { lines: (if fits { with_margin } else { page_top }) - window.top }
}

// Learns the margin of a heading that's in its place, and moves to the first one that isn't.
fn Margin.follow(edit self, starts: [Start], top: Int) -> Move? {
  for start in starts {
    blank_from = start.line - start.gap
    if blank_from <= top and not start.is_mid_line and not @is_adrift { @size = start.line - top }
    @is_adrift = false

    // The first line of the margin may have ended a row that the last job left unfinished.
    new_top = max(start.line - @size, blank_from - 1)
    if new_top > top {
      return Move {
        lines: new_top - top,
        ends_page: new_top >= blank_from and not start.is_mid_line,
      }
    }
  }

  none
}

// Returns how many lines could turn out to be stray, which is how far down the form its first text
// is. Its top line may be an abandoned job's last.
pub fn Window.most_strays(self) -> Int {
  below_top = @paper[@top + 1..].first_items(@form.lines - 1)
  below_top.find_where(line => shows_text(line)).map(at => at + 1) else 0
}

// Returns the page's first line, if the blank lines above it are stray. `heading` is the last one
// that starts on the form.
fn Window.page_below_strays(self, heading: Start?) -> Int? {
  // So the form moves down each time, and the cutter can't get stuck.
  claim if result is some(line) { line > @top }

  if @paper.size - @top < @form.lines or heading?.line == @top { return none }
  blank_from = heading.map(own => @blank_from(own)) else @top
  first_mark = blank_from + (try @paper[blank_from..@end()].find_where(line => is_printed(line)))
  if @lacks_bottom_margin(first_mark) { return first_mark }

  own = try heading
  if not @runs_over_end(own, first_mark) { return none }

  // A ruled line on the form's top line, with blank ones below it, was left by a jam.
  if first_mark > @top { first_mark } else { @ruled_top(own) }
}

// Whether a page with a wide top margin has no room for one at its foot. The printing may have
// stopped on the form's last line, or the break may fall in the heading.
fn Window.lacks_bottom_margin(self, first_mark: Int) -> Bool {
  first_mark - @top > max_narrow_margin
    and (is_printed(@paper[@end() - 1]) or @end() - first_mark < headings.max_lines)
}

// Whether there's printing below the form's end that would fit on a form that began with the page.
fn Window.runs_over_end(self, heading: Start, first_mark: Int) -> Bool {
  (below, ruled_top) = (@paper[@end()..], @ruled_top(heading))

  // Text is the page's own, unless it's the next page's heading.
  next_text = below.find_where(line => shows_text(line))
  if next_text is some(at) and at < ruled_top - @top {
    return not @starts_next_page(@end() + at, heading)
  }

  // So is a ruled line, but the next heading keeps as many as this one has on top of it.
  (room, rules) = (first_mark - @top, heading.line - ruled_top)
  own_lines = next_text.map(at => min(room, at - rules)) else room
  below.first_items(max(own_lines, 0)).any(line => is_printed(line))
}

// Whether a heading with a narrower margin starts on `line`, which is less than a form below `own`.
fn Window.starts_next_page(self, line: Int, own: Start) -> Bool {
  // The first test tells a heading from a footer, but may miss one that runs over that form's end.
  @form.starts(@paper, own.line).any(next => next.line == line and not next.is_mid_line)
    or @form.starts(@paper, line).any(
      next => next.line == line and not next.is_mid_line and next.numbered - own.line >= @form.lines
    )
}

// Returns the line just below the form.
fn Window.end(self) -> Int { @top + @form.lines }

// Returns where the form's lines with no text begin, above the heading.
fn Window.blank_from(self, heading: Start) -> Int { max(heading.line - heading.gap, @top) }

// Returns where the heading starts, counting any ruled lines right on top of it.
fn Window.ruled_top(self, heading: Start) -> Int {
  from = @blank_from(heading)
  last_blank = @paper[from..heading.line].find_last_where(line => not is_printed(line))
  last_blank.map(at => from + at + 1) else from
}

fn is_printed(line: [u8]) -> Bool { overprint.lines(line).any(shown => not shown.is_empty()) }
