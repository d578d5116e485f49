// The lines right below a heading's names, night and page number may have its printing time, with
// other things beside it, as in TIME 02:14  CLERK JB.
import ./fields { Field, Scanner }
import ./halves { Half, halves_in, without_repeats }
import ./headings { Line, Parsed }
import ./styles { Style }
import ./times { Extent }
import ./words { has_text }

// What's known of a heading's printing time. `extents` also covers the forms that can't be read as
// halves. `supplied` has the halves that only the last lines give, as they were printed.
type Known { halves: List<Half> = [], extents: List<Extent> = [], supplied: List<Text> = [] }

fn Known.of(heading: [Line], style: Style) -> Known {
  var known = Known {}
  for line in heading {
    for field in line.fields {
      extent = field.extent else continue
      known.extents.push(extent)
      for half in halves_in(field.value, style.order) { known.add(half) }
    }
  }

  known
}

fn Known.add(edit self, take half: Half) {
  @extents.push(half.extent)
  @halves.push(half)
}

fn Known.lacks(self, extent: Extent) -> Bool {
  if extent is :both { return @lacks(:date) or @lacks(:clock) }
  not @extents.has(extent) and not @extents.has(:both)
}

fn Known.has_place_for(self, half: Half) -> Bool {
  @lacks(half.extent) or @halves.any(own => own.agrees_with(half))
}

fn Known.learn_from(edit self, line: Str, scanner: Scanner) {
  for field in scanner.scan(line) {
    if field.extent is none or field.label is :absent { continue }
    for half in halves_in(field.value, scanner.style.order) {
      // CHECK PRINTED 1201 is a row.
      if (half.is_vague and field.label is :after_words) or not @has_place_for(half) { continue }
      if @lacks(half.extent) { @supplied.push(half.written) }
      @add(half)
    }
  }
}

// Whether the field only repeats or completes the printing time in the heading's lines so far.
pub fn is_same_time(field: Field, heading: [Line], style: Style) -> Bool {
  (known, halves) = (Known.of(heading, style), halves_in(field.value, style.order))
  not halves.is_empty() and halves.all(half => known.has_place_for(half))
}

// They're the page's lines from `first` to just before `end`. Any that come after the parsed
// heading's only belong to it because they repeat its time.
pub type LastLines { pub readonly first: Int, pub readonly end: Int, known: Known = Known {} }

// `lines` begin with the heading that was parsed, which stops at another name.
pub fn find(lines: [Text], parsed: Parsed, style: Style) -> LastLines {
  heading = parsed.lines
  scanner = Scanner { style, strictness: :loose, nights: parsed.nights }
  last_needed = heading.find_last_where(
    line => not line.fields.all(field => headings.is_aside(field))
  ) else panic("a heading has names")
  var found = LastLines { first: last_needed + 1, end: heading.size }
  if not (lines.get(found.first) is some(line) and has_text(line)) { return found }
  found.known = Known.of(heading, style)
  for line in lines[found.first..heading.size] { found.known.learn_from(line, scanner) }
  for line in lines.first_items(headings.max_lines + 1)[heading.size..] {
    found.known.learn_from(line, scanner)
    if without_repeats(line, found.known.halves, style.order) == line { break }
    found.end += 1
  }

  found
}

// Returns the dates and clocks that these lines may repeat.
pub fn LastLines.halves(self) -> List<Half> { @known.halves }

// Returns the heading's printing time, with what these lines supply.
pub fn LastLines.complete(self, printed_at: Str) -> Text {
  "{printed_at} {@known.supplied.join(" ")}".trim()
}
