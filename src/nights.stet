// A heading could give two nights. A label that begins its column then beats one that follows other
// words, as in LAST AUDIT DATE 01/07/27, and the loser is no label at all.
import ./fields { Field, Scanner }
import ./headings
import ./styles { Style }
import ./words { has_text }

// A night whose label follows other words, on the heading's line `at`. It `may_be_time` if its date
// would be a printing time without that label.
pub type Rival { at: Int, may_be_time: Bool }

// `found` has the fields that the scanner gave for the line.
pub fn Rival.among(found: [Field], line: Str, at: Int, scanner: Scanner) -> Rival? {
  if not found.any(field => field.kind is :night(_) and field.label is :after_words) { return none }
  without_label = Scanner { ..scanner, nights: :at_column_start }.scan(line)
  Rival { at, may_be_time: count_dates(without_label) > count_dates(found) }
}

fn count_dates(line: [Field]) -> Int { line.count(field => field.extent is some(:date | :both)) }

// Whether a night's label begins a column in the heading that `lines` begin with. Where that ends
// depends on which night wins, so the search only stops at what no winner could be below.
pub fn Rival.loses(self, lines: [Text], style: Style) -> Bool {
  scanner = Scanner { style, strictness: :loose, nights: :at_column_start }
  var has_page = false, is_past_gap = false
  for at, line in lines.first_items(headings.max_lines) {
    // With the rival and a page number above it, a blank line or a rule ends the heading. But if
    // the rival may be a printing time, the next text gets a chance to be the night.
    if not has_text(line) {
      is_past_gap = has_page and at > @at
      if is_past_gap and not @may_be_time { return false }
      continue
    }

    found = scanner.scan(line)
    is_numbered = found.any(field => field.kind is :page(_))
    is_next_heading = is_numbered and has_page
    if is_next_heading or headings.is_body(line, found, style) { return false }
    if found.any(field => field.kind is :night(_)) { return true }
    if is_past_gap { return false }
    has_page = has_page or is_numbered
  }

  false
}
