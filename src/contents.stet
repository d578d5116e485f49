// Works out a page's content: what has to be the same in a reprint. That's its text, without the
// printing time or a clerk's name.
import ./dates { DateOrder }
import ./fields { Field, NightLabels, PagePart, Scanner }
import ./figures { has_decimal_figure, has_figures }
import ./halves { Half, without_repeats }
import ./headings { Parsed }
import ./last_lines { LastLines }
import ./proofs/texts
import ./styles { Style }

// A date or a clock in a heading's last lines may repeat the printing time, or only be the same by
// chance. The `usual` reading of the heading leaves out both, and the `others` keep one or both.
pub data Readings { usual: Text, others: List<Text> }

// `text` begins with the heading's usual reading. `readings` is none if that's the only one.
pub data Content { text: Text, readings: Readings? }

// `lines` begin with the heading that was parsed.
pub fn of(lines: [Text], parsed: Parsed, last: LastLines, style: Style) -> Content {
  heading = heading_lines(lines, parsed, last, style)
  printed = last.halves()
  usual = reading(heading, printed, style.order)
  (dates, clocks) = (
    printed.filter(half => half.extent is not :clock),
    printed.filter(half => half.extent is :clock),
  )
  var others = List<Text>()
  for repeated in [clocks, dates, []] {
    other = reading(heading, repeated, style.order)
    if other != usual { others.push_unique(other) }
  }

  Content {
    text: compared_text(usual, lines[last.end..], style),
    readings: if others.is_empty() { none } else { Readings { usual, others } },
  }
}

// The content of one of a heading's lines, with any repeat of the printing time still in it.
type HeadingLine =
  | upper(Text)                                            // It's above the last lines.
  | last(Text)                                             // It's in the heading in any case.
  | repeating(content: Text, printed: Text, as_row: Text)  // Without a repeat, it's a row.

fn heading_lines(
  lines: [Text],
  parsed: Parsed,
  last: LastLines,
  style: Style,
) -> List<HeadingLine> {
  part = PagePart.heading(last.halves())
  List.filled_by(last.end, at => {
    line = lines[at]
    own = parsed.lines.get(at) else return HeadingLine.repeating(
      body_content(line, part, style, parsed.nights),
      line,
      body_content(line, :below, style),
    )

    scanner = Scanner { style, strictness: own.strictness, nights: parsed.nights }
    content = heading_content(line, own.fields, part, scanner)
    if at < last.first { HeadingLine.upper(content) } else { HeadingLine.last(content) }
  })
}

// Joins a heading's lines, without the dates and clocks that are taken to be `repeated`.
fn reading(heading: [HeadingLine], repeated: [Half], order: DateOrder) -> Text {
  lines = heading.map(line => match line {
    :upper(content) => copy content
    :last(content) => without_repeats(content, repeated, order)
    :repeating(content, printed, as_row) => {
      is_row = without_repeats(printed, repeated, order) == printed
      if is_row { copy as_row } else { without_repeats(content, repeated, order) }
    }
  })

  lines.filter(line => not line.is_empty()).join("\n")
}

// Returns the heading's content, and then that of each line below it.
fn compared_text(heading: Str, body: [Text], style: Style) -> Text {
  // Each line below the heading counts as it is, or at least with all its figures.
  claim every line in body {
    result.contains(line) or has_figures(result, line, style, :below)
  }

  // One with an amount such as 59.00 counts just as it is, unless it may have a printing time.
  claim every line in body {
    if has_decimal_figure(line) and not style.may_find_printing(line) { result.contains(line) }
  }

  lines = [copy heading] + body.map(line => body_content(line, :below, style))
  kept = lines.filter(line => not line.is_empty())
  prove every at, line in body {
    kept.join("\n").contains(line)
      or (has_figures(kept.join("\n"), line, style, :below)
        and (style.may_find_printing(line) or not has_decimal_figure(line)))
  } by {
    part = lines[1 + at]
    texts.joined_has_all_of(kept, "\n", part)
  }

  kept.join("\n")
}

// Returns the line without its printing time or a clerk's name. `found` has the fields that the
// scanner gave for it.
fn heading_content(line: Str, found: [Field], part: PagePart, scanner: Scanner) -> Text {
  rest = scanner.without_clerks(line, part)
  kept = if rest is some(clerkless) { clerkless.fields[..] } else { found }
  values(kept.filter(field => field.kind is not :printing_time(_) | :some_time))
}

// The same for a line that's scanned as a row. A wider time or name may move the rest of its line,
// so such a line loses its spacing too. Other lines keep theirs, since a figure means something
// else in another column.
fn body_content(line: Str, part: PagePart, style: Style, nights: NightLabels = :anywhere) -> Text {
  // It keeps each figure but a clerk's code, even in a line that repeats the heading's time.
  claim result == line or has_figures(result, line, style, part)
  claim if part is :below and has_decimal_figure(line) and not style.may_find_printing(line) {
    result == line
  }

  scanner = Scanner { style, strictness: :as_row, nights }
  if scanner.without_clerks(line, part) is some(rest) {
    return without_time(rest.fields) else rest.text
  }

  if not style.may_find_printing(line) { return line }
  without_time(scanner.scan(line)) else line
}

// Returns none if the line has no printing time.
fn without_time(line: [Field]) -> Text? {
  kept = line.filter(field => field.kind is not :printing_time(_))
  if kept.size == line.size { none } else { values(kept) }
}

fn values(line: [Field]) -> Text {
  claim every field in line {
    every part: Text {
      if field.value.contains(part) { result.contains(part) }
    }
  }

  line.map(field => field.value).join(" ")
}
