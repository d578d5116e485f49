// Takes the name of whoever ran a report out of a line, so that a reprint by another clerk compares
// the same. Nothing that reads a heading goes through here.
part of fields

// What's left of a line. `text` has its words one space apart.
pub data Clerkless { text: Text, fields: List<Field> }

// A code comes right after a clerk's label or its colon, and has no decimals.
spec fn is_code(words: [Word], at: Int, style: Style) -> Bool {
  not has_decimals(words[at].text) and any start in 0..at {
    any keys in style.clerks {
      begins_with_keys(words[start..], keys)
        and (at == start + keys.size or (at == start + keys.size + 1 and words[at - 1].text == ":"))
    }
  }
}

spec fn has_decimals(text: Str) -> Bool {
  any at in 1..text.size { text[at - 1] == '.' and '0' <= text[at] <= '9' }
}

// Returns none if no column begins with a clerk's label.
pub fn without_clerks(line: Str, style: Style, section: Section) -> Clerkless? {
  claim if style.clerks.is_empty() { result is none }
  claim if section is :body and result is some(rest) {
    has_figures(rest.text, line, style) and every at, word in words_of(line) {
      if has_to_count(words_of(line), at, style) {
        any field in rest.fields { keeps(field, word) }
      }
    }
  }

  if not style.may_find_clerk(line) { return none }
  kept = try without_names(words_of(line), style, section)
  Clerkless { text: as_printed(kept), fields: fields_of(kept, style, section) }
}

// Whether each figure before `end` is kept, unless it may be a code.
spec fn has_all_figures(kept: [Word], words: [Word], end: Int, style: Style) -> Bool {
  every at in 0..end {
    if has_to_count(words, at, style) {
      any word in kept { word.text == words[at].text and word.key == words[at].key }
    }
  }
}

fn without_names(words: [Word], style: Style, section: Section) -> List<Word>? {
  claim if section is :body and result is some(kept) {
    has_all_figures(kept, words, words.size, style) and (has_month(words) or not has_month(kept))
  }

  var kept = List<Word>(), at = 0, name_end: Int? = none
  while at < words.size {
    invariant if section is :body { has_all_figures(kept, words, at, style) }

    // What follows a name is read by itself, even if the name has closed the gap.
    starts_column = words[at].starts_column or name_end == at
    kept.push(Word { ..words[at], starts_column })
    if (starts_column or words[at].follows_gap)
        and clerk_label_size(words[at..], style, section) is some(size) {
      start = at + size
      end = end_of_name(words, start, style, section)
      kept.extend(words[at + 1..start])
      kept.append(figures_in(words[start..end], section))
      (at, name_end) = (end, end)
    } else {
      at += 1
    }
  }

  if name_end is none { none } else { kept }
}

// Returns the number of words in the clerk's label that `words` begin with, counting a lone colon.
fn clerk_label_size(words: [Word], style: Style, section: Section) -> Int? {
  claim if result is some(size) {
    size <= words.size and any keys in style.clerks {
      begins_with_keys(words, keys)
        and (size == keys.size or (size == keys.size + 1 and words[size - 1].text == ":"))
    }
  }

  label = try style.clerks
    .filter(keys => begins_with_keys(words, keys) and not has_gap(words[..keys.size]))
    .max_by(keys => keys.size)
  if labeled_field(words, style, section) is not none { return none }
  has_lone_colon = words.get(label.size) is some(next) and next.text == ":" and not next.follows_gap
  label.size + (if has_lone_colon { 1 } else { 0 })
}

fn has_gap(words: [Word]) -> Bool { words[1..].any(word => word.follows_gap) }

// The name runs from `start` to the next column or label.
fn end_of_name(words: [Word], start: Int, style: Style, section: Section) -> Int {
  claim min(start, words.size) <= result <= words.size

  for at in start..words.size {
    // With the label USER, the colon in USER ID: JB is still the clerk's.
    is_own_colon = at == start and not words[at - 1].text.ends_with(":")
    if is_past_name(words[at..], is_own_colon, style, section) { return at }

    // Another clerk's label needs its own name, and isn't the first word of one such as CLERK 2.
    if at > start
        and clerk_label_size(words[at..], style, section) is some(size)
        and not is_past_name(words[at + size..], false, style, section) {
      return at
    }
  }

  words.size
}

// Whether `words` are at the line's end, a column's start, or a label that isn't a clerk's.
fn is_past_name(words: [Word], is_own_colon: Bool, style: Style, section: Section) -> Bool {
  word = words.first() else return true
  word.starts_column
    or (word.text.ends_with(":") and not is_own_colon and not has_digit(word.key))
    or (labeled_field(words, style, section) is some((field, _))
      and not has_gap(words[..field.label_size]))
}

// A row such as USER FEE 59.00 looks like a name, and a change in its figures mustn't be missed.
// But a clerk may go by a code, such as FD01 or 1042, or in a heading by DESK 2.
fn figures_in(name: [Word], section: Section) -> List<Word> {
  claim every word in result { name.has(word) }
  claim if section is :body {
    every at, word in name {
      if is_figure(word.key, false) and (at > 0 or has_decimals(word.text)) { result.has(word) }
    }
  }

  var figures = List<Word>()
  for at, word in name {
    may_be_code = (at == 0 or section is not :body) and not is_amount(word.text)
    if has_digit(word.key) and not is_date_or_clock(word.key) and not may_be_code {
      figures.push(word)
    }
  }

  figures
}

fn is_amount(text: Str) -> Bool {
  claim if has_decimals(text) { result }

  for at in 1..text.size {
    if text[at - 1] is '.' | ',' and text[at].is_digit() { return true }
  }

  text.starts_with("-") or text.chars.any(mark => mark is '$' | '€' | '£' | '¥' | '%')
}
