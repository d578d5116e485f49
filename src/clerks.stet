// Takes the name of whoever ran a report out of a line, so that a reprint by another clerk compares
// the same. Nothing that reads a heading goes through here.
part of fields

// What's left of a line. `text` has its words one space apart.
pub data Clerkless { text: Text, fields: List<Field> }

// Where a line is. A heading's last lines may repeat the time that it was `printed`.
pub type PagePart = heading(printed: List<Half>) | below

// Returns none if no column begins with a clerk's label. So it does if the line has an amount,
// since any of its words or spaces may say what that means.
pub fn Scanner.without_clerks(self, line: Str, part: PagePart) -> Clerkless? {
  claim if @style.clerks.is_empty() { result is none }
  claim if part is :below and has_decimal_figure(line) { result is none }
  claim if @strictness is :as_row and result is some(rest) {
    has_figures(rest.text, line, @style, part) and every at, word in words_of(line) {
      if has_to_count(words_of(line), at, @style, part) {
        any field in rest.fields { keeps(field, word) }
      }
    }
  }

  if not @style.may_find_clerk(line) { return none }
  words = words_of(line)
  kept = try @without_names(words, part)
  found = @fields_of(kept)
  if has_amount(words, found, part, @style.order) { return none }
  Clerkless { text: as_printed(kept), fields: found }
}

// Whether each figure before `end` is kept, unless it may be a code.
spec fn has_all_figures(
  kept: [Word],
  words: [Word],
  end: Int,
  style: Style,
  part: PagePart,
) -> Bool {
  every at in 0..end {
    if has_to_count(words, at, style, part) {
      any word in kept { word.text == words[at].text and word.key == words[at].key }
    }
  }
}

fn Scanner.without_names(self, words: [Word], part: PagePart) -> List<Word>? {
  claim if result is some(kept) {
    has_all_figures(kept, words, words.size, @style, part)
      and (has_month(words) or not has_month(kept))
  }

  var kept = List<Word>(), at = 0, name_end: Int? = none
  while at < words.size {
    // Only names are skipped, and their numbers are put back, so no figure so far is lost.
    invariant has_all_figures(kept, words, at, @style, part)

    // What follows a name is read by itself, even if the name has closed the gap.
    starts_column = words[at].starts_column or name_end == at
    kept.push(Word { ..words[at], starts_column })
    if (starts_column or words[at].follows_gap) and @clerk_label_size(words[at..]) is some(size) {
      start = at + size
      end = @end_of_name(words, start)
      kept.extend(words[at + 1..start])
      has_code = start < end and is_clerks_code(words, start, part)
      var numbers = numbers_among(words[start + (if has_code { 1 } else { 0 })..end])
      if not numbers.is_empty() { numbers[0].is_attached = false }  // Spacing doesn't count.
      kept.append(numbers)
      (at, name_end) = (end, end)
    } else {
      at += 1
    }
  }

  if name_end is none { none } else { kept }
}

// Returns the number of words in the clerk's label that `words` begin with, counting a lone colon.
fn Scanner.clerk_label_size(self, words: [Word]) -> Int? {
  claim if result is some(size) {
    size <= words.size and any keys in @style.clerks {
      begins_with_keys(words, keys)
        and (size == keys.size or (size == keys.size + 1 and words[size - 1].text == ":"))
    }
  }

  label = try @style.clerks
    .filter(keys => begins_with_keys(words, keys) and not has_gap(words[..keys.size]))
    .max_by(keys => keys.size)
  if @labeled_field(words) is not none { return none }
  has_lone_colon = words.get(label.size) is some(next) and next.text == ":" and not next.follows_gap
  label.size + (if has_lone_colon { 1 } else { 0 })
}

fn has_gap(words: [Word]) -> Bool { words[1..].any(word => word.follows_gap) }

// The name runs from `start` to the next column or label.
fn Scanner.end_of_name(self, words: [Word], start: Int) -> Int {
  claim min(start, words.size) <= result <= words.size

  for at in start..words.size {
    // With the label USER, the colon in USER ID: JB is still the clerk's.
    is_own_colon = at == start and not words[at - 1].text.ends_with(":")
    if @is_past_name(words[at..], is_own_colon) { return at }

    // Another clerk's label needs its own name, and isn't the first word of one such as CLERK 2.
    if at > start
        and @clerk_label_size(words[at..]) is some(size)
        and not @is_past_name(words[at + size..], false) {
      return at
    }
  }

  words.size
}

// Whether `words` are at the line's end, a column's start, or a label that isn't a clerk's.
fn Scanner.is_past_name(self, words: [Word], is_own_colon: Bool) -> Bool {
  word = words.first() else return true
  word.starts_column
    or (word.text.ends_with(":") and not is_own_colon and not has_digit(word.key))
    or (@labeled_field(words) is some((field, _)) and not has_gap(words[..field.label_size]))
}

// Whether a name's first word, which is at `start`, is a code such as FD01 or 1042.
fn is_clerks_code(words: [Word], start: Int, part: PagePart) -> Bool {
  word = words[start]
  has_digit(word.key)
    and not has_amount_mark(word.text)
    and (part is :heading(_)
      or (words[start - 1].text.ends_with(":") and not word.follows_gap and not word.is_attached))
}

// Whether the word says what a number beside it is.
fn qualifies_number(word: Word) -> Bool {
  word.key is "-" | "+" | "CR" | "DR" or is_am_or_pm(word) or is_month(word)
}

// A row such as CASHIER VOIDS 12 looks like a name, and a change in its figures mustn't be missed.
fn numbers_among(name: [Word]) -> List<Word> {
  claim every word in result { name.has(word) }
  claim every word in name {
    if is_figure(word.key, false) { result.has(word) }
  }

  var numbers = List<Word>()
  for at, word in name {
    if has_digit(word.key) or (qualifies_number(word) and is_near_number(name, at)) {
      numbers.push(word)
    }
  }

  numbers
}

// Whether that word has a digit, or one beside it does.
fn is_near_number(words: [Word], at: Int) -> Bool {
  claim if has_digit(words[at].key) { result }

  has_digit(words[at].key)
    or (at > 0 and has_digit(words[at - 1].key))
    or (words.get(at + 1) is some(next) and has_digit(next.key))
}

// Whether there's an amount outside the line's dates and times. `found` has the line's fields.
fn has_amount(words: [Word], found: [Field], part: PagePart, order: DateOrder) -> Bool {
  claim if part is :below and any word in words { is_decimal(word) } { result }

  for at, word in words {
    is_amount = (word.text.starts_with("-") and has_digit(word.key)) or has_amount_mark(word.text)
    if is_amount and is_near_number(words, at) and not is_time(words[at..], found, part, order) {
      return true
    }
  }

  false
}

fn has_amount_mark(text: Str) -> Bool {
  claim if has_decimals(text) { result }

  for at in 1..text.size {
    if text[at - 1] is '.' | ',' and text[at].is_digit() { return true }
  }

  text.chars.any(mark => mark is '$' | '€' | '£' | '¥' | '%')
}

// Whether the first word is part of a date or a time. Only a heading may have one such as 02.14.
fn is_time(words: [Word], found: [Field], part: PagePart, order: DateOrder) -> Bool {
  if is_date_or_clock(words[0].key) { return true }
  :heading(printed) = part else return false
  found.any(
    field => field.extent is not none
      and words_of(field.value).any(word => word.text == words[0].text)
  ) or (half_at(words, order) is some((half, _)) and printed.any(own => half.repeats(own)))
}
