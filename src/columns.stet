// Finds the columns of a heading that a headings file says are the hotel, or are no name at all.
part of fields

// Returns the fields of a heading's line. No other field reaches into the hotel's column.
fn scan_columns(words: [Word], style: Style, section: Section) -> List<Field> {
  var fields = List<Field>(), others = List<Word>(), follows_match = false
  for column in columns_of(words) {
    is_hotel = style.hotels.any(rule => has_just(column, rule))
    is_skipped = style.skips.any(rule => has_just(column, rule))
    if is_hotel {
      fields.append(scan_words(replace(edit others, []), style, section))

      // A HOTEL: in the column before is only this one's label.
      if fields.last() is some(last) and last.kind is :hotel and last.value.is_empty() {
        _ = fields.pop()
      }

      fields.push(Field { kind: :known_hotel, value: joined(column) })
    } else {
      first = others.size
      others.append(column.map(word => Word { ..word, is_skipped }))

      // Such a column and the next are each read by themselves, even after a colon.
      if is_skipped or follows_match { others[first].starts_column = true }
    }

    follows_match = is_hotel or is_skipped
  }

  fields + scan_words(others, style, section)
}

fn columns_of(words: [Word]) -> List<[Word]> {
  var columns = List<[Word]>(), start = 0
  for end in 1..=words.size {
    if end == words.size or words[end].follows_gap {
      columns.push(words[start..end])
      start = end
    }
  }

  columns
}

// A word of a rule: a whole word's key, or the capitals that a word begins with.
type Pattern = whole(Text) | start(Text)

fn patterns_in(text: Str, has_stars: Bool) -> List<Pattern> {
  words_of(text).map(word => {
    if has_stars and word.text.strip_suffix("*") is some(start) {
      Pattern.start(capitals(start))
    } else {
      Pattern.whole(word.key)
    }
  })
}

fn Pattern.matches(self, word: Word) -> Bool {
  match self {
    :whole(key) => word.key == key
    :start(start) => word.key.starts_with(start) or capitals(word.text).starts_with(start)
  }
}

// Whether the column has just the rule's words, with or without any decoration around them.
fn has_just(column: [Word], rule: [Pattern]) -> Bool {
  if all_match(column, rule) { return true }
  first = column.find_where(word => has_text(word.text)) else return false
  last = column.find_last_where(word => has_text(word.text)) else panic("the first has text")
  all_match(column[first..last + 1], rule)
}

fn all_match(words: [Word], rule: [Pattern]) -> Bool {
  if words.size != rule.size { return false }
  for at, pattern in rule {
    if not pattern.matches(words[at]) { return false }
  }

  true
}
