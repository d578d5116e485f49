// Finds the columns of a heading that a headings file says are the hotel, or are no name at all.
part of fields

// Returns the fields of a heading's line. No other field reaches into the hotel's column.
fn Scanner.scan_columns(self, words: [Word]) -> List<Field> {
  var fields = List<Field>(), others = List<Word>(), follows_match = false
  for column in columns_of(words) {
    is_hotel = @style.is_hotel(column)
    is_skipped = @style.is_skipped(column)
    if is_hotel {
      fields.append(@scan_words(replace(edit others, [])))

      // A HOTEL: in the column before is only this one's label.
      if fields.last() is some(last) and last.kind is :hotel and last.value.is_empty() {
        _ = fields.pop()
      }

      fields.push(Field { kind: :known_hotel, value: joined(column) })
    } else {
      first = others.size
      others.append(column.map(word => Word { ..word, is_skipped }))

      // Such a column and the next are each read by themselves, even after a colon.
      if is_skipped or follows_match { others[first].starts_column = true }
    }

    follows_match = is_hotel or is_skipped
  }

  fields + @scan_words(others)
}

fn columns_of(words: [Word]) -> List<[Word]> {
  var columns = List<[Word]>(), start = 0
  for end in 1..=words.size {
    if end == words.size or words[end].follows_gap {
      columns.push(words[start..end])
      start = end
    }
  }

  columns
}
