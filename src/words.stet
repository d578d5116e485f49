// Cuts a line into words. Two spaces or more separate the line's columns.
import unicode
import ./proofs/texts

const digits = ascii_set("0123456789")
const punctuation = ascii_set(":.,#")

// `key` is the word in capitals, without punctuation at its ends. `is_attached` is true if it was
// cut from the word before it. A word after a colon may follow a gap, and yet not start a column.
// `is_skipped` is true if a headings file says that its column is no name.
pub data Word {
  text: Text,
  key: Text,
  follows_gap: Bool,
  starts_column: Bool,
  is_attached: Bool,
  is_skipped: Bool = false,
}

pub fn words_of(line: Str) -> List<Word> {
  var words = List<Word>(), follows_gap = false, starts_column = true
  for spaced in line.split(' ') {
    if spaced.is_empty() { (follows_gap, starts_column) = (true, true) }
    for index, text in apart_from_label(spaced) {
      follows_label = words.last() is some(last) and last.text.ends_with(":")
      words.push(Word {
        text,
        key: key_of(text),
        follows_gap,
        starts_column: starts_column and not follows_label,
        is_attached: index > 0,
      })

      // Decoration, as in *** ARRIVALS ***, doesn't count as the start of its column.
      starts_column = starts_column and not has_text(text)
      follows_gap = false
    }
  }

  words
}

// Makes two words of PAGE:1.
fn apart_from_label(word: Str) -> List<Text> {
  if word.is_empty() { return [] }
  if word.cut(':') is (label, some(value)) and has_letter(label) and not value.is_empty() {
    return ["{label}:", value]
  }

  [word]
}

fn key_of(word: Str) -> Text {
  bare = word.trim_chars(punctuation)
  capitals(if bare.is_empty() { word } else { bare })
}

pub fn capitals(text: Str) -> Text {
  if text.is_ascii() { text.upper_ascii() } else { unicode.upper(text) }
}

pub fn joined(words: [Word]) -> Text {
  claim every word in words { result.contains(word.text) } by {
    texts.at_start(word.text, word.text)
  }

  words.map(word => word.text).join(" ")
}

// Leaves 2027-01-09T02:14 in one piece, though it was cut as if it had a label.
pub fn as_printed(words: [Word]) -> Text {
  claim every word in words { result.contains(word.text) }

  var text = ""
  for at, word in words {
    if at > 0 and not word.is_attached { text.add(" ") }
    proof texts.added_to(text, word.text, "")
    text.add(word.text)
  }

  text
}

pub fn has_text(line: Str) -> Bool { has_letter(line) or has_digit(line) }

pub fn has_digit(text: Str) -> Bool {
  claim result == any byte in text.bytes { '0' <= byte <= '9' }

  text.find_in(digits) is not none
}

pub fn has_letter(text: Str) -> Bool { text.char_list().any(mark => unicode.is_letter(mark)) }

pub fn begins_with_digit(word: Word) -> Bool { word.text[0].is_digit() }

pub fn is_number(word: Word) -> Bool { whole_number(word.key) is not none }

pub fn whole_number(text: Str) -> Int? {
  if text.bytes.all(byte => byte.is_digit()) { text.to_int() } else { none }
}

pub fn begins_with_keys(words: [Word], keys: [Text]) -> Bool {
  if words.size < keys.size { return false }
  for at, key in keys {
    if words[at].key != key { return false }
  }

  true
}
