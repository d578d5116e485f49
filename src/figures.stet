// Says what the claims mean by a figure. None of this runs, and it's kept apart from the code that
// it checks, so that one slip can't change both.
import ./dates { has_month }
import ./fields { PagePart }
import ./styles { Style }
import ./words { Word, begins_with_keys, words_of }

// Whether a word has a digit, and isn't shaped like a clock or a date. A whole number may be a day
// or a year, but only on a line that names a month.
pub spec fn is_figure(key: Str, names_month: Bool) -> Bool {
  (any byte in key.bytes { '0' <= byte <= '9' })
    and not key.has(':')
    and key.bytes.count(byte => byte is '/' | '-' | '.') < 2
    and not (names_month and every byte in key.bytes { '0' <= byte <= '9' })
}

// Whether the text has each figure of the line, but for one that may be a clerk's code.
pub spec fn has_figures(text: Str, line: Str, style: Style, part: PagePart) -> Bool {
  every at, word in words_of(line) {
    if has_to_count(words_of(line), at, style, part) { text.contains(word.text) }
  }
}

pub spec fn has_to_count(words: [Word], at: Int, style: Style, part: PagePart) -> Bool {
  is_figure(words[at].key, has_month(words)) and not is_code(words, at, style, part)
}

// A code comes right after a clerk's label, and has no decimals. Below a heading, it's also one
// space after a colon.
spec fn is_code(words: [Word], at: Int, style: Style, part: PagePart) -> Bool {
  at > 0
    and follows_clerks_label(words, at, style)
    and not has_decimals(words[at].text)
    and (part is :heading(_)
      or (words[at - 1].text.ends_with(":")
        and not words[at].follows_gap
        and not words[at].is_attached))
}

spec fn follows_clerks_label(words: [Word], at: Int, style: Style) -> Bool {
  any start in 0..at {
    any keys in style.clerks {
      begins_with_keys(words[start..], keys)
        and (at == start + keys.size or (at == start + keys.size + 1 and words[at - 1].text == ":"))
    }
  }
}

pub spec fn has_decimals(text: Str) -> Bool {
  any at in 1..text.size { text[at - 1] == '.' and '0' <= text[at] <= '9' }
}

pub spec fn is_decimal(word: Word) -> Bool {
  is_figure(word.key, false) and has_decimals(word.text)
}

// Whether the line has a figure such as 59.00.
pub spec fn has_decimal_figure(line: Str) -> Bool {
  any word in words_of(line) { is_decimal(word) }
}
