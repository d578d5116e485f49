// What's known of how one system writes its headings.
import unicode
import ./dates { DateOrder }
import ./words { Word, begins_with_keys, capitals, has_text, words_of }

pub const night_labels: List<Text> = ["BUSINESS DATE", "BUSINESS NIGHT", "BUS DATE", "AUDIT DATE"]

pub const printing_labels: List<Text> = [
  "PRINTED", "REPORT PRINTED", "PRINT DATE", "PRINT TIME", "RUN DATE", "RUN TIME",
]

// These are printing labels too, but only in a heading, and only within one column.
pub const heading_labels: List<Text> = [
  "DATE PRINTED", "TIME PRINTED", "DATE/TIME", "DATE/TIME PRINTED", "PRINT DATE/TIME",
  "RUN DATE/TIME",
]

// These aren't labels in the middle of a name, as in ARRIVAL DATE 01/10/27.
const time_labels: List<Text> = ["DATE", "TIME", "RUN"]

pub type Role = night | page | printing | heading_printing | time

// The words of a label. It's described if it's from a headings file.
pub data Phrase { keys: List<Text>, role: Role, is_described: Bool = false }

fn phrases(labels: [Text], role: Role) -> List<Phrase> {
  labels.map(label => Phrase { keys: keys_in(label), role })
}

fn keys_in(text: Str) -> List<Text> { words_of(text).map(word => word.key) }

const built_in: List<Phrase> = phrases(night_labels, :night)
  + phrases(["PAGE"], :page)
  + phrases(printing_labels, :printing)
  + phrases(heading_labels, :heading_printing)
  + phrases(time_labels, :time)

pub type Keyword = night | page | printed | end | hotel | skip | clerk

// A line of a headings file. Its words are one space apart.
pub data Rule { keyword: Keyword, words: Text } where not words.trim().is_empty()

// Returns the words as they're matched.
pub fn Rule.keys(self) -> List<Text> { keys_in(@words) }

// `labels` are in the order to try them: the longest first, and then the described ones. Any line
// that has a page's, a printing time's or a clerk's label has one of its `marks`, which are quicker
// to find.
pub type Style {
  pub readonly order: DateOrder,
  pub readonly labels: List<Phrase> = [],
  page_marks: List<Text> = ["PAGE"],
  printing_marks: List<Text> = ["PRINT", "RUN"],
  end_marks: List<List<Text>> = [],
  hotels: List<List<Pattern>> = [],
  skips: List<List<Pattern>> = [],
  pub readonly clerks: List<List<Text>> = [],
  clerk_marks: List<Text> = [],
}

pub fn Style.new(order: DateOrder = :month_first, rules: [Rule] = []) -> Style {
  var style = Style { order }
  for rule in rules { style.add(rule) }
  style.labels.extend(built_in)
  style.labels.sort_by(label => -label.keys.size)
  style
}

fn Style.add(edit self, rule: Rule) {
  keys = rule.keys()
  match rule.keyword {
    :night => @labels.push(Phrase { keys, role: :night, is_described: true })
    :page => {
      @page_marks.push(keys[0])
      @labels.push(Phrase { keys, role: :page, is_described: true })
    }
    :printed => {
      @printing_marks.push(keys[0])
      @labels.push(Phrase { keys, role: :printing, is_described: true })
    }
    :end => @end_marks.push(capitals(rule.words).words().map(word => copy word))
    :hotel => @hotels.push(patterns_in(rule.words, has_stars: false))
    :skip => @skips.push(patterns_in(rule.words, has_stars: true))
    :clerk => {
      @clerk_marks.push(keys[0])
      @clerks.push(keys)
    }
  }
}

pub fn Style.may_find_page(self, line: Str) -> Bool { mentions(line, @page_marks) }

pub fn Style.may_find_printing(self, line: Str) -> Bool { mentions(line, @printing_marks) }

pub fn Style.may_find_clerk(self, line: Str) -> Bool {
  not @clerks.is_empty() and mentions(line, @clerk_marks)
}

fn mentions(line: Str, marks: [Text]) -> Bool {
  searched = capitals(line)
  marks.any(mark => searched.contains(mark))
}

// Returns the words of each page label that a headings file gave, in capitals.
pub fn Style.described_page_labels(self) -> List<List<Text>> {
  @labels.filter(label => label.is_described and label.role is :page).map(label => label.keys)
}

const decoration = ascii_set(" *-=#<>[]~.")

// Whether the line ends a report. It may have decoration, and other words may follow the mark.
pub fn Style.is_end_mark(self, line: Str) -> Bool {
  if line.trim_chars(decoration).upper_ascii().strip_prefix("END OF REPORT") is some(rest)
      and not (rest.get(0) is some(next) and next.is_letter()) {
    return true
  }

  if @end_marks.is_empty() { return false }

  // A described mark may begin with decoration of its own.
  text = capitals(line)
  for start in 0..=text.skip(0, decoration) {
    if @end_marks.any(mark => begins_with_words(text[start..], mark)) { return true }
  }

  false
}

fn begins_with_words(text: Str, words: [Text]) -> Bool {
  var rest = text
  for at, word in words {
    if at > 0 and not rest.starts_with(" ") { return false }
    rest = (if at > 0 { rest.trim_start() } else { rest }).strip_prefix(word) else return false
  }

  not (rest.bytes.decode_char(0) is some((next, _))
    and (next.is_digit() or unicode.is_letter(next)))
}

pub fn Phrase.begins(self, words: [Word]) -> Bool { begins_with_keys(words, @keys) }

pub fn Style.has_column_rules(self) -> Bool { not @hotels.is_empty() or not @skips.is_empty() }

pub fn Style.is_hotel(self, column: [Word]) -> Bool { @hotels.any(rule => has_just(column, rule)) }

pub fn Style.is_skipped(self, column: [Word]) -> Bool { @skips.any(rule => has_just(column, rule)) }

// A word of a rule: a whole word's key, or the capitals that a word begins with.
type Pattern = whole(Text) | start(Text)

fn patterns_in(text: Str, has_stars: Bool) -> List<Pattern> {
  words_of(text).map(word => {
    if has_stars and word.text.strip_suffix("*") is some(start) {
      Pattern.start(capitals(start))
    } else {
      Pattern.whole(word.key)
    }
  })
}

fn Pattern.matches(self, word: Word) -> Bool {
  match self {
    :whole(key) => word.key == key
    :start(start) => word.key.starts_with(start) or capitals(word.text).starts_with(start)
  }
}

// Whether the column has just the rule's words, with or without any decoration around them.
fn has_just(column: [Word], rule: [Pattern]) -> Bool {
  if all_match(column, rule) { return true }
  first = column.find_where(word => has_text(word.text)) else return false
  last = column.find_last_where(word => has_text(word.text)) else panic("the first has text")
  all_match(column[first..last + 1], rule)
}

fn all_match(words: [Word], rule: [Pattern]) -> Bool {
  if words.size != rule.size { return false }
  for at, pattern in rule {
    if not pattern.matches(words[at]) { return false }
  }

  true
}
