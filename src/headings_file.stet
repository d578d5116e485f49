// Reads the file that describes a system's headings. Each line is a keyword, and then words.
import ./styles { Keyword, Rule }

pub type Problem = not_utf8 | unknown_keyword | no_words | other_keyword(line: Int)

pub data BadLine { number: Int, problem: Problem }

pub BadLine is Shown {
  fn text(self) -> LogLine {
    match @problem {
      :not_utf8 => "line {@number} isn't UTF-8"
      :unknown_keyword => "line {@number} has an unknown keyword"
      :no_words => "line {@number} has no words after its keyword"
      :other_keyword(line) => "line {@number} has the words that line {line} gave another keyword"
    }
  }
}

const byte_order_mark = "\u{feff}"

pub fn parse(contents: [u8]) -> List<Rule> {
  var rules = List<Rule>(), first_uses = Map<List<Text>, (Keyword, Int)>()
  for index, bytes in (contents.strip_prefix(byte_order_mark) else contents).split('\n').list() {
    number = index + 1
    if bytes.trim().is_empty() or bytes.trim().starts_with("#") { continue }
    rule = parse_rule(bytes) catch problem { fail BadLine { number, problem } }
    (keyword, line) = first_uses.get_or_insert(rule.keys(), (rule.keyword, number))
    if keyword != rule.keyword { fail BadLine { number, problem: :other_keyword(line) } }
    rules.push(rule)
  }

  rules
}

fn parse_rule(line: [u8]) -> Rule {
  words = (line.utf8() else fail Problem.not_utf8).words().list()
  keyword = Keyword.from_name(words[0].lower_ascii()) else fail Problem.unknown_keyword
  if words.size == 1 { fail Problem.no_words }
  Rule { keyword, words: words[1..].join(" ") }
}
