// Lemmas about where a piece of text ends up.

pub proof fn at_start(text: [u8], part: [u8]) {
  require text.starts_with(part)
  claim text.contains(part)
}

pub proof fn added_to(text: [u8], part: [u8], after: [u8]) {
  claim (text + part + after).contains(part)
  claim every earlier: Text {
    if text.contains(earlier) { (text + part + after).contains(earlier) }
  }
}

pub proof fn joined_has_all_of(texts: [Text], separator: Str, text: Text) {
  require text.is_empty() or texts.has(text)
  claim texts.join(separator).contains(text)
  claim every part: Text {
    if text.contains(part) { texts.join(separator).contains(part) }
  }
}
