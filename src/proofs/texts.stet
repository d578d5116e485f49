// Lemmas about where a piece of text ends up.

pub proof fn inside(before: [u8], text: [u8], after: [u8], part: [u8]) {
  require text.contains(part)
  claim (before + text + after).contains(part)
}

pub proof fn at_start(text: [u8], part: [u8]) {
  require text.starts_with(part)
  claim text.contains(part)

  prove appears_at(text, part, 0)
}

pub proof fn added_to(text: [u8], part: [u8], after: [u8]) {
  claim (text + part + after).contains(part)
  claim every earlier: Text {
    if text.contains(earlier) { (text + part + after).contains(earlier) }
  } by {
    inside("", text, part + after, earlier)
  }

  prove appears_at(text + part + after, part, text.size)
}

pub proof fn joined_has(texts: [Text], separator: Str, part: [u8]) {
  require any text in texts { text.contains(part) }
  claim texts.join(separator).contains(part)

  if texts.size > 1 {
    (before, last) = (texts[..texts.size - 1], texts[texts.size - 1])
    prove texts.join(separator) == before.join(separator) + separator + last
    if last.contains(part) {
      inside(before.join(separator).bytes + separator, last, "", part)
    } else {
      joined_has(before, separator, part)
      inside("", before.join(separator), separator.bytes + last, part)
    }
  }
}

pub proof fn joined_has_all_of(texts: [Text], separator: Str, text: Text) {
  require text.is_empty() or texts.has(text)
  claim texts.join(separator).contains(text)
  claim every part: Text {
    if text.contains(part) { texts.join(separator).contains(part) }
  } by {
    if text.is_empty() {
      at_start(texts.join(separator), part)
    } else {
      joined_has(texts, separator, part)
    }
  }

  at_start(text, text)
  if text.is_empty() {
    at_start(texts.join(separator), text)
  } else {
    joined_has(texts, separator, text)
  }
}
