import codec
import sha256
import unicode

// File systems allow 255 bytes in a name.
const max_slug_bytes = 120

// Keeps only letters and digits, so that nothing printed can name another folder.
pub fn slug(name: Str) -> Text {
  var spaced = ""
  for mark in unicode.lower(name).chars {
    if mark != '\'' {
      spaced.push_char(if mark.is_digit() or unicode.is_letter(mark) { mark } else { ' ' })
    }
  }

  full = spaced.words().list().join("-")
  if full.size <= max_slug_bytes { return full }
  "{full.first_bytes(max_slug_bytes)}-{codec.hex(sha256.sha256(full)[..8])}"
}
