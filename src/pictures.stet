// A job may be abandoned in the middle of a picture, which then takes the next job's printing for
// its data. No real picture has a page's label in its data, or a job's first line.
import ./commands { delete, escape, form_feed, is_stroke, reset }
import ./overprint
import ./words { capitals }

// Fewer letters than this in a picture's data may be chance.
const min_letters = 8

const between_words = ascii_set(" \t:.,#")

// Whether the latest byte of a picture's data shows that it's really printing. `page_labels` are
// those that a headings file gave.
pub fn is_printing(data: [u8], page_labels: [List<Text>], is_last: Bool) -> Bool {
  data.last_items(4).equals_no_case_ascii("PAGE")
    or page_labels.any(label => ends_in_page_label(data, label, is_last))
    or (data[data.size - 1] == '\n' and has_only_words_after_reset(data))
}

// Returns the printing in such data, from the next job's reset on.
pub fn printing_in(take data: List<u8>) -> List<u8> {
  data.split_off(data.find_bytes(reset) else 0)
}

// A label as short as PG may be chance. So it has to be whole words, and a number has to begin
// after it, unless the picture has no room left for that.
fn ends_in_page_label(data: [u8], label: [Text], is_last: Bool) -> Bool {
  has_number = data[data.size - 1].is_digit()
  if not has_number and not is_last { return false }
  var end = data.size - (if has_number { 1 } else { 0 })
  for at, word in reverse label {
    next = end
    while end > 0 and between_words.has(data[end - 1]) and not data[..end].ends_with(word) {
      end -= 1
    }

    if end == next and (has_number or at < label.size - 1) { return false }

    // The printer may send UTF-8, or one byte for each character.
    size = [word.size, word.char_count()].first_where(
      bytes => capitals(overprint.decode(data[..end].last_items(bytes))) == word
    ) else return false
    end = max(end - size, 0)
  }

  match data[..end] {
    [] | [.., commands.escape, _] => true
    [.., before] => not before.is_letter() and not before.is_digit()
  }
}

fn has_only_words_after_reset(data: [u8]) -> Bool {
  (_, some(after)) = data.cut_bytes(reset) else return false
  after.all(byte => byte < delete and (is_stroke(byte) or byte == form_feed or byte == escape))
    and after.count(byte => byte.is_letter()) >= min_letters
}
