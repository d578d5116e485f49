import ./forms { FormLines }
import ./samples { form_of }

// Shows each finished sheet, and then the one in progress, with bars between them.
fn cut(stream: [u8], form_lines: FormLines? = none) -> Text {
  var cutter = Cutter.new()
  finished = cutter.feed(stream, form_of(form_lines), Style.new())
  (finished + cutter.in_progress(form_of(form_lines)))
    .map(sheet => sheet.strokes.utf8_lossy())
    .join("|")
}

test "a form feed ends a sheet" { expect cut("a\r\nb\x0cc\x0cd") == "a\r\nb|c|d" }

test "the last line of a form ends a sheet, if the length is known" {
  expect cut("a\nb\nc\nd\ne", 2) == "a\nb\n|c\nd\n|e"
  expect cut("a\nb\nc\n") == "a\nb\nc\n"
}

test "a command leaves nothing behind, even if it holds a form feed" {
  command = each(
    "\x1bE",
    "\x1bx1",
    "\x1b3\x0c",
    "\x1bCB",
    "\x1bC\x00\x0c",
    "\x1b$AB",
    "\x1bD\x0cAB\x00",
    "\x1bK\x02\x00\x0cA",
    "\x1b*\x21\x01\x00A\x0cB",
    "\x1b(U\x01\x00\x0c",
    "\x0f\x00\x07\x7f",
  )
  expect cut("a{command}b") == "ab"
}

test "noise that looks like a huge picture doesn't swallow the next page" {
  expect cut("a\x1bKzz\x0cb") == "a|b"
}

test "a reset starts a new line and a new form, and a new sheet if it has text on both sides" {
  expect cut("-\n=\x1b@~\n\x1b@d\ne\nf", 2) == "-\n=\n~\nd\ne\n|f"
  expect cut("a\nb\x1b@c\n\x1b@d\ne\nf", 2) == "a\nb|\nc\n|d\ne\n|f"
}

test "a sheet that's torn off isn't fed, and takes half a command with it" {
  var cutter = Cutter.new()
  _ = cutter.feed("a\x1b", none, Style.new())
  expect cutter.tear_off(none) == [Sheet { strokes: "a".bytes, page_break: :absent }]
  expect cutter.feed("b\x0c", none, Style.new())
    == [Sheet { strokes: "b".bytes, page_break: :form_feed }]
}

test "a stream with no page breaks is cut up, and none of it is lost" {
  stream = each("0123456789\n", "0123456789a").repeat(200_000)
  var cutter = Cutter.new()
  finished = cutter.feed(stream, none, Style.new())
  expect not finished.is_empty() and finished.all(sheet => sheet.page_break is :absent)
  expect finished.flat_map(sheet => sheet.strokes) + cutter.strokes == stream.bytes
}

test "a cutter that counts more lines than it has is damaged" {
  expect not Cutter { strokes: "a\n".bytes, count: Count { lines: each(-1, 2) } }.is_sound()
  expect not Cutter {
    strokes: "a\n".bytes,
    count: Count { lines: 1 },
    reset: Reset { at: each(-1, 2, 3) },
  }.is_sound()
}

table Piece | bytes: Str {
  letter    | "a"
  line      | "\n"
  feed      | "\x0c"
  escape    | "\x1b"
  picture   | "K\x02\x00"
  reset     | "@"
  wide      | "K\x20\x00"
  page      | "PAGE"
}

test "it makes no difference how the bytes arrive" (pieces: List<Piece>, form_lines: FormLines?) {
  stream = pieces.map(piece => piece.bytes).join("")
  var at_once = Cutter.new(), one_by_one = Cutter.new(), finished = List<Sheet>()
  for byte in stream.bytes {
    finished.append(one_by_one.feed([byte], form_of(form_lines), Style.new()))
  }

  expect finished == at_once.feed(stream, form_of(form_lines), Style.new())
    and one_by_one == at_once
  expect at_once.is_sound()
}
