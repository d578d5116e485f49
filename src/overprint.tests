expect lines("a  \r\n\r\nb\nc") == ["a", "", "b", "c"]
expect lines("a\r\n") == ["a", ""]
expect lines("a\tb\t\tc") == ["a       b               c"]

test "bold and underlined words read as plain ones" {
  strokes = each(
    "A B\rA B",
    "A B\r___",
    "___\rA B\rA B",
    "A\x08A B\x08B",
    "_\x08A_\x08 _\x08B",
    "A B\x08\x08\x08\x08___",
  )
  expect lines(strokes) == ["A B"]
}

test "a line that's printed a column at a time is put together" {
  expect lines("104\r     SMITH\r            59.00") == ["104  SMITH  59.00"]
}

test "a line to write on is kept" { expect lines("SIGN: \r      ____ A_B") == ["SIGN: ____ A_B"] }

test "a pass that would hide another gets its own line" {
  expect lines("104  59.00\r-----VOID-\nb") == ["104  59.00", "-----VOID-", "b"]
}

test "a single mark that would hide another after a backspace gets its own line, and the first line goes on" {
  expect lines("10\x08/ cat\x08r /\x080 +\x08-") == ["10 cat 0 +", "     r   -"]
  expect lines("_\x08AB\x08B 5\x086\x086\x087") == ["AB 5", "   6", "   7"]
}

test "a zero that's slashed after a backspace is a zero" {
  expect lines(each("5.00\x08\x08//", "5.0\x080\x08/0\x080\x08/", "5.//\x08\x0800")) == ["5.00"]
}

test "overprinting all along a huge line makes no huge lines" {
  strokes = each("ab\x08\x08cd", "a\x08b").repeat(20_000)
  expect lines(strokes).sum(line => line.size) < strokes.size * max_columns
}

test "a line that isn't UTF-8 is code page 437" {
  expect upper_half.size == 128
  expect lines(concat(["CAFÉ\nCAF", [0x90, 0xc4, 0xbf]])) == ["CAFÉ", "CAFÉ─┐"]
}

test "no bytes put a control character in a line" (strokes: List<u8>) {
  expect lines(strokes).all(line => line.char_list().all(mark => not mark.is_unsafe_to_print()))
}

table Stroke | text: Str {
  five       | "5"
  zero       | "0"
  cross      | "X"
  dash       | "-"
  slash      | "/"
  underline  | "_"
  space      | " "
  back       | "\x08"
  far_back   | "\x08\x08\x08"
  margin     | "\r"
}

test "however the head moves, each mark is shown in its column, and no other is" (
  strokes: List<Stroke>,
) {
  line = strokes.map(stroke => stroke.text).join("").first_bytes(200)
  var struck = Set<(Int, u8)>(), column = 0
  for mark in line.bytes {
    if mark is not '\x08' | '\r' | ' ' | '_' { struck.add((column, mark)) }
    column = if mark == '\r' { 0 } else if mark == '\x08' { max(column - 1, 0) } else { column + 1 }
  }

  var shown = Set<(Int, u8)>()
  for row in lines(line) {
    for at, mark in row.bytes {
      if mark is not ' ' | '_' { shown.add((at, mark)) }
    }
  }

  expect struck.has_all(shown)
  expect struck.difference(shown).all(((at, mark)) => mark == '/' and shown.has((at, '0')))
}

type Marks = List<Stroke> where it.size <= 8

fn without_moves(marks: Marks) -> Text {
  marks
    .filter(mark => mark is not :back | :far_back | :margin | :slash)
    .map(mark => mark.text)
    .join("")
}

test "going back over a word is just like a carriage return" (under: Marks, over: Marks, back: u8) {
  (first, second) = ("SMITH {without_moves(under)}", without_moves(over))
  count = 2 + Int(back) % (first.size - 1)
  expect lines(first + "\x08".repeat(count) + second)
    == lines("{first}\r{" ".repeat(first.size - count)}{second}")
}

test "going back over each character in turn is just like a carriage return" (under: Marks) {
  (figure, over) = (without_moves(under).replace("_", "").replace(" ", ""), each("=", "Z"))
  expect lines(figure.bytes.map(mark => "{Char(mark)}\x08{over}").join(""))
    == lines("{figure}\r{over.repeat(figure.size)}")
}
