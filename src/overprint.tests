expect lines("a  \r\n\r\nb\nc") == ["a", "", "b", "c"]
expect lines("a\r\n") == ["a", ""]
expect lines("a\tb\t\tc") == ["a       b               c"]

test "bold and underlined words read as plain ones" {
  strokes = each(
    "A B\rA B",
    "A B\r___",
    "___\rA B\rA B",
    "A\x08A B\x08B",
    "_\x08A_\x08 _\x08B",
    "A B\x08\x08\x08\x08___",
  )
  expect lines(strokes) == ["A B"]
}

test "a line that's printed a column at a time is put together" {
  expect lines("104\r     SMITH\r            59.00") == ["104  SMITH  59.00"]
}

test "a line to write on is kept" { expect lines("SIGN: \r      ____ A_B") == ["SIGN: ____ A_B"] }

test "a pass that would hide another gets its own line" {
  expect lines("104  59.00\r-----VOID-\nb") == ["104  59.00", "-----VOID-", "b"]
}

test "after a backspace a letter corrects, and a symbol only decorates" {
  expect lines("10\x08/ cat\x08r /\x080 +\x08-") == ["10 car 0 -"]
}

test "a line that isn't UTF-8 is code page 437" {
  expect upper_half.size == 128
  expect lines(concat(["CAFÉ\nCAF", [0x90, 0xc4, 0xbf]])) == ["CAFÉ", "CAFÉ─┐"]
}

test "no bytes put a control character in a line" (strokes: List<u8>) {
  expect lines(strokes).all(line => line.char_list().all(mark => not mark.is_unsafe_to_print()))
}
