// Works out what a sheet looks like once the print head has been over it. Old systems print a line
// twice for bold, again for underlining, and sometimes a column at a time.
import unicode

const backspace: Char = '\x08'
const tab_width = 8

// The upper half of code page 437, which PC printers have built in.
const upper_half: List<Char> = (
  "ÇüéâäàåçêëèïîìÄÅÉæÆôöòûùÿÖÜ¢£¥₧ƒáíóúñÑªº¿⌐¬½¼¡«»░▒▓│┤╡╢╖╕╣║╗╝╜╛┐"
    + "└┴┬├─┼╞╟╚╔╩╦╠═╬╧╨╤╥╙╘╒╓╫╪┘┌█▄▌▐▀αßΓπΣσµτΦΘΩδ∞φε∩≡±≥≤⌠⌡÷≈°∙·√ⁿ²■ "
).char_list()

data Cell { mark: Char = ' ', is_underlined: Bool = false }

// Returns the sheet's lines, without trailing spaces. The last is the one that the head is on, so
// it may be unfinished, and is empty if the strokes end with a line feed.
pub fn lines(strokes: [u8]) -> List<Text> {
  var printed = List<Text>()
  for line in strokes.split('\n') {
    var row = List<Cell>()
    for pass in decode(line).split('\r') {
      cells = strike(pass)

      // On paper both would be unreadable. Neither may be lost, so this pass gets its own line.
      if collides(row, cells) { printed.push(show(replace(edit row, []))) }
      overlay(edit row, cells)
    }

    printed.push(show(row))
  }

  printed
}

pub fn decode(line: [u8]) -> Text {
  if line.utf8() is some(text) { return text }
  var text = ""
  for byte in line {
    text.push_char(if byte < 128 { Char(byte) } else { upper_half[byte - 128] })
  }

  text
}

// Returns the marks that one pass of the head leaves.
fn strike(pass: Str) -> List<Cell> {
  var cells = List<Cell>(), column = 0
  for mark in pass.chars {
    if mark == backspace {
      column = max(column - 1, 0)  // The head stops at the margin.
    } else if mark == '\t' {
      column = (column / tab_width + 1) * tab_width
    } else {
      cells.grow_to(column + 1, Cell {})
      cells[column].strike(mark)
      column += 1
    }
  }

  cells
}

// The later mark wins, except that a symbol doesn't hide a letter or a digit, as in a slashed zero.
fn Cell.strike(edit self, mark: Char) {
  if mark == '_' {
    @is_underlined = true
  } else if is_alphanumeric(mark) or not (is_blank(mark) or is_alphanumeric(@mark)) {
    @mark = mark
  }
}

fn is_alphanumeric(mark: Char) -> Bool { mark.is_digit() or unicode.is_letter(mark) }

fn is_blank(mark: Char) -> Bool { mark == ' ' or mark.is_unsafe_to_print() }

fn collides(row: [Cell], pass: [Cell]) -> Bool {
  for column, cell in pass {
    below = row.get(column) else break
    if cell.mark != ' ' and below.mark != ' ' and cell.mark != below.mark { return true }
  }

  false
}

fn overlay(edit row: List<Cell>, pass: [Cell]) {
  row.grow_to(pass.size, Cell {})
  for column, cell in pass {
    if cell.mark != ' ' { row[column].mark = cell.mark }
    if cell.is_underlined { row[column].is_underlined = true }
  }
}

// An underline below words is left out, spaces and all. One on its own, as on a form, is kept.
fn show(row: [Cell]) -> Text {
  var line = ""
  for run in row.chunks_by(cell => cell.is_underlined) {
    is_rule = run.all(cell => cell.is_underlined and cell.mark == ' ')
    for cell in run {
      line.push_char(if is_rule { '_' } else { cell.mark })
    }
  }

  line.trim_end()
}
