// Works out what a sheet looks like once the print head has been over it. Old systems print a line
// twice for bold, again for underlining, and sometimes a column at a time.
import ./words { has_text }

const backspace: Char = '\x08'
const tab_width = 8

// The widest carriage is 13.6 inches, at 20 characters to the inch. Further out than that, a pass
// starts at the margin, or one long line could make a huge number of lines that are just as long.
const max_columns = 272

// The upper half of code page 437, which PC printers have built in.
const upper_half: List<Char> = (
  "ÇüéâäàåçêëèïîìÄÅÉæÆôöòûùÿÖÜ¢£¥₧ƒáíóúñÑªº¿⌐¬½¼¡«»░▒▓│┤╡╢╖╕╣║╗╝╜╛┐"
    + "└┴┬├─┼╞╟╚╔╩╦╠═╬╧╨╤╥╙╘╒╓╫╪┘┌█▄▌▐▀αßΓπΣσµτΦΘΩδ∞φε∩≡±≥≤⌠⌡÷≈°∙·√ⁿ²■ "
).char_list()

data Cell { mark: Char = ' ', is_underlined: Bool = false }

// The marks that the head leaves as it goes along a line once.
data Pass { cells: List<Cell> = [], follows_backspace: Bool = false }

// Returns the sheet's lines, without trailing spaces. The last is the one that the head is on, so
// it may be unfinished, and is empty if the strokes end with a line feed.
pub fn lines(strokes: [u8]) -> List<Text> {
  var printed = List<Text>()
  for line in strokes.split('\n') {
    var row = List<Cell>()
    for stretch in decode(line).split('\r') {
      each_pass(stretch, pass => {
        // On paper both would be unreadable. Neither may be lost, so this pass gets its own line.
        if collides(row, pass) { printed.push(show(replace(edit row, []))) }
        overlay(edit row, pass.cells)
      })
    }

    printed.push(show(row))
  }

  printed
}

// Whether the strokes leave a letter or a digit on the paper.
pub fn shows_text(strokes: [u8]) -> Bool {
  strokes.split('\n').any(line => lines(line).any(shown => has_text(shown)))
}

pub fn decode(line: [u8]) -> Text {
  if line.utf8() is some(text) { return text }
  var text = ""
  for byte in line {
    text.push_char(if byte < 128 { Char(byte) } else { upper_half[byte - 128] })
  }

  text
}

// Gives `finish` each pass that the head makes between two carriage returns. Going back by two
// columns or more begins another. One backspace only strikes a character again, so the pass goes
// on, and a mark that would hide that character goes in a pass `below` it.
fn each_pass(strokes: Str, finish: fn(Pass)) {
  var pass = Pass {}, below = List<Pass>(), column = 0, steps_back = 0, depth = 0
  for mark in strokes.chars {
    if mark == backspace {
      column = max(column - 1, 0)  // The head stops at the margin.
      steps_back += 1
      continue
    }

    if steps_back > 1
        or (steps_back == 1 and column > max_columns and pass.would_hide(column, mark)) {
      finish(replace(edit pass, Pass { follows_backspace: true }))
      for lower in replace(edit below, []) { finish(lower) }
      if column > max_columns { column = 0 }
    }

    is_struck_again = replace(edit steps_back, 0) == 1
    if not is_struck_again or below.is_empty() { depth = 0 }
    if mark == '\t' {
      column = (column / tab_width + 1) * tab_width
      continue
    }

    if is_struck_again and pass.would_hide(column, mark) {
      if below.get(depth) is some(lower) and lower.would_hide(column, mark) { depth += 1 }
      below.grow_to(depth + 1, Pass { follows_backspace: true })
      below[depth].strike(column, mark)
    } else {
      pass.strike(column, mark)
    }

    column += 1
  }

  finish(pass)
  for lower in below { finish(lower) }
}

fn Pass.would_hide(self, column: Int, mark: Char) -> Bool {
  below = @cells.get(column) else return false
  mark != '_'
    and not is_blank(mark)
    and differ(below.mark, mark)
    and not is_slashed_zero(below.mark, mark)
}

fn Pass.strike(edit self, column: Int, mark: Char) {
  @cells.grow_to(column + 1, Cell {})
  if mark == '_' {
    @cells[column].is_underlined = true
  } else if not is_blank(mark) {
    @cells[column].add(mark)
  }
}

fn Cell.add(edit self, mark: Char) {
  @mark = if is_slashed_zero(@mark, mark) { '0' } else { mark }
}

fn is_blank(mark: Char) -> Bool { mark == ' ' or mark.is_unsafe_to_print() }

fn differ(one: Char, other: Char) -> Bool { one != ' ' and other != ' ' and one != other }

fn is_slashed_zero(one: Char, other: Char) -> Bool { (one, other) is ('0', '/') | ('/', '0') }

fn collides(row: [Cell], pass: Pass) -> Bool {
  for column, cell in pass.cells {
    below = row.get(column) else break
    if differ(below.mark, cell.mark)
        and not (pass.follows_backspace and is_slashed_zero(below.mark, cell.mark)) {
      return true
    }
  }

  false
}

fn overlay(edit row: List<Cell>, pass: [Cell]) {
  row.grow_to(pass.size, Cell {})
  for column, cell in pass {
    if cell.mark != ' ' { row[column].add(cell.mark) }
    if cell.is_underlined { row[column].is_underlined = true }
  }
}

// An underline below words is left out, spaces and all. One on its own, as on a form, is kept.
fn show(row: [Cell]) -> Text {
  var line = ""
  for run in row.chunks_by(cell => cell.is_underlined) {
    is_rule = run.all(cell => cell.is_underlined and cell.mark == ' ')
    for cell in run {
      line.push_char(if is_rule { '_' } else { cell.mark })
    }
  }

  line.trim_end()
}
