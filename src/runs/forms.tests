// Files paper that has no form feeds, by --form-lines.
import server/scenarios { CommandResult, read_file, run_command }
import ./desk { cut_ledger_and_arrivals, empty_print_file, names, night, print, visible, with_tool }
import ../samples { arrivals, head, printed, smith }

with scenarios

type Mishap =
  | no_mishap
  | abandoned
  | abandoned_mid_line
  | abandoned_and_reset
  | abandoned_and_emptied
  | emptied

type Margin = Int where 0 <= it <= 2
type Forms = List<(Mishap, u8, u8)> where it.size <= 5

// A page on paper of 20 lines with no form feeds, as a list of its lines.
fn form(title: Str, rows: Int, margin: Int = 0) -> List<Text> {
  body = List.filled_by(rows, row => "{title} ROW <{row}>").join("\r\n")
  text = "\r\n".repeat(margin) + printed("1 OF 1", body, title: title)
  lines = text.split('\n').map(line => "{line}\n")
  List.filled_by(20, at => if at < lines.size - 1 { lines[at] } else { "\r\n" })
}

fn file_forms() {
  expect run_command("print out --once --form-lines 20").exit_code == 0
}

test "--day-first and --form-lines are followed, and a form of no lines is refused" {
  with_tool(() => {
    print(printed("1 OF 2", "a") + printed("2 OF 2", "b"))
    expect run_command("print out --once --day-first --form-lines 5") == CommandResult {}
    expect names()[0] == "sunrise-inn/2027-08-01/01-guest-ledger.rev1.txt"
    expect run_command("print out --once --form-lines 0").exit_code == 2
  })
}

test "the pages after a job that stopped in the middle of a form keep their last rows" {
  with_tool(() => {
    stopped = form("LEDGER", 14)
    print(stopped[..8].join(""))
    if each(false, true) {
      file_forms()
      empty_print_file()
      print(stopped[8..].join(""))
    }

    print(form("ARRIVALS", 14).join(""))
    file_forms()
    expect (read_file("out/{night}/02-arrivals.rev1.txt") else "").contains("ARRIVALS ROW <13>")
  })
}

test "without form feeds, a page is complete just when it has all its rows, whatever came before" (
  margin: Margin,
  forms: Forms,
) {
  with_tool(() => {
    var expected = List<(Mishap, Int)>()
    for at, (mishap, size, stop) in forms + [(Mishap.no_mishap, u8(0), u8(0))] {
      rows = 16 - 2 * margin - Int(size) % 12  // The paper has a margin at its foot too.
      lines = form("R{at}", rows, margin)
      expected.push((mishap, rows))

      // A job is abandoned below its heading, and the file may be emptied anywhere after that.
      cut = margin + 3 + Int(stop) % (if mishap is :emptied { 17 - margin } else { rows + 1 })
      print(lines[..cut].join(""))
      if mishap is :emptied | :abandoned_and_emptied {
        file_forms()
        empty_print_file()
        file_forms()
      }

      print(match mishap {
        :no_mishap | :emptied => lines[cut..].join("")
        :abandoned | :abandoned_and_emptied => ""
        :abandoned_mid_line => "104  SMI"
        :abandoned_and_reset => "104  SMI\x1b@"
      })
    }

    file_forms()
    for at, (mishap, rows) in expected {
      complete = read_file("out/{night}/{(at + 1).zero_pad(2)}-r{at}.rev1.txt")
      expect complete.map(text => text.count(" ROW <"))
        == if mishap is :no_mishap { some(rows) } else { none }
    }
  })
}

test "forms are counted from their headings under --day-first" {
  with_tool(() => {
    print("{head}{smith}{arrivals}{smith.repeat(7)}TOTAL  413.00\n".replace("01/08/27", "25/01/27"))
    expect run_command("print out --once --day-first --form-lines 12") == CommandResult {}
    expect names() == cut_ledger_and_arrivals.map(name => "sunrise-inn/2027-01-25/{name}")
    expect visible()[1].1.contains("TOTAL  413.00")
  })
}
