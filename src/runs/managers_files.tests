// Puts a manager's own files among the follower's.
import sim
import server/scenarios { power_loss, read_file, remove_file, run_command, write_file }
import ./desk { file_into, first_part, index, names, night, print, undisturbed, visible, with_tool }
import ../samples { page }

with scenarios

const two_pages: Text = page("1 OF 2", "a") + page("2 OF 2", "b")

// The second page makes the follower give up the first of these names, and take the second.
const changing_names: List<Text> = [
  "out/{night}/01-guest-ledger.rev1.INCOMPLETE.txt",
  "out/{night}/01-guest-ledger.rev1.txt",
]

fn file_first_of_two_pages() {
  write_file("print", page("1 OF 2", "a"))
  file_into()
  write_file("print", two_pages)
}

// Saves a manager's file under each of those names that no file has, and returns them.
fn take_free_names() -> List<Text> {
  free = changing_names.filter(path => read_file(path) is none)
  for path in free { write_file(path, "mine") }
  free
}

// The files outlast another run, and once they're moved, the folder is as it should be.
fn expect_left_alone(mine: [Text]) {
  expect run_command("print out --once").exit_code
    == if mine.has(changing_names[1]) { 1 } else { 0 }
  expect mine.all(path => read_file(path) == "mine")
  for path in mine { remove_file(path) }
  file_into()
  expect visible() == undisturbed(two_pages)
}

test "a folder that can't be written is reported, holds up no other, and is written later" {
  with_tool(() => {
    write_file("out/{night}/index.txt", "mine")
    print(page("1 OF 1", "a") + "Hi\x0c")
    failed = run_command("print out --once")
    expect failed.exit_code == 1 and failed.stderr.contains("{night}/index.txt")
    expect index() == "mine" and names().size == 3
    remove_file("out/{night}/index.txt")
    file_into()
    expect index().contains("complete, 1 page")
  })
}

test "whatever fails, a manager's files stay, even in a folder that the follower gives up" {
  notes: List<Text> = ["out/{night}/notes.txt", "out/_leftovers/2027-03-01/notes.txt"]
  with_tool(() => {
    write_file("print", first_part)
    file_into()
    for path in notes { write_file(path, "mine") }
    write_file("print", two_pages)
    simulate(() => { _ = run_command("print out --once") })
    file_into()
    power_loss()
    expect notes.all(path => read_file(path) == "mine")
    expect names()
      == ["_leftovers/2027-03-01/notes.txt", "01-guest-ledger.rev1.txt", "index.txt", "notes.txt"]
  })
}

test "whatever fails, a manager's file that has a name the follower needs stays" {
  with_tool(() => {
    file_first_of_two_pages()
    mine = take_free_names()
    simulate(() => { _ = run_command("print out --once") })
    expect_left_alone(mine)
  })
}

test "a manager's file stays if it's saved after a failed run, under a name that the run was taking or giving up" {
  with_tool(() => {
    file_first_of_two_pages()
    simulate(() => { _ = run_command("print out --once") })
    expect_left_alone(take_free_names())
  })
}

test "a manager's file stays if it's saved in the middle of a run" {
  operations = 200
  operation = each(1..=operations)
  with_tool(() => {
    file_first_of_two_pages()
    (_, mine) = sim.pause_at_file_operation(
      operation,
      1m,
      () => run_command("print out --once"),
      _ => take_free_names(),
    )

    if operation == operations { expect mine is none }  // So no operation was left out.
    expect_left_alone(mine else [])
  })
}
