// Removes, moves or replaces the folder under a running follower.
import io
import server/scenarios { main_host, start_command, wait, write_file }
import ./desk {
  all_files, empty_print_file, has_job, index, names, night, one_ledger, print, visible, with_tool,
}
import ../samples { arrivals, ledger, smith }

with scenarios

const folder_lost =
  "print-follower: \"out\", or the follower's records in it, was removed, moved or replaced\n"

const ledger_and_arrivals: List<Text> = [
  "01-guest-ledger.rev1.txt", "02-arrivals.rev1.txt", "index.txt",
]

fn move(from: Str, to: Str) {
  main_host().run_function(() => move_here(from, to) catch e { panic("{e}") })
}

fn move_here(from: Str, to: Str) { io.Folder.open_to_edit(".").rename(from, to) }

fn remove_tree(path: Str) {
  main_host().run_function(() => remove_here(path) catch e { panic("{e}") })
}

fn remove_here(path: Str) { io.Folder.open_to_edit(".").remove_tree(path) }

// Removes what's at `path`, which is out or is below it, and puts a copy in its place.
fn restore(path: Str) {
  backup = all_files().filter(file => file.0.starts_with("{path}/"))
  remove_tree(path)
  for (name, contents) in backup { write_file(name, contents else panic("it was listed")) }
}

type Upheaval = removed | moved | replaced_by_file | replaced_by_folder | restored | moved_and_back

fn Upheaval.befall(self, path: Str) {
  match self {
    :removed => remove_tree(path)
    :restored => restore(path)
    :moved | :replaced_by_file | :replaced_by_folder | :moved_and_back => move(path, "old")
  }

  match self {
    :replaced_by_file => write_file(path, "mine")
    :replaced_by_folder => write_file("{path}/notes.txt", "mine")
    :moved_and_back => move("old", path)
    :removed | :moved | :restored => {}
  }
}

test "the follower exits if its folder is restored or moved away, and a restart loses nothing" {
  is_moved = each(false, true)
  with_tool(() => {
    follower = start_command("print out")
    print(ledger)
    expect has_job("complete, 1 page")
    if is_moved { move("out", "old") } else { restore("out") }
    expect follower.wait_for_exit(2s) == 1 and follower.stderr().ends_with(folder_lost)

    _ = start_command("print out")
    print("{arrivals}{smith}\x0c")
    wait(3s)
    empty_print_file()
    wait(3s)
    expect names() == ledger_and_arrivals and not index().contains("duplicate")
    if is_moved {
      expect visible("old").map(file => file.0) == one_ledger.map(name => "{night}/{name}")
    }
  })
}

test "whatever befalls its folder, a follower that's still running is filing there" (
  upheaval: Upheaval,
  delay: u8,
) {
  path = each("out", "out/.follower", "out/.follower/{each("inbox", "pages", "names")}")
  with_tool(() => {
    follower = start_command("print out")
    print(ledger)
    expect has_job("complete, 1 page")
    print("Hi\x0c")
    wait(5ms * Int(delay))
    upheaval.befall(path)
    if follower.wait_for_exit(2s) is some(code) {
      expect code == 1 and follower.stderr().ends_with(folder_lost)
    } else {
      print("{arrivals}{smith}\x0c")
      expect has_job("ARRIVALS, revision 1: complete")
    }
  })
}
