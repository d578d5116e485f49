// Gives the follower a print file that's inside its own folder.
import file_details
import io
import server/scenarios {
  CommandResult, main_host, read_file, remove_file, run_command, write_file,
}
import ./desk {
  all_files, file_two_hotels_and_a_letter, index, names, night, one_ledger, refile, with_tool,
}
import ../samples { ledger, page }

with scenarios

type Route = by_name | by_link | by_hard_link | by_linked_folder

fn link(target: Str, at: Str, is_hard: Bool = false) {
  main_host().run_function(() => make_link(target, at, is_hard) catch e { panic("{e}") })
}

fn make_link(target: Str, at: Str, is_hard: Bool) {
  here = io.Folder.open_to_edit(".")
  if is_hard {
    file_details.make_hard_link_in(here, target, at)
  } else {
    file_details.make_symlink_below(here, at, target)
  }
}

// Returns another name for the file at `path`, which is below out/.
fn reach(path: Str, route: Route) -> Text {
  match route {
    :by_name => return path
    :by_link | :by_hard_link => link(path, "link", route is :by_hard_link)
    :by_linked_folder => link("out", "link")
  }

  if route is :by_linked_folder { "link/{path.trim_prefix("out/")}" } else { "link" }
}

fn expect_refused(print_file: Str) {
  before = all_files()
  expect run_command("{print_file} out{each(" --once", " --refile", "")}") == CommandResult {
    exit_code: 1,
    stderr: "print-follower: {print_file} is one of the follower's own files\n",
  }

  expect all_files() == before
}

test "the follower refuses to read its own output" {
  with_tool(() => {
    write_file("out/spool/print", ledger)
    expect run_command("out/spool/print out --once") == CommandResult {}
    expect names() == ["spool/print"] + one_ledger
    link("out/{night}/01-guest-ledger.rev1.txt", "link")
    expect_refused(
      each(
        "out/{night}/01-guest-ledger.rev1.txt",
        "link",
        "out/{night}/index.txt",
        "out/.follower/progress",
      )
    )
  })
}

test "the follower refuses to read each file that it made, by any name" (pick: u8, route: Route) {
  with_tool(() => {
    file_two_hotels_and_a_letter()
    made = all_files()
    expect_refused(reach(made[Int(pick) % made.size].0, route))
  })
}

test "the follower refuses a file of its own that's gone for now, since it would be written over" {
  with_tool(() => {
    file_two_hotels_and_a_letter()
    remove_file("out/{night}/index.txt")
    expect_refused(each("out/{night}/index.txt", "out/.follower/inbox/2"))
  })
}

test "the follower reads a file in its folder that isn't its own, and doesn't change it" {
  path = each(
    "out/print",
    "out/.follower-print",
    "out/sunrise-inn/index.txt",
    "out/{night}/print",
    "out/{night}/02-sales.rev1.txt",
    "out/{night}/old/index.txt",
    "out/sunrise-inn/2027-01-07/index.txt",
  )
  with_tool(() => {
    file_two_hotels_and_a_letter()
    write_file(path, page("2 OF 2", "b"))
    write_file("out/.follower/names/harbor-inn_2027-01-07", "junk")  // It isn't needed.
    expect run_command("{reach(path, each(Route.all))} out --once").exit_code == 0
    expect index().contains("complete, 2 pages") and read_file(path) == page("2 OF 2", "b")
  })
}
