// A simulated machine that runs the real main, with a front desk that prints to the file `print`,
// and managers who read the folder `out`.
import io
import server/scenarios {
  CommandResult, becomes_true, main_host, read_file, read_file_bytes, run_command, write_file,
}
import ../main
import ../samples { odd, odd_arrivals, odd_rules, page, reprint, smith }

pub const night = "sunrise-inn/2027-01-08"

pub const one_ledger: List<Text> = ["01-guest-ledger.rev1.txt", "index.txt"]

pub const two_ledgers: List<Text> = [
  "01-guest-ledger.rev1.txt", "01-guest-ledger.rev2.txt", "index.txt",
]

pub const cut_ledger_and_arrivals: List<Text> = [
  "01-guest-ledger.rev1.INCOMPLETE.txt", "02-arrivals.rev1.txt", "index.txt",
]

pub const leftover_files: List<Text> = [
  "_leftovers/2027-03-01/index.txt", "_leftovers/2027-03-01/pages.txt",
]

// This stops in a heading, so a leftover is shown that has to be taken back.
pub const first_part: Text = page("1 OF 2", "a") + "SUNRISE INN"

pub const three_odd_pages: Text =
  [odd, odd_arrivals, reprint(odd)].map(top => "{top}{smith}\x0c").join("")

pub fn with_tool(scene: fn()) {
  scenarios.run(main.main, autostart: false, files: [("print", "")], scene)
}

// These two change the file in place, as the front desk does.
pub fn print(bytes: [u8]) {
  main_host().run_function(() => add_to("print", bytes) catch e { panic("{e}") })
}

fn add_to(path: Path, bytes: [u8]) { io.open_to_write(path).add(bytes) }

pub fn empty_print_file() {
  main_host().run_function(() => io.open_to_write("print").resize(0) catch e { panic("{e}") })
}

pub fn file_into(folder: Str = "out") { expect run_command("print {folder} --once").exit_code == 0 }

// Files what's there, with a headings file that has `rules`.
pub fn file_with(rules: Str) {
  write_file("rules", rules)
  expect run_command("print out --once --headings rules").exit_code == 0
}

pub const described = " --headings rules"

// Refiles with the given options, and checks the counts that it prints.
pub fn refile(options: Str, in_reports: Int, in_leftovers: Int) {
  write_file("rules", odd_rules)
  run = run_command("print out --refile{options}")
  expect (run.exit_code, run.stdout)
    == (0, "refiled: {in_reports} in reports, {in_leftovers} in leftovers\n")
}

pub fn file_two_hotels_and_a_letter() {
  print(page("1 OF 2", "a") + "Hi\x0c" + page("1 OF 1", "a").replace("SUNRISE", "HARBOR"))
  file_into()
}

// Returns what one run with no faults makes of all of `stream`, with a headings file if it has
// rules.
pub fn undisturbed(stream: Str, rules: Str = "") -> List<(Text, Text)> {
  write_file("whole", stream)
  write_file("whole-rules", rules)
  (folder, options) = if rules.is_empty() {
    ("undisturbed", "")
  } else {
    ("described", " --headings whole-rules")
  }

  expect run_command("whole {folder} --once{options}") == CommandResult {}
  visible(folder)
}

// Returns the path and the text of each file that the managers see.
pub fn visible(folder: Str = "out") -> List<(Text, Text)> {
  paths = main_host().edit_disk(disk => disk.files.keys()).sorted()
  paths.filter_map(path => {
    below = try path.strip_prefix("{folder}/")
    if below.starts_with(".follower/") { none } else { some((copy below, try read_file(path))) }
  })
}

pub fn names() -> List<Text> { visible().map(file => file.0.trim_prefix("{night}/")) }

pub fn index() -> Text { read_file("out/{night}/index.txt") else "" }

pub fn ledger_file() -> Text { read_file("out/{night}/01-guest-ledger.rev1.txt") else "" }

pub fn leftovers() -> Text? { read_file("out/_leftovers/2027-03-01/pages.txt") }

// Returns each file in the folder, even the follower's records.
pub fn all_files() -> List<(Text, List<u8>?)> {
  paths = main_host().edit_disk(disk => disk.files.keys()).filter(path => path.starts_with("out/"))
  paths.sorted().map(path => (path, read_file_bytes(path)))
}

pub fn has_job(description: Str) -> Bool { becomes_true(3s, () => index().contains(description)) }
