// print-follower PRINT_FILE FOLDER [--once] [--refile] [--day-first] [--form-lines N] [--headings
// FILE]
import cli
import io
import sockets
import ./filing { ReadOptions }
import ./follow
import ./forms { FormLines }
import ./headings_file { BadLine }
import ./home { Home }
import ./own_files
import ./publish
import ./records { Records }
import ./styles { Rule, Style }

// Outside its own records, the follower only changes files by `publish.update`.
claim never uses files except [
  files.read,
  io.Folder.open_or_create,
  records.open,
  Records.lock,
  Records.save,
  Records.remove,
  Records.remove_tree,
  Records.make_part,
  Records.sync,
  publish.update,
]

// Cuts a hotel system's print file into reports, in a folder for each hotel and business night.
data Options {
  print_file: cli.File,    // the file that the system prints to
  folder: cli.File,        // where to put the reports
  once: Bool,              // file what's there now, and exit
  refile: Bool,            // as --once, and also read every older page again
  day_first: Bool,         // read 08/01/27 as 8 January
  form_lines: FormLines?,  // also break the page after every N lines
  headings: cli.File?,     // read what the system's headings look like from FILE
}

Options is cli.Cli {
  print_file as "PRINT_FILE"
  folder as "FOLDER"
  form_lines as "--form-lines N"
  headings as "--headings FILE"
}

fn run(options: Options) -> u8 {
  // Nothing is captured or filed until the print file is known not to be the follower's own.
  claim before follow.run(file, _, _) { own_files.has(file, _) returned false }
  claim before follow.run_once(file, _, _, _) { own_files.has(file, _) returned false }

  var rules = List<Rule>()
  if options.headings is some(file) {
    rules = headings_file.parse(io.read(file.path())) catch BadLine(bad) {
      return io.report(1, "print-follower: {file}: {bad}")
    }
  }

  home = Home.open(options.folder.path())

  // The system releases the lock however this process ends.
  _lock = home.records.lock() catch io.Error { reason: :busy, .. } {
    return io.report(1, "print-follower: another follower is using {options.folder}")
  }

  print_file = options.print_file.path()
  if own_files.has(print_file, home) {
    return io.report(1, "print-follower: {options.print_file} is one of the follower's own files")
  }

  read_options = ReadOptions {
    style: Style.new(if options.day_first { :day_first } else { :month_first }, rules),
    form_lines: options.form_lines,
  }

  if options.once or options.refile {
    if follow.run_once(print_file, home, read_options, options.refile) is some(tally) {
      Console.print("refiled: {tally.in_reports} in reports, {tally.in_leftovers} in leftovers")
    }
  } else {
    _ = sockets.until_signal([:int, :term, :hup], follow.last_round + 5s, () => {
      follow.run(print_file, home, read_options)
    })
  }

  0
}

pub fn main() -> u8 {
  options = cli.read<Options>("print-follower") catch e { return cli.report(e) }
  run(options) catch e { io.report(1, "print-follower: {e}") }
}
