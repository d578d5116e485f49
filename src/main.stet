// print-follower PRINT_FILE
import cli
import io
import ./sheets { Cutter, FormLines }

// Counts the sheets in a print file.
data Options {
  print_file: cli.File,
  form_lines: FormLines?,  // also break the page after every N lines
}

Options is cli.Cli { print_file as "PRINT_FILE", form_lines as "--form-lines N" }

fn main() -> u8 {
  options = cli.read<Options>("print-follower") catch e { return cli.report(e) }
  var cutter = Cutter.new()
  Console.print("{cutter.feed(io.read(options.print_file.path()), options.form_lines).size}")
  0
}
