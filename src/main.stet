// print-follower PRINT_FILE
import cli
import io
import time
import ./pages
import ./sheets { Cutter, FormLines }

// Lists the pages in a print file.
data Options {
  print_file: cli.File,
  form_lines: FormLines?,  // also break the page after every N lines
}

Options is cli.Cli { print_file as "PRINT_FILE", form_lines as "--form-lines N" }

fn main() -> u8 {
  options = cli.read<Options>("print-follower") catch e { return cli.report(e) }
  var cutter = Cutter.new()
  for sheet in cutter.feed(io.read(options.print_file.path()), options.form_lines) {
    for captured in pages.read_sheet(sheet, 1, time.date(Clock.now()), :month_first) {
      Console.print(match captured {
        :page(page) => "{page.heading.title}, page {page.heading.number}"
        :leftover(leftover) => "left over, since {leftover.fault.reason}"
      })
    }
  }

  0
}
