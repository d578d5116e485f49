// Files old pages again, by --refile.
import io
import server/scenarios {
  main_host, power_loss, read_file_bytes, remove_file, run_command, start_command, wait, write_file,
}
import ./desk {
  cut_ledger_and_arrivals, described, empty_print_file, file_into, file_with, index, leftover_files,
  leftovers, names, night, one_ledger, print, refile, three_odd_pages, undisturbed, visible,
  with_tool,
}
import ../samples { head, ledger, odd, odd_arrivals, odd_rules, reprint, reset, smith }

with scenarios

const odd_night: Text =
  "{odd}{smith}{odd_arrivals}LEE\n\x0cDEAR GUEST\n\x0c{reprint(odd)}{smith}\x0c"
    + "{odd.replace("SUNRISE", "HARBOR")}TOTAL  59.00\n"

// Its first page is split by a refile, and its last is still in the printer.
const split_and_unfinished: Text = "{odd}{smith}{odd_arrivals}LEE\n\x0cHi\x0c{odd}JONES  61.00\n"

fn list_names(path: Path) -> List<Text> {
  io.list_names(path) catch e { panic("{e}") }
}

fn top_folders() -> List<Text> { main_host().run_function(() => list_names("out")) }

fn editions() -> List<Text> {
  main_host().run_function(() => list_names("out/.follower/pages"))
}

test "a refile reads every page again, even after the print file was emptied" {
  with_tool(() => {
    print(three_odd_pages)
    file_into()
    empty_print_file()
    for _ in 0..2 {
      refile(described, 3, 0)
      expect visible() == undisturbed(three_odd_pages, odd_rules)
      expect top_folders() == [".follower", "sunrise-inn"]
    }

    refile("", 0, 3)
    expect visible() == undisturbed(three_odd_pages)
      and top_folders() == [".follower", "_leftovers"]
  })
}

test "a refile mends a forgotten --day-first, and leaves a manager's file" {
  with_tool(() => {
    for date in ["08/01/27", "25/01/27"] {
      print("SUNRISE INN\nGUEST LEDGER   PAGE 1 OF 1\nBUSINESS DATE {date}\n\n{smith}\x0c")
    }

    file_into()
    expect names() == leftover_files + one_ledger.map(name => "sunrise-inn/2027-08-01/{name}")
    write_file("out/sunrise-inn/2027-08-01/notes.txt", "mine")
    refile(" --day-first", 2, 0)
    expect names()
      == one_ledger
        + one_ledger.map(name => "sunrise-inn/2027-01-25/{name}")
        + ["sunrise-inn/2027-08-01/notes.txt"]
  })
}

test "a refile moves a page that was filed under a label that follows other words" {
  with_tool(() => {
    first_line = "USER: NIGHT AUDIT    DATE: 01/09/27"
    print("{head.replace("PRINTED 01/09/27 02:14", first_line)}{smith}\x0c")
    file_with("printed BUSINESS DATE")
    expect names() == one_ledger.map(name => "sunrise-inn/2027-01-09/{name}")
    refile("", 1, 0)
    expect names() == one_ledger
  })
}

test "a refile splits a page at another heading, and later pages' numbers move up" {
  with_tool(() => {
    print("{odd}{smith}{odd_arrivals}{smith}\x0cDEAR GUEST\n\x0c")
    file_into()
    expect names() == leftover_files and visible()[0].1.count("of pages.txt") == 2
    refile(described, 2, 1)
    expect names() == leftover_files + cut_ledger_and_arrivals and visible()[0].1.contains("(#3)")
    expect index().contains("02:14 (#1)\n\n02-arrivals") and index().ends_with("(#2)\n")

    print("{reprint(odd)}{smith}\x0c")
    file_with(odd_rules)
    expect names()
      == leftover_files + ["01-guest-ledger.rev1.txt", "02-arrivals.rev1.txt", "index.txt"]
    expect index().contains("03:14 (#4)")
  })
}

test "a refile cuts no page again, and labels none complete that a form's end cut in two" {
  with_tool(() => {
    print("{odd}{smith}{odd_arrivals}{smith.repeat(7)}")
    expect run_command("print out --once --form-lines 12").exit_code == 0
    refile(described + each("", " --form-lines 12", " --form-lines 3"), 2, 1)
    expect names()[2..4]
      == ["01-guest-ledger.rev1.INCOMPLETE.txt", "02-arrivals.rev1.INCOMPLETE.txt"]
  })
}

test "filed pages stay where they are until a refile" {
  with_tool(() => {
    print("{odd.replace("1 OF 1", "1 OF 2")}{smith}\x0c")
    file_into()
    print("{odd.replace("1 OF 1", "2 OF 2")}TOTAL  59.00\n\x0c")
    file_with(odd_rules)
    expect names() == leftover_files + ["01-guest-ledger.rev1.INCOMPLETE.txt", "index.txt"]
    expect index().contains("INCOMPLETE, missing page 1")
    refile(described, 2, 0)
    expect names() == one_ledger and index().contains("complete, 2 pages")
  })
}

test "it makes no difference when the printing is refiled, even in the middle of a page" (
  cuts: [u16; 2],
) {
  with_tool(() => {
    (first, second) = (Int(cuts[0]) % odd_night.size, Int(cuts[1]) % odd_night.size)
    (filed, refiled) = (min(first, second), max(first, second))
    write_file("rules", odd_rules)
    print(odd_night[..filed])
    file_into()
    print(odd_night[filed..refiled])
    expect run_command("print out --refile{described}").exit_code == 0
    print(odd_night[refiled..])
    file_with(odd_rules)
    expect visible() == undisturbed(odd_night, odd_rules)
    refile(described, 4, 1)
    expect visible() == undisturbed(odd_night, odd_rules)
  })
}

test "a refile of nothing counts nothing" { with_tool(() => refile(" --once", 0, 0)) }

test "a page that's left in the printer stays as it was refiled, unless more of it arrives" {
  with_tool(() => {
    print("{odd}{smith}{odd_arrivals}{smith}")
    file_into()
    refile(described, 2, 0)
    before = names()
    if each(false, true) { empty_print_file() } else { print(reset) }
    print("Hi\x0c")
    file_into()
    expect names() == leftover_files + before and leftovers() == "Hi\n\x0c"
  })
}

test "a page that an older version left on two shelves is refiled once" {
  shelf = "out/.follower/pages/_leftovers_2027-03-01"
  with_tool(() => {
    print("{odd}{smith}\x0c")
    file_into()
    write_file(shelf.replace("03-01", "02-28"), read_file_bytes(shelf) else panic("it was saved"))
    refile(described, 1, 0)
  })
}

test "whatever fails during a refile, the next run leaves the old pages all as they were or all refiled" {
  set_time_limit(120s)
  with_tool(() => {
    write_file("print", split_and_unfinished)
    file_into()
    write_file("rules", odd_rules)
    (before, after) = (visible(), undisturbed(split_and_unfinished, odd_rules))
    write_file("print", "")
    code = simulate(() => run_command("print out --refile{described}").exit_code)
    file_into()
    power_loss()
    expect visible() == after or (visible() == before and code != 0)

    // The records still have every page, once.
    refile(described, 3, 1)
    expect visible() == after and editions().size == 1
  })
}

test "whatever fails, a refile is all or nothing when it empties folders and has new printing to file" {
  set_time_limit(120s)
  with_tool(() => {
    write_file("print", "{odd}{smith}\x0c")
    refile(described, 1, 0)
    before = visible()
    write_file("print", "{odd}{smith}\x0cHi\x0c")
    simulate(() => { _ = run_command("print out --refile") })
    file_into()
    power_loss()
    if top_folders() == [".follower", "_leftovers"] {
      expect visible() == undisturbed("{odd}{smith}\x0cHi\x0c")
    } else {
      expect visible()[2..] == before and leftovers() == "Hi\n\x0c"
    }

    // The power cut may have brought back shelves that were replaced, until the next run.
    file_into()
    expect editions().count(name => name.to_int() is not none) == 1
  })
}

test "whatever failed in the run before, a refile has each page once" {
  with_tool(() => {
    write_file("print", three_odd_pages)
    simulate(() => { _ = run_command("print out --once") })
    refile(described, 3, 0)
    expect visible() == undisturbed(three_odd_pages, odd_rules)
    expect top_folders() == [".follower", "sunrise-inn"]
  })
}

test "a refile changes nothing if a record is damaged, or another follower is running" {
  with_tool(() => {
    print(three_odd_pages + ledger)
    file_into()
    before = visible()
    write_file("rules", odd_rules)
    if each(false, true) {
      write_file("out/.follower/pages/sunrise-inn_2027-01-08", "junk")
    } else {
      _ = start_command("print out")
      wait(1s)
    }

    failed = run_command("print out --refile{described}")
    expect failed.exit_code == 1 and failed.stdout.is_empty() and visible() == before
  })
}

test "a refile waits for a manager's file to be moved, and goes on without the print file" {
  with_tool(() => {
    print(three_odd_pages)
    file_into()
    write_file("rules", odd_rules)
    write_file("out/{night}/index.txt", "mine")
    failed = run_command("{each("print", "nothing")} out --refile{described}")
    expect failed.exit_code == 1 and failed.stdout.is_empty() and index() == "mine"
    remove_file("out/{night}/index.txt")
    file_into()
    expect visible() == undisturbed(three_odd_pages, odd_rules)
  })
}
