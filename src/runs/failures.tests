// Kills the follower, cuts the power, fails the disk and damages the records.
import server/scenarios {
  CommandResult, power_loss, read_file, remove_file, run_command, start_command, wait, write_file,
}
import ./desk {
  file_into, file_with, first_part, index, names, night, print, undisturbed, visible, with_tool,
}
import ../samples { odd, odd_arrivals, odd_rules, page, smith }

with scenarios

const both_parts: Text = page("1 OF 2", "a") + page("2 OF 2", "b") + "Hi\x0c"

test "a damaged record is reported, and isn't taken for an empty one" {
  record = each("progress", "pages/sunrise-inn_2027-01-08", "names/sunrise-inn_2027-01-08")
  with_tool(() => {
    print(page("1 OF 2", "a"))
    file_into()
    before = visible()
    write_file("out/.follower/{record}", "junk")
    print(page("2 OF 2", "b"))
    failed = run_command("print out --once")
    expect failed.exit_code == 1 and failed.stderr.contains("is damaged")
    expect visible() == before and read_file("out/.follower/{record}") == "junk"
  })
}

test "a missing print file is reported" {
  with_tool(() => {
    expect run_command("nothing out --once") == CommandResult {
      exit_code: 1,
      stderr: "print-follower: \"./nothing\": no such file or folder\n",
    }
  })
}

test "what was captured is still filed if the print file's path leads nowhere" {
  with_tool(() => {
    write_file("out/{night}/index.txt", "mine")
    print(page("1 OF 1", "a"))
    expect run_command("print out --once").exit_code == 1
    remove_file("out/{night}/index.txt")
    expect run_command("print/below out --once").exit_code == 1
    expect index().contains("complete, 1 page")
  })
}

test "whatever fails during a run, the next one files each page once" {
  with_tool(() => {
    write_file("print", first_part)
    file_into()
    write_file("print", both_parts)
    simulate(() => { _ = run_command("print out --once") })
    file_into()
    power_loss()
    expect visible() == undisturbed(both_parts)
  })
}

test "whatever fails during the very first run, the next one recovers" {
  with_tool(() => {
    write_file("print", page("1 OF 1", "a"))
    simulate(() => { _ = run_command("print out --once") })
    file_into()
    power_loss()
    expect visible() == undisturbed(page("1 OF 1", "a"))
  })
}

test "whatever fails while capturing and filing run side by side, each page is filed once" {
  with_tool(() => {
    write_file("print", first_part)
    follower = start_command("print out")
    wait(900ms)
    simulate(() => {
      wait(110ms)  // The filing has just begun.
      write_file("print", both_parts)
      wait(2s)
    })

    follower.signal(:kill)
    _ = follower.wait_for_exit(1m)
    file_into()
    expect visible() == undisturbed(both_parts)
  })
}

test "a running follower gets over a failing disk without being started again" {
  parts = List.filled_by(4, at => page("{at + 1} OF 4", "a"))
  with_tool(() => {
    _ = start_command("print out")
    for part in parts {
      wait(200ms)  // Each part is a chunk of its own, and they're all filed in one batch.
      print(part)
    }

    wait(150ms)
    simulate(only: [:error], () => wait(1s))
    wait(5s)
    expect index().contains("complete, 4 pages")
  })
}

test "a captured page outlasts an emptying and a power cut, before it's filed" {
  with_tool(() => {
    _ = start_command("print out")
    print(page("1 OF 1", "a"))
    wait(500ms)
    write_file("print", "")
    power_loss()
    expect names().is_empty()
    file_into()
    expect index().contains("complete, 1 page")
  })
}

test "whatever fails, a page is filed once, even if the next run reads it another way" {
  with_tool(() => {
    write_file("rules", odd_rules)
    write_file("print", "{odd}{smith}\x0c")
    simulate(() => { _ = run_command("print out --once --headings rules") })
    file_into()
    print("{odd_arrivals}LEE\n\x0c")
    file_with(odd_rules)
    expect visible().sum(file => file.1.count(smith)) == 1
  })
}
