// Keeps the follower running while the print file is added to, emptied and replaced.
import server/scenarios { main_host, remove_file, run_command, start_command, wait, write_file }
import ./desk { empty_print_file, has_job, index, night, print, with_tool }
import ../samples { page }

with scenarios

test "a page is captured at once, so an emptying just after it loses nothing" {
  with_tool(() => {
    follower = start_command("print out")
    wait(1s)
    for number in 1..=3 {
      print(page("{number} OF 3", "a"))
      wait(50ms)
      empty_print_file()
      wait(50ms)
    }

    expect has_job("complete, 3 pages")
    expect follower.stderr() == "the print file was emptied or replaced\n".repeat(3)
  })
}

test "a print file that can't be watched is polled" {
  with_tool(() => {
    main_host().edit_disk(disk => { disk.max_watches = 0 })
    _ = start_command("print out")
    wait(1s)
    print(page("1 OF 1", "a"))
    wait(300ms)
    empty_print_file()
    expect has_job("complete, 1 page")
  })
}

test "a signal ends the follower once it has filed the last page" {
  with_tool(() => {
    follower = start_command("print out")
    wait(1s)
    print(page("1 OF 1", "a"))
    follower.signal(each(:term, :int, :hup))
    expect follower.wait_for_exit(1s) == 0 and index().contains("complete, 1 page")
  })
}

test "the follower waits for a print file, and follows its name" {
  with_tool(() => {
    remove_file("print")
    follower = start_command("print out")
    wait(5s)
    print(page("1 OF 2", "a"))
    expect has_job("original: page 1")
    expect follower.stderr().count("capturing failed") == 1
    remove_file("print")
    print(page("2 OF 2", "b"))
    expect has_job("original: pages 1-2")
  })
}

test "capturing goes on while a folder can't be written" {
  with_tool(() => {
    write_file("out/{night}/index.txt", "mine")
    follower = start_command("print out")
    for number in 1..=2 {
      print(page("{number} OF 2", "a"))
      wait(3s)
      empty_print_file()
    }

    remove_file("out/{night}/index.txt")
    expect has_job("complete, 2 pages") and follower.stderr().contains("filing works again")
  })
}

test "a second follower is refused" {
  with_tool(() => {
    _ = start_command("print out")
    wait(1s)
    second = run_command(each("print out", "print out --once"))
    expect second.exit_code == 1 and second.stderr.contains("another follower is using")
  })
}
