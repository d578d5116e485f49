// Files printing with --headings.
import server/scenarios { CommandResult, run_command, write_file }
import ./desk {
  all_files, file_into, file_two_hotels_and_a_letter, file_with, index, ledger_file, leftover_files,
  names, one_ledger, print, refile, three_odd_pages, visible, with_tool,
}
import ../samples { ledger, night_line, odd, odd_arrivals, odd_rules, reprint, smith }

with scenarios

test "the longest label wins, and then the headings file's" {
  (rules, top, number, date, hotel) = each(
    ("night DATE", "SUNRISE INN    PRINT DATE 01/09/27", "PAGE", "DATE", "inn"),
    ("night HOTEL DATE\npage PG", "SUNRISE HOTEL    DATE 01/09/27", "PG", "HOTEL DATE", "hotel"),
  )
  with_tool(() => {
    print("{top}\nGUEST LEDGER   {number} 1 OF 1\n{date} 01/08/27\n\n{smith}\x0c")
    file_with(rules)
    expect visible().map(file => file.0)
      == one_ledger.map(name => "sunrise-{hotel}/2027-01-08/{name}")
  })
}

test "a headings file that's bad or missing is refused, and nothing changes" {
  (rules, complaint) = each(
    (some("page PG\ncolor RED\n"), "rules: line 2 has an unknown keyword"),
    (some("page PG\n\nnight\n"), "rules: line 3 has no words after its keyword"),
    (some("page PG\nprinted pg\n"), "rules: line 2 has the words that line 1 gave another keyword"),
    (some("page PG\nclerk\n"), "rules: line 2 has no words after its keyword"),
    (some("page PG\nclerk pg\n"), "rules: line 2 has the words that line 1 gave another keyword"),
    (none, "\"rules\": no such file or folder"),
  )
  with_tool(() => {
    if each(false, true) { file_two_hotels_and_a_letter() }
    print(ledger)
    if rules is some(text) { write_file("rules", text) }
    before = all_files()
    expect run_command("print out --headings rules{each(" --once", " --refile", "")}")
      == CommandResult { exit_code: 1, stderr: "print-follower: {complaint}\n" }
    expect all_files() == before
  })
}

test "a headings file makes reports of pages that would be leftovers" {
  with_tool(() => {
    print(three_odd_pages)
    file_with(odd_rules)
    expect names() == ["01-guest-ledger.rev1.txt", "02-arrivals.rev1.txt", "index.txt"]
    expect index().contains("- duplicate: page 1, printed 01/09/27 03:14 (#3)")
    expect ledger_file().contains(odd) and visible()[1].1.contains(odd_arrivals)

    file_into("plain")
    expect visible("plain").map(file => file.0) == leftover_files
    expect visible("plain")[1].1 == three_odd_pages

    print("{reprint(odd).replace("NA010", "NA011")}{smith}\x0c")
    file_with(odd_rules)
    expect names()[..2] == ["01-guest-ledger.rev1.txt", "01-guest-ledger.rev2.txt"]
  })
}

test "the hotel may come after the title, and another line may end the report" {
  (number, name, status) = each(
    (1, "01-guest-ledger.rev1.txt", "complete, 1 page"),
    (2, "01-guest-ledger.rev1.INCOMPLETE.txt", "INCOMPLETE, missing page 1"),
  )
  with_tool(() => {
    print("GUEST LEDGER   PAGE {number}\nSunrise Inn    PRINTED 01/09/27 02:14\n{night_line}\n")
    print("{smith}*** REPORT COMPLETE ***\n\x0c")
    file_with("hotel SUNRISE INN\nend REPORT COMPLETE")
    expect names() == [name, "index.txt"] and index().contains("revision 1: {status}\n")
  })
}
