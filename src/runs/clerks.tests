// Files reprints by another clerk, under a clerk rule.
import server/scenarios { write_file }
import ./desk {
  empty_print_file, file_into, file_with, index, ledger_file, names, night, one_ledger, print,
  refile, two_ledgers, visible, with_tool,
}
import ../samples { head, reprint, smith }

with scenarios

const by_jb: Text = "{head.replace("01/08/27", "01/08/27    USER: JB")}{smith}\x0c"
const by_mary: Text = reprint(by_jb).replace("USER: JB", "USER: MARY K")
const user_rule = "clerk USER"

fn expect_duplicate() {
  expect names() == one_ledger
  expect index().contains("- duplicate: page 1, printed 01/09/27 03:14 (#2)")
}

test "a reprint by another clerk is a duplicate, and the first clerk's name stays in the page" {
  with_tool(() => {
    print(by_jb + by_mary)
    file_with(user_rule)
    expect_duplicate()
    expect ledger_file().contains(by_jb)

    file_into("plain")
    expect visible("plain").map(file => file.0) == two_ledgers.map(name => "{night}/{name}")
  })
}

test "another clerk may resume a job that jammed" {
  with_tool(() => {
    for (text, number) in [(by_jb, 1), (by_jb, 2), (by_mary, 2), (by_mary, 3)] {
      print(text.replace("1 OF 1", "{number} OF 3"))
    }

    file_with(user_rule)
    expect names() == one_ledger
    expect index().contains("revision 1: complete, 3 pages, put together from 2 printings")
  })
}

test "a longer name may move the rest of its line, which still counts" {
  shift = each("A", "B")
  with_tool(() => {
    print(by_jb.replace("JB", "JB    SHIFT A"))
    print(by_mary.replace("MARY K", "  MARY K  SHIFT {shift}"))
    file_with(user_rule)
    if shift == "A" { expect_duplicate() } else { expect names() == two_ledgers }
  })
}

test "a clerk's name ends at the next label" {
  with_tool(() => {
    for (top, clerk) in [(head, "JB"), (reprint(head), "MARY K")] {
      print("{top.replace("PAGE", "USER: {clerk} PAGE")}{smith}\x0c")
    }

    file_with(user_rule)
    expect_duplicate()
  })
}

test "the clerk may be in a footer" {
  with_tool(() => {
    print(by_jb.replace(smith, "{smith}\nPrepared by J Brown      CONFIDENTIAL\n"))
    print(reprint(by_jb).replace(smith, "{smith}\nPrepared by Mary King  CONFIDENTIAL\n"))
    file_with("clerk PREPARED BY")
    expect_duplicate()
  })
}

test "a clerk's label is whole words at the start of a column" {
  row = each("USERS", "KEY USER")
  with_tool(() => {
    for clerk in ["JB", "MK"] { print(by_jb.replace(smith, "{row} {clerk}\n")) }
    file_with(user_rule)
    expect names() == two_ledgers
  })
}

test "a title may begin with a clerk's label" {
  with_tool(() => {
    print(by_jb.replace("GUEST LEDGER", "USER LIST"))
    print(by_mary.replace("GUEST LEDGER", "USER NOTES"))
    file_with(user_rule)
    expect names() == ["01-user-list.rev1.txt", "02-user-notes.rev1.txt", "index.txt"]
  })
}

test "a refile follows a clerk rule, and one without it brings the revision back" {
  with_tool(() => {
    print(by_jb + by_mary)
    file_into()
    empty_print_file()
    write_file("clerks", user_rule)
    refile(" --headings clerks", 2, 0)
    expect_duplicate()
    expect ledger_file().contains(by_jb)

    refile("", 2, 0)
    expect names() == two_ledgers and visible()[1].1.contains(by_mary)
  })
}

test "a clerk's line counts if it has a currency sign, and so does what's beside a number in the name" {
  (first, again) = each(
    ("USER FEE £59", "USER TAX £59"),
    ("USER FEE ¥59", "USER TAX ¥59"),
    ("USER JB 59", "USER JB + 59"),
    ("USER JB JAN 9", "USER JB FEB 9"),
    ("Prepared by JB on 01/09/27 02:14", "Prepared by JB on 01/09/27 03:14"),
  )
  with_tool(() => {
    print("{head}{first}\n\x0c{reprint(head)}{again}\n\x0c")
    file_with("clerk USER\nclerk PREPARED BY")
    expect names() == two_ledgers
  })
}
