# Reviews

## 2027-01-09, of fb84d3f
Tried on the built program: 11,000 reprints by another clerk, over layouts, labels, names and times; a jam at
every byte of a two-page job, followed by a reset, a page break, a line end or nothing; 1,200 garbled print
files, each filed at once, in pieces and by a refile; overprinting and printer commands; rows that look like
headings; and huge page numbers, lines and nights. The running follower was killed, and its print file was
emptied, renamed, removed and relinked. It was also given a cut file, a pipe, and its own report.

Nothing panicked or took more than 8 s. No page was lost to a kill or an emptying, and filing in pieces always
gave the same files as filing at once.

Below, escapes are those of `printf`, each run has `--once`, and LEDGER is:

    SUNRISE INN    PRINTED 01/09/27 02:14\nGUEST LEDGER   PAGE 1 OF 1\nBUSINESS DATE 01/08/27\n\nSMITH  59.00\n\f

A reprint has 03:14 for 02:14.

### Bugs, worst first
1. **A clerk called `NIGHT AUDIT` sends a report to the wrong night.**
   - Input: LEDGER with the first line `SUNRISE INN    USER: NIGHT AUDIT    DATE: 01/09/27`, and then the same
     with `USER: MARY`. It happens with or without `clerk USER`.
   - Right: both under 2027-01-08, their business date (rule 8), and with the rule, one report and its duplicate
     (rule 14). NOTES.md does say that `USER: JB` keeps no word from a label, but README.md's limits only
     warn of titles.
   - Got: the first is a complete report in `sunrise-inn/2027-01-09`, with no warning. The second is in 2027-01-08.
2. **A job resumed after a jam is two incomplete revisions, if headings begin with a ruled line.**
   - Input: LEDGER as pages 1 to 3 `OF 3`, each with a first line of 30 `=`. Page 2 stops after `SMITH  5`, with
     no line end or reset, and a reprint of pages 2 and 3 follows.
   - Right: one complete report, put together from 2 printings (SPEC.md), as it is without the ruled lines.
   - Got: revision 1, with the row `SMITH  5=====…` and no page 3, and revision 2, with no page 1. A full reprint
     after such a jam is also a false revision.
3. **A jam in a heading files the next report under a hotel that doesn't exist.**
   - Input: LEDGER with `    USER: JB` after its business date, stopped after `US`. Then the whole of a reprint
     with the title `ARRIVALS`.
   - Right: `sunrise-inn/2027-01-08/01-arrivals.rev1.txt`. Its heading is intact and laid out like the one above,
     and a new heading starts a page "even in the middle of a sheet or a line" (NOTES.md). The limits allow
     that lines above a heading may join it, but not that its hotel and title are lost.
   - Got: `guest-ledger/2027-01-08/01-ussunrise-inn.rev1.txt`, labeled complete, and no folder for the hotel.
     LEDGER after a job that stopped at `SUNRISE` likewise goes to `sunrisesunrise-inn`.
4. **Overprinting by backspace loses figures and strike-outs.**
   - Input: LEDGER with the row `SMITH  59.00\b\b\b\b\bXXXXX`, and a reprint with 61.00 for 59.00. Or the row
     `SMITH  59`, and a reprint with `SMITH  59\b\b--`.
   - Right: "Overprinting that would hide other text gets a line of its own" (NOTES.md), and so two revisions, as
     when the overprinting follows a `\r`. A test expects today's reading, so the owner may want to change the rule.
   - Got: both reprints are duplicates. The first file has `SMITH  XXXXX` and neither amount, and the second shows
     no strike-out. `59.00` is filed as `59-00` under five dashes, and as `VOID0` under `VOID`.
5. **Some of Epson's own commands are read as text.**
   - Input: `\x1b\x194` (ESC EM 4, the sheet feeder) before LEDGER. Or a line `\x1b^\x00\x01\x00\x0c\x00` (ESC ^, a
     9-pin picture) below its row, and then the row `JONES  61.00`.
   - Right: one whole report in `sunrise-inn`, since README.md says that commands are read as ESC/P.
   - Got: the first is filed under `4sunrise-inn`. The second is labeled complete without JONES, who is a
     leftover. The data of ESC & (defining characters) gets into the hotel's name too.
6. **With no form feeds, a good report is cut in two after each megabyte.**
   - Input: 1,100 reports titled `LEDGER 1` and so on. Each has LEDGER's heading with `PAGE 1`, the rows
     `ROOM 100     59.00` to `ROOM 149     59.00`, and `END OF REPORT\n`, and no form feed or reset.
   - Right: 1,100 complete reports, by NOTES.md's rules for pages. No limit on a sheet's size is given.
   - Got: `LEDGER 1003` is "abandoned, page 1 cut short", and its last 23 rows are a leftover.
7. **A jam in a heading's time line makes a false revision.**
   - Input: `SUNRISE INN\nGUEST LEDGER   PAGE 1 OF 1\nBUSINESS DATE 01/08/27\nTI\n`, and then that page in full, with
     `TIME 03:14` for `TI`, and LEDGER's row.
   - Right: one complete report, as when a reset follows `TI`. The limit on such jams is only for a line that's
     indented or has an earlier column.
   - Got: an abandoned revision 1, and revision 2.
8. **Punctuation parts one hotel, and vowel signs don't part two.**
   - Input: LEDGER for `U.S. INN` and `US INN`, for `O'HARE INN` and `O’HARE INN`, and for `होटल राम` and `होटल रोम`.
   - Right: one folder for each of the first two pairs, which differ only in punctuation (NOTES.md), and two
     for the last.
   - Got: `u-s-inn` and `us-inn`, and `ohare-inn` and `o-hare-inn`. The last two share a folder, as revisions 1 and 2.
9. **A refile with the same options can split a page again.**
   - Input: `INN    PRINTED 02:14\nOF PRINTED 01/09/27  LEDGER   PAGE 1\nBUSINESS DATE 01/08/27   INN    PRINTED PAGE 1 BUSINESS DATE 01/08/27\n\n`,
     and then `--refile`.
   - Right: no change (rule 13).
   - Got: one more leftover, so later `#` numbers move up. A refile changed 13 of the 1,200 garbled files.

### Known gaps that could hurt, for the owner to decide
README.md or NOTES.md allows each of these, and each was seen.
- **A changed reprint is a duplicate, and its text is in no manager's file.**
  - With `clerk USER`: `USER FEE 59.00` to `USER FEE 59.00 CR` or `USER FEE - 59.00`, and `USER 12` to `USER 13`.
  - With `clerk CASHIER`: `CASHIER OVER      59.00` to `CASHIER SHORT     59.00`, `CASHIER:      150` to 175, and
    an amount that moves to another column.
  - With no rule: `BOILER RUN TIME 1:30` to 4:30, and the title `ARRIVALS FOR  01/10/27` to 01/11/27.
- **A report is labeled complete when it isn't.** A jammed page that stops at `SMITH  5` is ejected, and it's
  the last, or the job resumes at the next. Or page 2 is printed after the figures changed, and joins the old
  page 1. Or a row begins `END OF REPORT PERIOD`.
- **Different documents become revisions of one.** With `PRINTED BY: JB` in the first line, a ledger and an
  arrivals list are revisions 1 and 2 of `printed-by-jb`, even with `clerk PRINTED BY`. Two guests' folios are too.
- **A clerk still makes a new report or revision,** in `GUEST LEDGER   USER JB` or a footer's `USER: DESK 2`.
- **Rows are taken for a heading.** The rows `AUDIT DATE 01/07/27`, `101  SMITH  2`, `102  PAGE   3` and
  `103  JONES  1` cut their page short, and make a hotel `smith-2`.
- **A reset in the middle of a page** cuts it short, and sends the rest to the leftovers.
- **A change is never captured** if the print file is refilled with the same first and last 4 KB.

No limit mentions that a heading is a leftover if it begins with a number, as in `0412  SUNRISE INN`, or has an
amount in a column of its own, as in `RATE  59.00`. `skip 0412` mends the first.
