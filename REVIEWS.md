# Reviews
Since mended: the first review's bugs 1 and 4, the second's 1, 3 (but for `FOLIOS NOT PRINTED`) and 5, the figures
that a `clerk` rule hid, and `LAST AUDIT DATE`. The other findings stand, and README.md's limits give those bugs.

## 2027-01-09, of fb84d3f
Tried on the built program: 11,000 reprints by another clerk, over layouts, labels, names and times; a jam at
every byte of a two-page job, followed by a reset, a page break, a line end or nothing; 1,200 garbled print
files, each filed at once, in pieces and by a refile; overprinting and printer commands; rows that look like
headings; and huge page numbers, lines and nights. The running follower was killed, and its print file was
emptied, renamed, removed and relinked. It was also given a cut file, a pipe, and its own report.

Nothing panicked or took more than 8 s. No page was lost to a kill or an emptying, and filing in pieces always
gave the same files as filing at once.

Below, escapes are those of `printf`, each run has `--once`, and LEDGER is:

    SUNRISE INN    PRINTED 01/09/27 02:14\nGUEST LEDGER   PAGE 1 OF 1\nBUSINESS DATE 01/08/27\n\nSMITH  59.00\n\f

A reprint has 03:14 for 02:14.

### Bugs, worst first
1. **A clerk called `NIGHT AUDIT` sends a report to the wrong night.**
   - Input: LEDGER with the first line `SUNRISE INN    USER: NIGHT AUDIT    DATE: 01/09/27`, and then the same
     with `USER: MARY`. It happens with or without `clerk USER`.
   - Right: both under 2027-01-08, their business date (rule 8), and with the rule, one report and its duplicate
     (rule 14). NOTES.md does say that `USER: JB` keeps no word from a label, but README.md's limits only
     warn of titles.
   - Got: the first is a complete report in `sunrise-inn/2027-01-09`, with no warning. The second is in 2027-01-08.
2. **A job resumed after a jam is two incomplete revisions, if headings begin with a ruled line.**
   - Input: LEDGER as pages 1 to 3 `OF 3`, each with a first line of 30 `=`. Page 2 stops after `SMITH  5`, with
     no line end or reset, and a reprint of pages 2 and 3 follows.
   - Right: one complete report, put together from 2 printings (SPEC.md), as it is without the ruled lines.
   - Got: revision 1, with the row `SMITH  5=====…` and no page 3, and revision 2, with no page 1. A full reprint
     after such a jam is also a false revision.
3. **A jam in a heading files the next report under a hotel that doesn't exist.**
   - Input: LEDGER with `    USER: JB` after its business date, stopped after `US`. Then the whole of a reprint
     with the title `ARRIVALS`.
   - Right: `sunrise-inn/2027-01-08/01-arrivals.rev1.txt`. Its heading is intact and laid out like the one above,
     and a new heading starts a page "even in the middle of a sheet or a line" (NOTES.md). The limits allow
     that lines above a heading may join it, but not that its hotel and title are lost.
   - Got: `guest-ledger/2027-01-08/01-ussunrise-inn.rev1.txt`, labeled complete, and no folder for the hotel.
     LEDGER after a job that stopped at `SUNRISE` likewise goes to `sunrisesunrise-inn`.
4. **Overprinting by backspace loses figures and strike-outs.**
   - Input: LEDGER with the row `SMITH  59.00\b\b\b\b\bXXXXX`, and a reprint with 61.00 for 59.00. Or the row
     `SMITH  59`, and a reprint with `SMITH  59\b\b--`.
   - Right: "Overprinting that would hide other text gets a line of its own" (NOTES.md), and so two revisions, as
     when the overprinting follows a `\r`. A test expects today's reading, so the owner may want to change the rule.
   - Got: both reprints are duplicates. The first file has `SMITH  XXXXX` and neither amount, and the second shows
     no strike-out. `59.00` is filed as `59-00` under five dashes, and as `VOID0` under `VOID`.
5. **Some of Epson's own commands are read as text.**
   - Input: `\x1b\x194` (ESC EM 4, the sheet feeder) before LEDGER. Or a line `\x1b^\x00\x01\x00\x0c\x00` (ESC ^, a
     9-pin picture) below its row, and then the row `JONES  61.00`.
   - Right: one whole report in `sunrise-inn`, since README.md says that commands are read as ESC/P.
   - Got: the first is filed under `4sunrise-inn`. The second is labeled complete without JONES, who is a
     leftover. The data of ESC & (defining characters) gets into the hotel's name too.
6. **With no form feeds, a good report is cut in two after each megabyte.**
   - Input: 1,100 reports titled `LEDGER 1` and so on. Each has LEDGER's heading with `PAGE 1`, the rows
     `ROOM 100     59.00` to `ROOM 149     59.00`, and `END OF REPORT\n`, and no form feed or reset.
   - Right: 1,100 complete reports, by NOTES.md's rules for pages. No limit on a sheet's size is given.
   - Got: `LEDGER 1003` is "abandoned, page 1 cut short", and its last 23 rows are a leftover.
7. **A jam in a heading's time line makes a false revision.**
   - Input: `SUNRISE INN\nGUEST LEDGER   PAGE 1 OF 1\nBUSINESS DATE 01/08/27\nTI\n`, and then that page in full, with
     `TIME 03:14` for `TI`, and LEDGER's row.
   - Right: one complete report, as when a reset follows `TI`. The limit on such jams is only for a line that's
     indented or has an earlier column.
   - Got: an abandoned revision 1, and revision 2.
8. **Punctuation parts one hotel, and vowel signs don't part two.**
   - Input: LEDGER for `U.S. INN` and `US INN`, for `O'HARE INN` and `O’HARE INN`, and for `होटल राम` and `होटल रोम`.
   - Right: one folder for each of the first two pairs, which differ only in punctuation (NOTES.md), and two
     for the last.
   - Got: `u-s-inn` and `us-inn`, and `ohare-inn` and `o-hare-inn`. The last two share a folder, as revisions 1 and 2.
9. **A refile with the same options can split a page again.**
   - Input: `INN    PRINTED 02:14\nOF PRINTED 01/09/27  LEDGER   PAGE 1\nBUSINESS DATE 01/08/27   INN    PRINTED PAGE 1 BUSINESS DATE 01/08/27\n\n`,
     and then `--refile`.
   - Right: no change (rule 13).
   - Got: one more leftover, so later `#` numbers move up. A refile changed 13 of the 1,200 garbled files.

### Known gaps that could hurt, for the owner to decide
README.md or NOTES.md allows each of these, and each was seen.
- **A changed reprint is a duplicate, and its text is in no manager's file.**
  - With `clerk USER`: `USER FEE 59.00` to `USER FEE 59.00 CR` or `USER FEE - 59.00`, and `USER 12` to `USER 13`.
  - With `clerk CASHIER`: `CASHIER OVER      59.00` to `CASHIER SHORT     59.00`, `CASHIER:      150` to 175, and
    an amount that moves to another column.
  - With no rule: `BOILER RUN TIME 1:30` to 4:30, and the title `ARRIVALS FOR  01/10/27` to 01/11/27.
- **A report is labeled complete when it isn't.** A jammed page that stops at `SMITH  5` is ejected, and it's
  the last, or the job resumes at the next. Or page 2 is printed after the figures changed, and joins the old
  page 1. Or a row begins `END OF REPORT PERIOD`.
- **Different documents become revisions of one.** With `PRINTED BY: JB` in the first line, a ledger and an
  arrivals list are revisions 1 and 2 of `printed-by-jb`, even with `clerk PRINTED BY`. Two guests' folios are too.
- **A clerk still makes a new report or revision,** in `GUEST LEDGER   USER JB` or a footer's `USER: DESK 2`.
- **Rows are taken for a heading.** The rows `AUDIT DATE 01/07/27`, `101  SMITH  2`, `102  PAGE   3` and
  `103  JONES  1` cut their page short, and make a hotel `smith-2`.
- **A reset in the middle of a page** cuts it short, and sends the rest to the leftovers.
- **A change is never captured** if the print file is refilled with the same first and last 4 KB.

No limit mentions that a heading is a leftover if it begins with a number, as in `0412  SUNRISE INN`, or has an
amount in a column of its own, as in `RATE  59.00`. `skip 0412` mends the first.

## 2027-01-09, second review, of c374b34
The code is as it was above, so those nine bugs stand, and aren't repeated. Tried on the built program:
- an emptying at every byte of three headings, and a print file that's trimmed from the front
- `--form-lines`, with footers, margins, stray blank lines and 880 emptyings, most of which lost lines
- 2,000 drawn nights of revisions, jams with a reset and resumed jobs, against the known answer
- jams at every byte of underlined, bold and accented rows and of a footer; odd titles and hotels; and a change
  to each digit of five pages
- an I/O error, a full disk or a kill at each call that opens, reads, lists, writes or syncs in a filing and in a
  refile, 3,238 runs in all
- folders left by three older versions, stopped at every byte, and then carried on or refiled
- the print file's folder and FOLDER removed, replaced or relinked under a running follower, and printing during
  a 20 MB backlog

The drawn nights, the failing calls and the older folders all came out right, and nothing panicked. Real power
cuts weren't tried. LEDGER, a reprint and the escapes are as above, and each run has `--once`, except in bug 5.

### Bugs, worst first
1. **With `--form-lines`, a few stray blank lines cut rows off every later report, and each is labeled complete.**
   - Input: `--form-lines 66`. Ten line feeds, as when the print file begins in a page's bottom margin, and then
     100 reports titled `LEDGER 0` and so on. Each has LEDGER's heading, the 56 rows `ROOM 100  59.00` to
     `ROOM 155  59.00` and six blank lines, with no form feed or reset. The blank lines may also come between jobs.
   - Right: 100 reports of 56 rows, as without the ten lines. At worst, README.md's limits let a job's last page
     "count as cut short until the next job starts".
   - Got: all 100 are labeled complete. The first has 52 rows and the rest have 55, with the others in the
     leftovers. So a reprint whose last row says 61.00 is a duplicate (rule 5), and an unchanged reprint of the first
     is revision 2 (rule 3). `--refile` doesn't mend it.
2. **A print file that's trimmed from the front completes a new revision with an old page.**
   - Input: LEDGER as `PAGE 1 OF 2`, then as `PAGE 2 OF 2` with the row `TOTAL  59.00`, and then a reprint of page 1
     with `SMITH  61.00`. Run, take the first page out of the print file, and run again.
   - Right: revision 2 still lacks page 2. "Pages that are read twice show as duplicates" (NOTES.md), and this one
     was printed once, an hour before revision 2 began.
   - Got: revision 2 is "complete, 2 pages, put together from 2 printings", with `SMITH  61.00` and `TOTAL  59.00`.
     No such report was printed. If its real page 2 follows, that makes revision 3, and the false one stays.
3. **A title that ends in `BUSINESS DATE` is filed under the day of printing.**
   - Input: `SUNRISE INN   PAGE 1 OF 1\nREVENUE BY BUSINESS DATE    01/09/27 02:14\nBUSINESS DATE 01/08/27\n\nSMITH  59.00\n\f`.
   - Right: `sunrise-inn/2027-01-08`, "whatever its title of two words or more ends with" (rule 8), as it is with
     `DATE 01/09/27` beside the title.
   - Got: `sunrise-inn/2027-01-09/01-revenue-by.rev1.txt`, labeled complete, with no warning. A reprint on 01/10/27
     is a new report in 2027-01-10. The title `FOLIOS NOT PRINTED` likewise becomes `FOLIOS NOT`.
4. **An emptying in a heading files the page under a hotel that doesn't exist.**
   - Input: `SUN`, a run, an emptying, the rest of LEDGER, and a run.
   - Right: a leftover, or a report in `sunrise-inn`. The halves are never joined (NOTES.md), but a half isn't a
     complete report, and emptying without warning is SPEC.md's own case.
   - Got: `rise-inn/2027-01-08/01-guest-ledger.rev1.txt`, labeled complete, and no folder for the hotel. Sixteen
     places in LEDGER's first line do this, and one gives the hotel `rinted-01-09-27-02-14`. If `ROOM  NAME  BALANCE` is
     right under the heading, an emptying after the hotel's line gives `guest-ledger/2027-01-08/01-room-name-balance.rev1.txt`.
5. **If FOLDER is replaced, the follower keeps running and never captures again.**
   - Input: with the follower running on `o`, restore it from a copy: `cp -a o bak; rm -r o; mv bak o`. Print a
     report, wait five seconds, empty the print file, and restart the follower.
   - Right: it files the report in `o`, since failures are "retried" (NOTES.md), or it exits, so that it's restarted.
   - Got: the report is lost. The log says that capturing "will be tried again", but no try succeeds, though
     `o/.follower` is there. After `mv o old; mkdir o`, it files into `old` and logs nothing of that.
6. **A jam in a footer's time, an underline or an accented letter makes a false revision.**
   - Input: LEDGER as `PAGE 1 OF 2`, with a blank line and the footer `PRINTED 01/09/27 02:14` below its row. It stops
     after `PRINTED 01/0`, a form feed follows, and then a reprint of both pages. Or the row is `_____\rTOTAL  59.00`
     and stops after the `\r`, or it's `MÜLLER  59.00` in UTF-8 and stops after `M\xc3`.
   - Right: one complete report, as when a plain row stops anywhere, or a reset follows. A page that broke off "is
     compared only as far as it got", and the limit on a time's line is only for one that's indented or has an
     earlier column.
   - Got: an incomplete revision 1, and revision 2.

### Known gaps that could hurt, for the owner to decide
README.md or NOTES.md allows each of these, and each was seen.
- **`<- printed last` can point to outdated figures.** Page 2 is reprinted with a new total, and then the unchanged
  page 1 that it lacks. That page is a duplicate of revision 1, which gets the mark, and revision 2 stays incomplete.
- **The first date with a night's label wins.** With `LAST AUDIT DATE 01/07/27` between the title and
  `BUSINESS DATE 01/08/27`, and the page number above them, the report is in 2027-01-07. With
  `BUSINESS DATE 01/01/27 - 01/08/27`, each night's month-to-date report is a revision in 2027-01-01.
- **Part of a hotel's name becomes every report's title,** so that different reports are revisions of one. That
  happens with `SUNRISE INN  -  DAYTON`, `S U N R I S E   I N N` and `PROPERTY: 0412  SUNRISE INN`.
- **A title with a colon isn't a name.** `ARRIVALS: BY ROOM` is a leftover, or is named for the columns below it.
- **A report falls into two incomplete ones** if page 2's title ends `CONT'D` or `, CONTINUED`, or is
  `***GUEST LEDGER (CONTINUED)***` after `***GUEST LEDGER***`.
- **If the form feed comes before each page,** the last page before an emptying stays cut short, unless it has
  `END OF REPORT`.
- **A changed first row is a duplicate** if it's `06:30  ROOM: 104`, right under a heading that has no printing time.
- **Filing can hold up capturing,** by 0.3 s in a 20 MB backlog, and by 1 s with 4,000 folios in one night. A page
  that's printed and emptied in that time is lost, as 16 of 100 were that stayed for 50 ms during the backlog.
