# Reports from the print file

An old front desk system can only print, so a hotel's reports all end up in one endless file, which gets
emptied without warning. `print-follower` follows that file and cuts it into separate reports, in one folder
for each hotel and business night. It tells whether a repeat is a duplicate, a continuation after a jam or a
revision, and it marks a report that was abandoned or has pages missing. It runs on Linux.

## Build it and try it
These commands build the program, make up a print file with four pages in it, and file them.

    stet release -o out/print-follower
    page() {
      printf 'SUNRISE INN    PRINTED %s\nGUEST LEDGER   PAGE %s OF 2\n' "$1" "$2"
      printf 'BUSINESS DATE 01/08/27\n\n%s\n\f' "$3"
    }
    mkdir -p tmp/demo
    { page 02:14 1 'SMITH  59.00'; page 02:20 2 'TOTAL  59.00'; page 03:00 1 'SMITH  59.00'
      page 04:00 1 'SMITH  61.00'; } > tmp/demo/print
    out/print-follower tmp/demo/print tmp/demo/reports --once
    cat tmp/demo/reports/sunrise-inn/2027-01-08/index.txt

The last one shows the night's index, which lists the reports beside it. `#3` is the third page that was ever
captured.

    SUNRISE INN
    Business night of 2027-01-08

    01-guest-ledger.rev1.txt
      GUEST LEDGER, revision 1: complete, 2 pages, put together from 2 printings
      - original: page 1, printed 02:14 (#1)
      - continuation: page 2, printed 02:20 (#2)
      - duplicate: page 1, printed 03:00 (#3)

    01-guest-ledger.rev2.INCOMPLETE.txt  <- printed last
      GUEST LEDGER, revision 2: INCOMPLETE, still printing or abandoned, missing page 2
      - revision: page 1, printed 04:00 (#4)

A page that can't be placed is a *leftover*, and goes in `_leftovers/DATE/` with the reason. `.follower/` is the
follower's own record of every page, so keep it and back it up with the rest. Leave out `--once` to keep following
the file.

## What's proved, and what's only tested
The proofs start from pages that have already been read. Reading them is only tested, so a misread page can still
be filed under the wrong hotel or night, or be taken for a duplicate, a revision or a whole page. A page's *words*
are what's compared, which is its text without the printing time or a clerk's name.

**These rules about reports are proved.**
- Each of a night's pages that has a heading is listed once, in exactly one report.
- That report has the page's title, and its words under its number. It only has more words there if a printing
  broke off after just those. So copies of a page that contradict each other are never in one report.
- A report counts as complete exactly when it has every page from 1 to its final one, none is known to be cut
  short, and no page gives another count.
- No page follows the one that ends its report, assuming that pages with the same words agree on whether they end it.
- A reprint of any of a report's pages adds no revision, if it has the same words and begins with page 1. One that
  begins later may first be joined to an unfinished printing. The result adds no revision if one report already
  has all its pages.
- A printing is only a duplicate of a report that has all its words. Only a page where the printing broke off may
  be shorter than the report's. If that page is whole and its last line was finished, it can only lack whole lines.

**These rules about figures are proved.** A *figure* is a word with a digit. The proofs leave out a word with a colon,
a word with two or more of `/`, `-` and `.` (such as a date or `-59.00`), and a whole number on a line that names a
month. They also leave out what may be a clerk's code: a word with no decimals right after a clerk's label, which
below a heading has to be one space after its colon.
- Each figure below a heading is somewhere in its page's words, unless the printing stopped in its line.
- A line down there that has a figure with decimals is in its page's words just as it was printed, whatever the
  `clerk` rules are, unless it has `PRINT`, `RUN` or the first word of a `printed` rule in it.
- If a line is only in the heading because it repeats the printing time, taking out a clerk's name and a labeled
  time leaves each of its figures. Taking out the repeat itself is only tested.

**These rules about folders and files are proved.** They're about the calls that the follower makes, and not about
what a disk keeps.
- Each finished page gets the next `#` number, and is added once to the record of one folder before the progress is
  saved. That folder is named for the page's business date, or is in `_leftovers`. It stays marked for rewriting
  until its files have been written.
- Captured printing is only removed from the follower's inbox after the progress has been saved.
- A night's files are one for each report, and the index, all with different names. A report's file has the text of
  each page that the report keeps. Its name has `.INCOMPLETE`, and its first line says `INCOMPLETE` or `complete`,
  exactly as the report counts. A leftover's text is in `pages.txt`.
- Outside `.follower`, a file is only replaced or removed if the follower has listed it as written, or has noted
  its exact contents, or if it's named as the hidden draft of such a file. A name is only listed once its file has
  been made or found, and is taken off the list before the file is removed.
- A refile never saves over the records in use. The new ones don't count until they have one page for each `#`
  number, and every old and new folder is marked for rewriting.
- Nothing is captured or filed until the print file has passed the check for the follower's own files.

At run time, the program is also denied any write outside its folder.

**The rest is only tested.**
- Tests cover turning the print file into pages: taking out printer commands, working out overprinted lines, and
  cutting at breaks, resets and headings. No proof covers text that's lost there.
- They cover reading a page: its heading and where that ends, whether it's whole or ends its report, cutting its
  lines into words, and taking out the printing time and a clerk's name. That includes following a headings file,
  and that a `clerk` rule changes no heading.
- They cover that a changed figure makes a revision, and the figures that the proofs leave out, such as a heading's,
  a `CR` or `-` that stands apart, and the rest of a line that has an amount such as `$59`.
- They cover where one print job stops and the next starts, and choosing between a continuation and a revision.
- They cover the order of a file's pages, its notes on what's missing, the index and a hotel's folder name.
- They cover what a disk keeps through emptyings, kills, power cuts and failures. Each page is filed once, a refile
  is all or nothing, and a manager's files stay, even one that's saved in the middle of a run.
- They cover reading the records back, even an older version's. A refile keeps all of the pages' text, reads them
  as they would have been read from the start, and removes only the old records.
- They cover the check for the follower's own files, and exiting when the folder is lost.

## Running it

    out/print-follower PRINT_FILE FOLDER [--once] [--day-first] [--form-lines N]
                       [--headings FILE] [--refile]

It runs until SIGTERM, SIGINT or SIGHUP, and the next run carries on where it stopped.

| Option | What it does |
|-|-|
| `--once` | It files what's there and exits, with 1 if anything failed. |
| `--day-first` | It reads 08/01/27 as 8 January. |
| `--form-lines 66` | It counts 66 lines to a page, for a system that fills pages with blank lines and sends no form feed. |
| `--headings FILE` | It follows the rules in FILE. See [Describing a system's headings](#describing-a-systems-headings). |
| `--refile` | It also reads every older page again. See [Filing old pages again](#filing-old-pages-again). |

If FOLDER is removed, moved or replaced, as by a restore from a copy, the follower says so and exits with 1 within
two seconds. So run it under something that restarts it. Other failures are retried.

PRINT_FILE may be inside FOLDER. But if it's one of the follower's own files there, even through a link, the
follower says so and exits with 1, changing no file. That's only checked at the start.

## What a heading needs
A heading may have any layout, within the first eight lines of a page. It needs the hotel, the title, the night and
the page number, and may have a printing time.

| Field | Built-in labels | Examples |
|-|-|-|
| Hotel | `HOTEL:`, `PROPERTY:` | `SUNRISE INN`, `HOTEL: SUNRISE INN` |
| Title | `REPORT:`, `TITLE:` | `GUEST LEDGER`, `TITLE: Guest Ledger` |
| Night | `BUSINESS DATE`, `BUSINESS NIGHT`, `BUS DATE`, `AUDIT DATE` | `BUSINESS DATE 01/08/27`, `AUDIT DATE: 2027-01-08`, `BUS DATE 08-JAN-27` |
| Page number | `PAGE` | `PAGE 2`, `PAGE 2 OF 3`, `PAGE 2/3` |
| Printing time, anywhere on a page | `PRINTED`, `REPORT PRINTED`, `PRINT DATE`, `PRINT TIME`, `RUN DATE`, `RUN TIME` | `PRINTED 01/09/27 02:14` |
| Printing time, only in a heading | `DATE`, `TIME`, `RUN`, `DATE/TIME`, `DATE PRINTED`, `TIME PRINTED`, `DATE/TIME PRINTED`, `PRINT DATE/TIME`, `RUN DATE/TIME` | `DATE 01/09/27 - 02:14`, `TIME 0214`, `SAT 01/09/27 02:14` |

With no labels, the first name is the hotel and the second is the title. Two spaces or more separate a line's
*columns*. A later page's title may add `(CONTINUED)`, `(CONT'D)`, `(CONT.)`, `(CONT)` or `CONTINUED`. If the page
numbers have no count, an `END OF REPORT` line ends the report.

A name of two words or more is kept whole, so `NIGHT AUDIT    DATE: 01/09/27` is a title and a printing time. If a
heading could give two nights, a label that begins its column beats one that follows other words, such as
`LAST AUDIT DATE 01/07/27`. NOTES.md has the finer rules.

### The printing time
- After a label, a heading's printing time takes in each word that begins with a digit, and needs one.
  Weekdays, month names, `AM`, `PM`, `ON`, `AT`, zones such as `EST`, and a lone `-` or `@` may come
  among them. It ends at any other word. It also ends at a gap of two spaces, unless a date such as
  `01/09/27` or a clock such as `02:14` comes next, or the gap is between a month and its day or year.
- With no label, it's such a date or clock, and may begin with a weekday or a month name, as in
  `JAN 9, 2027 02:14`.
- Whatever follows it, such as `SHIFT 1`, still counts in comparing pages.
- It may also be in the heading's last line, right below the other fields, with no blank line between.
  There a date or clock is the printing time if it repeats the heading's own, as in `USER: JB   02:14`.
  So is one with a label, if the heading lacks that half, as in `TIME 02:14  CLERK JB`. The rest of the
  line still counts. The date may be such as `01/09/27`, `09JAN27` or `SAT JAN 9, 2027`, and the clock
  such as `02:14`, `2:14 AM` or, after a label, `0214`.
- A repeat may be chance, as in `ARRIVAL DATE 01/09/27`. If a copy that was printed at another time has
  the same date or clock there, it's compared like any other figure.

## Describing a system's headings
Suppose that a system prints this, which would be a leftover:

    NA010    SUNRISE INN    GENERATED 01/09/27 02:14
    12 MAIN ST, DAYTON OH
    GUEST LEDGER   PG 1 OF 1
    HOTEL DATE 01/08/27

Save these rules as `desk.txt`, and give `--headings desk.txt` to every run, since it isn't remembered.

    # Our front desk
    skip NA0*
    skip 12 Main St, Dayton OH
    night HOTEL DATE
    page PG
    printed GENERATED

| Rule | What it says |
|-|-|
| `night WORDS` | The words are a label that works as `BUSINESS DATE` does |
| `page WORDS` | They work as `PAGE` does |
| `printed WORDS` | They work as `PRINTED` does |
| `end WORDS` | A line of them works as `END OF REPORT` does |
| `hotel WORDS` | A heading's column that has just those words is the hotel, wherever it stands |
| `skip WORDS` | Such a column is no part of any name, unless a `hotel` rule matches it. It stays in the page, counts in comparing pages, and may still give a night, a page number or a time. A word may end in `*`, which matches the rest of a word |
| `clerk WORDS` | In a column that begins with the words, the rest is a clerk's name, and doesn't count in comparing pages |

Any keyword may come many times. Keywords and words match in any case, and only as whole words. Blank
lines and lines that begin with `#` are skipped. The built-in labels still work. Where labels overlap,
the longest wins, and then the file's.

If the file can't be read, or has an unknown keyword, a rule with no words, or the same words under two
keywords, the follower says so, with the line's number. It exits with 1, and changes no file.

### A reprint by another clerk
Many systems print who ran a report, so another clerk's reprint would be a revision. With `clerk USER`,
these two lines count as the same:

    BUSINESS DATE 01/08/27    USER: JB    SHIFT A
    BUSINESS DATE 01/08/27    USER:   MARY K  SHIFT A

The reprint is then a duplicate, and a job that another clerk resumes after a jam is a continuation.
- The rule is for any line of a page, so `clerk PREPARED BY` covers a footer's `Prepared by J Brown`.
- The name ends at two spaces or at the next label. After a colon, it may begin any distance away.
- The line's spacing doesn't count, but its other words do. With `SHIFT B`, the reprint is a revision.
- A line that has an amount, outside its dates and times, is compared just as it is with no `clerk` rule.
- A number in the name counts, even in brackets. The one exception is a code: the name's first word, if it's
  in a heading or just one space after a colon, as in `USER: 1042`.
- The name stays in the filed page. The hotel, title, night, page number and printing time are found as
  they are without the rule.

Run `--refile` when you add the rule or install a new version, or a reprint of a page that's already filed
will be a revision.

## Filing old pages again
Pages stay where they were filed until you stop the follower and run it with `--refile`. That works as
`--once` does, and also reads every page that was ever captured under this run's `--headings` and
`--day-first`. The print file needn't have them any more.

    $ out/print-follower tmp/demo/print tmp/demo/reports --refile --headings desk.txt
    refiled: 4 in reports, 0 in leftovers

Reports, duplicates, continuations and revisions are worked out afresh, in the order of capture. A page
in which another heading now shows is split there, and later pages' `#` numbers move up. The follower's
files that are no longer needed go, and so do the folders that this leaves empty. After a kill or a power
cut, the next run leaves the old pages all as they were or all refiled, even without `--refile`.

A year of two hotels' printing, 20,000 pages, refiles in a few seconds and about 300 MB of memory.

## Limits
These are grouped by what you'd notice. The likeliest groups come first, and so do the likeliest limits in each.

### A page is in the leftovers
- **The page number is only at the foot.** Headings are only looked for at the top of a page.
- **The heading begins with a number,** as in `0412  SUNRISE INN`, and the index says `it has no heading`. Add the rule
  `skip 0412`. A figure with a point in a column of its own, as in `RATE  59.00`, ends a heading early too.
- **A reset (`ESC @`) comes in the middle of the page,** with letters or digits both before and after it. That's
  taken for the start of another job, even if it only changes the font. The page is cut short, the rest of it is a
  leftover, and its report is never complete.
- **A title is taken for a label.** A one-word title makes `AUDIT    DATE: 01/09/27` a business date, so its page is
  a leftover, or is filed under that night by another name in its heading. A title such as `RUN 2 SUMMARY` is lost
  if it comes before the printing time, and the last word of `RUN 2 AUDIT` can then start a label too.
- **There are no form feeds, resets or `--form-lines`.** The printing is then cut after each megabyte. The page
  that's there is cut short, and the rest of it is a leftover.

### A report is never complete, or is cut short
- **It doesn't say where it ends,** by `PAGE 3 OF 3` or a line `END OF REPORT`.
- **Some of it was never captured.** No follower can capture what's printed and emptied again before it can look, as
  while it's stopped. Such pages show as missing.
- **A footer with a business date and a page number is taken for a heading.** That can happen if they're another
  page's. It can also happen with text below the footer, if that's more than two lines, if no page break has come
  yet, if the footer is laid out like the heading, or if it seems to name the hotel with another title. So a job
  that stops between `CONFIDENTIAL` and its page break is split at its footer. The rows above the footer may be
  taken for a hotel and a title.
- **With `--form-lines`, the count is out of step.** A job's last page may count as cut short until the next job
  starts. That can follow a job that's abandoned in a form's last few lines, a print file that begins in the middle
  of a page, stray blank lines, or a real top margin of more than six lines on a page that prints on its form's last
  line. In the last two cases, the page stays cut short if a reset or an emptying comes first.

### An unchanged reprint is a revision
- **Its printing time has another form.** The report may also be named after its time. A footer needs a form such as
  `PRINTED 01/09/27 02:14`, and so does a heading's second printing time on a line with a title such as
  `RUN 2 SUMMARY`. Once a heading has its names, night and page number, it ends at a blank line, or at another name
  with no printing time beside it. A `TIME 02:14` below that is a figure.
- **The first copy was filed by another version, or with other options.** Without `--refile`, an existing folder
  opens, but its pages keep their old titles and nights, or stay in the leftovers. If they were read differently, a
  reprint may be a revision or a new report. Only a page with no page break yet is read again, if more is printed on
  its sheet.
- **A number in a clerk's name changed, and it isn't a code.** That goes for `USER: DESK 2`, and for a footer's
  `USER 1042`, `USER:1042` or `Prepared by JB on 01/09/27 02:14`. A line right under the heading's other fields is
  like a footer, if it has no printing time, and has a column such as `SHIFT A` or `USER JB` with no colon after its
  first word.
- **A clerk's name comes within one space of the next column,** and so takes in its words, up to a label. A `TIME` or
  `DATE` there may do the same in the heading's last line.
- **The first copy jammed in an awkward place.** If no reset follows, that may be:
  - a row, if headings begin with a ruled line, since that joins the unfinished row. A resumed job is a revision too.
  - a heading's time line, as after the `TI` of `TIME 02:14`.
  - a footer's time, an underlined row or a UTF-8 letter, if the page is then ejected.
- **The first copy broke off in a clerk's line or a time's.** That may matter if it stopped before a clerk's amount.
  Below the heading, it does if it stopped before the end of the label, a line end or a page break follows, and the
  line is indented or has an earlier column.

### A page has the wrong hotel, night or title
- **Documents that share a title,** as guests' folios might, are all kept, but as revisions of one report.
- **A clerk's column can be taken for a hotel or a title,** if its first word has no colon, and it comes before the
  title or right after it on its line. `GUEST LEDGER   USER JB` is one title, so each clerk gets a report of their
  own. Add `skip USER *`, and `skip USER * *` for names of two words.
- **A night's label that follows other words still wins** if the business date's follows other words too, or is below
  the heading's end. So `LAST AUDIT DATE 01/07/27` gives the night if a blank line or a ruled one comes after it and
  the page number, and before the business date. One that loses is a name like any other, so above the title, it's
  taken for the title. Add `skip LAST AUDIT DATE *`.
- **A title that ends in a time's label** loses that word if a date or clock comes next, so
  `FOLIOS NOT PRINTED    01/09/27` has the title `FOLIOS NOT`.
- **A heading that's broken off can make up a hotel.** After a jam there with no reset, the next report may be filed
  under `sunrisesunrise-inn`, with another title. After an emptying, the rest of `SUNRISE INN` may be filed under
  `rise-inn`. Such a report may still be labeled complete.
- **Hotels are told apart by their folders' names.** `U.S. INN` and `US INN` get two folders, as do `O'HARE INN` and
  `O’HARE INN`. Names that differ only in vowel signs, as Hindi ones may, share one.
- **A `hotel` or `skip` rule is for one whole column,** so an address with a wide gap takes two rules. A `hotel` rule
  doesn't reach below a heading that already has two names, its night and its page number, so skip the name that's
  in the way.
- **A described label is a label wherever `PAGE` or `PRINTED` would be,** even at the end of a name or in a row. So
  with `night DATE`, a heading's `ARRIVAL DATE 01/10/27` can be its business date.

### A report is labeled complete, but has too little or mixes two printings
- **A jammed page that was ejected** is only replaced if the job resumes at or before that page. If it resumes at the
  next page, or that was its last, the report counts as complete. A full reprint is then a revision.
- **Pages from different printings can make one report,** which says that it was put together. A resumed job
  completes its report even if no page was printed both times, so nothing shows whether the figures changed in
  between. Parts of two revisions, reprinted one after the other, can look like one resumed job, and make a new
  revision. And a print file that's trimmed from the front is read again, so an old page can complete a newer
  revision that lacks it.
- **A row that begins with an end mark** ends a report that has no page count. Words may follow the mark, as in
  `END OF REPORT GL100`, so the row `END OF REPORT PERIOD  59.00` counts. With `end TOTAL`, so does any row that
  begins with `TOTAL`.
- **With `--form-lines`, an abandoned page can look whole.** It does if the job stopped in the form's last few lines,
  or if blank lines make up the rest of its form, whether above or below it.

### A changed reprint is a duplicate
- **The change looks like a printing time,** as the 12 in a heading's `PRINTED 02:14 12` or `RUN 12` does, or the
  clock in a row's `KEY PRINTED 06:30` or `BOILER RUN TIME 1:30`.
- **The change looks like a clerk's name.** A `clerk` rule is for any column that begins with its words, even in a
  row, though not for the middle of a column, as in `PAGE 1 USER: JB`. So `clerk USER` hides a change from
  `USER LOCKED` to `USER ACTIVE`. On a line with no amount, it hides one from `USER OVER  59` to `USER SHORT  59`, or
  a whole number that only moves along its line. After a colon with no name, the next column is taken for the name,
  unless it begins with a label. A count can also pass for a code, as in the row `CASHIER: 150`, or in
  `CASHIER:   150` right under a heading's other fields.
- **The page looks as if its printing broke off,** so it's compared only as far as it got. A last row of `SOLD 1` may
  be the start of `SOLD 12`, if it has no line end or its page is cut short. On a page with no page break, an
  unfinished last line isn't compared. A job's last page may lack its last rows too, if it isn't the report's last.
  The report's file has the fuller copy.

### Text is on the wrong page, garbled or missing
- **Where neither a page break nor a reset comes between two jobs,** only a heading shows where the second starts. A
  job that has none joins the page above it, and a few lines right above a heading can be taken for part of it. With
  another hotel's heading in another layout, the first line can be missed. A short page in another layout is taken
  for the footer of the abandoned one, if it has the same night and page number, and at most two lines follow those
  before the page break. That doesn't happen to another report of the same hotel that has a row.
- **Printer commands are read as Epson's ESC/P,** and one that moves the head leaves no space. Another printer's may
  be left in the text, or take some of the text with them. Epson's own `ESC EM`, `ESC ^` and `ESC &` aren't known,
  so their data can get into a hotel's name, or end a page early that's then labeled complete.
- **An abandoned command, such as a picture,** can take the next job's reset and first bytes for its own. They're only
  recovered if what a picture took has a page's label, or a reset and a line of plain words. So if a job stops just
  before a command's argument or a picture's last few bytes, the next job's text can make its page look whole.
- **Overprinting that would hide other text gets a line of its own,** after a backspace as after a carriage return.
  So an accent or a correction that's typed that way isn't applied, and one in a heading can spoil a name or end the
  heading early.
- **With `--form-lines`, stray blank lines above a heading look like a top margin.** They count as one unless the
  form's end would then cut the page off. If it would, the form is counted from the heading, with the last page's
  margin if that fits, so no row is lost. But the first lines of a page with no heading, or a ruled line on top of a
  heading, may join the page before, if that has a wider margin. After a jam, such a ruled line may do so in any case.
- **A print file that's emptied and refilled between two looks** goes unnoticed if it has the same first and last
  4 KB as were read, as it may if headings have no printing time. A change between those is then never captured.

### A refile or a restore doesn't do what you expected
- **A refile writes every folder,** so reports that a manager removed or moved away come back. If a manager's file or
  link is in the way, the refile still counts, but it exits with 1, and so do later runs until that's moved. It holds
  all the pages in memory, and needs room for a second copy of their records.
- **A refile reads each page by itself.** It never joins pages again, or cuts them again by `--form-lines`, so one
  that was split in the wrong place stays in pieces. It can split a garbled page again, even with the same options.
  What was taken for a picture's data doesn't come back.
- **A refile gives no page a page break,** so one that was cut short stays so, unless it now ends its report by an
  `end` line. If the old options missed a heading in the middle of a form, a page that a later form's end cut in two
  counts as cut short.
- **An older version kept less.** Its leftovers are taken to have had no page break, so they make reports that are cut
  short until they're reprinted. One whose text ends with its heading stays a leftover, since that line may be
  unfinished. Its pages that become leftovers go under the day of refiling. What it lost under a backspace doesn't
  come back. Nor can you go back to it, since it won't open a newer version's records.
- **Older files that are copied into FOLDER** don't replace the folder itself, so a running follower doesn't notice.
  Stop it before you restore that way.
