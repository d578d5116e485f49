# Reports from the print file

`print-follower` follows the file that a hotel's front desk system prints to, and cuts it into
reports, in one folder for each hotel and business night. It tells a duplicate from a continuation
after a jam and from a revision, and marks what's abandoned or has pages missing. It runs on Linux.

    stet release -o out/print-follower    # builds it
    out/print-follower PRINT_FILE FOLDER [--once] [--day-first] [--form-lines N]
                       [--headings FILE] [--refile]

It runs until SIGTERM, SIGINT or SIGHUP, and the next run carries on where it stopped. `--once` files
what's there and exits, with 1 if anything failed. `--day-first` reads 08/01/27 as 8 January.
`--form-lines 66` is for a system that fills each page with blank lines and sends no form feed.
`--headings` and `--refile` have their own sections below.

If FOLDER is removed, moved or replaced, as by a restore from a copy, the follower says so and exits with 1
within two seconds. So run it under something that restarts it. Other failures are retried.

PRINT_FILE may be inside FOLDER. But if it's one of the follower's own files there, even through a link,
the follower says so and exits with 1, changing no file. That's only checked at the start.

## Try it

    page() {
      printf 'SUNRISE INN    PRINTED %s\nGUEST LEDGER   PAGE %s OF 2\n' "$1" "$2"
      printf 'BUSINESS DATE 01/08/27\n\n%s\n\f' "$3"
    }
    mkdir -p tmp/demo
    { page 02:14 1 'SMITH  59.00'; page 02:20 2 'TOTAL  59.00'; page 03:00 1 'SMITH  59.00'
      page 04:00 1 'SMITH  61.00'; } > tmp/demo/print
    out/print-follower tmp/demo/print tmp/demo/reports --once
    cat tmp/demo/reports/sunrise-inn/2027-01-08/index.txt

The index lists the reports beside it. `#3` is the third page that was ever captured.

    SUNRISE INN
    Business night of 2027-01-08

    01-guest-ledger.rev1.txt
      GUEST LEDGER, revision 1: complete, 2 pages, put together from 2 printings
      - original: page 1, printed 02:14 (#1)
      - continuation: page 2, printed 02:20 (#2)
      - duplicate: page 1, printed 03:00 (#3)

    01-guest-ledger.rev2.INCOMPLETE.txt  <- printed last
      GUEST LEDGER, revision 2: INCOMPLETE, still printing or abandoned, missing page 2
      - revision: page 1, printed 04:00 (#4)

A page that can't be placed goes in `_leftovers/DATE/`, with the reason. `.follower/` is the
follower's own record of every page, so keep it and back it up with the rest.

## What a heading needs
In any layout, within the first eight lines of a page:

| Field | Such as |
|-|-|
| The hotel, and then the title | The first two names, at least two spaces apart, or `HOTEL:` and `REPORT:` |
| The night | `BUSINESS DATE 01/08/27`, `AUDIT DATE: 2027-01-08` or `BUS DATE 08-JAN-27` |
| The page number | `PAGE 2`, `PAGE 2 OF 3` or `PAGE 2/3`. With no count, an `END OF REPORT` line ends the report |
| The printing time, if any | `PRINTED 01/09/27 - 02:14`, `TIME 0214` or `SAT 01/09/27 02:14` |

The labels are listed at the top of src/styles.stet. NOTES.md has the finer rules.

### A name beside a label
- A name of two words or more keeps its last word when two or more spaces follow it, even if that word
  and the next column's first would spell a label. The next column is then read by itself. So
  `NIGHT AUDIT    DATE: 01/09/27` is a title and a printing time, and the heading still needs a business
  date, or its page is a leftover. The same goes for a name after `HOTEL:` or `REPORT:`.
- Any other two words can make a label. They may be one space apart, as in
  `ARRIVALS BUSINESS DATE 01/08/27`, or the first may stand alone in its column, as in
  `BUSINESS  DATE 01/08/27`.
- Where a heading could give two nights, a label that begins its column beats one that follows other words,
  such as `LAST AUDIT DATE 01/07/27`, or `USER: NIGHT AUDIT    DATE: 01/09/27`. The loser is then no night's
  label, so the title `REVENUE BY BUSINESS DATE` stays whole. Otherwise the first wins, or the page is a
  leftover if the second comes before the heading has its names and page number, or on the same line.

### The printing time
- Its labels are `PRINTED`, `REPORT PRINTED`, `DATE`, `TIME`, `DATE/TIME` and `RUN`. `DATE`, `TIME` and
  `DATE/TIME` may also have `PRINT` or `RUN` before them, or `PRINTED` after them.
- After a label, it takes in each word that begins with a digit, whatever its form, and needs one.
  Weekdays, month names, `AM`, `PM`, `ON`, `AT`, zones such as `EST`, and a lone `-` or `@` may come
  among them. It ends at any other word. It also ends at a gap of two spaces, unless a date such as
  `01/09/27` or a clock such as `02:14` comes next, or the gap is between a month and its day or year.
- With no label, it's such a date or clock, and may begin with a weekday or a month name, as in
  `JAN 9, 2027 02:14`.
- Whatever follows it, such as `SHIFT 1`, still counts in comparing pages.
- It may also be in the heading's last line, right below the other fields, with no blank line between.
  There a date or clock is the printing time if it repeats the heading's own, as in `USER: JB   02:14`.
  So is one with a label, if the heading lacks that half, as in `TIME 02:14  CLERK JB`. The rest of the
  line still counts. The date may be such as `01/09/27`, `09JAN27` or `SAT JAN 9, 2027`, and the clock
  such as `02:14`, `2:14 AM` or, after a label, `0214`.
- A repeat may be chance, as in `ARRIVAL DATE 01/09/27`. If a copy that was printed at another time has
  the same date or clock there, it's compared like any other figure.

## Describing a system's headings
Suppose that a system prints this, which would be a leftover:

    NA010    SUNRISE INN    GENERATED 01/09/27 02:14
    12 MAIN ST, DAYTON OH
    GUEST LEDGER   PG 1 OF 1
    HOTEL DATE 01/08/27

Save these rules as `desk.txt`, and give `--headings desk.txt` to every run, since it isn't remembered.

    # Our front desk
    skip NA0*
    skip 12 Main St, Dayton OH
    night HOTEL DATE
    page PG
    printed GENERATED

| Rule | What it says |
|-|-|
| `night WORDS` | The words are a label that works as `BUSINESS DATE` does |
| `page WORDS` | They work as `PAGE` does |
| `printed WORDS` | They work as `PRINTED` does |
| `end WORDS` | A line of them works as `END OF REPORT` does |
| `hotel WORDS` | A heading's column that has just those words is the hotel, wherever it stands |
| `skip WORDS` | Such a column is no part of any name, unless a `hotel` rule matches it. It stays in the page, and counts in comparing pages. A word may end in `*`, which matches the rest of a word |
| `clerk WORDS` | In a column that begins with the words, the rest is a clerk's name, and doesn't count in comparing pages |

Any keyword may come many times. Keywords and words match in any case, and only as whole words. Blank
lines and lines that begin with `#` are skipped. The built-in labels still work. Where labels overlap,
the longest wins, and then the file's.

If the file can't be read, or has an unknown keyword, a rule with no words, or the same words under two
keywords, the follower says so, with the line's number. It exits with 1, and changes no file.

### A reprint by another clerk
Many systems print who ran a report, so another clerk's reprint would be a revision. With `clerk USER`,
these two lines count as the same:

    BUSINESS DATE 01/08/27    USER: JB    SHIFT A
    BUSINESS DATE 01/08/27    USER:   MARY K  SHIFT A

The reprint is then a duplicate, and a job that another clerk resumes after a jam is a continuation.
- The rule is for any line of a page, so `clerk PREPARED BY` covers a footer's `Prepared by J Brown`.
- The name ends at two spaces or at the next label. After a colon, it may begin any distance away.
- The line's spacing doesn't count, but its other words do. With `SHIFT B`, the reprint is a revision.
- A line that has an amount, outside its dates and times, is compared just as it is with no `clerk` rule.
- A number in the name counts, even in brackets. The one exception is a code: the name's first word, if it's
  in a heading or just one space after a colon, as in `USER: 1042`.
- The name stays in the filed page. The hotel, title, night, page number and printing time are found as
  they are without the rule.

Run `--refile` when you add the rule or install a new version, or a reprint of a page that's already filed will be a revision.

## Filing old pages again
Pages stay where they were filed until you stop the follower and run it with `--refile`. That works as
`--once` does, and also reads every page that was ever captured under this run's `--headings` and
`--day-first`. The print file needn't have them any more.

    $ out/print-follower tmp/demo/print tmp/demo/reports --refile --headings desk.txt
    refiled: 4 in reports, 0 in leftovers

Reports, duplicates, continuations and revisions are worked out afresh, in the order of capture. A page
in which another heading now shows is split there, and later pages' `#` numbers move up. The follower's
files that are no longer needed go, and so do the folders that this leaves empty. After a kill or a power
cut, the next run leaves the old pages all as they were or all refiled, even without `--refile`.

A year of two hotels' printing, 20,000 pages, refiles in a few seconds and about 300 MB of memory.

## Limits
- **Other forms of printing time aren't recognized.** A reprint then becomes a revision, or a report
  named after its time. The rule above is only for headings, so a footer needs a form such as
  `PRINTED 01/09/27 02:14`. So does a heading's second printing time, if it's on a line with a title
  such as `RUN 2 SUMMARY`.
- **What fits that rule is taken for the printing time,** even if it meant something else, as the 12
  in a heading's `PRINTED 02:14 12` or `RUN 12` might, or the clock in a row's `KEY PRINTED 06:30`. A
  title such as `RUN 2 SUMMARY` that comes before the printing time is lost, which can make its page a
  leftover.
- **A row's labeled time** is taken for the printing time too. So a reprint whose only change is in
  `BOILER RUN TIME 1:30` is a duplicate.
- **A title of one word can be taken for the start of a label.** `AUDIT    DATE: 01/09/27` is read as a
  business date, so its page is a leftover, or is filed under that night by another name in its
  heading. So can the last word of a title that's lost as above, such as `RUN 2 AUDIT`.
- **A night's label that follows other words still wins** if the business date's follows other words too, or is
  below the heading's end. So `LAST AUDIT DATE 01/07/27` gives the night if a blank line or a ruled one comes
  after it and the page number, and before the business date. One that loses is a name like any other, so above
  the title, it's taken for the title. Add `skip LAST AUDIT DATE *`.
- **A title that ends in a time's label** loses that word if a date or clock comes next, so
  `FOLIOS NOT PRINTED    01/09/27` has the title `FOLIOS NOT`.
- **Hotels are told apart by their folders' names.** `U.S. INN` and `US INN` get two folders, as do `O'HARE INN`
  and `O’HARE INN`. Names that differ only in vowel signs, as Hindi ones may, share one.
- **Without `--refile`, pages that are already filed aren't read again.** An existing folder still opens,
  and they stay where they are, under their old titles and nights, or in the leftovers. If the version or
  the options that filed one read it differently, its next reprint may be filed as a revision or a new
  report. Only a page with no page break yet is read again, if more is printed on its sheet.
- **A described label is a label wherever `PAGE` or `PRINTED` would be,** even at the end of a name or in a
  row. So with `night DATE`, a heading's `ARRIVAL DATE 01/10/27` can be its business date. And with `end TOTAL`,
  any row that begins with `TOTAL` ends a report that has no page count.
- **A `hotel` or `skip` rule is for one whole column,** which ends at two spaces. An address with a wide gap
  takes two rules. A `hotel` rule doesn't reach below a heading that already has two names, its night and
  its page number, so skip the name that's in the way.
- **A `clerk` rule is for any column that begins with its words,** even in a row. So with `clerk USER`, a reprint
  whose only change is from `USER LOCKED` to `USER ACTIVE` is a duplicate. On a line with no amount, so is one
  from `USER OVER  59` to `USER SHORT  59`, or where a whole number only moves along its line. After
  a colon with no name, the next column is taken for the name, unless it begins with a label. And the words
  aren't found in the middle of a column, as in `PAGE 1 USER: JB`.
- **A count can pass for a clerk's code,** as in the row `CASHIER: 150`, or in `CASHIER:   150` right under a
  heading's other fields. A change in it is then a duplicate.
- **Any other number in a clerk's name makes a revision when it changes,** as in `USER: DESK 2`, or a footer's
  `USER 1042`, `USER:1042` or `Prepared by JB on 01/09/27 02:14`. A line right under the heading's other fields
  is like a footer, if it has no printing time, and has a column such as `SHIFT A` or `USER JB` with no colon
  after its first word. A page that breaks off in a clerk's line, before its amount, may make a revision too.
- **A clerk's column can be taken for a hotel or a title,** if its first word has no colon, and it comes
  before the title or right after it on its line. `GUEST LEDGER   USER JB` is one title, so each clerk
  gets a report of their own. Add `skip USER *`, and `skip USER * *` for names of two words.
- **A name that comes within one space of the next column** takes in its words, up to a label. The reprint
  is then a revision. It may also be one if that column is a `TIME` or `DATE` in the heading's last line.
- **A page that breaks off in a clerk's line,** below the heading and before the end of the clerk's label,
  keeps that line's spacing. If a line end or a page break follows, and the line is indented or has an
  earlier column, the job's reprint is a revision. The same goes for a line with a printing time.
- **A refile never joins pages again, or cuts them again by `--form-lines`.** Each is read by itself. So a
  page that the old options or an older version split in the wrong place stays in pieces. What they took for a
  picture's data doesn't come back, and nor does what an older version lost under a backspace.
- **A refile can split a garbled page again,** even with the same options, and later `#` numbers then move up.
- **A refile gives no page a page break,** so one that was cut short stays so, unless it now ends its report
  by an `end` line. If the old options missed a heading in the middle of a form, a page that a later
  form's end cut in two counts as cut short.
- **An older version kept less.** Its leftovers are taken to have had no page break, so they make reports
  that are cut short until they're reprinted. One whose text ends with its heading stays a leftover, since
  that line may be unfinished. Its pages that become leftovers go under the day of refiling.
- **A refile writes every folder,** so reports that a manager removed or moved away come back. If a
  manager's file or link is in the way, the refile still counts, but it exits with 1, and so do later runs
  until that's moved. It holds all the pages in memory, and needs room for a second copy of their records.
- **Headings** are only looked for at the top of a page. A page number that's only at the foot isn't
  found, and the page is a leftover. Once a heading has its names, night and page number, it ends at a
  blank line, or at another name with no printing time beside it. A `TIME 02:14` below that is a figure.
- **A footer that has a business date and a page number** can be taken for a heading if they're another
  page's. So can one with text below it, if that's more than two lines, if no page break has come yet, if
  it's laid out like the heading, or if it seems to name the hotel with another title. Its page is then
  cut short, and the rows above the footer may be taken for a hotel and a title. So a job that stops
  between `CONFIDENTIAL` and its page break is split at its footer.
- **A short page in another layout** is taken for the footer of an abandoned page above it, if no reset
  comes between them, it has the same night and page number, and at most two lines follow those before
  the page break. That doesn't happen to another report of the same hotel that has a row.
- **A reset (`ESC @`) in the middle of a page** is taken for the start of another job, if the page has
  letters or digits both before and after it. So if a system resets there just to change the font, each
  such page is cut short, the rest of it is a leftover, and its report is never complete.
- **Where neither a page break nor a reset comes between two jobs,** only a heading shows where the second
  starts. A job that has none joins the page above it, and a few lines right above a heading can be taken
  for part of it. With another hotel's heading in another layout, the first line can be missed.
- **A jam in a heading, with no reset after it,** can give the next report a hotel that doesn't exist, such as
  `sunrisesunrise-inn`, and another title. It may still be labeled complete.
- **So can an emptying in a heading.** The rest of `SUNRISE INN` may be filed under `rise-inn`.
- **If headings begin with a ruled line,** that joins a row that a jam left unfinished, unless a reset comes
  between. The resumed job or the reprint is then a revision.
- **Some other jams make a false revision too,** if no reset follows: one in a heading's time line, as after the `TI`
  of `TIME 02:14`, and one that's ejected in the middle of a footer's time, an underlined row or a UTF-8 letter.
- **With no form feeds, resets or `--form-lines`,** the printing is cut after each megabyte. The page that's there is
  cut short, and the rest of it is a leftover.
- **With `--form-lines`,** a job that's abandoned in a form's last few lines can't be told from one that
  filled it. After that, or if the print file begins in the middle of a page, each job's last page may
  count as cut short until the next job starts.
- **Stray blank lines above a heading look like a top margin.** With `--form-lines`, they count as one unless
  the form's end would then cut the page off. If it would, the form is counted from the heading, with the
  last page's margin if that fits, so no row is lost. But:
  - A job's last page may count as cut short until the next job starts, and stays so if a reset or an emptying
    comes first. So may one that has a real margin of more than six lines, and prints on its form's last line.
  - An abandoned page looks whole if blank lines make up the rest of its form, whether above or below it.
  - The first lines of a page with no heading, or a ruled line on top of a heading, may join the page before,
    if that has a wider margin. After a jam, such a ruled line may do so in any case.
- **A report has to say where it ends,** by `PAGE 3 OF 3` or a line `END OF REPORT`. One that has
  neither is never labeled complete.
- **Words may follow `END OF REPORT`,** as in `END OF REPORT GL100`. So a row such as
  `END OF REPORT PERIOD  59.00` makes a report with no page count complete too early.
- **Printer commands** are read as Epson's ESC/P. Another printer's may be left in the text, or take some
  of the text with them. A command that moves the head leaves no space. A command that's abandoned, such as
  a picture, can take the next job's reset and first bytes for its own. They're only recovered if what a
  picture took has a page's label, or a reset and a line of plain words. So if a job stops just before a
  command's argument or a picture's last few bytes, the next job's text can make its page look whole.
- **Epson's `ESC EM`, `ESC ^` and `ESC &` aren't known,** so their data is read as printing. It can get into a
  hotel's name, or end a page early that's then labeled complete.
- **Overprinting that would hide other text gets a line of its own,** after a backspace as after a carriage return.
  So an accent or a correction that's typed that way isn't applied, and one in a heading can spoil a name or
  end the heading early.
- **Documents that share a title,** as guests' folios might, are all kept, but as revisions of one
  report.
- **A resumed job** completes its report even if no page was printed both times, so nothing shows
  whether the figures changed in between. The report says that it was put together.
- **A jammed page that was ejected** is only replaced if the job resumes at or before that page. If it
  resumes at the next page, or that was its last, the report counts as complete. A full reprint is then a
  revision.
- **A page where the printing broke off** is compared only as far as it got. A last row of `SOLD 1` may
  be the start of `SOLD 12`, if it has no line end or its page is cut short. On a page with no page break,
  an unfinished last line isn't compared. If the report has a fuller copy, that's the one in its file.
  So a shorter page is a repeat wherever the printing may have stopped. That includes a job's last page
  that lacks its last rows, if it isn't the report's last.
- **Parts of two revisions,** reprinted one after the other, can look like one resumed job. They then
  make a new revision, which says that it was put together.
- **A print file that's trimmed from the front** is read again from its start. An old page can then complete a
  newer revision that lacks it, which says that it was put together.
- **Older files that are copied into FOLDER** don't replace the folder itself, so a running follower doesn't
  notice. Stop it before you restore that way.
- **A print file that's emptied and refilled between two looks** goes unnoticed if it has the same first
  and last 4 KB as were read, as it may if headings have no printing time. A change between those is
  then never captured.

## What's proved
A page's *words* are what's compared: its text, without the printing time or a clerk's name. The rules
start from pages that have already been read. Reading them is only tested, so a misread page can still be
filed under the wrong hotel or night, or be taken for a duplicate, a revision or a whole page.

Reports
- Each of a night's pages that has a heading is listed in exactly one report, once.
- That report has the page's title, and its words under its number. It only has more words there if a
  printing broke off after just those. So copies of a page that contradict each other are never in one
  report. Deciding where one print job stops and the next starts is only tested.
- A report counts as complete exactly when it has every page from 1 to its final one, none is known to
  be cut short, and no page gives another count.
- No page follows the one that ends its report. This assumes that two pages with the same words agree on
  whether they end it.
- A reprint of any of a report's pages adds no revision, if it has the same words and begins with page 1.
  One that begins later may first be joined to an unfinished printing, and that choice is only tested.
  The result adds no revision if one report already has all its pages.
- A printing is only recorded as a duplicate of a report that has all its words. Only a page where the
  printing broke off may be shorter than the report's. If that page is whole and its last line was
  finished, it can only lack whole lines.
- Each figure below a heading is somewhere in its page's words, unless the printing stopped in its line.
  That a changed figure then makes a revision is only tested. A figure is a word with a digit, so a `CR`
  or a `-` that stands apart isn't covered. These are only tested too:
  - a word with a colon in it, such as `02:14`
  - a word with two or more of `/`, `-` and `.` in it, such as a date or the negative amount `-59.00`
  - a whole number on a line that names a month
  - a word with no decimals that's one space after the colon of a clerk's label
  - figures in a heading and its last line
- A line down there that has such a figure with decimals, as `59.00` has, is in its page's words just as it
  was printed, whatever the `clerk` rules are. That's only tested if the line has `PRINT`, `RUN` or the first word of a
  `printed` rule in it, and for other amounts, such as `$59`.

Folders and files
- Each finished page gets the next serial, which is its `#` number. It's added once to the record of one
  folder, before the follower saves its progress. That folder is named for the page's business date, or is
  in `_leftovers`. It stays marked for rewriting until its files have been written.
- A night's files are one for each report, and the index, all with different names. A report's file has
  the text of each page that the report keeps. Its name has `.INCOMPLETE`, and its first line says
  `INCOMPLETE` or `complete`, exactly as the report counts. A leftover's text is in `pages.txt`. The
  order of the pages, the notes on what's missing, the index and a hotel's folder name are only tested.
- Outside `.follower`, a file is only replaced or removed if the follower has listed it as written, or
  has noted its exact contents, or if it's named as the hidden draft of such a file. A name is only listed
  as written once its file has been made or found, and is taken off the list before the file is removed.
- A refile writes new records, and never saves over those in use. The new ones don't count until they
  have one page for each serial, and every old and new folder is marked for rewriting. It's only tested
  that they have all of the old pages' text, that they read as they would have from the start, and that
  only the old records are removed.
- Captured printing is only removed from the follower's inbox after the progress has been saved.
- Nothing is captured or filed until the check for the follower's own files has passed PRINT_FILE. The
  check itself is only tested.

Only tested
- What a disk keeps, since the proofs are about the calls that the follower makes. That includes filing
  each page once through emptyings, kills, power cuts and a failing disk, a refile being all or nothing
  through those, and a manager's files outlasting them, even one that's saved in the middle of a run.
  Reading the records back is only tested too.
- Turning the print file into pages: taking out printer commands, working out overprinted lines, and
  cutting at breaks, resets and headings. The proofs don't cover text that's lost there.
- Reading a page: its heading and where that ends, whether it's whole or ends its report, cutting its
  lines into words, and taking out the printing time and a clerk's name.
- Reading a headings file and following its rules, and that a `clerk` rule changes no heading.
- Choosing between a continuation and a revision.
- Exiting when FOLDER is removed, moved or replaced.

At run time, the program is denied any write outside FOLDER.

No follower can capture what's printed and emptied again before it can look, as while it's stopped.
If some of a report's pages go that way, they show as missing.
