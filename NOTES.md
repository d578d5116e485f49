# Notes

## Rules that must always hold
1. Every captured page belongs to exactly one report, or to the leftovers.
2. A report with a gap in its page numbers, or a page known to be cut short, is never labeled complete.
3. A reprint that differs only in a printing time of README.md's forms adds no revision. Within README.md's limits,
   its clerk's name may differ too, if a `clerk` rule gives the name's label.
4. A reprint whose figures differ is never passed off as a duplicate.
5. A page is filed under the business date in its heading, and a title of two words or more is kept whole, whatever
   it ends with and whichever label is in the next column. README.md's limits give the titles that are taken for a time.
6. A printing time of README.md's forms never becomes a hotel's name or a title, and a `clerk` rule never changes a
   page's hotel, night or title.
7. Every rule about a built-in label holds for one that a headings file describes.
8. Text that follows a reset never makes the page above it whole, and none of it is lost, unless a half-sent command
   takes the reset's bytes for its own.
9. Stray blank lines never take a row from a report.
10. What has been captured is filed once, even if the print file is emptied, the pages are refiled, the follower is
    killed or the power fails.
11. Within README.md's limits, a refile gives the reports that its options would have given from the start. After a
    kill or a power cut, the next run leaves the old pages all as they were, or all refiled.
12. The follower never changes the print file, and never removes or replaces a manager's own file.
13. A follower that's still running is filing into FOLDER, or retrying a failure that can pass.

## Other rules
Pages
- Blank paper isn't a page.
- A page is cut short if it has no page break, unless it ends its report with `END OF REPORT`.
- The page that's still in the printer is filed as it stands, by the options of the run that sees more of it.
- The halves of a page are never joined across an emptying, since bytes may be missing between them.
- Where a reset separates two jobs, the first is read as if the printing had stopped there. The second starts a new
  page, with any rules or blank lines that follow the reset. Any other reset only starts a new line and a new form.
- A new heading starts a new page, even in the middle of a line, and is first tried in the layout of the one above
  it. But it's a footer in these cases:
  - It has the page's own number and nothing below it, unless it's in that layout and has another hotel, title or night.
  - It repeats the page's own heading in another layout, with `END OF REPORT` below it.
  - It has the page's own night and number in another layout, with at most two lines of text between the later of
    those and a page break, which may be a form's end. Even so, it's a heading if it names the same hotel with
    another title, or with the page's own layout and more lines after that.
- With `--form-lines`, a heading that has text above it on its form starts a new form, at the last heading's margin.
  So does the first heading after an emptying in the middle of a form.
- An abandoned picture's data is read as printing, from the first reset in it if there's one. It's taken to be
  abandoned if it has `PAGE`, or a described page label as whole words with a number or the data's end next. So it
  is if its first reset has only plain ASCII printing after it, up to a line end, with at least eight letters.
- Bold and underlining are dropped. A slash only leaves a zero as it is after a backspace.
- Two backspaces or more begin a new pass, as a carriage return does, and the rest of the line goes with it. After a
  single one, just the next mark gets the line below. Overprinting by backspace that starts beyond column 272 is
  shown from the left margin.
- A line that isn't UTF-8 is read as code page 437. A two-digit year is from 1970 to 2069.
- A page numbered 0, or above its own count, is a leftover. Leftovers go by the UTC day of capture.

Names beside labels
- A name of two words or more, even after `HOTEL:` or `REPORT:`, keeps its last word from a label of any length if two
  spaces or more follow it. The next column is then read by itself, even after a colon. So `NIGHT AUDIT:  DATE 01/09/27`
  is a name and a printing time, and so is `NIGHT AUDIT    DATE 01/09/27` with `night NIGHT AUDIT DATE`.
- Any other words can make a label. They may be one space apart, as in `ARRIVALS BUSINESS DATE 01/08/27`, or the first
  may stand alone in its column, as in `BUSINESS  DATE 01/08/27`.
- Decoration and a label such as `REPORT:` don't count among a name's words, so `*** AUDIT` and `REPORT: AUDIT` have
  one. A number counts.
- Text that isn't a name, such as `USER: JB` or what follows `PAGE 1` in its column, keeps no word from a label.
- The next column after a colon is otherwise read as if it were one space away, so `ARRIVALS LIST:  TIME 0214` is one
  name. A night's label there follows other words, and so does one right after a page number.
- A night's label that loses to another is no label, so the title `REVENUE BY BUSINESS DATE` stays whole. If its date
  would be a printing time, the label that beats it may come right after blank lines.
- If neither of two nights' labels beats the other, the first wins. But the page is a leftover if the second is on
  the same line, or comes before the heading has its names and page number.

Printing times
- In a heading, `DATE`, `TIME` and `RUN` are labels only at the start of a column or after another field, so
  `ARRIVAL DATE 01/10/27` is a name. So is a name with a bare time, as in `OUT BY 11:00`.
- With no label, a month needs a day, and then a year, a clock or no more words. `MAY 2027` and `MARCH 15 ARRIVALS`
  are names.
- Once a heading has a printing time, a later title such as `RUN 2 SUMMARY` stays whole, and a row right under the
  heading, such as `TIME 12` or `ROOM: 104  06:30`, stays a row. But either line may supply the date or the time of
  day, if the heading has only the other.
- A heading with two times labeled `PRINTED` is taken for two headings that ran together, and its page is a leftover,
  unless the second is in its last line and repeats or completes the first. The time in `SHIFT REPORT  PRINTED 02:14`
  counts as one of them.
- A heading's last line, in README.md's sense, may come below another that has the printing time, down to the page's
  ninth line. A repeat goes by its value, so `2:14 PM` repeats `14:14:09`. But a clock such as `0214` or `02.14` could
  be a figure, so it needs a label that doesn't follow other words in its column, or has to be written just as the
  heading's is.
- Below the heading, a printing time needs a label, and has at most one date and one clock. Any other number beside
  it counts, as the 12 in `FOLIOS PRINTED 12  02:14` does.

Headings files
- Words match whatever `:`, `.`, `,` or `#` is at their ends, except in an `end` rule. So `page PG` and `printed PG:`
  have the same words. An `end` rule's words may be any distance apart.
- A `#` line may be indented. A rule that isn't UTF-8 is refused.
- A label only counts if its value follows. So with `night DATE`, `DATE 02:14` is still a printing time.
- A `hotel` or `skip` column may have decoration around its words. A `hotel` rule outranks `HOTEL:`.

Clerks
- A clerk's label may have decoration before it, but no gap of two spaces inside it. Its colon may stand one space
  away. It isn't a clerk's if a night, a page number or a time is read there.
- The label that ends a name may be a night's, a page number's, a time's or another clerk's, with its value and no
  gap inside it. So `PREPARED BY NIGHT AUDIT   DATE 01/09/27` has the name `NIGHT AUDIT`. It may also be any word
  with no digit that ends in a colon, as in `USER: JB SHIFT: A`. But with `clerk USER`, the `ID:` of `USER ID: JB` is
  part of the name.
- An amount has a currency sign or `%`, which may stand apart, begins with `-`, or has a digit right after a `.` or `,`.
- A number is any word with a digit, so a date or a clock in a clerk's name counts. A `-`, `+`, `CR`, `DR`, `AM`,
  `PM` or month beside it counts with it.

Refiling
- A refile and the filing of what's new in the same run count together or not at all.
- The last line of an older version's leftover is compared, though it may be unfinished.
- If a refile splits a page that `--form-lines` ended, the forms were out of step from there on. Each such page
  that's followed by text with no heading then counts as cut short.

Reports
- Hotels are the same if their names differ only in case or punctuation, within README.md's limits. Titles may
  differ in case, spacing or decoration.
- In comparing pages, blank lines don't count. Nor does the spacing of a heading, of a line with a printing time or
  a repeat of it, or of a clerk's line with no amount, even if the name is blank. The clerk's label counts.
- A job that picks up after page 1 is first joined to the unfinished printing before it, if they agree. The two are
  then one repeat.
- A repeat that adds nothing to some revision, even an older one, is a duplicate of it.
- A repeat that adds to the revision printed last, and contradicts none of it, is a continuation. An older revision
  is only continued by a printing that has all its pages, or the same words.
- Any other repeat is a revision. It borrows no pages, so one changed page is an incomplete revision.
- A report that lacks its end is called abandoned as soon as any other page is printed.

Files
- A print file that's been replaced or cut is read again from its start, unless it still has the first and the last
  4 KB that were read. Pages that are read twice show as duplicates.
- The follower's files are rewritten or renamed as pages arrive, so notes belong in other files. Whatever is saved
  over one is still the follower's. After a crash or a failure, so is an exact copy of a file that it was making or
  removing, under the same name, and the hidden draft that an interrupted save left is removed.
- If a manager's file has a name that the follower needs, that folder waits until the file is moved.
- PRINT_FILE is refused if it's anything in `.follower`, a hard link to one of the follower's files, or the name of
  one that a manager has removed, since that may be written again.
- A failure to capture or file is logged once. Only one follower may use a FOLDER.
- The follower also exits if `.follower`, or one of the three folders in it, is removed, moved or replaced. What it
  captured just before it noticed stays in the old folder's records.
