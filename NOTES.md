# Notes

## Open questions
SPEC.md has no sample of the print file, so these are guesses. A real file would settle them.

- **What does a heading look like?** We take the first lines of a page, with a hotel, a title, a
  business date and a page number. A page number that's only at the foot of the page isn't found.
- **How does a report say that it has ended?** We take `PAGE 3 OF 3`, or a line `END OF REPORT`. A
  report that has neither is never labeled complete.
- **Which printer does the system think it has?** We take one that speaks Epson's ESC/P.
- **Do different documents share a title,** as guests' folios might? If so they are all kept, but as
  revisions of one report.
- **May pages of two printings make one complete report, when no page was printed in both?** Nothing
  then shows whether the figures changed in between. We say yes, since that's how a job is resumed
  after a jam, and the report says that it was put together.
- **Can a jammed page be told from a short one, once it has been ejected?** We can only tell when the
  page is printed again. If it never is, and the job resumes at the next page or that was its last,
  the report counts as complete.

## Rules that must always hold
1. Every captured page belongs to exactly one report, or to the leftovers.
2. A report with a gap in its page numbers, or a page known to be cut short, is never labeled complete.
3. A reprint that differs only in its printing time doesn't become a new revision.
4. A reprint whose figures differ is never passed off as a duplicate.
5. What has been captured is filed once, even if the print file is emptied, the follower is killed or
   the power fails.
6. The follower never changes the print file, and never removes or replaces a manager's own file.

## Other rules
Pages
- Blank paper isn't a page.
- A page is cut short if it has no page break, unless it ends its report with `END OF REPORT`.
- The page that's still in the printer is filed as it stands, and again when more of it arrives.
- A new heading starts a new page, even in the middle of a sheet or a line.
- The halves of a page are never joined across an emptying, since bytes may be missing between them.
- Bold and underlining are dropped. Overprinting that would hide other text gets a line of its own.
- A line that isn't UTF-8 is read as code page 437. A two-digit year is from 1970 to 2069.
- A page numbered 0, or above its own count, is a leftover. Leftovers go by the UTC day of capture.

Reports
- Hotels are the same if their names differ only in case or punctuation. Titles may differ only in
  case, spacing, decoration or `(CONTINUED)`.
- In comparing pages, blank lines and a heading's spacing don't count. Below the heading, only a time
  with a label such as `PRINTED` or `RUN TIME` is taken for the printing time.
- A repeat that adds nothing to some revision, even an older one, is a duplicate of it.
- A repeat that adds to the revision printed last, and contradicts none of it, is a continuation. An
  older revision is only continued by a printing that has all its pages, or the same words.
- Any other repeat is a revision. It borrows no pages, so one changed page is an incomplete revision.
- A report that lacks its end is called abandoned as soon as any other page is printed.

Files
- A print file that's been replaced or cut is read again from its start, unless it still has the first
  and the last 4 KB that were read. Pages that are read twice show as duplicates.
- The follower's files are rewritten or renamed as pages arrive, so notes belong in other files.
- If a manager's file has a name that the follower needs, that folder waits until the file is moved.
- A failure to capture or file is logged once and retried. Only one follower may use a FOLDER.
