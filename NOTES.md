# Notes

## Open questions
SPEC.md has no sample of the print file, so these are guesses. A real file would settle them.

- **What does a heading look like?** We take the first lines of a page, with a hotel, a title, a
  business date and a page number. A page number that's only at the foot of the page isn't found.
- **How does a report say that it has ended?** We take `PAGE 3 OF 3`, or a line `END OF REPORT`. A
  report that has neither is never labeled complete.
- **Which printer does the system think it has?** We take one that speaks Epson's ESC/P.
- **Do different documents share a title,** as guests' folios might? If so they are all kept, but as
  revisions of one report.
- **May pages of two printings make one complete report, when no page was printed in both?** Nothing
  then shows whether the figures changed in between. We say yes, since that's how a job is resumed
  after a jam, and the report says that it was put together.

## Rules that must always hold
1. Every captured page belongs to exactly one report, or to the leftovers.
2. A report with a gap in its page numbers, or a page that was cut short, is never labeled complete.
3. A reprint that differs only in its printing time doesn't become a new revision.
4. A reprint whose figures differ is never passed off as a duplicate.
5. What has been captured is filed once, even if the print file is emptied, the follower is killed or
   the power fails.
6. The follower never changes the print file, and never removes a file that a manager put in a folder.
