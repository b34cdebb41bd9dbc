# Notes

## Rules that must always hold
1. The groups that I see listed, and the ones that I save, are exactly the branches hanging below
   the line. Every scored batch is in one of them, and only one.
2. The same scores give me the same groups, whatever order the rows come in.
3. No quality counts for more because it was scored on a bigger scale. Changing its scores and its
   stated scale to another unit together changes no group.
4. A score that I left blank is never taken for a zero.
5. Saving never replaces or changes a file that I already have.
6. In a table with no blanks, two branches are as far apart as the plain average of their gaps.
7. No score is estimated, and no batch that has a score in a quality that's on is set aside.
8. With any columns skipped, even the first, or switched off, I get exactly the tree, figures, groups
   and descriptions of the table without those columns, whatever I switched before.
9. A digit never changes the tree, its figures, or which qualities are on. Where it moves the line,
   I get the same groups wherever the line was before.
10. Stray quotes never make a whole row vanish into another, so long as two of the lines that they
    span are full, with a cell for each heading. The table is then refused. With fewer full lines,
    the quotes are read as one remark. So, with rows separated by ` / `,
    `Batch,Notes,Salt / A,ok,1 / B," / C,ok,8 / ",2` opens without C.

## Other rules
These are the ones that neither SPEC.md nor README.md gives.

### Reading a table
- The separator is the one that gives the most scores, of those that the first row has.
  A percentage counts as a score if it has a heading above it, and nothing in a skipped column does.
  But of those that give scores and rows of equal length, one with more `(skip)` headings comes first.
- A table is refused if it has no headings, a row of the wrong length, an unnamed batch or quality,
  or two of either whose names differ only in case. A heading that's only a scale names nothing.
- A row that's empty except in skipped columns is an empty row. Skipped columns still count toward
  a row's length.
- A summary is refused as one even if it has no scores, or cells that would be refused anyway.
- The rule on quotes that run on covers the row of headings too. A table that isn't valid CSV, as with
  an odd number of ditto marks, is refused for that instead.
- A score or an end of a stated scale is refused if it's beyond about 9.2 billion either way. If those
  numbers have both points and commas, so is one that may be in thousands, such as `1.200`.
- The space before a `%` may be a non-breaking one. Where percentages are at most half of a column's
  cells that aren't blank, the first of them is refused if the column has a plain number, and
  otherwise the column is left out.
- A heading's last brackets include any that are inside them, so `Acid (1 (low) to 9 (high))` is refused.
- A column that's left out, even for being all blank, isn't a quality and has no scale. It's named by
  its whole heading.

### The tree and the line
- Where two joins are equally close, the batches with the lower scores, read from the first column
  on, join first. A branch goes by its lowest batch, and for this alone a blank comes before any
  score. Names decide only between batches that scored exactly alike.
- Joins that differ at all cross the line separately, even if they show the same percentage. But those
  that would be more than 100% apart all tie at 100%.
- A quality on which all batches agree counts as agreement.
- Of equally wide gaps between joins, the line starts in the lowest.

### The screen
- There are four warnings: of columns that have a heading and are left out, of batches with no scores,
  of batches with fewer than half of their scores, and of qualities that are off. Each gives a count,
  and as many names as fit in two lines. The third sorts its names, and counts only the qualities that
  are on. On a very short screen it gives way to the first two, and the fourth to all three.
- Groups are numbered from left to right, on the screen and in the saved file.
- On a short screen, nearby joins on the same side of the line share a row. If there's no room for the
  tree, `Too small` takes its place, and the groups can still be saved.
- The boxes beside the tree widen for long names, up to half the screen. A name that's still too
  long loses its middle.
- The box of a group's batches drops its qualities before it cuts into a name. If it shows only some
  of the batches, it says which: in the line under them or, if it has a single row, in its title, as
  `1-6 of 16 batches`. If it shows them all, it just counts them.
- A stated scale also sets how many decimal places a group's averages are shown to. It's shown
  without `%`, as scores are.
- The list of qualities opens on the first every time. Keys that its help line doesn't name do
  nothing while it's open. If an entry is too wide for it, each scale goes under its name.
- The help line shortens the steps of ten to `N/P by 10` on a screen that's too narrow for all of it.
- Esc and a quick second key are two keys, so Alt and a letter acts as Esc and that letter.

### Saving and exiting
- The saved file has the table's separator. Its columns Left blank and Switched off list qualities in
  the table's order, joined by `, `, and a quality that's off isn't listed as blank. A name that a
  spreadsheet would run as a formula gets a `'` in front.
- It exits with 1 if it can't use the table or the terminal, 2 for a wrong option or a second file
  name, and 130 at Ctrl-C.
