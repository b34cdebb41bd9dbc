# Notes

## Open questions
1. Should one full line in the middle of a quoted cell refuse the table? The rule on quotes needs two,
   so rule 12 holds only if the rows with the quotes have all their cells. With rows separated by ` / `,
   `Batch,Notes,Salt / A,ok,1 / B," / C,ok,8 / ",2` opens without C, as a remark of three lines would.
2. Should `Acid [1-9]` be refused as looking like a scale? I took "brackets" to mean round ones, as it
   does for a scale. So square ones stay in the name, and the quality has the range of its scores.

## Rules that must always hold
1. The groups that I see listed, and the ones that I save, are exactly the branches hanging below
   the line. Every scored batch is in one of them, and only one.
2. The same scores give me the same groups, whatever order the rows come in.
3. No quality counts for more because it was scored on a bigger scale. Changing its scores and its
   stated scale to another unit together changes no group.
4. A score that I left blank is never taken for a zero.
5. Saving never replaces or changes a file that I already have.
6. In a table with no blanks, two branches are as far apart as the plain average of their gaps.
7. No score is estimated, and no batch that has a score in a quality that's on is set aside.
8. With any columns skipped, even the first, or switched off, I get exactly the tree, figures, groups
   and descriptions of the table without those columns, whatever I switched before.
9. A table with no stated scale, and nothing skipped or off, is grouped by the ranges of its scores
   and saved in four columns.
10. A digit never changes the tree, its figures, or which qualities are on.
11. Where a digit moves the line, I get the same groups wherever the line was before.
12. Stray quotes never make a whole row vanish into another. Each batch is in the saved file, or the
    table is refused.

## Other rules
- `-`, `?`, `NA` and `n/a` are blanks too. Any other word among a quality's scores is refused, with
  its line.
- A column is read as percentages if every cell that isn't blank is one. The space before `%` may be
  a non-breaking one. If more than half are, the first that isn't is refused. Any other column that
  mixes percentages and plain numbers is refused at its first percentage.
- Any other column with no plain numbers in it is left out, even one of percentages and words. The
  screen counts those that have a heading and names as many as fit in two lines, and does the same
  for batches with no scores.
- The warning about batches with fewer than half of their scores has two lines of its own, and gives
  way to those two on a very short screen. It lists them by name. Columns that are left out, skipped
  or switched off don't count toward the half.
- The warning about qualities that are switched off has two lines too, and gives way to all three.
- A stated scale also sets how many decimal places a group's averages are shown to. It's shown
  without `%`, as scores are.
- A heading's last brackets include any that are inside them, so `Acid (1 (low) to 9 (high))` is refused.
- The ends of a stated scale count as scores in the rules on decimal marks and on 9.2 billion.
- A column that's left out has no scale. It's named by its whole heading, and never refused for it.
- A row that's empty except in skipped columns is an empty row. Skipped columns still count toward
  a row's length.
- The list of qualities opens on the first every time. Keys that its help line doesn't name do
  nothing while it's open. If an entry is too wide for it, each scale goes under its name.
- Esc and a quick second key are two keys, so Alt and a letter acts as Esc and that letter.
- A decimal comma is read only in a file that's separated by semicolons. If its scores have both
  points and commas, one that may be in thousands, such as `1.200`, is refused.
- The separator is the one that gives the most scores, of those that the first row has.
  A percentage counts as a score if it has a heading above it, and nothing in a skipped column does.
  But of those that give scores and rows of equal length, one with more `(skip)` headings comes first.
- The rule on quotes that run on covers the row of headings too. A table that isn't valid CSV, as with
  an odd number of ditto marks, is refused for that instead.
- A summary is refused as one even if it has no scores, or cells that would be refused anyway.
- A score beyond about 9.2 billion either way is refused.
- A table is refused if it has no headings, a row of the wrong length, an unnamed batch or quality,
  or two of either whose names differ only in case. A heading that's only a scale names nothing.
- Where two joins are equally close, the batches with the lower scores, read from the first column
  on, join first. A branch goes by its lowest batch, and for this alone a blank comes before any
  score. Names decide only between batches that scored exactly alike.
- Joins at exactly the same height cross the line together, so one key can join several groups.
  Joins that differ at all cross separately, even if they show the same percentage.
- Joins that would be more than 100% apart all tie at 100%.
- Branches with no scored quality in common join at the very top, at a height that's shown as `?`.
- A quality on which all batches agree counts as agreement.
- The line starts in the widest gap between two joins' heights, or the lowest of equally wide ones.
- On a short screen, nearby joins on the same side of the line share a row.
- The boxes beside the tree widen for long names, up to half the screen. A name that's still too
  long loses its middle.
- On a very short screen, the box of a group's batches drops its qualities before it cuts into a name.
- A box that shows only some of a group's batches says which: in the line under them or, if it has a
  single row, in its title, as `1-6 of 16 batches`. One that shows them all just counts them.
- The help line shortens the steps of ten to `N/P by 10` on a screen that's too narrow for all of it.
- Groups are numbered from left to right, on the screen and in the saved file.
- The saved file has the columns Batch, Group, What sets the group apart and Left blank, with the
  table's separator, and then Switched off while any qualities are. A name that a spreadsheet would
  run as a formula gets a `'` in front.
- Left blank lists the qualities that a batch has no score for, in the table's order and joined by
  `, `. A column that's left out, even for being all blank, isn't a quality and isn't listed. Nor is
  a quality that's switched off.
- It exits with 1 if it can't use the table or the terminal, 2 for a wrong option and 130 at Ctrl-C.
