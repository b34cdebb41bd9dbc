# Cheese Batch Grouping Tree

Slide a cut line up and down a tree of tasting scores, to see which cheese batches belong together
and what sets each group apart.

```text
 16 batches in 5 groups  sample                           joined up to 14% apart
49%                  ┌──────────────┐         ╭ Group 2 of 5 ──────────────────╮
                     │              │         │1 (4)  ▲Acidity ▼Creaminess ▲Sa…│
44%               ┌──┴───┐          │         │2 (3)  ▲Salt ▲Aroma ▲Creaminess…│
41%            ┌──┴───┐  │          │         │3 (1)  ▲Acidity ▼Firmness ▼Salt…│
36%         ┌──┴──┐   │  │          │         │4 (4)  ▲Nuttiness ▲Firmness ▼Ac…│
cut╌╌╌╌╌╌╌╌╌┼╌╌╌╌╌╂╌╌╌┼╌╌┼╌╌╌╌╌╌╌╌╌╌┼╌╌╌╌╌╌╌╌ ╰────────────────────────────────╯
14%         │     ┃   │  │        ┌─┴─┐       ╭ 3 batches ─────────────────────╮
14%         │     ┃   │ ┌┴─┐      │   │       │V04  V12  V08                   │
14%       ┌─┴─┐   ┃   │ │  │      │   │       │                                │
12%       │   │   ┃   │ │  │     ┌┴─┐ │       │Sets it apart        group  rest│
11%       │   │   ┃   │ │ ┌┴─┐   │  │ │       │▲ Salt                 8.3   4.5│
11%       │   │  ┏┻━┓ │ │ │  │   │  │ │       │▲ Aroma                4.7   2.8│
 8%      ┌┴─┐ │  ┃  ┃ │ │ │  │   │  │ │       │▲ Creaminess           7.5   4.8│
 8%      │  │ │  ┃  ┃ │ │ │  │  ┌┴┐ │ │       │▼ Firmness              36    58│
 7%      │  │ │  ┃  ┃ │ │ │ ┌┴┐ │ │ │ │       │  Nuttiness            3.3   4.2│
 7%      │  │ │ ┏┻┓ ┃ │ │ │ │ │ │ │ │ │       │  Acidity              5.3   5.2│
 6%     ┌┴┐ │ │ ┃ ┃ ┃ │ │ │ │ │ │ │ │ │       │                                │
           1      2   3    4       5          │                                │
        V V V V V V V V V V V V V V V V       │                                │
        1 0 1 0 0 1 0 1 1 0 0 1 0 0 0 1       │                                │
        4 2 0 6 4 2 8 6 1 7 3 5 5 1 9 3       ╰────────────────────────────────╯
V04  Salt 8  Acidity 5  Firmness 36  Creaminess 7  Nuttiness 3  Aroma 5
↑↓ line  ←→ group  n/p batch  s save  q quit  c qualities  1-9 groups  N/P by 10
```

## Running it

    stet build -o cheese-tree
    ./cheese-tree                  # a made-up sample
    ./cheese-tree src/sample.csv   # or any table of scores

| Key | What it does |
|-|-|
| ↑ ↓ or `k` `j` | Raise or lower the line by one join. PgUp and PgDn, or `K` and `J`, move ten |
| `1` to `9` | Move the line so that there are exactly that many groups |
| `0` | Put the line back where it would start, with the qualities that are on now |
| ← → or `h` `l` | Move to the next group |
| `n` `p` | Move to the next or previous batch. `N` and `P` move ten, and Home and End go to the ends |
| `c` | List the qualities and their scales. There ↑ ↓ or `k` `j` move, Space switches one off or on, and `c` or Esc closes the list |
| `s` | Save the grouping in the working folder, as `sample-groups-1.csv` or the next free number |
| `q` | Quit |

A tree that's wider than the screen scrolls as you move. The saved file gives each batch's group,
what sets that group apart, and the qualities that the batch was left blank on. While any qualities
are switched off, a fifth column lists them.

The line starts in the widest gap between joins. If all the joins are at one height, it starts above
them, so the table opens as one group.

A digit leaves the cursor on its batch. If the tree has too few batches, the line stays and the screen
says so. It also stays if joins that tie skip the number, since they cross the line together. The
screen then gives the nearest numbers that you can have: `Tied joins give 2 or 4 groups, but not 3`.

Switching a quality off gives the tree of the table without that column, and puts the line where it
would start. The cursor stays on its batch, if that still has a score. The screen names the qualities
that are off, and the last one that's on stays on.

The table is a CSV file in UTF-8, with commas, semicolons or tabs. Its first row names the qualities
and its first column names the batches. Each quality can have its own scale, and scores can be blank.
A column can be all percentages, such as `38%` or `38 %`, but can't mix them with plain numbers. If
more than half of its cells that aren't blank are percentages, the first that isn't one is refused.

    Batch,Salt,Acidity,Firmness
    V01,3,3,28
    V02,7,8,62
    V09,3,2,

A heading can end with its quality's scale, as in `Salt (1-9)`, `Firmness (-3 to 3)` or
`Moisture (30–45%)`. There `−`, `–` and `—` count as a hyphen, and `to` can be in any case. The
quality's name is what comes before the scale. A score outside the scale is refused, and so is a scale
whose first number isn't below its second.

If a quality's heading ends with brackets that hold two or more numbers and aren't a scale, as in
`Acid (1-9 pts)`, the table is refused. A number is a run of digits, including any point or comma
between digits. Any other bracket, such as `Age (months)` or `Acid (0.5 ml)`, stays in the name. A
column that's skipped or left out is never refused for its brackets.

To leave a column out, such as vat numbers or remarks, end its heading with `(skip)`, in any case.
That goes for the first column too, and the first that isn't skipped then names the batches.

A row whose whole name is Total, Totals, Sum, Average, Avg or Mean, in any case, is refused as a summary.

A cell in quotes can have line breaks. But two stray quotes, such as ditto marks typed by hand, make
such a cell too. So where a row runs over several lines, each line's cells are counted as if the quotes
weren't there. If two or more lines have at least as many cells as there are headings, the table is
refused, even if the quotes are in a skipped column. Ditto marks that a spreadsheet saved are fine.

## How it groups

Each quality's *range* is its stated scale, or else runs from its lowest score to its highest. It's
stretched to run from 0% to 100%. Its *usual gap* is the average gap over every pair of batches that
both have a score for it. That's rounded up to a whole percent, and is at least 1%, which is also
what it is with only one score.

Two branches are compared on every pair of their scores, leaving out each comparison with a blank.
The gaps are added up, divided by the sum of the usual gaps of those same comparisons, and multiplied
by the average of all the qualities' usual gaps. That's how far apart the branches are, or 100% if it
comes to more, and the closest two are joined first. So a batch isn't pushed away for lacking the
scores that nearly all the others agree on, such as faults. With no blanks, the usual gaps cancel out
and leave the average gap, which is average linkage on Gower's distance.

Only the usual gaps are rounded, and the rest is worked out in exact fractions. The figures beside
the tree are those distances, to the nearest percent. The rows keep their order, but aren't to scale.

No score is estimated, so a batch with few scores can still land oddly. One that was scored only on
Salt joins any batch with the same Salt at 0%, even a faulty one. The screen counts and names the batches
that were placed on fewer than half of their scores.

▲ and ▼ mark a quality in which the group's average is at least 15% of the range above or below that
of the other batches. ◆ marks one in which the group sits between the others, that far from them all.
A description is of the group, so it's saved even beside a batch that was left blank on that quality.

## What's proved, and what's tested

The proofs cover the way from the scores, once they've been read, to the groups. They hold for any
scores, but don't rule out a crash or a run that never finishes. Reading the table, and showing and
saving the groups, are only tested.

Proved:
- Each batch with a score in a quality that's on is in the tree exactly once. Whatever keys are
  pressed, the tree is the one that the scores in those qualities give.
- The groups are exactly the branches below the line, and each batch in the tree is in just one.
  However crowded the tree is, each join is given a row on the correct side of the line.
- The order of the rows changes neither the tree nor the groups, whichever qualities are off.
- Nor does changing a quality's scores and stated scale to another unit together. That means
  multiplying by a positive number and adding a constant, with results that fit in nine decimal places.
- Each score counts by its exact share of its range, which is the stated scale if there is one.
- A blank is never a zero. It doesn't stretch the range, and every comparison with it is left out.
  The step that reads one score always takes an empty cell for a blank.
- The usual gaps and the distances are as "How it groups" defines them. The two closest branches
  join first, at a height that's exactly their distance. No join is lower than one beneath it.
- Joins at the same height cross the line together. Which is made first goes by a fixed order of the
  batches.
- Two branches with no blanks are as far apart as the plain average of their gaps.
- If two batches share some qualities, and are within the usual gap on each, their blanks can't put
  them further apart than the average usual gap.
- Branches with no scored quality in common are further apart than any that have one.
- Asking for a number of groups gives exactly that many if any place of the line does, and the same
  ones wherever the line was. Otherwise the line stays. Neither that nor putting the line back where
  it would start changes the tree, its heights, the cursor or which qualities are on.
- With qualities switched off, the scores, ranges, tree and groups are those of the table without
  those columns, whatever was switched before. With all on, the scores are the table's own.
- A switch changes just the one quality, and puts the line where it would start. Trying to switch off
  the last one that's on leaves the qualities, the tree, the line and the cursor as they were.
- The program only reads files, and saves new ones under names that are free.

Only tested:
- Reading the table: finding its separator, cells and columns, and reading numbers, percentages,
  scales and marks like `NA`. So is refusing a table, that skipped columns change nothing but at times
  the guessed separator, and the advice on links.
- That two stray quotes lose no batch, at every pair of places in a small table with no short rows.
- That a good batch seldom opens alone for having its faults left blank: in at most 8 of 500 drawn
  tastings.
- That where joins tie, the batches with the lower scores join first. Whole trees are compared with
  two plain models that round nothing, one of them through the built program.
- That the picture, the lists beside it and the saved file show those groups. Tests follow the drawn
  strokes down from the line, compare the lists with them, and read the file back.
- The figures beside the tree, where the line starts, what sets each group apart, the warnings, the
  saved lists of blanks and of qualities that are off, the list of qualities, where the cursor goes
  at a switch, the colors and the keys.
- That each digit asks for its own number, and what the screen says when that can't be had.

Indexes and arithmetic that the compiler couldn't prove safe are checked at run time.

## Limits

- A batch with no scores stays out of the tree. It's named on the screen, and saved with no group.
- A quality with no stated scale has the range of the scores given. So if the batches barely differ
  on it, it's stretched like any other, and one mistyped 99 flattens the rest of it. Any column of
  numbers counts unless it's skipped, even vat numbers.
- Any two numbers in a quality's last brackets are taken to mean a scale, so `Yield (2025-26)` and
  `Acid (days 1 and 2)` are refused. But `Acid (out of 9)`, `Acid (1,9)`, `Acid (1-9) pts` and
  `Acid [1-9]` are plain names, with no scale and no warning.
- A typeset minus is read only in a scale. A score that has one counts as a word.
- A summary under any other name, such as `Grand total`, `Total:` or `Summe`, is taken for a batch.
- A column of `7/10`, or of `5,1` in a table without semicolons, is left out with a warning.
- The separator is a guess, which goes by how many scores each would give. A table can be split
  wrongly if its headings have another separator in them, and its remarks are full of numbers. That
  can happen even if the remarks are skipped, as in `Batch;Salt;Notes, tasters, scores (skip)`.
- A skipped column still has to be valid CSV, so one stray `"` that's typed into it by hand is refused.
- The rule on quotes only counts cells. A real remark of several lines is refused if it has enough
  separators in it. And a row that's short of cells can still be taken into a remark, or take another
  row into its own, if no two of the lines are full.
- `1.200` is 1.2 in a table with no decimal commas.
- Scores have nine decimal places, so a quality that's scored in less than billionths is rounded away.
- A table whose only quality is called `Na` is refused, and one whose file name is about 250 bytes
  long can't be saved. Each fails with a message.
- A table can't be opened through a link in the working folder that leads out of it, since the program
  isn't given that access. Give the table's real path, as the message's last line says.
- There's no limit on a table's size, and no sign of progress while it opens, switches or saves.

Memory grows with the square of the number of batches. With 12 qualities and a tenth of the scores
blank, 3,000 batches open in 0.4 seconds and 80 MB, and 10,000 in 4 seconds and 800 MB. Saving with
every batch in a group of its own takes 1 second and 20 seconds at those sizes. Opening is slower if
most qualities have an outlier that dwarfs the other gaps, since more joins then have to be compared
exactly. A row of 999999s costs nothing, but a row of 9 billions can make 3,000 batches take a few
seconds, or over a minute if they're very alike. A stated scale that's billions of times wider than
its scores slows it in the same way. A switch takes about as long as opening.
