# Cheese Batch Grouping Tree

This terminal program helps a dairy grader decide which batches of cheese are alike enough to sell
together. It reads a table of tasting scores, and draws a tree in which similar batches join low down.
You slide a line up and down the tree, and each branch that hangs below it is a group. You can see
what sets each group apart, and save the groups to a new file.

## Grouping a tasting

Save this table as `may.csv`. Its first row names the qualities, with their scales if you like, and its
first column names the batches. V04 has no score for Firmness.

```csv
Batch,Salt (1-9),Acidity (1-9),Firmness (0-100)
V01,2,3,30
V02,3,3,35
V03,7,8,60
V04,8,7,
V05,8,2,90
```

Build the program and open the table. Without a file, it opens a made-up sample.

```sh
stet build -o cheese-tree
./cheese-tree may.csv
```

In a terminal of 80 by 18, it shows three groups. The figures on the left say how far apart the
branches are where they join, and the boxes describe the group that's drawn in heavy strokes.

```text
 5 batches in 3 groups  may.csv                           joined up to 12% apart
50%        ┌─────────────────────┐            ╭ Group 1 of 3 ──────────────────╮
           │                     │            │1 (2)  ▼Salt ▼Firmness ▼Acidity │
           │                     │            │2 (2)  ▲Acidity ▲Salt ◆Firmness │
           │                     │            ╰────────────────────────────────╯
35%        │               ┌─────┴─────┐      ╭ 2 batches ─────────────────────╮
           │               │           │      │V01  V02                        │
           │               │           │      │                                │
cut╌╌╌╌╌╌╌╌╂╌╌╌╌╌╌╌╌╌╌╌╌╌╌╌┼╌╌╌╌╌╌╌╌╌╌╌┼╌╌╌╌╌ │Sets it apart        group  rest│
           ┃               │           │      │▼ Salt                 2.5   7.7│
           ┃               │           │      │▼ Firmness              33    75│
12%        ┃           ┌───┴───┐       │      │▼ Acidity              3.0   5.7│
           ┃           │       │       │      │                                │
 6%    ┏━━━┻━━━┓       │       │       │      │                                │
           1               2           3      │                                │
      V01     V02     V03     V04     V05     ╰────────────────────────────────╯
V01  Salt 2  Acidity 3  Firmness 30
↑↓ line  ←→ group  n/p batch  s save  q quit  c qualities  1-9 groups  N/P by 10
```

Press ↑ to raise the line, which joins V05 to V03 and V04. Press → to look at that group, `s` to save,
and `q` to quit. The working folder now has `may-groups-1.csv`, which gives each batch's group, what
sets that group apart, and the qualities that the batch was left blank on. Another save would take the
next free number.

```csv
Batch,Group,What sets the group apart,Left blank
V01,1,"lower Salt, lower Firmness, lower Acidity",
V02,1,"lower Salt, lower Firmness, lower Acidity",
V03,2,"higher Salt, higher Firmness, higher Acidity",
V04,2,"higher Salt, higher Firmness, higher Acidity",Firmness
V05,2,"higher Salt, higher Firmness, higher Acidity",
```

| Key | What it does |
|-|-|
| ↑ ↓ or `k` `j` | Raise or lower the line by one join. PgUp and PgDn, or `K` and `J`, move it by ten. |
| `1` to `9` | Move the line so that there are exactly that many groups. |
| `0` | Put the line back where it would start. |
| ← → or `h` `l` | Move to the next group. A tree that's wider than the screen scrolls. |
| `n` `p` | Move to the next or previous batch. `N` and `P` move ten, and Home and End go to the ends. |
| `c` | List the qualities and their scales. There ↑ ↓ or `k` `j` move, Space switches one off or on, and `c` or Esc closes the list. |
| `s` | Save the groups. |
| `q` | Quit. |

## What's proved, and what's only tested

The proofs cover the way from the scores, once they've been read, to the groups. They hold for any
scores, but don't rule out a crash or a run that never finishes. These things are proved:

- The groups are exactly the branches below the line. Each batch with a score in a quality that's on
  is in exactly one, and each join is given a row on the correct side of the line.
- The order of the rows changes neither the tree nor the groups.
- Changing a quality's scores and stated scale to another unit changes neither. That means multiplying
  by a positive number and adding a constant, with results that fit in nine decimal places.
- A blank is never a zero. It doesn't stretch a range, and every comparison with it is left out. The
  step that reads one score always takes an empty cell for a blank.
- The two closest branches join first. This is proved of each step that builds the tree, among the
  branches that are left at that step.
- In the finished tree, each join is at exactly the distance between its branches, by the ranges and
  gaps that are defined below. No join is lower than one beneath it, and joins at the same height
  cross the line together.
- Two branches with no blanks are as far apart as the plain average of their gaps. Two batches that
  share some qualities, and are within the usual gap on each, are at most the average usual gap apart.
  Branches that share no quality are further apart than any that do.
- Whatever keys are pressed, the tree and the groups are those of the table without the qualities that
  are off. A switch changes just one quality, and the last one that's on stays on.
- Asking for a number of groups gives exactly that many if any place of the line does, and the same
  ones wherever the line was. Otherwise the line stays. Neither that nor putting the line back changes
  the tree, the cursor or which qualities are on.
- The program only reads files, and saves new ones under names that are free.

Reading the table, showing and saving the groups, and a few other things are only tested:

- Tests check how a table is read or refused, including its separator, numbers, scales, skipped
  columns and stray quotes.
- Tests follow the drawn strokes down from the line and compare the boxes with them, and others read
  the saved file back. They also check the keys, figures, colors, descriptions and warnings, and where
  the line starts.
- Whole trees are compared with two plain models that round nothing. That also checks that the batches
  with the lower scores join first in a tie.
- A good batch opens alone for having its faults left blank in at most 8 of 500 drawn tastings.

To check it all, run `stet prove --thorough` and `stet test --thorough --scripts`.

## The finer rules and the limits

[NOTES.md](NOTES.md) has the rules that must always hold, and a few smaller ones.

### The file

The table is a CSV file in UTF-8, separated by commas, semicolons, tabs or `|`. The separator is a
guess, which can be wrong if the headings have another separator in them and the remarks are full of
numbers, as under `Batch;Salt;Notes, tasters, scores (skip)`.

A cell in quotes can have line breaks, but two stray quotes, such as ditto marks typed by hand, make
such a cell too. So a row is refused if two of its lines would each have a cell for every heading
without the quotes. That can refuse a real remark with many separators, and can miss a row that's
short of cells. A single stray quote is refused too. Both rules apply even in a skipped column, and
ditto marks that a spreadsheet saved are fine.

A table can't be opened through a link that leads out of the working folder, so give its real path.

### Rows and columns

To leave out a column, end its heading with `(skip)`, in any case. The first column that isn't skipped
names the batches. Any other column of numbers counts, even vat numbers, and one with no numbers that
can be read, such as remarks or `7/10`, is left out with a warning. A table whose only quality is
called `Na` is refused.

A row named Total, Totals, Sum, Average, Avg or Mean, in any case, is refused as a summary. Under any
other name, such as `Grand total`, it's taken for a batch.

### Scores

An empty cell, `-`, `?`, `NA` and `n/a` are blanks. Any other word among a quality's scores is refused
with its line, and a score with a typeset minus counts as a word. Scores are rounded to nine decimal
places. A decimal comma is read only in a table with semicolons, and `1.200` is 1.2 in a table with no
decimal commas.

A column can be all percentages, such as `38%` or `38 %`. If more than half of its cells that aren't
blank are percentages, the first that isn't one is refused.

### Scales

A heading can end with its quality's scale, as in `Salt (1-9)`, `Firmness (-3 to 3)` or
`Moisture (30–45%)`, and its name is what comes before that. There `−`, `–` and `—` count as a hyphen,
and `to` can be in any case. A score outside its scale is refused, and so is a scale that doesn't rise.

Any two numbers in a quality's last round brackets are taken to mean a scale, so `Acid (1-9 pts)` and
`Yield (2025-26)` are refused. A point or a comma between digits doesn't split a number. Other brackets
stay in the name with no warning, as in `Acid (0.5 ml)`, `Acid (1-9) pts` and `Acid [1-9]`. A column
that's skipped or left out is never refused for its brackets.

A quality's *range* is its stated scale, or else runs from its lowest score to its highest. So without
a scale, tiny differences are stretched, and one mistyped 99 flattens the rest.

### How far apart two branches are

A *gap* between two scores is a share of their quality's range. A quality's *usual gap* is the average
gap over every pair of its scores, rounded up to a whole percent. It's at least 1%, even with one score.

Two branches are compared on every pair of their scores in the same quality, leaving out blanks. Those
gaps are added up, divided by the sum of their usual gaps, and multiplied by the average of all the
qualities' usual gaps, up to a limit of 100%. So a batch isn't pushed away for lacking scores that nearly
all the others agree on, such as faults. With no blanks, this is average linkage on Gower's distance.
The distances are exact, and are shown to the nearest percent in rows that aren't to scale. Branches
with no scored quality in common join at the very top, at a height of `?`.

No score is estimated, so a batch with few scores can land oddly. One that was scored only on Salt
joins any batch with the same Salt at 0%. The screen names the batches that have fewer than half of
their scores. A batch with none stays out of the tree, and is named and saved with no group.

### The line

The line starts in the widest gap between joins, or above them if they're all at one height. Joins that
tie cross it together, so one key can join several groups. If a tie skips the number that a digit asks
for, the line stays, and the screen says so, as in `Tied joins give 2 or 4 groups, but not 3`. It also
stays, with a message, if there are too few batches. A digit and `0` leave the cursor on its batch.

Switching a quality puts the line where it would start, and leaves the cursor on its batch if that still
has a score. The screen names the qualities that are off, and the saved file lists them in a fifth column.

### What sets a group apart

▲ and ▼ mark a quality in which the group's average is at least 15% of the range above or below that of
the other batches. ◆ marks one in which the group sits between the others, that far from them all. A
description is of the group, so it's saved even beside a batch that was left blank on that quality.

### Size and speed

There's no limit on a table's size, and no sign of progress. Memory grows with the square of the number
of batches. With 12 qualities, 3,000 batches open in about 0.4 seconds and 80 MB, and 10,000 in about
6 seconds and 900 MB. A switch takes about as long. Saving with every batch in a group of its own takes
1 second and 20 seconds at those sizes.

Opening is slower if most qualities have an outlier or a stated scale that's billions of times wider
than the other gaps. Then 3,000 batches take a few seconds, or over a minute if they're very alike.

The groups can't be saved if the table's file name is about 250 bytes long, and the screen says so.
