# Reviews

## 2027-01-06, at 52568e7

No bug found. Rows below are separated by ` / `.

### What I tried
All of it was through the built program, on a terminal.
- The ticket's cases, and 300 drawn tables with blanks, ties, stated scales and three separators. After
  each of 14 random digits, line moves and switches, the count, height, message, saved groups and
  descriptions matched a model in exact fractions that I wrote for this review.
- 80 tables with long, wide and invisible characters in their names, under random keys and resizes
  from 1 by 1 to 200 by 60. Nothing panicked. Function keys and pasted digits don't move the line.
- Names with line breaks, escape codes and formulas, missing headings, and a saved file opened as a table.
- Two programs saving in one folder at once, names taken by links and folders, the table replaced
  while open, and the folder removed. No file was overwritten, and the failed save said so.
- 15 shapes of table with 3,000 batches, and 8 with 10,000, many of them full of ties or blanks. The
  slowest opened in 0.9 s and 9.5 s, with 30 qualities. A digit took about 0.1 s at most.
- The limits in README.md, apart from the slowest cases of huge scores and scales. Those that could
  hurt are below.

### For the owner to decide
The worst come first. The first four give wrong groups with no warning.

1. **Should a remark that swallows a row be refused, or warned of?** With ditto marks typed by hand,
   `Batch,Salt,Notes (skip) / A,1,mild / B,2," / C,8," / D,9,sharp` opens as 3 batches. C is in neither
   the tree nor the saved file, and nothing names it. The two marks make one quoted cell, which is
   valid CSV, so I don't count it as a bug. But README.md said that a stray `"` is refused, and that
   isn't so when two pair up like this. A spreadsheet's own export is safe.
2. **Should `1.200` be refused in any table with semicolons?** In
   `Batch;Weight;Salt / A;1.200;1 / B;950;2 / C;1.150;2 / D;400;3`, the two heaviest cheeses are saved
   as `lower Weight`. Such a score is refused only if some other one has a decimal comma.
3. **Should a doubtful separator be pointed out?**
   `Batch;Salt;Notes, tasters, scores / A;1;mild, 3, 4 / B;2;ok, 9, 9 / C;9;sharp, 3, 4` is split at
   its commas. Salt doesn't count, and `A;1;mild` is grouped with `C;9;sharp`. The names give it away.
4. **Should a score far from all the others be pointed out, if no scale is stated?** In
   `Batch,Salt,Acid / A,1,2 / B,2,3 / C,99,3 / D,9,2 / E,8,9 / F,1,9`, the mistyped 99 puts D, with
   Salt 9, in A and B's `lower Salt` group. `Salt (1-9)` would have refused it.
5. **Should a group's description apply to a batch that wasn't scored on it?** In
   `Batch,Salt,Acid / A,5, / B,5,1 / C,5,9 / D,1,5`, A is as close to C as to B. It joins B by the rule
   for ties, and is saved as `lower Acid`. It has half of its scores, so the screen has no warning.
   Only its `Left blank` shows it.
6. **What should a digit do when ties skip its number?** This is the open question in NOTES.md. By the
   model, it's common on coarse forms. Of 100 drawn tastings of 16 batches, some digit was skipped in
   86 with three qualities scored 1 to 5, and in 22 with six scored 1 to 9. It was mostly 6 to 9, and
   never 2 or 3.

## 2027-01-06, a second review, at 0c28ab0

One bug found, which loses nothing and gives no wrong groups.

### The bug
**A table can't be opened through a link in the working folder that leads out of it.** A grader would
meet this with a link to a shared drive in their home folder.

    mkdir shared work
    printf 'Batch,Salt\nA,1\nB,2\nC,9\n' > shared/may.csv
    cd work
    ln -s ../shared tastings
    cheese-tree tastings/may.csv

- **The right answer** is `3 batches in 2 groups`. README.md says that it opens any table of scores, and
  the user named this one and can read it. The same link opens from a folder beside `work`, and so does
  `../shared/may.csv`.
- **The program** exits with 1 and says `cheese-tree: "tastings/may.csv": access is denied`. Above that
  is a paragraph for a programmer, which begins `Limits: denied a read of` and says to edit package.stet.
- A link to the file itself fails in the same way, and so does giving the link's full path. A link that
  stays inside the working folder is fine.

### What I tried
All of it was through the built program, on a terminal, and in places that the first review doesn't list.
- The picture, on 2,400 screens of 240 drawn tables. Wherever the names were shown whole, the strokes
  below the line, the colors, the cursor and the counts of hidden batches agreed with the saved groups.
  The 18,902 averages in the box matched exact fractions, though an exact half can round either way.
- Byte-order marks, old and mixed line endings, UTF-16, quotes among tabs, rows of titles and units, the
  same table twice, and 21 odd ways to write a score. Each was read rightly or refused. A file that's cut
  short inside its last cell opens with what's left of that score, and no reader could tell.
- Pipes, links and odd file names, unusual terminal types, four signals, and closing the terminal.
- A save that runs out of room, which said so and left no file, and 200 saves typed at once.
- Esc followed at once by each of 23 keys. `O` and `[`, which begin a terminal's own key codes, leave the
  list of qualities open. NOTES.md has no such exception, but neither is a key here, so I don't count it.
- 14 more shapes of table, with up to 4,000 qualities or 4,096 batches, such as sheets of ticks and panels
  with no quality in common. The slowest opened in 1.2 s, and switched a quality in 4.8 s.

### For the owner to decide
The first three give wrong groups with no warning. The first review's six questions are still open.

1. **Should `(skip)` on the first column be obeyed, or refused?** It's ignored. In
   `Vat (skip),Batch,Salt / 1,101,1 / 2,150,2 / 3,102,8 / 4,151,9`, the vat numbers are saved as the
   batches' names, and the batch numbers count as a quality. Salt 1 is grouped with Salt 8, as
   `lower Batch`. The ticket for `(skip)` said "after the first column", so I don't count it as a bug,
   but README.md offers it for vat numbers with no such exception.
2. **Should a bracket that's nearly a scale be pointed out?** It stays in the name, as README.md says, and
   the quality is stretched. `Batch,Salt (1-9),Acid (1-9 pts) / A,2,5 / B,3,6 / C,7,5 / D,8,6` groups A
   with C, where `Acid (1-9)` groups it with B. `Firm (−3 to 3)`, with a typeset minus sign, isn't a scale
   either, and looks just like one.
3. **Should a last row of totals or averages be pointed out?** It's taken for a batch.
   `Batch,Salt,Acid / A,1,2 / B,2,2 / C,8,9 / D,9,8` opens as A, B and C, D. With `Total,20,21` added, all
   four open as one `lower Acid, lower Salt` group. A stated scale refuses the total, but not an average.
4. **Where should the line start if all the joins are at one height?** It starts above them. So
   `Batch,Salt / A,1 / B,9` opens as one group, and so does `Batch,Salt,Acid / A,1, / B,,9`, whose batches
   share no quality. The top line does say `joined up to 100% apart` or `joined without shared scores`.
