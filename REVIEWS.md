# Reviews

## 2027-01-06, at 52568e7

No bug found. Rows below are separated by ` / `.

### What I tried
All of it was through the built program, on a terminal.
- The ticket's cases, and 300 drawn tables with blanks, ties, stated scales and three separators. After
  each of 14 random digits, line moves and switches, the count, height, message, saved groups and
  descriptions matched a model in exact fractions that I wrote for this review.
- 80 tables with long, wide and invisible characters in their names, under random keys and resizes
  from 1 by 1 to 200 by 60. Nothing panicked. Function keys and pasted digits don't move the line.
- Names with line breaks, escape codes and formulas, missing headings, and a saved file opened as a table.
- Two programs saving in one folder at once, names taken by links and folders, the table replaced
  while open, and the folder removed. No file was overwritten, and the failed save said so.
- 15 shapes of table with 3,000 batches, and 8 with 10,000, many of them full of ties or blanks. The
  slowest opened in 0.9 s and 9.5 s, with 30 qualities. A digit took about 0.1 s at most.
- The limits in README.md, apart from the slowest cases of huge scores and scales. Those that could
  hurt are below.

### For the owner to decide
The worst come first. The first four give wrong groups with no warning.

1. **Should a remark that swallows a row be refused, or warned of?** With ditto marks typed by hand,
   `Batch,Salt,Notes (skip) / A,1,mild / B,2," / C,8," / D,9,sharp` opens as 3 batches. C is in neither
   the tree nor the saved file, and nothing names it. The two marks make one quoted cell, which is
   valid CSV, so I don't count it as a bug. But README.md said that a stray `"` is refused, and that
   isn't so when two pair up like this. A spreadsheet's own export is safe.
2. **Should `1.200` be refused in any table with semicolons?** In
   `Batch;Weight;Salt / A;1.200;1 / B;950;2 / C;1.150;2 / D;400;3`, the two heaviest cheeses are saved
   as `lower Weight`. Such a score is refused only if some other one has a decimal comma.
3. **Should a doubtful separator be pointed out?**
   `Batch;Salt;Notes, tasters, scores / A;1;mild, 3, 4 / B;2;ok, 9, 9 / C;9;sharp, 3, 4` is split at
   its commas. Salt doesn't count, and `A;1;mild` is grouped with `C;9;sharp`. The names give it away.
4. **Should a score far from all the others be pointed out, if no scale is stated?** In
   `Batch,Salt,Acid / A,1,2 / B,2,3 / C,99,3 / D,9,2 / E,8,9 / F,1,9`, the mistyped 99 puts D, with
   Salt 9, in A and B's `lower Salt` group. `Salt (1-9)` would have refused it.
5. **Should a group's description apply to a batch that wasn't scored on it?** In
   `Batch,Salt,Acid / A,5, / B,5,1 / C,5,9 / D,1,5`, A is as close to C as to B. It joins B by the rule
   for ties, and is saved as `lower Acid`. It has half of its scores, so the screen has no warning.
   Only its `Left blank` shows it.
6. **What should a digit do when ties skip its number?** This is the open question in NOTES.md. By the
   model, it's common on coarse forms. Of 100 drawn tastings of 16 batches, some digit was skipped in
   86 with three qualities scored 1 to 5, and in 22 with six scored 1 to 9. It was mostly 6 to 9, and
   never 2 or 3.
