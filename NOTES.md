# Notes

## Open questions
- **Where does a batch with no scores at all belong?** Anywhere in the tree would be a guess, and on
  a branch of its own it would look like an outcast. It's kept out of the tree, named on the screen,
  and saved with no group.
- **Is a quality's scale the one on the tasting form, or the one that was used?** The table doesn't
  give the form's, so it's the range from the lowest score given to the highest. A quality on which
  the batches barely differ therefore counts as much as any other.

## Rules that must always hold
1. The groups that I see listed, and the ones that I save, are exactly the branches hanging below
   the line. Every scored batch is in one of them, and only one.
2. The same scores give me the same groups, whatever order the rows come in.
3. No quality counts for more because it was scored on a bigger scale.
4. A score that I left blank is never taken for a zero.
5. Saving never replaces or changes a file that I already have.
