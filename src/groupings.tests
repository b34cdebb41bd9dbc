// Names the batches in a tree's groups, for several modules' tests.
import ./scores { Tasting }
import ./tree { Branch, Tree }

// The groups, and the batches in each, run from left to right.
pub fn names_by_group(tasting: Tasting, tree: Tree, groups: [Branch]) -> List<List<Text>> {
  groups.map(group => tree.batches_in(group).map(batch => tasting.batches[batch].name))
}

// Writes each group as its batches' sorted names, as in "A B".
pub fn group_texts(tasting: Tasting, tree: Tree, groups: [Branch]) -> List<Text> {
  names_by_group(tasting, tree, groups).map(names => names.sorted().join(" "))
}
