// Builds the tree, by joining the two most alike branches until only one is left.
//
// Two branches differ by the average distance over every pair of scores that can be compared
// between them. With no blanks, that's average linkage (UPGMA) on Gower's distance. With blanks, a
// batch has a say in proportion to the scores that it has.
import ./likeness { Difference, Positions }
import ./scores { Tasting }
import ./tree { Height, Tree, incomparable }

type Subtree { batches: List<Size>, join_heights: List<Height> }

// A branch goes by the index of its first batch in the tasting. Where joins tie, the one with the
// earlier branches is made first, which is the order of these fields.
type Join { height: Height, left: Size, right: Size }

Join is Ordered

type Forest {
  // The branches that are left, in order.
  branches: List<Size>,
  subtrees: List<Subtree>,
  // Each row has a branch's difference from each later one.
  differences: List<List<Difference>>,
  // Each branch's best join with a later one, which saves searching every pair for every join.
  best_joins: List<Join?>,
}

fn Forest.new(rows: [Positions]) -> Forest {
  count = rows.size
  var forest = Forest {
    branches: List.filled_by(count, batch => batch),
    subtrees: List.filled_by(count, batch => Subtree { batches: [batch], join_heights: [] }),
    differences: List.filled_by(
      count,
      batch => rows[batch + 1..].map(later => likeness.difference(rows[batch], later)),
    ),
    best_joins: [],
  }

  forest.best_joins = List.filled_by(count, branch => forest.find_best_join(branch))
  forest
}

fn Forest.difference(self, a: Size, b: Size) -> Difference {
  @differences[min(a, b)][(a - b).abs() - 1]
}

fn Forest.set_difference(edit self, a: Size, b: Size, difference: Difference) {
  @differences[min(a, b)][(a - b).abs() - 1] = difference
}

fn Forest.join_of(self, left: Size, right: Size) -> Join {
  average: Height? = @difference(left, right).average()
  Join { height: average else incomparable, left, right }
}

fn Forest.find_best_join(self, left: Size) -> Join? {
  later = @branches[@branches.partition_point(branch => branch <= left)..]
  right = try later.min_by(branch => @join_of(left, branch).height)
  @join_of(left, right)
}

fn Forest.next_join(self) -> Join? { @branches.filter_map(branch => @best_joins[branch]).min() }

// The left branch takes in the right one.
fn Forest.make_join(edit self, join: Join) {
  absorbed = replace(edit @subtrees[join.right], Subtree { batches: [], join_heights: [] })
  edit kept = @subtrees[join.left]
  kept.batches.extend(absorbed.batches)
  kept.join_heights.push(join.height)
  kept.join_heights.extend(absorbed.join_heights)
  @branches.retain(branch => branch != join.right)

  for other in copy @branches {
    if other == join.left { continue }
    combined = @difference(other, join.left).plus(@difference(other, join.right))
    @set_difference(other, join.left, combined)
  }

  for branch in copy @branches { @best_joins[branch] = @best_join_after(branch, join) }
}

fn Forest.best_join_after(self, branch: Size, made: Join) -> Join? {
  best = try @best_joins[branch]
  if best.right == made.left or best.right == made.right { return @find_best_join(branch) }
  if branch < made.left and @join_of(branch, made.left) < best {
    return @join_of(branch, made.left)
  }

  best
}

pub fn build_tree(tasting: Tasting) -> Tree {
  require not tasting.batches.is_empty()

  var forest = Forest.new(likeness.positions(tasting))
  while forest.next_join() is some(join) { forest.make_join(join) }
  whole = forest.subtrees[0]
  Tree.new(whole.batches, whole.join_heights)
}
