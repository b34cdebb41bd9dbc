// Builds the tree, by joining the two most alike branches until only one is left.
//
// Two branches differ by the average distance over every pair of scores that can be compared
// between them. With no blanks, that's average linkage (UPGMA) on Gower's distance. With blanks, a
// batch has a say in proportion to the scores that it has.
//
// Estimates narrow the search for each join, and exact fractions decide it.
import ./estimate { Difference, Resolution, margin }
import ./fraction { Fraction }
import ./likeness { average_distance }
import ./scale { Scale, scales_of }
import ./scores { Tasting }
import ./tree { Tree }

// A branch's batches from left to right, and the level at which each is joined to the next.
type Subtree { batches: List<Size>, joins: List<Size> }

// A branch goes by the index of its first batch in the tasting. Where joins tie, the one with the
// earlier left branch is made first, and then the one with the earlier right.
type Join { left: Size, right: Size, height: Fraction }

// The later branch that has the lowest estimate from some branch.
type Neighbor { branch: Size, estimate: Int }

type Forest {
  scales: List<Scale>,
  resolution: Resolution,
  // The branches that are left, in order.
  branches: List<Size>,
  subtrees: List<Subtree>,
  // The heights of the joins so far, from the lowest up and without repeats.
  heights: List<Fraction>,
  // Each row has a branch's difference from each later one.
  differences: List<List<Difference>>,
  // Each branch's nearest, which saves searching every pair for every join.
  nearest: List<Neighbor?>,
}

fn Forest.new(take scales: List<Scale>, count: Size, resolution: Resolution) -> Forest {
  rows = List.filled_by(count, batch => estimate.positions(scales, batch, resolution))
  var forest = Forest {
    scales,
    resolution,
    branches: List.filled_by(count, batch => batch),
    subtrees: List.filled_by(count, batch => Subtree { batches: [batch], joins: [] }),
    heights: [],
    differences: List.filled_by(
      count,
      batch => rows[batch + 1..].map(later => estimate.difference(rows[batch], later)),
    ),
    nearest: [],
  }

  forest.nearest = List.filled_by(count, branch => forest.find_nearest(branch))
  forest
}

fn Forest.difference(self, a: Size, b: Size) -> Difference {
  @differences[min(a, b)][(a - b).abs() - 1]
}

fn Forest.set_difference(edit self, a: Size, b: Size, difference: Difference) {
  @differences[min(a, b)][(a - b).abs() - 1] = difference
}

fn Forest.estimate(self, a: Size, b: Size) -> Int { @difference(a, b).average(@resolution) }

fn Forest.branches_after(self, left: Size) -> [Size] {
  @branches[@branches.partition_point(branch => branch <= left)..]
}

fn Forest.find_nearest(self, left: Size) -> Neighbor? {
  branch = try @branches_after(left).min_by(right => @estimate(left, right))
  Neighbor { branch, estimate: @estimate(left, branch) }
}

// No join that's left can be lower than this.
fn Forest.floor(self) -> Fraction { @heights.last() else Fraction.whole(0) }

fn Forest.next_join(self) -> Join? {
  limit = (try @branches.filter_map(branch => @nearest[branch]?.estimate).min()) + margin
  floor = @floor()
  var best: Join? = none
  for left in @branches {
    neighbor = @nearest[left] else continue
    if neighbor.estimate > limit { continue }
    for right in @branches_after(left) {
      if @estimate(left, right) > limit { continue }
      height = average_distance(@scales, @subtrees[left].batches, @subtrees[right].batches)

      // Stopping as soon as nothing can be closer keeps a table that's full of ties quick.
      if not floor.is_below(height) { return Join { left, right, height } }
      if best is some(earlier) and not height.is_below(earlier.height) { continue }
      best = Join { left, right, height }
    }
  }

  best
}

// The left branch takes in the right one.
fn Forest.make_join(edit self, join: Join) {
  if @heights.is_empty() or @floor().is_below(join.height) { @heights.push(join.height) }
  absorbed = replace(edit @subtrees[join.right], Subtree { batches: [], joins: [] })
  edit kept = @subtrees[join.left]
  kept.batches.extend(absorbed.batches)
  kept.joins.push(@heights.size - 1)
  kept.joins.extend(absorbed.joins)
  @branches.retain(branch => branch != join.right)

  for other in copy @branches {
    if other == join.left { continue }
    combined = @difference(other, join.left).plus(@difference(other, join.right))
    @set_difference(other, join.left, combined)
  }

  for branch in copy @branches { @nearest[branch] = @nearest_after(branch, join) }
}

// A joined branch is no nearer than the nearer of its parts, so most branches keep their neighbor.
fn Forest.nearest_after(self, branch: Size, made: Join) -> Neighbor? {
  neighbor = try @nearest[branch]
  is_stale = branch == made.left or neighbor.branch == made.left or neighbor.branch == made.right
  if is_stale { @find_nearest(branch) } else { neighbor }
}

fn grow(take scales: List<Scale>, count: Size, resolution: Resolution) -> Tree {
  var forest = Forest.new(scales, count, resolution)
  while forest.next_join() is some(join) { forest.make_join(join) }
  whole = forest.subtrees[0]
  Tree.new(whole.batches, forest.heights, whole.joins)
}

pub fn build_tree(tasting: Tasting) -> Tree {
  require not tasting.batches.is_empty()

  count = tasting.batches.size
  grow(scales_of(tasting), count, estimate.finest_resolution(count, tasting.qualities.size))
}
