// Builds the tree, by joining the two most alike branches until only one is left.
//
// Two branches are compared on every pair of scores that they both have, as likeness.stet says.
// With no blanks, that's average linkage (UPGMA) on Gower's distance.
//
// Estimates narrow the search for each join, and exact fractions decide it.
import ./estimate { Difference, Resolution, margin }
import ./fraction { Fraction, Ratio }
import ./likeness { Comparison, average_distance, comparison }
import ./scale { Scale, scales_of }
import ./scores { Tasting }
import ./tree { Tree, is_rising }

part proofs/cluster

// A branch's batches from left to right, and the level at which each is joined to the next.
type Subtree { batches: List<Size>, joins: List<Size> }

// A branch goes by the index of its first batch in the tasting. Where joins tie, the one with the
// earlier left branch is made first, and then the one with the earlier right.
type Join { left: Size, right: Size, height: Fraction }

// The later branch that has the lowest estimate from some branch.
type Neighbor { branch: Size, estimate: Int }

type Forest {
  scales: List<Scale>,
  resolution: Resolution,
  // The branches that are left, in order.
  branches: List<Size>,
  subtrees: List<Subtree>,
  // The heights of the joins so far, from the lowest up and without repeats.
  heights: List<Fraction>,
  // Each row has a branch's difference from each later one.
  differences: List<List<Difference>>,
  // Each branch's nearest, which saves searching every pair for every join.
  nearest: List<Neighbor?>,
}

fn Forest.new(take scales: List<Scale>, count: Size, resolution: Resolution) -> Forest {
  proved require count > 0

  claim result.is_sound() and result.subtrees.size == count and result.scales == old scales

  differences = estimate.all_differences(scales, count, resolution)
  var forest = Forest {
    scales,
    resolution,
    branches: List.filled_by(count, batch => batch),
    subtrees: List.filled_by(count, batch => Subtree { batches: [batch], joins: [] }),
    heights: [],
    differences,
    nearest: [],
  }

  proof starts_with_every_batch(forest.subtrees)
  forest.nearest = List.filled_by(count, branch => forest.find_nearest(branch))
  proof starts_with_estimates(forest)
  forest
}

fn Forest.difference(self, a: Size, b: Size) -> Difference {
  claim result == stored(@differences, a, b) and a != b

  @differences[min(a, b)][(a - b).abs() - 1]
}

fn Forest.set_difference(edit self, a: Size, b: Size, difference: Difference) {
  claim self == Forest { ..old self, differences: @differences }
  claim every c: Size {
    every d: Size {
      stored(@differences, c, d)
        == if (c, d) == (a, b) or (c, d) == (b, a) {
          difference
        } else {
          stored(old @differences, c, d)
        }
    }
  }

  @differences[min(a, b)][(a - b).abs() - 1] = difference
}

fn Forest.estimate(self, a: Size, b: Size) -> Int { @difference(a, b).average(@resolution) }

fn Forest.branches_after(self, left: Size) -> [Size] {
  proved require is_increasing(@branches)

  claim is_increasing(result)
  claim every branch in result { branch > left and @branches.has(branch) }
  claim every branch in @branches { branch <= left or result.has(branch) }

  @branches[@branches.partition_point(branch => branch <= left)..]
}

fn Forest.find_nearest(self, left: Size) -> Neighbor? {
  proved require is_increasing(@branches)

  claim is_nearest(@branches, @differences, @resolution, left, result)

  branch = try @branches_after(left).min_by(right => @estimate(left, right))
  Neighbor { branch, estimate: @estimate(left, branch) }
}

// No join that's left can be lower than this.
fn Forest.floor(self) -> Fraction {
  claim result.value() == floor_of(@heights)

  @heights.last() else Fraction.whole(0)
}

// Returns the highest estimate that the closest join could have, or none if one branch is left.
fn Forest.estimate_limit(self) -> Int? {
  proved require @is_sound()

  claim (result is none) == (@branches.size == 1)
  claim if result is some(limit) { @has_limit(limit) }

  (try @branches.filter_map(branch => @nearest[branch]?.estimate).min()) + margin
}

fn Forest.next_join(self) -> Join? {
  proved require @is_sound()

  claim (result is none) == (@branches.size == 1)

  // It joins the two closest branches, or the earliest two if there's a tie.
  claim if result is some(join) { @is_measured(join) and @is_first(join) }

  limit = try @estimate_limit()
  floor = @floor()
  var best: Join? = none
  for done, left in @branches {
    invariant @leads(
      best,
      limit,
      if done < @branches.size { @branches[done] } else { @subtrees.size },
      0,
    )

    neighbor = @nearest[left] else continue
    if neighbor.estimate > limit { continue }
    later = @branches_after(left)
    for at, right in later {
      invariant @leads(best, limit, left, if at < later.size { later[at] } else { @subtrees.size })

      if @estimate(left, right) > limit { continue }
      height = average_distance(@scales, @subtrees[left].batches, @subtrees[right].batches)
      join = Join { left, right, height }
      proof weigh_candidate(self, best, limit, join)

      // Stopping as soon as nothing can be closer keeps a table that's full of ties quick.
      if not floor.is_below(height) { return join }
      if best is some(earlier) and not height.is_below(earlier.height) { continue }
      best = join
    }
  }

  best
}

// The left branch takes in the right one.
fn Forest.make_join(edit self, join: Join) {
  proved require @is_sound(), @is_measured(join), @is_first(join)

  claim @is_sound() and @subtrees.size == (old @subtrees).size and @scales == old @scales

  spec before = self
  if @heights.is_empty() or @floor().is_below(join.height) { @heights.push(join.height) }
  join_subtrees(edit @subtrees, join.left, join.right, @heights.size - 1)
  @branches.retain(branch => branch != join.right)
  @combine_differences(join.left, join.right)

  // This sums up the edits above, and is all that the lemmas know of them.
  prove @follows(before, join)
  proof join_keeps_estimates(before, self, join)
  proof join_keeps_nearest(before, self, join)
  proof join_keeps_subtrees(before, self, join)
  @update_nearest(join)
}

fn join_subtrees(edit subtrees: List<Subtree>, left: Size, right: Size, level: Size) {
  proved require left < right < subtrees.size

  claim subtrees.size == (old subtrees).size
  claim subtrees[left].batches == (old subtrees)[left].batches + (old subtrees)[right].batches
  claim subtrees[left].joins == (old subtrees)[left].joins + [level] + (old subtrees)[right].joins
  claim subtrees[right].batches.is_empty()
  claim every other in 0..subtrees.size {
    other == left or other == right or subtrees[other] == (old subtrees)[other]
  }

  claim every batch: Size {
    leaves_with(subtrees, batch) == leaves_with(old subtrees, batch)
  }

  absorbed = replace(edit subtrees[right], Subtree { batches: [], joins: [] })
  edit kept = subtrees[left]
  kept.batches.extend(absorbed.batches)
  kept.joins.push(level)
  kept.joins.extend(absorbed.joins)
}

fn Forest.combine_differences(edit self, left: Size, right: Size) {
  proved require is_increasing(@branches), not @branches.has(right), left != right

  claim self == Forest { ..old self, differences: @differences }
  claim every a in @branches {
    every b in @branches {
      if a != left and b != left { stored(@differences, a, b) == stored(old @differences, a, b) }
    }
  }

  claim every other in @branches {
    if other != left {
      is_combined(@differences, old @differences, other, left, right)
    }
  }

  for done, other in copy @branches {
    invariant every a: Size {
      every b: Size {
        if not (b == left and @branches[..done].has(a))
            and not (a == left and @branches[..done].has(b)) {
          stored(@differences, a, b) == stored(old @differences, a, b)
        }
      }
    }

    invariant every earlier in @branches[..done] {
      if earlier != left {
        is_combined(@differences, old @differences, earlier, left, right)
      }
    }

    if other == left { continue }
    @set_difference(other, left, @difference(other, left).plus(@difference(other, right)))
  }
}

fn Forest.update_nearest(edit self, made: Join) {
  proved require is_increasing(@branches)
  proved require every branch in @branches {
    branch < @nearest.size and @is_still_nearest(branch, made)
  }

  claim self == Forest { ..old self, nearest: @nearest } and @nearest.size == (old @nearest).size
  claim @knows_nearest()

  for done, branch in copy @branches {
    invariant every later in @branches[done..] { @nearest[later] == (old @nearest)[later] }

    if is_stale(branch, @nearest[branch], made) { @nearest[branch] = @find_nearest(branch) }
  }
}

// A joined branch is no nearer than the nearer of its parts, so most branches keep their neighbor.
fn is_stale(branch: Size, nearest: Neighbor?, made: Join) -> Bool {
  neighbor = nearest else return false
  branch == made.left or neighbor.branch == made.left or neighbor.branch == made.right
}

fn grow(take scales: List<Scale>, count: Size, resolution: Resolution) -> Tree {
  proved require count > 0

  claim has_each_batch_once(result.batches, count)
  claim is_branch(old scales, result.exact_heights, result.batches, result.joins)

  var forest = Forest.new(scales, count, resolution)
  while forest.next_join() is some(join) {
    // This is what each join relies on, and has to leave true for the next.
    invariant forest.is_sound() and forest.subtrees.size == count and forest.scales == old scales

    forest.make_join(join)
  }

  proof last_branch_has_every_batch(forest)
  whole = forest.subtrees[0]
  Tree.new(whole.batches, forest.heights, whole.joins)
}

pub spec fn has_each_batch_once(leaves: [Size], count: Int) -> Bool {
  every batch: Size {
    leaves.count_of(batch) == if batch < count { 1 } else { 0 }
  }
}

// A branch is a single leaf, or else two branches and the join between them. That join's height is
// their exact average distance, and no join beneath it is higher.
pub spec fn is_branch(scales: [Scale], heights: [Fraction], leaves: [Size], joins: [Size]) -> Bool {
  decreases joins.size

  if leaves.size != joins.size + 1 { return false }
  joins.is_empty() or any top in 0..joins.size {
    joins[top] < heights.size
      and heights[joins[top]].value()
        .equals(comparison(scales, leaves[..top + 1], leaves[top + 1..]).average())
      and joins.all(level => level <= joins[top])
      and is_branch(scales, heights, leaves[..top + 1], joins[..top])
      and is_branch(scales, heights, leaves[top + 1..], joins[top + 1..])
  }
}

pub fn build_tree(tasting: Tasting) -> Tree {
  require not tasting.batches.is_empty()

  // Each scored batch is at exactly one leaf, and nothing else is.
  claim has_each_batch_once(result.batches, tasting.batches.size)

  // No join is lower than one beneath it, which is what lets a Tree be kept as a row of joins.
  claim is_branch(scales_of(tasting), result.exact_heights, result.batches, result.joins)

  count = tasting.batches.size
  scales = scales_of(tasting)
  resolution = estimate.finest_resolution(scales, count)
  grow(scales, count, resolution)
}
