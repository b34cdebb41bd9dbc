// What holds of a Forest between one join and the next, and why.
part of cluster

spec fn Forest.is_sound(self) -> Bool {
  @has_every_batch() and @knows_nearest() and @has_estimates() and @has_true_subtrees()
}

spec fn Forest.is_pair(self, left: Size, right: Size) -> Bool {
  left < right and @branches.has(left) and @branches.has(right)
}

spec fn is_increasing(branches: [Size]) -> Bool {
  every j in 0..branches.size {
    every i in 0..j { branches[i] < branches[j] }
  }
}

// Each batch is in one branch, which goes by the earliest of its batches.

spec fn leaves_with(subtrees: [Subtree], batch: Size) -> Int {
  subtrees.sum(subtree => subtree.batches.count_of(batch))
}

spec fn Forest.has_every_batch(self) -> Bool {
  is_increasing(@branches)
    and @branches.has(0)
    and (every branch in @branches {
      branch < @subtrees.size
        and @subtrees[branch].batches.has(branch)
        and @subtrees[branch].batches.all(batch => batch >= branch)
    })
    and (every branch, subtree in @subtrees { @branches.has(branch) or subtree.batches.is_empty() })
    and every batch: Size {
      leaves_with(@subtrees, batch) == if batch < @subtrees.size { 1 } else { 0 }
    }
}

proof fn starts_with_every_batch(subtrees: [Subtree]) {
  require every batch, subtree in subtrees { subtree.batches == [batch] }

  claim every batch: Size {
    leaves_with(subtrees, batch) == if batch < subtrees.size { 1 } else { 0 }
  }

  if not subtrees.is_empty() { starts_with_every_batch(subtrees[..subtrees.size - 1]) }
}

proof fn last_branch_has_every_batch(forest: Forest) {
  require forest.has_every_batch(), forest.branches.size == 1

  claim has_each_batch_once(forest.subtrees[0].batches, forest.subtrees.size)
}

// Each branch's nearest is up to date.

spec fn stored(differences: [List<Difference>], a: Size, b: Size) -> Difference {
  row = differences.get(min(a, b)) else return Difference {}
  row.get(max(a, b) - min(a, b) - 1) else Difference {}
}

spec fn is_combined(
  after: [List<Difference>],
  before: [List<Difference>],
  other: Size,
  left: Size,
  right: Size,
) -> Bool {
  stored(after, other, left).is_sum_of(stored(before, other, left), stored(before, other, right))
}

spec fn is_nearest(
  branches: [Size],
  differences: [List<Difference>],
  resolution: Resolution,
  left: Size,
  nearest: Neighbor?,
) -> Bool {
  neighbor = nearest else return every right in branches { right <= left }
  left < neighbor.branch
    and branches.has(neighbor.branch)
    and neighbor.estimate == stored(differences, left, neighbor.branch).estimate(resolution)
    and every right in branches {
      right <= left or neighbor.estimate <= stored(differences, left, right).estimate(resolution)
    }
}

spec fn Forest.knows_nearest(self) -> Bool {
  every branch in @branches {
    branch < @nearest.size
      and is_nearest(@branches, @differences, @resolution, branch, @nearest[branch])
  }
}

spec fn Forest.is_still_nearest(self, branch: Size, made: Join) -> Bool {
  branch < @nearest.size
    and (is_stale(branch, @nearest[branch], made)
      or is_nearest(@branches, @differences, @resolution, branch, @nearest[branch]))
}

// Each difference approximates the exact one, and none of those is below the last join.

spec fn batches_of(subtrees: [Subtree], branch: Size) -> [Size] {
  if branch < subtrees.size { subtrees[branch].batches } else { [] }
}

spec fn Forest.compared(self, a: Size, b: Size) -> Comparison {
  comparison(@scales, batches_of(@subtrees, a), batches_of(@subtrees, b))
}

spec fn Forest.distance(self, a: Size, b: Size) -> Ratio {
  claim result.denominator > 0

  @compared(a, b).average()
}

spec fn Forest.estimated(self, a: Size, b: Size) -> Int {
  stored(@differences, a, b).estimate(@resolution)
}

spec fn floor_of(heights: [Fraction]) -> Ratio {
  claim result.denominator > 0

  if heights.last() is some(top) { top.value() } else { Ratio { numerator: 0, denominator: 1 } }
}

spec fn Forest.has_estimate(self, a: Size, b: Size) -> Bool {
  stored(@differences, a, b).approximates(@compared(a, b), @resolution)
    and not @distance(a, b).is_below(floor_of(@heights))
}

spec fn Forest.has_estimates(self) -> Bool {
  every a in @branches {
    every b in @branches { a == b or @has_estimate(a, b) }
  }
}

proof fn starts_with_estimates(forest: Forest) {
  require forest.heights.is_empty(), forest.differences.size == forest.subtrees.size
  require every branch in forest.branches { branch < forest.subtrees.size }
  require every batch, subtree in forest.subtrees { subtree.batches == [batch] }
  require every a, row in forest.differences {
    row.size == forest.subtrees.size - a - 1 and every at, entry in row {
      entry.approximates(comparison(forest.scales, [a], [a + 1 + at]), forest.resolution)
    }
  }

  claim forest.has_estimates()

  prove every a in forest.branches {
    every b in forest.branches { a == b or forest.has_estimate(a, b) }
  } by {
    likeness.comparison_is_symmetric(forest.scales, [a], [b])
  }
}

// The search finds the closest join.

spec fn Forest.is_measured(self, join: Join) -> Bool {
  @is_pair(join.left, join.right) and join.height.value() == @distance(join.left, join.right)
}

spec fn is_earlier(a: Size, b: Size, left: Int, right: Int) -> Bool {
  a < left or a == left and b < right
}

spec fn Forest.goes_before(self, join: Join, a: Size, b: Size) -> Bool {
  if is_earlier(a, b, join.left, join.right) {
    join.height.value().is_below(@distance(a, b))
  } else {
    not @distance(a, b).is_below(join.height.value())
  }
}

spec fn Forest.is_first(self, join: Join) -> Bool {
  every a in @branches {
    every b in @branches { a >= b or @goes_before(join, a, b) }
  }
}

spec fn Forest.is_within(self, a: Size, b: Size, limit: Int) -> Bool {
  a < b and @estimated(a, b) <= limit
}

// Of the pairs before `left` and `right` that are within the limit, `best` is the one to join.
spec fn Forest.leads(self, best: Join?, limit: Int, left: Int, right: Int) -> Bool {
  if best is some(join)
      and not (@is_measured(join)
        and is_earlier(join.left, join.right, left, right)
        and floor_of(@heights).is_below(join.height.value())) {
    return false
  }

  every a in @branches {
    every b in @branches {
      if @is_within(a, b, limit) and is_earlier(a, b, left, right) {
        best is some(join) and @goes_before(join, a, b)
      }
    }
  }
}

spec fn Forest.has_limit(self, limit: Int) -> Bool {
  any a in @branches {
    any b in @branches { a < b and @estimated(a, b) + margin == limit }
  }
}

// A pair that's beyond the limit is further apart than the pair that set it.
proof fn first_within_limit_is_first(forest: Forest, join: Join, limit: Int) {
  require forest.has_estimates(), forest.has_limit(limit), forest.is_measured(join)
  require every a in forest.branches {
    every b in forest.branches {
      not forest.is_within(a, b, limit) or forest.goes_before(join, a, b)
    }
  }

  claim forest.is_first(join)

  prove every c in forest.branches {
    every d in forest.branches {
      if c < d and forest.estimated(c, d) + margin == limit { forest.is_first(join) }
    }
  } by {
    prove every a in forest.branches {
      every b in forest.branches { a >= b or forest.goes_before(join, a, b) }
    } by {
      if a < b and not forest.is_within(a, b, limit) {
        estimate.margin_is_enough(
          stored(forest.differences, c, d),
          stored(forest.differences, a, b),
          forest.compared(c, d),
          forest.compared(a, b),
          forest.resolution,
        )

        // The join is no higher than the pair that set the limit, which is lower than this one.
        fraction.order_is_transitive(
          join.height.value(),
          forest.distance(c, d),
          forest.distance(a, b),
        )
      }
    }
  }
}

proof fn weigh_candidate(forest: Forest, best: Join?, limit: Int, join: Join) {
  require forest.has_estimates(), forest.has_limit(limit), forest.is_measured(join)
  require forest.leads(best, limit, join.left, join.right)

  claim if not floor_of(forest.heights).is_below(join.height.value()) {
    forest.is_first(join)
  } else if best is some(earlier) and not join.height.value().is_below(earlier.height.value()) {
    forest.leads(best, limit, join.left, join.right + 1)
  } else {
    forest.leads(join, limit, join.left, join.right + 1)
  }

  spec height = join.height.value()
  spec floor = floor_of(forest.heights)
  if best is some(earlier) {
    prove every a in forest.branches {
      every b in forest.branches {
        if height.is_below(earlier.height.value()) and forest.goes_before(earlier, a, b) {
          height.is_below(forest.distance(a, b))
        }
      }
    }
  }

  if not floor.is_below(height) { first_within_limit_is_first(forest, join, limit) }
}

// A join keeps all of that true.

spec fn Forest.has_true_subtrees(self) -> Bool {
  is_rising(@heights) and every branch in @branches {
    branch < @subtrees.size
      and is_branch(@scales, @heights, @subtrees[branch].batches, @subtrees[branch].joins)
      and @subtrees[branch].joins.all(level => level < @heights.size)
  }
}

// This is the forest that a join leaves, until each branch's nearest is brought up to date.
spec fn Forest.follows(self, before: Forest, join: Join) -> Bool {
  (left, right) = (join.left, join.right)
  is_new_height =
    before.heights.is_empty() or floor_of(before.heights).is_below(join.height.value())
  @scales == before.scales
    and @resolution == before.resolution
    and @nearest == before.nearest
    and @heights == (if is_new_height { before.heights + [join.height] } else { before.heights })
    and (every branch in @branches { branch != right and before.branches.has(branch) })
    and (every branch in before.branches { branch == right or @branches.has(branch) })
    and left < right < @subtrees.size
    and @subtrees.size == before.subtrees.size
    and @subtrees[left].batches == before.subtrees[left].batches + before.subtrees[right].batches
    and @subtrees[left].joins.size
      == before.subtrees[left].joins.size + 1 + before.subtrees[right].joins.size
    and @heights.size > 0
    and @subtrees[left].joins
      == before.subtrees[left].joins + [@heights.size - 1] + before.subtrees[right].joins
    and (every other in 0..@subtrees.size {
      other == left or other == right or @subtrees[other] == before.subtrees[other]
    })
    and (every other in @branches {
      other == left or is_combined(@differences, before.differences, other, left, right)
    })
    and every a in @branches {
      every b in @branches {
        a == left or b == left or stored(@differences, a, b) == stored(before.differences, a, b)
      }
    }
}

proof fn none_is_closer(forest: Forest, join: Join, a: Size, b: Size) {
  require forest.is_first(join), forest.branches.has(a), forest.branches.has(b), a != b

  claim not forest.distance(a, b).is_below(join.height.value())

  likeness.comparison_is_symmetric(
    forest.scales,
    batches_of(forest.subtrees, a),
    batches_of(forest.subtrees, b),
  )
}

proof fn joined_pair_has_estimate(before: Forest, after: Forest, join: Join, other: Size) {
  require before.has_estimates(), before.is_measured(join), before.is_first(join)
  require after.follows(before, join), after.branches.has(other), other != join.left

  claim after.has_estimate(other, join.left) and after.has_estimate(join.left, other)
  claim after.estimated(other, join.left)
    >= min(before.estimated(other, join.left), before.estimated(other, join.right))

  spec batches = batches_of(before.subtrees, other)
  likeness.comparisons_add_up(
    before.scales,
    batches,
    batches_of(before.subtrees, join.left),
    batches_of(before.subtrees, join.right),
  )
  likeness.comparison_is_symmetric(after.scales, batches, batches_of(after.subtrees, join.left))
  prove before.has_estimate(other, join.left) and before.has_estimate(other, join.right)
  estimate.sum_approximates(
    stored(after.differences, other, join.left),
    stored(before.differences, other, join.left),
    stored(before.differences, other, join.right),
    after.compared(other, join.left),
    before.compared(other, join.left),
    before.compared(other, join.right),
    before.resolution,
  )
  none_is_closer(before, join, other, join.left)
  none_is_closer(before, join, other, join.right)
  likeness.sum_is_no_closer(
    after.compared(other, join.left),
    before.compared(other, join.left),
    before.compared(other, join.right),
    floor_of(after.heights),
  )
}

proof fn join_keeps_estimates(before: Forest, after: Forest, join: Join) {
  require before.has_estimates(), before.is_measured(join), before.is_first(join)
  require after.follows(before, join)

  claim after.has_estimates()

  prove every a in after.branches {
    every b in after.branches { a == b or after.has_estimate(a, b) }
  } by {
    if a != b {
      if a == join.left {
        joined_pair_has_estimate(before, after, join, b)
      } else if b == join.left {
        joined_pair_has_estimate(before, after, join, a)
      } else {
        none_is_closer(before, join, a, b)
        prove before.has_estimate(a, b)
      }
    }
  }
}

proof fn join_keeps_nearest(before: Forest, after: Forest, join: Join) {
  require before.has_estimates(), before.is_measured(join), before.is_first(join)
  require before.knows_nearest(), after.follows(before, join)

  claim every branch in after.branches { after.is_still_nearest(branch, join) } by {
    if branch != join.left { joined_pair_has_estimate(before, after, join, branch) }
  }
}

proof fn branch_outlasts_new_height(
  scales: [Scale],
  heights: [Fraction],
  added: Fraction,
  leaves: [Size],
  joins: [Size],
) {
  require is_branch(scales, heights, leaves, joins)
  decreases joins.size

  claim is_branch(scales, heights + [added], leaves, joins)

  prove every top in 0..joins.size {
    if is_branch(scales, heights, leaves[..top + 1], joins[..top])
        and is_branch(scales, heights, leaves[top + 1..], joins[top + 1..]) {
      is_branch(scales, heights + [added], leaves[..top + 1], joins[..top])
        and is_branch(scales, heights + [added], leaves[top + 1..], joins[top + 1..])
    }
  } by {
    branch_outlasts_new_height(scales, heights, added, leaves[..top + 1], joins[..top])
    branch_outlasts_new_height(scales, heights, added, leaves[top + 1..], joins[top + 1..])
  }
}

proof fn branches_join(
  scales: [Scale],
  heights: [Fraction],
  left: Subtree,
  right: Subtree,
  joined: Subtree,
  level: Size,
) {
  require is_branch(scales, heights, left.batches, left.joins),
    is_branch(scales, heights, right.batches, right.joins)
  require left.joins.all(beneath => beneath <= level), right.joins.all(beneath => beneath <= level)
  require level < heights.size,
    heights[level].value().equals(comparison(scales, left.batches, right.batches).average())
  require joined.batches == left.batches + right.batches,
    joined.joins == left.joins + [level] + right.joins

  claim is_branch(scales, heights, joined.batches, joined.joins)
}

proof fn join_keeps_subtrees(before: Forest, after: Forest, join: Join) {
  require before.has_estimates(), before.has_true_subtrees(), before.is_measured(join)
  require after.follows(before, join)

  claim after.has_true_subtrees()

  prove every branch in before.branches {
    is_branch(
      after.scales,
      after.heights,
      before.subtrees[branch].batches,
      before.subtrees[branch].joins,
    )
  } by {
    branch_outlasts_new_height(
      before.scales,
      before.heights,
      join.height,
      before.subtrees[branch].batches,
      before.subtrees[branch].joins,
    )
  }

  branches_join(
    after.scales,
    after.heights,
    before.subtrees[join.left],
    before.subtrees[join.right],
    after.subtrees[join.left],
    after.heights.size - 1,
  )
}
