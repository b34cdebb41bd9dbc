// What holds of a Forest between one join and the next, and why.
part of cluster

spec fn Forest.is_sound(self) -> Bool { @has_every_batch() and @knows_nearest() }

spec fn Forest.is_pair(self, left: Size, right: Size) -> Bool {
  left < right and @branches.has(left) and @branches.has(right)
}

spec fn is_increasing(branches: [Size]) -> Bool {
  every j in 0..branches.size {
    every i in 0..j { branches[i] < branches[j] }
  }
}

// Each batch is in one branch.

spec fn leaves_with(subtrees: [Subtree], batch: Size) -> Int {
  subtrees.sum(subtree => subtree.batches.count_of(batch))
}

spec fn Forest.has_every_batch(self) -> Bool {
  is_increasing(@branches)
    and @branches.has(0)
    and (every branch in @branches { branch < @subtrees.size })
    and (every branch, subtree in @subtrees { @branches.has(branch) or subtree.batches.is_empty() })
    and every batch: Size {
      leaves_with(@subtrees, batch) == if batch < @subtrees.size { 1 } else { 0 }
    }
}

proof fn starts_with_every_batch(subtrees: [Subtree]) {
  require every batch, subtree in subtrees { subtree.batches == [batch] }

  claim every batch: Size {
    leaves_with(subtrees, batch) == if batch < subtrees.size { 1 } else { 0 }
  }

  if not subtrees.is_empty() { starts_with_every_batch(subtrees[..subtrees.size - 1]) }
}

proof fn last_branch_has_every_batch(forest: Forest) {
  require forest.has_every_batch(), forest.branches.size == 1

  claim has_each_batch_once(forest.subtrees[0].batches, forest.subtrees.size)

  prove every batch: Size {
    leaves_with(forest.subtrees, batch) == forest.subtrees[0].batches.count_of(batch)
  } by {
    sum_bounds(forest.subtrees[1..], subtree => subtree.batches.count_of(batch), 0, 0)
  }
}

// Each branch's nearest is up to date.

spec fn stored(differences: [List<Difference>], a: Size, b: Size) -> Difference {
  row = differences.get(min(a, b)) else return Difference {}
  row.get(max(a, b) - min(a, b) - 1) else Difference {}
}

spec fn is_combined(
  after: [List<Difference>],
  before: [List<Difference>],
  other: Size,
  left: Size,
  right: Size,
) -> Bool {
  stored(after, other, left).is_sum_of(stored(before, other, left), stored(before, other, right))
}

spec fn is_nearest(
  branches: [Size],
  differences: [List<Difference>],
  resolution: Resolution,
  left: Size,
  nearest: Neighbor?,
) -> Bool {
  neighbor = nearest else return every right in branches { right <= left }
  left < neighbor.branch
    and branches.has(neighbor.branch)
    and neighbor.estimate == stored(differences, left, neighbor.branch).estimate(resolution)
}

spec fn Forest.knows_nearest(self) -> Bool {
  every branch in @branches {
    branch < @nearest.size
      and is_nearest(@branches, @differences, @resolution, branch, @nearest[branch])
  }
}

spec fn Forest.is_still_nearest(self, branch: Size, made: Join) -> Bool {
  branch < @nearest.size
    and (is_stale(branch, @nearest[branch], made)
      or is_nearest(@branches, @differences, @resolution, branch, @nearest[branch]))
}

spec fn Forest.is_ruled_out(self, branch: Size, limit: Int) -> Bool {
  @nearest.get(branch) is not some(some(_))
    or @nearest[branch] is some(neighbor) and neighbor.estimate > limit
}
