// Why the gaps can be added up in sorted order.
part of gaps

proof fn distance_sum_counts_each_pair_twice(steps: [u64]) {
  claim distance_sum(steps, steps) == 2 * pairwise_sum(steps)

  if steps.last() is some(last) {
    spec earlier = steps[..steps.size - 1]
    distance_sum_counts_each_pair_twice(earlier)
    distance_sum_is_symmetric(steps, earlier)
  }
}

pub proof fn distance_sum_is_symmetric(xs: [u64], ys: [u64]) {
  claim distance_sum(xs, ys) == distance_sum(ys, xs)
}

proof fn order_is_ignored(steps: [u64], reordered: [u64]) {
  require is_permutation(steps, reordered)

  claim pairwise_sum(steps) == pairwise_sum(reordered)

  // Each is half of a sum over all ordered pairs, which no reordering changes.
  distance_sum_counts_each_pair_twice(steps)
  distance_sum_counts_each_pair_twice(reordered)
  distance_sum_is_symmetric(steps, reordered)
}

proof fn distance_from_above(lower: [u64], step: u64) {
  require lower.all(x => x <= step)

  claim distance_to(lower, step) == step * lower.size - lower.sum()

  if not lower.is_empty() { distance_from_above(lower[..lower.size - 1], step) }
}
