// Works out a quality's usual gap: how far apart two batches are in it, on average.
part proofs/gaps

pub spec fn distance_to(xs: [u64], y: u64) -> Int { xs.sum(x => max(x - y, y - x)) }

pub spec fn distance_sum(xs: [u64], ys: [u64]) -> Int { ys.sum(y => distance_to(xs, y)) }

// The gaps between every two of the steps, with each pair counted once.
pub spec fn pairwise_sum(steps: [u64]) -> Int {
  last = steps.last() else return 0
  pairwise_sum(steps[..steps.size - 1]) + distance_to(steps[..steps.size - 1], last)
}

// A whole percentage of a quality's range.
pub type UsualGap = Int where 1 <= it <= 100

// It's the average gap over every pair, rounded up, and at least 1%. With no pair, it's 1%.
pub spec fn is_usual_gap(percent: Int, steps: [u64], range: Int) -> Bool {
  pairs = steps.size * (steps.size - 1) / 2
  percent >= 1
    and pairwise_sum(steps) * 100 <= percent * pairs * range
    and (percent == 1 or (percent - 1) * pairs * range < pairwise_sum(steps) * 100)
}

// Sorting saves visiting every pair, since each step is then above all of those before it.
fn sum_gaps(steps: [u64]) -> i128 {
  claim result == pairwise_sum(steps)

  rising = steps.sorted()
  proof order_is_ignored(steps, rising)
  var total: i128 = 0, below: i128 = 0
  for done, step in rising {
    invariant total == pairwise_sum(rising[..done]) and below == rising[..done].sum()

    proof distance_from_above(rising[..done], step)
    total += i128(step) * done - below
    below += step
  }

  total
}

pub fn usual_gap(steps: [u64], range: u64) -> UsualGap {
  claim is_usual_gap(result, steps, range)

  if steps.size < 2 { return 1 }
  widest = i128(steps.size) * (steps.size - 1) / 2 * range
  UsualGap(max((sum_gaps(steps) * 100 + widest - 1) / widest, 1))
}
