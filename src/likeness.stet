// Measures how far apart batches are, with every quality on the same footing.
import big { Integer }
import ./fraction { Fraction, Ratio }
import ./scale { Scale }

part proofs/likeness

// A share of a quality's range is shown in this many parts. Nothing is grouped by them.
pub const full_range = 3_603_600

// Returns a number of those parts as a whole percentage of the range.
pub fn percent(distance: Int) -> Int { (distance * 100 + full_range / 2) / full_range }

// How many ranges apart two branches are taken to be if they have no scored quality in common. No
// others are more than one apart.
pub const incomparable_ranges = 2

// The steps of some batches, without their blanks.
pub spec fn given(scale: Scale, batches: [Size]) -> [u64] {
  batches.filter_map(batch => scale.steps.get(batch) else none)
}

pub spec fn distance_to(xs: [u64], y: u64) -> Int { xs.sum(x => max(x - y, y - x)) }

pub spec fn distance_sum(xs: [u64], ys: [u64]) -> Int { ys.sum(y => distance_to(xs, y)) }

// Over every pair of scores that can be compared between two branches, the distances add up to
// `total / whole` ranges, and there are `count` of them.
pub spec data Comparison { total: Int, whole: Int, count: Int }

pub spec fn comparison(scales: [Scale], left: [Size], right: [Size]) -> Comparison {
  claim result.total >= 0 and result.whole > 0 and result.count >= 0
  claim result.count > 0 or result.total == 0

  scale = scales.last() else return Comparison { total: 0, whole: 1, count: 0 }
  earlier = comparison(scales[..scales.size - 1], left, right)
  xs = given(scale, left)
  ys = given(scale, right)
  Comparison {
    total: earlier.total * scale.range + distance_sum(xs, ys) * earlier.whole,
    whole: earlier.whole * scale.range,
    count: earlier.count + xs.size * ys.size,
  }
}

pub spec fn Comparison.average(self) -> Ratio {
  if @count == 0 {
    return Ratio { numerator: incomparable_ranges, denominator: 1 }
  }

  Ratio { numerator: @total, denominator: @whole * @count }
}

// Returns the sum of the distances between the two sides' steps, and the number of those distances.
fn compare_on(scale: Scale, left: [Size], right: [Size]) -> (i128, Int) {
  claim result.0 == distance_sum(given(scale, left), given(scale, right))
  claim result.1 == given(scale, left).size * given(scale, right).size

  xs = left.filter_map(batch => scale.steps[batch])
  ys = right.filter_map(batch => scale.steps[batch])
  var total: i128 = 0
  for done, y in ys {
    invariant total == distance_sum(xs, ys[..done])

    for at, x in xs {
      invariant total == distance_sum(xs, ys[..done]) + distance_to(xs[..at], y)

      total += max(x, y) - min(x, y)
    }
  }

  (total, xs.size * ys.size)
}

// Returns the exact average distance between two branches' scores, each as a share of its range.
pub fn average_distance(scales: [Scale], left: [Size], right: [Size]) -> Fraction {
  claim result.value() == comparison(scales, left, right).average()

  var total = Integer.from_int(0), whole = Integer.from_int(1), count = 0
  for done, scale in scales {
    invariant comparison(scales[..done], left, right)
      == Comparison { total: total.value(), whole: whole.value(), count }

    (steps, pairs) = compare_on(scale, left, right)
    range = Integer.from_i128(scale.range)
    total = total.mul(range).add(Integer.from_i128(steps).mul(whole))
    whole = whole.mul(range)
    count += pairs
  }

  if count == 0 { return Fraction.whole(incomparable_ranges) }
  Fraction(total, whole.mul_int(count))
}

// Blanks can't make two batches look different, and don't count as agreement either.
pub proof fn agreement_is_no_distance(scales: [Scale], a: Size, b: Size) {
  require every scale in scales { a < scale.steps.size and b < scale.steps.size }

  claim (comparison(scales, [a], [b]).total == 0) == every scale in scales {
    scale.steps[a] is none or scale.steps[b] is none or scale.steps[a] == scale.steps[b]
  }

  claim comparison(scales, [a], [b]).count == scales.count(
    scale => scale.steps.get(a) is some(some(_)) and scale.steps.get(b) is some(some(_))
  )
}

// Having no scores in common never passes for being alike.
pub proof fn nothing_shared_is_furthest(
  scales: [Scale],
  left: [Size],
  right: [Size],
  unshared: Comparison,
) {
  require comparison(scales, left, right).count > 0, unshared.count == 0

  claim comparison(scales, left, right).average().is_below(unshared.average())

  gaps_are_within_range(scales, left, right)
}
