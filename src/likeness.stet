// Measures how far apart batches are, with every quality on the same footing.
import big { Integer }
import ./fraction { Fraction }
import ./scale { Scale }

// A share of a quality's range is shown in this many parts. Nothing is grouped by them.
pub const full_range = 3_603_600

// Returns a number of those parts as a whole percentage of the range.
pub fn percent(distance: Int) -> Int { (distance * 100 + full_range / 2) / full_range }

// How many ranges apart two branches are taken to be if they have no scored quality in common. No
// others are more than one apart.
pub const incomparable_ranges = 2

// Returns the sum of the distances between the two sides' steps, and the number of those distances.
fn compare_on(scale: Scale, left: [Size], right: [Size]) -> (i128, Int) {
  xs = left.filter_map(batch => scale.steps[batch])
  ys = right.filter_map(batch => scale.steps[batch])
  var total: i128 = 0
  for y in ys {
    for x in xs { total += max(x, y) - min(x, y) }
  }

  (total, xs.size * ys.size)
}

// Returns the exact average distance between two branches' scores, each as a share of its range.
pub fn average_distance(scales: [Scale], left: [Size], right: [Size]) -> Fraction {
  // So far, the shares add up to `total / whole`.
  var total = Integer.from_int(0), whole = Integer.from_int(1), count = 0
  for scale in scales {
    invariant whole.value() > 0 and count >= 0

    (steps, pairs) = compare_on(scale, left, right)
    range = Integer.from_i128(scale.range)
    total = total.mul(range).add(Integer.from_i128(steps).mul(whole))
    whole = whole.mul(range)
    count += pairs
  }

  if count == 0 { return Fraction.whole(incomparable_ranges) }
  Fraction(total, whole.mul_int(count))
}
