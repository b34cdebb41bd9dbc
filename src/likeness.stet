// Measures how far apart batches are, with every quality on the same footing.
//
// Gaps are measured against the usual gaps of the qualities that they're in. Otherwise a batch
// would look far from the rest just for lacking the scores that nearly all of them agree on.
import big { Integer }
import ./fraction { Fraction, Ratio }
import ./gaps { distance_sum, distance_to }
import ./scale { Scale }

part proofs/likeness

// How many ranges apart two branches are taken to be if they have no scored quality in common. No
// others are more than one apart.
pub const incomparable_ranges = 2

// The steps of some batches, without their blanks.
pub spec fn given(scale: Scale, batches: [Size]) -> [u64] {
  batches.filter_map(batch => scale.steps.get(batch) else none)
}

// A gap of `total / whole` ranges, which is to be divided by `weight`. That's the sum of the usual
// gaps of the pairs of scores that were compared, so it's 0 only if there were none.
pub spec data Comparison { total: Int, whole: Int, weight: Int }

// Adds up the gaps, and the usual gaps, of every pair of scores that two branches can be compared
// on.
pub spec fn added_gaps(scales: [Scale], left: [Size], right: [Size]) -> Comparison {
  claim result.is_valid()

  scale = scales.last() else return Comparison { total: 0, whole: 1, weight: 0 }
  earlier = added_gaps(scales[..scales.size - 1], left, right)
  xs = given(scale, left)
  ys = given(scale, right)
  Comparison {
    total: earlier.total * scale.range + distance_sum(xs, ys) * earlier.whole,
    whole: earlier.whole * scale.range,
    weight: earlier.weight + xs.size * ys.size * scale.usual_gap,
  }
}

pub fn usual_gap_sum(scales: [Scale]) -> Int {
  claim result == scales.sum(scale => scale.usual_gap)

  scales.sum(scale => Int(scale.usual_gap))
}

// Multiplies the gaps by the average of all the qualities' usual gaps.
pub spec fn comparison(scales: [Scale], left: [Size], right: [Size]) -> Comparison {
  claim result.is_valid()

  added_gaps(scales, left, right).times(scales.sum(scale => scale.usual_gap), max(scales.size, 1))
}

pub spec fn Comparison.times(self, numerator: Int, denominator: Int) -> Comparison {
  Comparison { total: @total * numerator, whole: @whole * denominator, weight: @weight }
}

// How far apart the branches are. If they can be compared at all, that's at most one range.
pub spec fn Comparison.average(self) -> Ratio {
  if @weight == 0 {
    return Ratio { numerator: incomparable_ranges, denominator: 1 }
  }

  if @total > @whole * @weight { return Ratio { numerator: 1, denominator: 1 } }
  Ratio { numerator: @total, denominator: @whole * @weight }
}

// Returns the sum of the distances between the two sides' steps, and the number of those distances.
fn compare_on(scale: Scale, left: [Size], right: [Size]) -> (i128, Int) {
  claim result.0 == distance_sum(given(scale, left), given(scale, right))
  claim result.1 == given(scale, left).size * given(scale, right).size

  xs = left.filter_map(batch => scale.steps[batch])
  ys = right.filter_map(batch => scale.steps[batch])
  var total: i128 = 0
  for done, y in ys {
    invariant total == distance_sum(xs, ys[..done])

    for at, x in xs {
      invariant total == distance_sum(xs, ys[..done]) + distance_to(xs[..at], y)

      total += max(x, y) - min(x, y)
    }
  }

  (total, xs.size * ys.size)
}

// Returns exactly how far apart two branches are, as a share of a range.
pub fn average_distance(scales: [Scale], left: [Size], right: [Size]) -> Fraction {
  claim result.value() == comparison(scales, left, right).average()

  var total = Integer.from_int(0), whole = Integer.from_int(1), weight = 0
  for done, scale in scales {
    invariant added_gaps(scales[..done], left, right)
      == Comparison { total: total.value(), whole: whole.value(), weight }

    (steps, pairs) = compare_on(scale, left, right)
    range = Integer.from_i128(scale.range)
    total = total.mul(range).add(Integer.from_i128(steps).mul(whole))
    whole = whole.mul(range)
    weight += pairs * scale.usual_gap
  }

  if weight == 0 { return Fraction.whole(incomparable_ranges) }
  numerator = total.mul_int(usual_gap_sum(scales))
  denominator = whole.mul_int(scales.size).mul_int(weight)
  if numerator.compare(denominator) > 0 {
    Fraction.whole(1)
  } else {
    Fraction(numerator, denominator)
  }
}

// Blanks can't make two batches look different, and don't count as agreement either.
pub proof fn agreement_is_no_distance(scales: [Scale], a: Size, b: Size) {
  require every scale in scales { a < scale.steps.size and b < scale.steps.size }

  claim (comparison(scales, [a], [b]).total == 0) == every scale in scales {
    scale.steps[a] is none or scale.steps[b] is none or scale.steps[a] == scale.steps[b]
  }

  claim comparison(scales, [a], [b]).weight
    == scales
      .filter(scale => scale.steps.get(a) is some(some(_)) and scale.steps.get(b) is some(some(_)))
      .sum(scale => scale.usual_gap)

  agreement_adds_no_gap(scales, a, b)
  prove scales.sum(scale => scale.usual_gap) >= scales.size
}

// Having no scores in common never passes for being alike.
pub proof fn nothing_shared_is_furthest(
  scales: [Scale],
  left: [Size],
  right: [Size],
  unshared: Comparison,
) {
  require comparison(scales, left, right).weight > 0, unshared.weight == 0

  claim comparison(scales, left, right).average().is_below(unshared.average())
}

// With no blanks, the usual gaps cancel out and leave the plain average over every pair of scores.
pub proof fn no_blanks_give_plain_average(scales: [Scale], left: [Size], right: [Size]) {
  require not scales.is_empty(), not left.is_empty(), not right.is_empty()
  require every scale in scales { is_scored_for(scale, left) and is_scored_for(scale, right) }

  claim comparison(scales, left, right).average().equals(Ratio {
    numerator: added_gaps(scales, left, right).total,
    denominator: added_gaps(scales, left, right).whole * left.size * right.size * scales.size,
  })

  every_pair_is_compared(scales, left, right)
  spec usual_gaps = scales.sum(scale => scale.usual_gap)
  usual_gaps_cancel(
    added_gaps(scales, left, right),
    usual_gaps,
    scales.size,
    left.size * right.size,
  )
}

// Blanks can't push apart two batches that are no more than the usual gap apart in each quality
// that they share. They're at most the average usual gap apart, whichever of their scores are
// missing.
pub proof fn usual_gaps_make_no_outcast(scales: [Scale], a: Size, b: Size) {
  require comparison(scales, [a], [b]).weight > 0
  require every scale in scales { is_within_usual_gap(scale, a, b) }

  claim not Ratio {
    numerator: scales.sum(scale => scale.usual_gap),
    denominator: 100 * scales.size,
  }.is_below(comparison(scales, [a], [b]).average())

  usual_gaps_add_up(scales, a, b)
  spec usual_gaps = scales.sum(scale => scale.usual_gap)
  usual_gaps_average(added_gaps(scales, [a], [b]), usual_gaps, scales.size)
}
