// How the comparison of two branches changes when one of them is joined to a third.
part of likeness

pub spec fn Comparison.is_sum_of(self, a: Comparison, b: Comparison) -> Bool {
  @total == a.total + b.total and @weight == a.weight + b.weight and @whole == a.whole == b.whole
}

proof fn added_gaps_are_symmetric(scales: [Scale], left: [Size], right: [Size]) {
  claim added_gaps(scales, left, right) == added_gaps(scales, right, left)

  if scales.last() is some(scale) {
    added_gaps_are_symmetric(scales[..scales.size - 1], left, right)
    gaps.distance_sum_is_symmetric(given(scale, left), given(scale, right))
  }
}

pub proof fn comparison_is_symmetric(scales: [Scale], left: [Size], right: [Size]) {
  claim comparison(scales, left, right) == comparison(scales, right, left)

  added_gaps_are_symmetric(scales, left, right)
}

proof fn gaps_add_up(scales: [Scale], other: [Size], left: [Size], right: [Size]) {
  claim added_gaps(scales, other, left + right)
    .is_sum_of(added_gaps(scales, other, left), added_gaps(scales, other, right))

  if scales.last() is some(scale) {
    gaps_add_up(scales[..scales.size - 1], other, left, right)
    prove given(scale, left + right) == given(scale, left) + given(scale, right)
  }
}

pub proof fn comparisons_add_up(scales: [Scale], other: [Size], left: [Size], right: [Size]) {
  claim comparison(scales, other, left + right)
    .is_sum_of(comparison(scales, other, left), comparison(scales, other, right))

  gaps_add_up(scales, other, left, right)
}

pub spec fn Comparison.is_valid(self) -> Bool {
  @total >= 0 and @whole > 0 and @weight >= 0 and (@weight > 0 or @total == 0)
}

// A joined branch is no closer to another than the closer of its two parts is.
pub proof fn sum_is_no_closer(sum: Comparison, a: Comparison, b: Comparison, floor: Ratio) {
  require a.is_valid(), b.is_valid(), sum.is_sum_of(a, b), floor.denominator > 0
  require not a.average().is_below(floor), not b.average().is_below(floor)

  claim not sum.average().is_below(floor)

  if sum.weight > 0 {
    prove floor.numerator * a.whole * a.weight <= a.total * floor.denominator
    prove floor.numerator * b.whole * b.weight <= b.total * floor.denominator
  }
}

proof fn agreement_adds_no_gap(scales: [Scale], a: Size, b: Size) {
  require every scale in scales { a < scale.steps.size and b < scale.steps.size }

  claim (added_gaps(scales, [a], [b]).total == 0) == every scale in scales {
    scale.steps[a] is none or scale.steps[b] is none or scale.steps[a] == scale.steps[b]
  }
}

spec fn is_scored_for(scale: Scale, batches: [Size]) -> Bool {
  every batch in batches { scale.steps.get(batch) is some(some(_)) }
}

proof fn distance_sum_is_bounded(xs: [u64], ys: [u64], range: Int) {
  require xs.all(x => x <= range), ys.all(y => y <= range)

  claim distance_sum(xs, ys) <= xs.size * ys.size * range

  if ys.last() is some(y) { distance_sum_is_bounded(xs, ys[..ys.size - 1], range) }
}

proof fn shares_add_up(total: Int, whole: Int, most: Int, added: Int, range: Int, most_added: Int) {
  require whole > 0, range > 0, total <= whole * most, added <= range * most_added

  claim total * range + added * whole <= whole * range * (most + most_added)
}

proof fn every_pair_is_compared(scales: [Scale], left: [Size], right: [Size]) {
  require every scale in scales { is_scored_for(scale, left) and is_scored_for(scale, right) }

  claim added_gaps(scales, left, right).weight
    == left.size * right.size * scales.sum(scale => scale.usual_gap)
  claim added_gaps(scales, left, right).total
    <= added_gaps(scales, left, right).whole * left.size * right.size * scales.size

  if scales.last() is some(scale) {
    every_pair_is_compared(scales[..scales.size - 1], left, right)
    prove given(scale, left).size == left.size and given(scale, right).size == right.size
    distance_sum_is_bounded(given(scale, left), given(scale, right), scale.range)
    spec earlier = added_gaps(scales[..scales.size - 1], left, right)
    spec pairs = left.size * right.size
    spec added = distance_sum(given(scale, left), given(scale, right))
    shares_add_up(
      earlier.total,
      earlier.whole,
      pairs * (scales.size - 1),
      added,
      scale.range,
      pairs,
    )
  }
}

proof fn usual_gaps_cancel(added: Comparison, usual_gaps: Int, qualities: Int, pairs: Int) {
  require added.is_valid(), usual_gaps > 0, qualities > 0, pairs > 0
  require added.weight == pairs * usual_gaps, added.total <= added.whole * pairs * qualities

  claim added.times(usual_gaps, qualities)
    .average()
    .equals(Ratio { numerator: added.total, denominator: added.whole * pairs * qualities })

  prove added.total * usual_gaps <= added.whole * qualities * added.weight
}

proof fn usual_gaps_average(added: Comparison, usual_gaps: Int, qualities: Int) {
  require added.is_valid(), added.weight > 0, usual_gaps > 0, qualities > 0
  require added.total * 100 <= added.whole * added.weight

  claim not Ratio { numerator: usual_gaps, denominator: 100 * qualities }.is_below(
    added.times(usual_gaps, qualities).average()
  )

  prove added.total * 100 * usual_gaps <= added.whole * added.weight * usual_gaps
  prove added.total * 100 * usual_gaps * qualities
    <= added.whole * added.weight * usual_gaps * qualities
}

spec fn is_within_usual_gap(scale: Scale, a: Size, b: Size) -> Bool {
  if scale.steps.get(a) is some(some(x)) and scale.steps.get(b) is some(some(y)) {
    max(x - y, y - x) * 100 <= scale.usual_gap * scale.range
  }
}

proof fn usual_gaps_add_up(scales: [Scale], a: Size, b: Size) {
  require every scale in scales { is_within_usual_gap(scale, a, b) }

  claim added_gaps(scales, [a], [b]).total * 100
    <= added_gaps(scales, [a], [b]).whole * added_gaps(scales, [a], [b]).weight

  if scales.last() is some(scale) {
    usual_gaps_add_up(scales[..scales.size - 1], a, b)
    spec xs = given(scale, [a])
    spec ys = given(scale, [b])
    prove distance_sum(xs, ys) * 100 <= xs.size * ys.size * scale.usual_gap * scale.range
  }
}
