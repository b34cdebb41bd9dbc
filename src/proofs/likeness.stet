// How the comparison of two branches changes when one of them is joined to a third.
part of likeness

pub spec fn Comparison.is_sum_of(self, a: Comparison, b: Comparison) -> Bool {
  @total == a.total + b.total and @weight == a.weight + b.weight and @whole == a.whole == b.whole
}

proof fn distance_sum_is_symmetric(xs: [u64], ys: [u64]) {
  claim distance_sum(xs, ys) == distance_sum(ys, xs)
}

pub proof fn comparison_is_symmetric(scales: [Scale], left: [Size], right: [Size]) {
  claim comparison(scales, left, right) == comparison(scales, right, left)

  if scales.last() is some(scale) {
    comparison_is_symmetric(scales[..scales.size - 1], left, right)
    distance_sum_is_symmetric(given(scale, left), given(scale, right))
  }
}

pub proof fn comparisons_add_up(scales: [Scale], other: [Size], left: [Size], right: [Size]) {
  claim comparison(scales, other, left + right)
    .is_sum_of(comparison(scales, other, left), comparison(scales, other, right))

  if scales.last() is some(scale) {
    comparisons_add_up(scales[..scales.size - 1], other, left, right)
    prove given(scale, left + right) == given(scale, left) + given(scale, right)
  }
}

pub spec fn Comparison.is_valid(self) -> Bool {
  @total >= 0 and @whole > 0 and @weight >= 0 and (@weight > 0 or @total == 0)
}

// A joined branch is no closer to another than the closer of its two parts is.
pub proof fn sum_is_no_closer(sum: Comparison, a: Comparison, b: Comparison, floor: Ratio) {
  require a.is_valid(), b.is_valid(), sum.is_sum_of(a, b)
  require not a.average().is_below(floor), not b.average().is_below(floor)

  claim not sum.average().is_below(floor)
}
