// Why an estimate is close to the exact distance.
part of estimate

spec fn is_close(total: Int, exact: Comparison, resolution: Resolution) -> Bool {
  error = total * exact.whole - exact.total * resolution
  total >= 0 and -exact.weight * exact.whole <= error <= exact.weight * exact.whole
}

proof fn rounded_distance_is_close(x: Int, y: Int, range: Int, resolution: Resolution) {
  require x >= 0, y >= 0, range > 0

  claim is_close(
    max(
      x * resolution / range - y * resolution / range,
      y * resolution / range - x * resolution / range,
    ),
    Comparison { total: max(x - y, y - x), whole: range, weight: 1 },
    resolution,
  )
}

proof fn errors_add_up(
  total: Int,
  exact: Comparison,
  added: Int,
  next: Comparison,
  resolution: Resolution,
) {
  require exact.whole > 0, next.whole > 0
  require is_close(total, exact, resolution), is_close(added, next, resolution)

  claim is_close(
    total + added,
    Comparison {
      total: exact.total * next.whole + next.total * exact.whole,
      whole: exact.whole * next.whole,
      weight: exact.weight + next.weight,
    },
    resolution,
  )
}

proof fn positions_approximate(
  scales: [Scale],
  a: Size,
  b: Size,
  row_a: [Size?],
  row_b: [Size?],
  resolution: Resolution,
  end: Int,
) {
  require 0 <= end <= scales.size
  require are_positions(row_a, scales, a, resolution), are_positions(row_b, scales, b, resolution)

  claim range_list(0, end).sum(quality => weight_in(scales, row_a, row_b, quality))
    == added_gaps(scales[..end], [a], [b]).weight
  claim is_close(
    range_list(0, end).sum(quality => distance_in(row_a, row_b, quality)),
    added_gaps(scales[..end], [a], [b]),
    resolution,
  )

  if end > 0 {
    positions_approximate(scales, a, b, row_a, row_b, resolution, end - 1)
    spec scale = scales[end - 1]
    spec xs = likeness.given(scale, [a])
    spec ys = likeness.given(scale, [b])
    spec next = Comparison {
      total: gaps.distance_sum(xs, ys),
      whole: scale.range,
      weight: xs.size * ys.size * scale.usual_gap,
    }

    if scale.steps.get(a) is some(some(x)) and scale.steps.get(b) is some(some(y)) {
      prove xs == [x] and ys == [y]
      prove next
        == Comparison { total: max(x - y, y - x), whole: scale.range, weight: scale.usual_gap }
      rounded_distance_is_close(x, y, scale.range, resolution)
    } else {
      prove xs.is_empty() or ys.is_empty()
      prove next == Comparison { total: 0, whole: scale.range, weight: 0 }
    }

    errors_add_up(
      range_list(0, end - 1).sum(quality => distance_in(row_a, row_b, quality)),
      added_gaps(scales[..end - 1], [a], [b]),
      distance_in(row_a, row_b, end - 1),
      next,
      resolution,
    )
  }
}

proof fn finer_positions_multiply(
  difference: Difference,
  added: Comparison,
  usual_gaps: Int,
  qualities: Int,
  finer: Resolution,
  resolution: Resolution,
) {
  require qualities > 0, finer * qualities == resolution * usual_gaps
  require difference.approximates(added, finer)

  claim difference.approximates(added.times(usual_gaps, qualities), resolution)
}

pub proof fn sum_approximates(
  sum: Difference,
  a: Difference,
  b: Difference,
  exact_sum: Comparison,
  exact_a: Comparison,
  exact_b: Comparison,
  resolution: Resolution,
) {
  require sum.is_sum_of(a, b), exact_sum.is_sum_of(exact_a, exact_b)
  require a.approximates(exact_a, resolution), b.approximates(exact_b, resolution)

  claim sum.approximates(exact_sum, resolution)
  claim sum.estimate(resolution) >= min(a.estimate(resolution), b.estimate(resolution))

  if a.weight > 0 and b.weight > 0 {
    spec least = min(a.estimate(resolution), b.estimate(resolution))
    prove least * a.weight <= a.total and least * b.weight <= b.total
  }
}

proof fn estimate_is_close(difference: Difference, exact: Comparison, resolution: Resolution) {
  require difference.approximates(exact, resolution)

  claim exact.average().denominator > 0
  claim (difference.estimate(resolution) - 1) * exact.average().denominator
    <= exact.average().numerator * resolution
  claim exact.average().numerator * resolution
    < (difference.estimate(resolution) + 2) * exact.average().denominator
}

pub proof fn margin_is_enough(
  low: Difference,
  high: Difference,
  exact_low: Comparison,
  exact_high: Comparison,
  resolution: Resolution,
) {
  require low.approximates(exact_low, resolution), high.approximates(exact_high, resolution)
  require low.estimate(resolution) + margin < high.estimate(resolution)

  claim exact_low.average().is_below(exact_high.average())

  estimate_is_close(low, exact_low, resolution)
  estimate_is_close(high, exact_high, resolution)
}
