// Why the steps of a Scale are exact, and don't depend on the scale that was used.
part of scale

spec fn gcd(a: Int, b: Int) -> Int {
  decreases b
  claim if a >= 0 and b >= 0 { result >= 0 and (result == 0) == (a == 0 and b == 0) }

  if a < 0 or b <= 0 { a } else { gcd(b, a % b) }
}

spec fn divides(divisor: Int, number: Int) -> Bool {
  if divisor == 0 { number == 0 } else { number == number / divisor * divisor }
}

proof fn multiple_is_divided(divisor: Int, times: Int, number: Int) {
  require divisor >= 0, times >= 0, number == times * divisor

  claim divides(divisor, number)
}

proof fn gcd_divides(a: Int, b: Int) {
  require a >= 0, b >= 0
  decreases b

  claim divides(gcd(a, b), a) and divides(gcd(a, b), b)

  if b > 0 {
    gcd_divides(b, a % b)
    spec divisor = gcd(a, b)
    multiple_is_divided(divisor, (a / b) * (b / divisor) + a % b / divisor, a)
  }
}

proof fn gcd_is_scaled(a: Int, b: Int, factor: Int) {
  require a >= 0, b >= 0, factor > 0
  decreases b

  claim gcd(a * factor, b * factor) == gcd(a, b) * factor

  if b > 0 { gcd_is_scaled(b, a % b, factor) }
}

spec fn gcd_of_rises(column: [Score?], lowest: Score) -> Int {
  claim result >= 0

  if column.is_empty() { return 0 }
  earlier = gcd_of_rises(column[..column.size - 1], lowest)
  score = column[column.size - 1] else return earlier
  gcd(earlier, max(score.units - lowest.units, 0))
}

proof fn gcd_divides_rise(column: [Score?], lowest: Score, at: Int, score: Score) {
  require 0 <= at < column.size, column[at] == score, lowest <= score

  claim divides(gcd_of_rises(column, lowest), score.units - lowest.units)

  spec last = column.size - 1
  spec earlier = gcd_of_rises(column[..last], lowest)
  if at < last { gcd_divides_rise(column[..last], lowest, at, score) }
  if column[last] is some(newest) { gcd_divides(earlier, max(newest.units - lowest.units, 0)) }
}

spec fn is_exact_step(part: Int, whole: Int, length: Int) -> Bool {
  step = part / max(length, 1)
  range = max(whole / max(length, 1), 1)
  step <= range and step * whole == range * part and (step == 0) == (part == 0)
}

proof fn steps_are_exact(column: [Score?], lowest: Score, highest: Score) {
  require column.has(highest),
    every entry in column {
      if entry is some(score) { lowest <= score <= highest }
    }

  claim every i in 0..column.size {
    if column[i] is some(score) {
      is_exact_step(
        score.units - lowest.units,
        highest.units - lowest.units,
        gcd_of_rises(column, lowest),
      )
    }
  } by {
    if column[i] is some(score) and column.find(highest) is some(top) {
      gcd_divides_rise(column, lowest, i, score)
      gcd_divides_rise(column, lowest, top, highest)
    }
  }
}

proof fn extremes_are_rescaled(before: [Score?], after: [Score?], rescaling: Rescaling) {
  require before.size == after.size
  require every i in 0..before.size { rescaling.turns(before[i], after[i]) }

  claim if extremes(before) is some((lowest, highest))
      and extremes(after) is some((new_lowest, new_highest)) {
    rescaling.turns(lowest, new_lowest) and rescaling.turns(highest, new_highest)
  }
}

proof fn gcd_of_rises_is_rescaled(
  before: [Score?],
  after: [Score?],
  lowest: Score,
  new_lowest: Score,
  rescaling: Rescaling,
) {
  require before.size == after.size, rescaling.turns(lowest, new_lowest)
  require every i in 0..before.size { rescaling.turns(before[i], after[i]) }

  claim gcd_of_rises(after, new_lowest) * rescaling.divisor
    == gcd_of_rises(before, lowest) * rescaling.factor

  spec last = before.size - 1
  if last >= 0 {
    gcd_of_rises_is_rescaled(before[..last], after[..last], lowest, new_lowest, rescaling)
    if before[last] is some(score) and after[last] is some(new_score) {
      spec part = max(score.units - lowest.units, 0)
      spec new_part = max(new_score.units - new_lowest.units, 0)
      prove new_part * rescaling.divisor == part * rescaling.factor
      gcd_is_scaled(gcd_of_rises(before[..last], lowest), part, rescaling.factor)
      gcd_is_scaled(gcd_of_rises(after[..last], new_lowest), new_part, rescaling.divisor)
    }
  }
}

proof fn factor_cancels(part: Int, whole: Int, factor: Int) {
  require factor > 0, part >= 0, whole > 0

  claim part * factor / (whole * factor) == part / whole
}

proof fn step_is_unchanged(
  lowest: Score,
  score: Score,
  length: Int,
  new_lowest: Score,
  new_score: Score,
  new_length: Int,
  rescaling: Rescaling,
) {
  require rescaling.turns(lowest, new_lowest), rescaling.turns(score, new_score), lowest <= score
  require length > 0 or length == 0 and score == lowest
  require new_length * rescaling.divisor == length * rescaling.factor

  claim (score.units - lowest.units) / max(length, 1)
    == (new_score.units - new_lowest.units) / max(new_length, 1)

  if length > 0 {
    factor_cancels(score.units - lowest.units, length, rescaling.factor)
    factor_cancels(new_score.units - new_lowest.units, new_length, rescaling.divisor)
  }
}
