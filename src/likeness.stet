// Measures how far apart batches are, with every quality on the same footing.
import ./scores { Score, Tasting }

// The steps in a quality's range. It divides by 1 to 16, 20, 25, 50 and 100, so on the usual scales
// equal differences stay exactly equal.
pub const full_range = 3_603_600

// Where a score stands between the lowest and the highest that were given for its quality.
pub type Position = Int where 0 <= it <= full_range

// A batch's position in each quality, or none for a blank.
pub type Positions = List<Position?>

// Returns a distance between positions as a whole percentage of the range.
pub fn percent(distance: Position) -> Int { (distance * 100 + full_range / 2) / full_range }

fn position_between(score: Score, lowest: Score, highest: Score) -> Position {
  require lowest <= score <= highest

  // Every quality spans the same range, whatever its scale.
  claim if score == lowest { result == 0 }
  claim if score == highest and lowest < highest { result == full_range }

  if lowest == highest { return 0 }
  above_lowest = i128(score.units) - i128(lowest.units)
  range = i128(highest.units) - i128(lowest.units)
  Int(above_lowest * full_range / range)
}

// A column is one quality's scores, with an entry for each batch.
pub fn extremes(column: [Score?]) -> (Score, Score)? {
  claim (result is none) == column.all(entry => entry is none)
  claim if result is some((lowest, highest)) {
    column.has(lowest) and column.has(highest) and every entry in column {
      if entry is some(score) { lowest <= score <= highest }
    }
  }

  given = column.filter_map(entry => entry)
  (try given.min(), try given.max())
}

fn positions_in_quality(column: [Score?]) -> List<Position?> {
  claim result.size == column.size
  claim every i in 0..column.size { (result[i] is none) == (column[i] is none) }

  (lowest, highest) = extremes(column) else return column.map(_ => none)
  column.map(entry => entry.map(score => position_between(score, lowest, highest)))
}

// Returns the positions of each of the tasting's batches.
pub fn positions(tasting: Tasting) -> List<Positions> {
  // A blank stays blank, and a score never turns into one.
  claim result.size == tasting.batches.size
  claim every i in 0..result.size {
    result[i].size == tasting.qualities.size and every quality in 0..tasting.qualities.size {
      (result[i][quality] is none) == (tasting.batches[i].scores[quality] is none)
    }
  }

  columns = List.filled_by(
    tasting.qualities.size,
    quality => positions_in_quality(tasting.batches.map(batch => batch.scores[quality])),
  )
  List.filled_by(tasting.batches.size, i => columns.map(column => column[i]))
}

// The sum of the differences between some pairs of scores, and the number of those pairs.
pub data Difference { total: Int = 0, count: Int = 0 }

pub fn Difference.plus(self, other: Difference) -> Difference {
  Difference { total: @total + other.total, count: @count + other.count }
}

// Returns none if there were no scores to compare.
pub fn Difference.average(self) -> Position? {
  if @count == 0 { none } else { @total / @count }
}

spec fn shared_qualities(a: [Position?], b: [Position?], end: Int) -> [Int] {
  range_list(0, end)
    .filter(quality => a.get(quality) is some(some(_)) and b.get(quality) is some(some(_)))
}

spec fn distance_in(a: [Position?], b: [Position?], quality: Int) -> Int {
  if a.get(quality) is some(some(x)) and b.get(quality) is some(some(y)) {
    max(x - y, y - x)
  } else {
    0
  }
}

pub fn difference(a: [Position?], b: [Position?]) -> Difference {
  require a.size == b.size

  // Only the qualities that both batches were scored on count, and they all count alike.
  claim result.count == shared_qualities(a, b, a.size).size
  claim result.total == range_list(0, a.size).sum(quality => distance_in(a, b, quality))

  // Blanks can't make two batches look different.
  claim if every i in 0..a.size { a[i] is none or b[i] is none or a[i] == b[i] } {
    result.total == 0
  }

  var total = 0, count = 0
  for quality in 0..a.size {
    if a[quality] is some(x) and b[quality] is some(y) {
      total += (x - y).abs()
      count += 1
    }
  }

  Difference { total, count }
}

spec fn is_rescaled(before: Score, after: Score, factor: Int, offset: Int) -> Bool {
  after.units == before.units * factor + offset
}

// Scoring a quality on a scale that's some times bigger, or starts elsewhere, moves no batch.
pub proof fn scale_is_forgotten(small: [Score?], big: [Score?], factor: Int, offset: Int) {
  require factor > 0, small.size == big.size
  require every i in 0..small.size {
    if small[i] is some(before) {
      big[i] is some(after) and is_rescaled(before, after, factor, offset)
    } else {
      big[i] is none
    }
  }

  claim positions_in_quality(small) == positions_in_quality(big)

  if extremes(small) is some((lowest, highest)) {
    if extremes(big) is some((big_lowest, big_highest)) {
      // The same batches are the lowest and the highest, so the offset and the factor cancel out.
      prove is_rescaled(lowest, big_lowest, factor, offset)
        and is_rescaled(highest, big_highest, factor, offset)
      prove every i in 0..small.size {
        if small[i] is some(before) and big[i] is some(after) {
          position_between(before, lowest, highest)
            == position_between(after, big_lowest, big_highest)
        }
      } by {
        if small[i] is some(before) and big[i] is some(after) {
          factor_cancels(before.units - lowest.units, highest.units - lowest.units, factor)
        }
      }
    }
  }
}

proof fn factor_cancels(part: Int, whole: Int, factor: Int) {
  require factor > 0, 0 <= part <= whole

  claim if whole > 0 {
    part * factor * full_range / (whole * factor) == part * full_range / whole
  }
}
