// Estimates how far apart branches are. An estimate is quick to compare and to keep up as branches
// join, but it's rounded, so it can only rule out a join that's clearly not the closest.
import parallel
import ./likeness { Comparison, comparison, incomparable_ranges }
import ./scale { Scale }

part proofs/estimate

// The number of parts that an estimate divides each quality's range into.
pub type Resolution = Size where it > 0

// Of two estimates that are more than this far apart, the lower is of the closer join.
pub const margin = 2

// Returns the finest resolution at which the sum over every pair of scores fits in an Int.
pub fn finest_resolution(batch_count: Size, quality_count: Size) -> Resolution {
  most_pairs = max(batch_count * batch_count / 4 * quality_count, 1)
  min(Int.max_value() / most_pairs, Size.largest())
}

// The part of each quality's range that a batch is in, or none for a blank.
type Positions = List<Size?>

fn positions(scales: [Scale], batch: Size, resolution: Resolution) -> Positions {
  // A blank stays blank, and a score never turns into one.
  claim result.size == scales.size
  claim every quality, scale in scales { (result[quality] is none) == (scale.steps[batch] is none) }
  claim are_positions(result, scales, batch, resolution)

  scales.map(scale => scale.steps[batch].map(step => Size(i128(step) * resolution / scale.range)))
}

// The sum of the differences between some pairs of positions, and the number of those pairs.
pub data Difference { total: Int = 0, count: Int = 0 }

pub spec fn Difference.is_sum_of(self, a: Difference, b: Difference) -> Bool {
  @total == a.total + b.total and @count == a.count + b.count
}

pub fn Difference.plus(self, other: Difference) -> Difference {
  Difference { total: @total + other.total, count: @count + other.count }
}

pub spec fn Difference.estimate(self, resolution: Resolution) -> Int {
  if @count == 0 { incomparable_ranges * resolution } else { @total / @count }
}

pub fn Difference.average(self, resolution: Resolution) -> Int {
  claim result == @estimate(resolution)

  if @count == 0 { incomparable_ranges * resolution } else { @total / @count }
}

// Rounding moves each distance by at most one part of the range.
pub spec fn Difference.approximates(self, exact: Comparison, resolution: Resolution) -> Bool {
  error = @total * exact.whole - exact.total * resolution
  @total >= 0
    and @count == exact.count
    and exact.whole > 0
    and -@count * exact.whole <= error <= @count * exact.whole
}

spec fn shared_qualities(a: [Size?], b: [Size?], end: Int) -> [Int] {
  range_list(0, end)
    .filter(quality => a.get(quality) is some(some(_)) and b.get(quality) is some(some(_)))
}

spec fn distance_in(a: [Size?], b: [Size?], quality: Int) -> Int {
  if a.get(quality) is some(some(x)) and b.get(quality) is some(some(y)) {
    max(x - y, y - x)
  } else {
    0
  }
}

fn difference(a: [Size?], b: [Size?]) -> Difference {
  require a.size == b.size

  // Only the qualities that both batches were scored on count, and they all count alike.
  claim result.count == shared_qualities(a, b, a.size).size
  claim result.total == range_list(0, a.size).sum(quality => distance_in(a, b, quality))

  // Blanks can't make two batches look different.
  claim if every i in 0..a.size { a[i] is none or b[i] is none or a[i] == b[i] } {
    result.total == 0
  }

  var total = 0, count = 0
  for quality in 0..a.size {
    if a[quality] is some(x) and b[quality] is some(y) {
      total += (x - y).abs()
      count += 1
    }
  }

  Difference { total, count }
}

fn later_differences(
  scales: [Scale],
  rows: [Positions],
  a: Size,
  resolution: Resolution,
) -> List<Difference> {
  proved require every batch, row in rows { are_positions(row, scales, batch, resolution) }

  claim result.size == rows.size - a - 1
  claim every at, entry in result {
    entry.approximates(comparison(scales, [a], [a + 1 + at]), resolution)
  }

  List.filled_by(rows.size - a - 1, at => {
    b = a + 1 + at
    proof positions_approximate(scales, a, b, rows[a], rows[b], resolution, scales.size)
    difference(rows[a], rows[b])
  })
}

// Returns a row for each batch, with its difference from each later one.
pub fn all_differences(
  scales: [Scale],
  count: Size,
  resolution: Resolution,
) -> List<List<Difference>> {
  claim result.size == count
  claim every a, row in result {
    row.size == count - a - 1 and every at, entry in row {
      entry.approximates(comparison(scales, [a], [a + 1 + at]), resolution)
    }
  }

  rows = List.filled_by(count, batch => positions(scales, batch, resolution))
  parallel.filled_by(count, batch => later_differences(scales, rows, batch, resolution))
}
