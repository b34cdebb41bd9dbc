// Estimates how far apart branches are. An estimate is quick to compare and to keep up as branches
// join, but it's rounded, so it can only rule out a join that's clearly not the closest.
import parallel
import ./gaps
import ./likeness { Comparison, added_gaps, comparison, incomparable_ranges, usual_gap_sum }
import ./scale { Scale }

part proofs/estimate

// The number of parts that a range is divided into.
pub type Resolution = Size where it > 0

// Of two estimates that are more than this far apart, the lower is of the closer join.
pub const margin = 2

// Positions are finer than estimates by the average usual gap, which saves multiplying each
// estimate by it. The resolution is a multiple of the number of qualities, so that this rounds
// nothing.
fn position_resolution(scales: [Scale], resolution: Resolution) -> Resolution {
  require not scales.is_empty(), resolution % scales.size == 0

  claim result * scales.size == resolution * scales.sum(scale => scale.usual_gap)

  resolution / scales.size * usual_gap_sum(scales)
}

// Returns the finest resolution at which the sum over every pair of scores fits in an Int.
pub fn finest_resolution(scales: [Scale], batch_count: Size) -> Resolution {
  // The usual gaps say how many ranges that sum can come to, and rounding adds a part for each
  // pair.
  usual_gaps = usual_gap_sum(scales)
  most_ranges = (batch_count * batch_count * usual_gaps).ceil_div(2 * 100)
  most_pairs = batch_count * batch_count / 4 * scales.size
  min((Int.max_value() - most_pairs) / most_ranges, Size.largest()) / usual_gaps * scales.size
}

// The part of each quality's range that a batch is in, or none for a blank.
type Positions = List<Size?>

// Each score is at its share of the range, rounded down. A blank stays blank, so it's never a zero,
// and a score never turns into a blank.
spec fn are_positions(row: [Size?], scales: [Scale], batch: Size, resolution: Resolution) -> Bool {
  row.size == scales.size and every quality, scale in scales {
    if scale.steps.get(batch) is some(some(step)) {
      row[quality] is some(position) and position == step * resolution / scale.range
    } else {
      row[quality] is none
    }
  }
}

fn positions(scales: [Scale], batch: Size, resolution: Resolution) -> Positions {
  claim are_positions(result, scales, batch, resolution)

  scales.map(scale => scale.steps[batch].map(step => Size(i128(step) * resolution / scale.range)))
}

// The sum of the differences between some pairs of positions, and the sum of their usual gaps.
pub data Difference { total: Int = 0, weight: Int = 0 }

pub spec fn Difference.is_sum_of(self, a: Difference, b: Difference) -> Bool {
  @total == a.total + b.total and @weight == a.weight + b.weight
}

pub fn Difference.plus(self, other: Difference) -> Difference {
  Difference { total: @total + other.total, weight: @weight + other.weight }
}

pub spec fn Difference.estimate(self, resolution: Resolution) -> Int {
  if @weight == 0 { incomparable_ranges * resolution } else { min(@total / @weight, resolution) }
}

pub fn Difference.average(self, resolution: Resolution) -> Int {
  claim result == @estimate(resolution)

  if @weight == 0 { incomparable_ranges * resolution } else { min(@total / @weight, resolution) }
}

// Rounding moves each distance by at most one part, and each adds at least 1 to the weight.
pub spec fn Difference.approximates(self, exact: Comparison, resolution: Resolution) -> Bool {
  error = @total * exact.whole - exact.total * resolution
  @total >= 0
    and @weight == exact.weight
    and exact.whole > 0
    and -@weight * exact.whole <= error <= @weight * exact.whole
}

spec fn weight_in(scales: [Scale], a: [Size?], b: [Size?], quality: Int) -> Int {
  scale = scales.get(quality) else return 0
  if a.get(quality) is some(some(_)) and b.get(quality) is some(some(_)) {
    scale.usual_gap
  } else {
    0
  }
}

spec fn distance_in(a: [Size?], b: [Size?], quality: Int) -> Int {
  if a.get(quality) is some(some(x)) and b.get(quality) is some(some(y)) {
    max(x - y, y - x)
  } else {
    0
  }
}

fn difference(scales: [Scale], a: [Size?], b: [Size?]) -> Difference {
  require a.size == b.size == scales.size

  // Only the qualities that both batches were scored on count, and their gaps all count alike.
  // So a blank is never compared as a zero, and can't make two batches look different.
  claim result.weight == range_list(0, a.size).sum(quality => weight_in(scales, a, b, quality))
  claim result.total == range_list(0, a.size).sum(quality => distance_in(a, b, quality))

  var total = 0, weight = 0
  for quality in 0..a.size {
    if a[quality] is some(x) and b[quality] is some(y) {
      total += (x - y).abs()
      weight += scales[quality].usual_gap
    }
  }

  Difference { total, weight }
}

fn later_differences(
  scales: [Scale],
  rows: [Positions],
  a: Size,
  finer: Resolution,
) -> List<Difference> {
  proved require every batch, row in rows { are_positions(row, scales, batch, finer) }

  claim result.size == rows.size - a - 1
  claim every at, entry in result {
    entry.approximates(added_gaps(scales, [a], [a + 1 + at]), finer)
  }

  List.filled_by(rows.size - a - 1, at => {
    b = a + 1 + at
    proof positions_approximate(scales, a, b, rows[a], rows[b], finer, scales.size)
    difference(scales, rows[a], rows[b])
  })
}

// Returns a row for each batch, with its difference from each later one.
pub fn all_differences(
  scales: [Scale],
  count: Size,
  resolution: Resolution,
) -> List<List<Difference>> {
  claim result.size == count
  claim every a, row in result {
    row.size == count - a - 1 and every at, entry in row {
      entry.approximates(comparison(scales, [a], [a + 1 + at]), resolution)
    }
  }

  finer = position_resolution(scales, resolution)
  rows = List.filled_by(count, batch => positions(scales, batch, finer))
  parallel.filled_by(count, batch => {
    row = later_differences(scales, rows, batch, finer)
    prove every at, entry in row {
      entry.approximates(comparison(scales, [batch], [batch + 1 + at]), resolution)
    } by {
      spec added = added_gaps(scales, [batch], [batch + 1 + at])
      spec usual_gaps = scales.sum(scale => scale.usual_gap)
      finer_positions_multiply(entry, added, usual_gaps, scales.size, finer, resolution)
    }

    row
  })
}
