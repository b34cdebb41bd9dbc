// Measures how far apart batches are, with every quality on the same footing.
import ./scale { Scale, scales_of }
import ./scores { Tasting }

// The steps in a quality's range. It divides by 1 to 16, 20, 25, 50 and 100, so on the usual scales
// equal differences stay exactly equal.
pub const full_range = 3_603_600

// Where a score stands between the lowest and the highest that were given for its quality.
pub type Position = Int where 0 <= it <= full_range

// A batch's position in each quality, or none for a blank.
pub type Positions = List<Position?>

// Returns a distance between positions as a whole percentage of the range.
pub fn percent(distance: Position) -> Int { (distance * 100 + full_range / 2) / full_range }

fn positions_on(scale: Scale) -> List<Position?> {
  scale.steps.map(entry => entry.map(step => Int(i128(step) * full_range / scale.range)))
}

// Returns the positions of each of the tasting's batches.
pub fn positions(tasting: Tasting) -> List<Positions> {
  // A blank stays blank, and a score never turns into one.
  claim result.size == tasting.batches.size
  claim every i in 0..result.size {
    result[i].size == tasting.qualities.size and every quality in 0..tasting.qualities.size {
      (result[i][quality] is none) == (tasting.batches[i].scores[quality] is none)
    }
  }

  columns = scales_of(tasting).map(scale => positions_on(scale))
  List.filled_by(tasting.batches.size, i => columns.map(column => column[i]))
}

// The sum of the differences between some pairs of scores, and the number of those pairs.
pub data Difference { total: Int = 0, count: Int = 0 }

pub fn Difference.plus(self, other: Difference) -> Difference {
  Difference { total: @total + other.total, count: @count + other.count }
}

// Returns none if there were no scores to compare.
pub fn Difference.average(self) -> Position? {
  if @count == 0 { none } else { @total / @count }
}

spec fn shared_qualities(a: [Position?], b: [Position?], end: Int) -> [Int] {
  range_list(0, end)
    .filter(quality => a.get(quality) is some(some(_)) and b.get(quality) is some(some(_)))
}

spec fn distance_in(a: [Position?], b: [Position?], quality: Int) -> Int {
  if a.get(quality) is some(some(x)) and b.get(quality) is some(some(y)) {
    max(x - y, y - x)
  } else {
    0
  }
}

pub fn difference(a: [Position?], b: [Position?]) -> Difference {
  require a.size == b.size

  // Only the qualities that both batches were scored on count, and they all count alike.
  claim result.count == shared_qualities(a, b, a.size).size
  claim result.total == range_list(0, a.size).sum(quality => distance_in(a, b, quality))

  // Blanks can't make two batches look different.
  claim if every i in 0..a.size { a[i] is none or b[i] is none or a[i] == b[i] } {
    result.total == 0
  }

  var total = 0, count = 0
  for quality in 0..a.size {
    if a[quality] is some(x) and b[quality] is some(y) {
      total += (x - y).abs()
      count += 1
    }
  }

  Difference { total, count }
}
