// A plain model of the grouping, written from README.md and NOTES.md. It shares no code with the
// program, rounds nothing, and compares every pair of groups again for each join.
import ./tastings { Panel }

pub data Row { name: Text, marks: List<Int?> }

pub fn Row.csv(self) -> Text {
  "{@name}," + @marks.map(entry => if entry is some(mark) { "{mark}" } else { "" }).join(",")
}

// What a panel's five marks stand for. Each ladder has equal gaps, and all but the first have a
// range with a large prime factor, so that rounding would break their ties.
pub table Ladder | rungs: [Int; 5] {
  even           | [0, 1, 2, 3, 4]
  far_apart      | [0, 1, 40, 41, 97]
  twice_as_far   | [0, 2, 80, 81, 194]
  acidity        | [491, 496, 498, 500, 529]
  with_outlier   | [0, 2, 3, 4, 999_999_937]
}

pub fn rows_of(panel: Panel, ladders: (Ladder, Ladder, Ladder)) -> List<Row> {
  List.filled_by(panel.size, i => {
    (salt, acid, firmness) = panel[i]
    marks: List<Int?> = [
      salt.map(mark => ladders.0.rungs[mark]),
      acid.map(mark => ladders.1.rungs[mark]),
      firmness.map(mark => ladders.2.rungs[mark]),
    ]
    Row { name: "B{i}", marks }
  })
}

// A group is its batches' sorted names. The height is that of the highest join below the line.
pub data Cut { groups: List<Text>, shown_height: Int }

// The average gap is `total / count`, in a unit that every quality's range is a whole number of.
type Gap { total: i128, count: Int }

fn Gap.is_less(self, other: Gap) -> Bool {
  if @count == 0 or other.count == 0 { return @count > 0 }
  @total * other.count < other.total * @count
}

fn range_of(rows: [Row], quality: Int) -> Int {
  given = rows.filter_map(row => row.marks[quality]).sorted()
  if given.is_empty() { 1 } else { max(given[given.size - 1] - given[0], 1) }
}

fn gap_between(a: [Row], b: [Row], ranges: [Int], whole: i128) -> Gap {
  var gap = Gap { total: 0, count: 0 }
  for quality, range in ranges {
    for x in a.filter_map(row => row.marks[quality]) {
      for y in b.filter_map(row => row.marks[quality]) {
        gap.total += whole / range * (x - y).abs()
        gap.count += 1
      }
    }
  }

  gap
}

fn names_in(groups: [List<Row>]) -> List<Text> {
  groups.map(group => group.map(row => row.name).sorted().join(" ")).sorted()
}

// Returns each place that the line can be, from the bottom up.
pub fn cuts(rows: [Row]) -> List<Cut> {
  ranges = List.filled_by(rows[0].marks.size, quality => range_of(rows, quality))
  var whole: i128 = 1
  for range in ranges { whole *= range }

  // Ties go to the lower scores, with a blank below any score, and then to the earlier name.
  var groups: List<List<Row>> = rows
    .filter(row => row.marks.any(mark => mark is not none))
    .sorted_by(row => (row.marks.map(mark => mark else Int.min_value()), row.name))
    .map(row => [row])

  var all: List<Cut> = [Cut { groups: names_in(groups), shown_height: 0 }], last: Gap? = none
  while groups.size > 1 {
    var closest = gap_between(groups[0], groups[1], ranges, whole), left = 0, right = 1
    for a in 0..groups.size {
      for b in a + 1..groups.size {
        gap = gap_between(groups[a], groups[b], ranges, whole)
        if gap.is_less(closest) { (closest, left, right) = (gap, a, b) }
      }
    }

    absorbed = groups.remove(right)
    groups[left].extend(absorbed)
    if last is some(before) and not before.is_less(closest) { _ = all.pop() }
    shown_height = if closest.count == 0 {
      3_603_601
    } else {
      Int(closest.total * 3_603_600 / (whole * closest.count))
    }

    all.push(Cut { groups: names_in(groups), shown_height })
    last = closest
  }

  all
}
