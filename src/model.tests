// A plain model of the grouping, written from README.md and NOTES.md. It shares no code with the
// program, rounds nothing, and compares every pair of groups again for each join.
import ./tastings { Panel }

pub data Row { name: Text, marks: List<Int?> }

pub fn Row.csv(self) -> Text {
  "{@name}," + @marks.map(entry => if entry is some(mark) { "{mark}" } else { "" }).join(",")
}

// What a panel's five marks stand for. Each ladder has equal gaps, and all but the first have a
// range with a large prime factor, so that rounding would break their ties.
pub table Ladder | rungs: [Int; 5] {
  even           | [0, 1, 2, 3, 4]
  far_apart      | [0, 1, 40, 41, 97]
  twice_as_far   | [0, 2, 80, 81, 194]
  acidity        | [491, 496, 498, 500, 529]
  with_outlier   | [0, 2, 3, 4, 999_999_937]
}

pub fn rows_of(panel: Panel, ladders: (Ladder, Ladder, Ladder)) -> List<Row> {
  List.filled_by(panel.size, i => {
    (salt, acid, firmness) = panel[i]
    marks: List<Int?> = [
      salt.map(mark => ladders.0.rungs[mark]),
      acid.map(mark => ladders.1.rungs[mark]),
      firmness.map(mark => ladders.2.rungs[mark]),
    ]
    Row { name: "B{i}", marks }
  })
}

// A group is its batches' sorted names. The height is that of the highest join below the line.
pub data Cut { groups: List<Text>, shown_height: Int }

// A gap of `top / bottom`, in a unit that every quality's range is a whole number of. The bottom is
// 0 if there was nothing to compare.
type Gap { top: i128, bottom: Int }

fn Gap.is_less(self, other: Gap) -> Bool {
  if @bottom == 0 or other.bottom == 0 { return @bottom > 0 }
  @top * other.bottom < other.top * @bottom
}

type Quality { column: Int, range: Int, usual_gap: Int }

// The two ends of the scale that each column states, by the column's index.
pub type Scales = Map<Int, (Int, Int)>

// Returns none for a column of blanks, which isn't a quality.
fn quality_in(rows: [Row], column: Int, scales: Scales) -> Quality? {
  given = rows.filter_map(row => row.marks[column])
  as_scored = (try given.min(), try given.max())
  (lowest, highest) = scales.get(column) else as_scored
  range = max(highest - lowest, 1)
  var gaps = List<Int>()
  for i, x in given {
    for y in given[i + 1..] { gaps.push((x - y).abs()) }
  }

  var usual_gap = 1
  while usual_gap * range * gaps.size < gaps.sum() * 100 { usual_gap += 1 }
  Quality { column, range, usual_gap }
}

// A table with no blanks has to come out the same by both.
pub type Measure = usual_gaps | plain_average

fn gap_between(a: [Row], b: [Row], qualities: [Quality], whole: i128, measure: Measure) -> Gap {
  var gaps: i128 = 0, usual_gaps = 0, count = 0
  for quality in qualities {
    for x in a.filter_map(row => row.marks[quality.column]) {
      for y in b.filter_map(row => row.marks[quality.column]) {
        gaps += whole / quality.range * (x - y).abs()
        usual_gaps += quality.usual_gap
        count += 1
      }
    }
  }

  if measure is :plain_average { return Gap { top: gaps, bottom: count } }
  bottom = usual_gaps * qualities.size
  Gap { top: min(gaps * qualities.sum(quality => quality.usual_gap), whole * bottom), bottom }
}

fn names_in(groups: [List<Row>]) -> List<Text> {
  groups.map(group => group.map(row => row.name).sorted().join(" ")).sorted()
}

// Returns each place that the line can be, from the bottom up.
pub fn cuts(rows: [Row], measure: Measure = :usual_gaps, scales: Scales = Map()) -> List<Cut> {
  qualities = List
    .filled_by(rows[0].marks.size, column => quality_in(rows, column, scales))
    .filter_map(quality => quality)
  var whole: i128 = 1
  for quality in qualities { whole *= quality.range }

  // Ties go to the lower scores, with a blank below any score, and then to the earlier name.
  var groups: List<List<Row>> = rows
    .filter(row => row.marks.any(mark => mark is not none))
    .sorted_by(row => (row.marks.map(mark => mark else Int.min_value()), row.name))
    .map(row => [row])

  var all: List<Cut> = [Cut { groups: names_in(groups), shown_height: 0 }], last: Gap? = none
  while groups.size > 1 {
    var closest = gap_between(groups[0], groups[1], qualities, whole, measure), left = 0, right = 1
    for a in 0..groups.size {
      for b in a + 1..groups.size {
        gap = gap_between(groups[a], groups[b], qualities, whole, measure)
        if gap.is_less(closest) { (closest, left, right) = (gap, a, b) }
      }
    }

    absorbed = groups.remove(right)
    groups[left].extend(absorbed)
    if last is some(before) and not before.is_less(closest) { _ = all.pop() }
    shown_height = if closest.bottom == 0 {
      3_603_601
    } else {
      Int(closest.top * 3_603_600 / (whole * closest.bottom))
    }

    all.push(Cut { groups: names_in(groups), shown_height })
    last = closest
  }

  all
}
