import random
import ./drawing
import ./groupings { group_texts }
import ./model { Ladder }
import ./sample
import ./shares { full_range }
import ./sheet
import ./tastings { Panel, csv_rows, sheet_of }

// Returns the groups at each cut, from the bottom up. They're sorted, as the model's are.
fn every_grouping(tasting: Tasting) -> List<List<Text>> {
  tree = build_tree(tasting)
  List.filled_by(
    tree.highest_cut() + 1,
    cut => group_texts(tasting, tree, tree.groups(cut)).sorted(),
  )
}

fn opening_groups(tasting: Tasting) -> List<Text> {
  every_grouping(tasting)[build_tree(tasting).clearest_cut()]
}

fn expect_tree_to_match_model(
  rows: [model.Row],
  measure: model.Measure = :usual_gaps,
  scales: model.Scales = Map(),
) {
  tasting = sheet_of(rows.map(row => row.csv()), scales)?.tasting else return
  tree = build_tree(tasting)
  cuts = model.cuts(rows, measure, scales)
  expect every_grouping(tasting) == cuts.map(cut => cut.groups)
  expect tree.rounded_heights.map(height => Int(height)) == cuts[1..].map(cut => cut.shown_height)

  // Rougher estimates leave more joins to be decided exactly, and change nothing else.
  for multiple in [1, 7, 100] {
    resolution = multiple * tasting.qualities.size
    expect grow(scales_of(tasting), tasting.batches.size, resolution) == tree
  }
}

test "every cut matches a plain model" (panel: Panel) {
  expect_tree_to_match_model(model.rows_of(panel, (:even, :even, :even)))
}

test "every cut matches a plain model when there are ties on awkward ranges" (
  panel: Panel,
  ladders: (Ladder, Ladder, Ladder),
) {
  expect_tree_to_match_model(model.rows_of(panel, ladders))
}

type FineMark = Int where -1000 <= it <= 1000
type FinePanel = List<(FineMark?, FineMark?, FineMark?)> where it.size <= 10

test "every cut matches a plain model, whatever the marks are" (panel: FinePanel) {
  expect_tree_to_match_model(List.filled_by(panel.size, i => {
    (salt, acid, firmness) = panel[i]
    marks = [salt, acid, firmness].map(entry => entry.map(mark => Int(mark)))
    model.Row { name: "B{i}", marks }
  }))
}

// How far each column's scale goes below and above its ladder, if it states one.
type Margins = [(u8, u8)?; 3]

test "every cut matches a plain model when some of the scales are stated" (
  panel: Panel,
  ladders: (Ladder, Ladder, Ladder),
  margins: Margins,
) {
  var scales: model.Scales = Map()
  for column, ladder in [ladders.0, ladders.1, ladders.2] {
    (below, above) = margins[column] else continue
    scales[column] = (ladder.rungs[0] - below, ladder.rungs[4] + above)
  }

  expect_tree_to_match_model(model.rows_of(panel, ladders), :usual_gaps, scales)
}

test "a table with no blanks is grouped by its plain average gaps" (
  panel: Panel,
  ladders: (Ladder, Ladder, Ladder),
) {
  filled: Panel = panel.map(((salt, acid, firmness)) => {
    (some(salt else 0), some(acid else 0), some(firmness else 0))
  })

  expect_tree_to_match_model(model.rows_of(filled, ladders), :plain_average)
}

type Crowd = Int where 1 <= it <= 150

test "the estimates fit when every gap is between the last two branches, and is a whole range" (
  low: Crowd,
  high: Crowd,
) {
  rows = List.filled_by(low + high, i => if i < low { "B{i},0,0,0" } else { "B{i},9,9,9" })
  tasting = sheet_of(rows)?.tasting else panic("it has scores")
  resolution = estimate.finest_resolution(scales_of(tasting), rows.size)
  differences = estimate.all_differences(scales_of(tasting), rows.size, resolution)
  expect differences.sum(row => row.sum(entry => i128(entry.total))) <= Int.max_value()
  expect build_tree(tasting).rounded_heights.last() == full_range
}

test "shuffling the rows changes nothing" (panel: Panel, seed: u32) {
  var rows = csv_rows(panel), rng = random.new(seed)
  tasting = sheet_of(rows)?.tasting else return
  rng.shuffle(edit rows)
  shuffled = sheet_of(rows)?.tasting else panic("it has the same scores")
  expect every_grouping(shuffled) == every_grouping(tasting)
}

test "rescaling a quality changes nothing" (panel: Panel, factor: u16, offset: i16) {
  tasting = sheet_of(csv_rows(panel))?.tasting else return
  rescaled = sheet_of(csv_rows(panel, Int(factor) + 1, offset))?.tasting else panic("it has scores")
  expect every_grouping(rescaled) == every_grouping(tasting)
}

test "rescaling a quality along with its stated scale changes nothing" (
  panel: Panel,
  factor: u16,
  offset: i16,
) {
  tasting = sheet_of(csv_rows(panel), Map.of_pairs([(0, (-1, 6))]))?.tasting else return
  times = Int(factor) + 1
  scales = Map.of_pairs([(0, (offset - times, offset + 6 * times))])
  rescaled = sheet_of(csv_rows(panel, times, offset), scales)?.tasting else panic("it has scores")
  expect every_grouping(rescaled) == every_grouping(tasting)
}

test "two small scales outvote one big one" {
  tasting = sheet.parse("Batch,Salt,Acid,Grams\nA,1,1,100\nB,1,1,900\nC,5,5,110\n").tasting
  expect every_grouping(tasting)[1] == ["A B", "C"]
}

test "a blank keeps a good batch with its kind, where a zero would leave it alone" {
  text = "Batch,Salt,Acid\nA,9,9\nB,9,8\nC,7,7\nD,7,6\nGood,9,"
  expect every_grouping(sheet.parse(text).tasting)[1] == ["A", "B Good", "C", "D"]
  expect every_grouping(sheet.parse(text + "0").tasting)[1] == ["A B", "C D", "Good"]
}

test "batches with no quality in common join last" {
  tasting = sheet.parse("Batch,Salt,Acid\nA,1,\nB,9,\nC,,1\nD,,9\n").tasting
  expect every_grouping(tasting) == [["A", "B", "C", "D"], ["A B", "C D"], ["A B C D"]]
  expect build_tree(tasting).rounded_heights == [full_range, tree.incomparable]
}

test "the sample's clearest cut finds its four styles and the odd batch" {
  expect opening_groups(sample.load().tasting)
    == ["V01 V05 V09 V13", "V02 V06 V10 V14", "V03 V07 V11 V15", "V04 V08 V12", "V16"]
}

test "equally close pairs cross the line together, whatever the range" {
  tasting = sheet.parse("Batch,Salt\nA,0\nB,1\nC,40\nD,41\nE,97\n").tasting
  expect every_grouping(tasting)[1] == ["A B", "C D", "E"]
}

test "of two equally close pairs, the one with the lower scores joins first" {
  tasting = sheet.parse("Batch,pH\nA,4.91\nB,4.96\nC,4.98\nD,5.00\nE,5.29\n").tasting
  expect every_grouping(tasting)[1] == ["A", "B C", "D", "E"]
}

test "pairs tie when their gaps are in different qualities" {
  text = "Batch,Salt,Acid\nA,0,0\nB,1,0\nC,97,191\nD,97,193\nE,40,194\n"
  expect every_grouping(sheet.parse(text).tasting)[1] == ["A B", "C D", "E"]
}

test "the smallest difference on the widest range isn't a tie" {
  text = "Batch,Salt\nA,0\nB,0.000000002\nC,0.000000003\nD,-9e9\nE,9e9\n"
  expect every_grouping(sheet.parse(text).tasting)[1..3]
    == [["A", "B C", "D", "E"], ["A B C", "D", "E"]]
}

test "a branch keeps its place in a tie when a join gives it scores to compare" {
  // B has nothing in common with A, but once it has joined D, it's as near to A as C is.
  text = "Batch,Salt,Acid,Rind\nA,,,5\nB,,1,\nC,,9,4\nD,,1,6\nE,1,5,0\n"
  expect every_grouping(sheet.parse(text).tasting)[1..3]
    == [["A", "B D", "C", "E"], ["A B D", "C", "E"]]
}

const faults_left_blank = """
  Batch,Salt,Bitter,Mould,Rancid
  A,1,0,0,0
  B,2,0,0,0
  C,4,0,0,0
  D,5,0,0,0
  E,3,,,
  """

// Returns each height that has a join, as the screen shows it, and the groups just above it.
fn joins_of(text: Str) -> List<Text> {
  tasting = sheet.parse(text).tasting
  heights = build_tree(tasting).rounded_heights
  groups_by_cut = every_grouping(tasting)
  List.filled_by(heights.size, level => {
    "{drawing.height_text(heights[level])} {groups_by_cut[level + 1].join(", ")}"
  })
}

fn usual_gaps(text: Str) -> List<Int> {
  scales_of(sheet.parse(text).tasting).map(scale => Int(scale.usual_gap))
}

test "a batch in the middle isn't an outcast for having its faults left blank" {
  expect opening_groups(sheet.parse(faults_left_blank).tasting) == ["A B E", "C D"]
  expect usual_gaps(faults_left_blank) == [50, 1, 1, 1]
  expect joins_of(faults_left_blank) == ["6% A B, C D, E", "10% A B E, C D", "16% A B C D E"]
}

test "a batch with one score can still join a faulty one" {
  text = faults_left_blank + "\nF,3,5,4,5"
  expect usual_gaps(text) == [44, 40, 40, 40]
  expect joins_of(text)
    == ["0% A, B, C, D, E F", "6% A B, C D, E F", "19% A B C D, E F", "74% A B C D E F"]
}

test "a batch with half of its scores opens with its kind" {
  text = "Batch,Salt,Acidity,Bitter,Mould\nA,2,2,0,0\nB,3,3,0,0\nC,7,7,0,0\nD,8,8,0,0\n"
    + "E,4,5,,\nF,8,7,0,3"
  expect usual_gaps(text) == [54, 49, 1, 40]
  expect joins_of(text)
    == ["8% A B, C D, E, F", "23% A B E, C D, F", "29% A B E, C D F", "46% A B C D E F"]
  expect opening_groups(sheet.parse(text).tasting) == ["A B E", "C D F"]
}

const beyond_the_range = "Batch,Salt,Acidity,Mould\nA,1,1,0\nB,1,1,0\nC,9,9,0\nD,9,9,0\nE,,,4"

test "branches that would be more than 100% apart join at 100%" {
  expect usual_gaps(beyond_the_range) == [67, 67, 40]
  expect joins_of(beyond_the_range) == ["0% A B, C D, E", "67% A B C D, E", "100% A B C D E"]
}

test "joins at 100% tie, however far beyond it they would be" {
  // E would be 140% away, and F 112%.
  text = "Batch,Salt,Acid,Mould,Rind\nA,1,1,0,0\nB,1,1,0,0\nC,9,9,0,0\nD,9,9,0,\nE,,,4,\nF,,,,4"
  expect joins_of(text).last_items(2) == ["56% A B C D, E, F", "100% A B C D E F"]
}

test "pairs with nothing in common join above those that are 100% apart" {
  text =
    "Batch,Salt,Acidity,Aroma,Notes\nA,1,,,mild\nB,3,,,sharp\nC,,2,5,dry\nD,,6,1,wet\nG,,,,lost"
  expect joins_of(text) == ["100% A B, C D", "? A B C D"]
}

test "a stated scale keeps 5 and 6 close together" {
  rows = "\nA,2,5\nB,3,6\nC,7,5\nD,8,6"
  expect joins_of("Batch,Salt (1-9),Acidity (1-9)" + rows) == ["13% A B, C D", "34% A B C D"]
  expect joins_of("Batch,Salt,Acidity" + rows) == ["42% A C, B D", "75% A B C D"]
  expect joins_of("Batch,Salt (tasted),Acidity (1 to 9)" + rows) == ["15% A B, C D", "45% A B C D"]
  expect joins_of(
    "Batch;Salt (-4 to 4);Moisture (35,0–39,0%)\nA;-3;37,0%\nB;-2;37,5%\nC;2;37,0%\nD;3;37,5%"
  ) == ["13% A B, C D", "34% A B C D"]
}

test "usual gaps are shares of the stated scales" {
  text = "Batch,Salt (1-9),Acidity (1-9),Mould (0-5)\nA,2,5,0\nB,3,6,0\nC,7,5,0\nD,8,6,1\nE,4,,"
  expect usual_gaps(text) == [40, 9, 10]
  expect joins_of(text) == ["6% A, B E, C, D", "10% A B E, C, D", "15% A B E, C D", "25% A B C D E"]
}
