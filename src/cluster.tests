import random
import ./sample
import ./sheet
import ./tastings { Panel, csv_rows, sheet_of }

// A grouping is a sorted list of groups, each of which is its batches' sorted names.
fn groups_at(tasting: Tasting, tree: Tree, cut: Size) -> List<Text> {
  tree.groups(cut)
    .map(
      group => tree.batches_in(group).map(batch => tasting.batches[batch].name).sorted().join(" ")
    )
    .sorted()
}

fn every_grouping(tasting: Tasting) -> List<List<Text>> {
  tree = build_tree(tasting)
  List.filled_by(tree.highest_cut() + 1, cut => groups_at(tasting, tree, cut))
}

// The model works from the raw scores, and compares every pair again for each join.
fn model_height(tasting: Tasting, a: [Int], b: [Int]) -> Int {
  var total = 0, count = 0
  for quality in 0..tasting.qualities.size {
    marks = tasting.batches.map(batch => batch.scores[quality].map(score => score.to_int(:down)))
    given = marks.filter_map(mark => mark).sorted()
    for x in a.filter_map(batch => marks[batch]) {
      for y in b.filter_map(batch => marks[batch]) {
        if x != y {
          total += (x - y).abs() * 3_603_600 / (given[given.size - 1] - given[0])
        }

        count += 1
      }
    }
  }

  if count == 0 { 3_603_601 } else { total / count }
}

fn model_groups(tasting: Tasting, up_to_height: Int) -> List<Text> {
  var groups: List<List<Int>> = List.filled_by(tasting.batches.size, batch => [batch])
  loop {
    var pairs = List<(Int, Int, Int)>()
    for a in 0..groups.size {
      for b in a + 1..groups.size {
        pairs.push((model_height(tasting, groups[a], groups[b]), a, b))
      }
    }

    (height, left, right) = pairs.min() else break
    if height > up_to_height { break }
    absorbed = groups.remove(right)
    groups[left].extend(absorbed)
  }

  groups.map(group => group.map(batch => tasting.batches[batch].name).sorted().join(" ")).sorted()
}

test "every cut matches a plain model" (panel: Panel) {
  tasting = sheet_of(csv_rows(panel))?.tasting else return
  tree = build_tree(tasting)
  expect groups_at(tasting, tree, 0) == model_groups(tasting, -1)
  for level, height in tree.heights {
    expect groups_at(tasting, tree, level + 1) == model_groups(tasting, height)
    expect groups_at(tasting, tree, level) == model_groups(tasting, height - 1)
  }
}

test "shuffling the rows changes nothing" (panel: Panel, seed: u32) {
  var rows = csv_rows(panel), rng = random.new(seed)
  tasting = sheet_of(rows)?.tasting else return
  rng.shuffle(edit rows)
  shuffled = sheet_of(rows)?.tasting else panic("it has the same scores")
  expect every_grouping(shuffled) == every_grouping(tasting)
}

test "rescaling a quality changes nothing" (panel: Panel, factor: u16, offset: i16) {
  tasting = sheet_of(csv_rows(panel))?.tasting else return
  rescaled = sheet_of(csv_rows(panel, Int(factor) + 1, offset))?.tasting else panic("it has scores")
  expect every_grouping(rescaled) == every_grouping(tasting)
}

test "two small scales outvote one big one" {
  tasting = sheet.parse("Batch,Salt,Acid,Grams\nA,1,1,100\nB,1,1,900\nC,5,5,110\n").tasting
  expect every_grouping(tasting)[1] == ["A B", "C"]
}

test "a blank keeps a good batch with its kind, where a zero would leave it alone" {
  text = "Batch,Salt,Acid\nA,9,9\nB,9,8\nC,7,7\nD,7,6\nGood,9,"
  expect every_grouping(sheet.parse(text).tasting)[1] == ["A", "B Good", "C", "D"]
  expect every_grouping(sheet.parse(text + "0").tasting)[1] == ["A B", "C D", "Good"]
}

test "batches with no quality in common join last" {
  tasting = sheet.parse("Batch,Salt,Acid\nA,1,\nB,9,\nC,,1\nD,,9\n").tasting
  expect every_grouping(tasting) == [["A", "B", "C", "D"], ["A B", "C D"], ["A B C D"]]
  expect build_tree(tasting).heights == [likeness.full_range, incomparable]
}

test "the sample's clearest cut finds its four styles and the odd batch" {
  tasting = sample.load().tasting
  tree = build_tree(tasting)
  expect groups_at(tasting, tree, tree.clearest_cut())
    == ["V01 V05 V09 V13", "V02 V06 V10 V14", "V03 V07 V11 V15", "V04 V08 V12", "V16"]
}
