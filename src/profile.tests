import ./sheet

fn contrasts_of(text: Str, names: List<Text>) -> List<Contrast> {
  tasting = sheet.parse(text).tasting
  all: List<Size> = List.filled_by(tasting.batches.size, batch => batch)
  group = all.filter(batch => names.has(tasting.batches[batch].name))
  contrasts(tasting, scale.scales_of(tasting), group, all.filter(batch => not group.has(batch)))
}

fn standings(text: Str, names: List<Text>) -> List<(Text, Standing)> {
  contrasts_of(text, names).map(contrast => (contrast.quality, contrast.standing))
}

test "qualities rank by their share of the range, and not by their scale" {
  text = "Batch,Grams,Salt,Rind\nA,500,1,3\nB,900,1,5\nC,100,2,3\nD,700,2,5\n"
  expect standings(text, ["A", "B"]) == [("Salt", :lower), ("Grams", :higher), ("Rind", :alike)]
}

test "a blank doesn't pull an average down" {
  [salt, ..] = contrasts_of("Batch,Salt,Rind\nA,8,1\nB,,1\nC,2,1\nD,,1\nE,3,1\n", ["A", "B"])
    else panic("there are two qualities")
  expect salt.standing == :higher and salt.group_average == 8.0 and salt.rest_average == 2.5
}

test "a quality that a group wasn't scored on doesn't set it apart" {
  text = "Batch,Salt,Rind\nA,,1\nB,8,2\nC,9,2\n"
  expect standings(text, ["A"]) == [("Rind", :lower), ("Salt", :unknown)]
  expect contrasts_of(text, ["A"])[1].group_average is none
}

test "a group in the middle stands out, though the rest average the same" {
  expect standings("Batch,Salt\nA,1\nB,5\nC,9\n", ["B"]) == [("Salt", :between)]
  expect standings("Batch,Salt\nA,1\nB,5\nC,9\nD,5\n", ["B"]) == [("Salt", :alike)]
}

test "a group of every batch has nothing to be compared with" {
  expect standings("Batch,Salt\nA,1\nB,5\n", ["A", "B"]) == [("Salt", :unknown)]
}

test "averages get the places that their scale needs" {
  all = contrasts_of("Batch,Salt,pH,Grams,Holes\nA,1,5.1,200,0\nB,9,5.3,900,0\n", ["A"])
  expect all.map(contrast => contrast.places) == [1, 2, 0, 0]
}

test "exactly 15% of the range stands out, and a little less doesn't" {
  text = "Batch,Grams\nA,86\nB,89\nC,0\nD,170\nE,16"
  expect standings(text, ["A", "B"]) == [("Grams", :higher)]
  expect standings(text, ["C", "D", "E"]) == [("Grams", :lower)]
  expect standings(text + ".000000001", ["A", "B"]) == [("Grams", :between)]
  expect standings("Batch,Grams\nA,0\nB,85\nC,110.5\nD,170\n", ["B"]) == [("Grams", :between)]
  expect standings("Batch,Grams\nA,0\nB,85\nC,110.499999999\nD,170\n", ["B"]) == [("Grams", :alike)]
}

test "a stated scale gives the 15% and the places" {
  expect standings("Batch,Mould (0-20)\nA,1\nB,4", ["B"]) == [("Mould", :higher)]
  expect standings("Batch,Mould (0-20)\nA,1\nB,3.999999999", ["B"]) == [("Mould", :alike)]
  expect standings("Batch,Mould (0-20)\nA,1\nB,4\nC,7", ["B"]) == [("Mould", :between)]
  expect standings("Batch,Mould (0-21)\nA,1\nB,4\nC,7", ["B"]) == [("Mould", :alike)]
  expect contrasts_of("Batch,Salt (1-9)\nA,5\nB,6", ["A"])[0].places == 1
}
