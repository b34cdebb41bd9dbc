import ./sheet

fn percents(text: Str) -> List<List<Int?>> {
  tasting = sheet.parse(text).tasting
  scales = scale.scales_of(tasting)
  List.filled_by(
    tasting.batches.size,
    batch => positions(scales, batch, 100).map(entry => entry.map(at => Int(at))),
  )
}

test "each quality runs from its lowest score to its highest, and blanks don't stretch it" {
  expect percents("Batch,Salt,Firmness\nA,1,90\nB,2,\nC,5,70\n") == [[0, 100], [25, none], [100, 0]]
}

test "a quality on which all agree makes no difference" {
  expect percents("Batch,Salt\nA,7\nB,7\n") == [[0], [0]]
}

test "the widest range of scores fits" {
  expect percents("Batch,Salt\nA,-9e9\nB,0\nC,9e9\n") == [[0], [50], [100]]
}

expect difference([10, none, 5], [4, 100, 7]).average(100) == 4
expect difference([10, none], [none, 100]).average(100) > 100
