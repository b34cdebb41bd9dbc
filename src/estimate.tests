import ./sheet

fn percents(text: Str) -> List<List<Int?>> {
  tasting = sheet.parse(text).tasting
  scales = scale.scales_of(tasting)
  List.filled_by(
    tasting.batches.size,
    batch => positions(scales, batch, 100).map(entry => entry.map(at => Int(at))),
  )
}

test "each quality runs from its lowest score to its highest, and blanks don't stretch it" {
  expect percents("Batch,Salt,Firmness\nA,1,90\nB,2,\nC,5,70\n") == [[0, 100], [25, none], [100, 0]]
}

test "a quality on which all agree makes no difference" {
  expect percents("Batch,Salt\nA,7\nB,7\n") == [[0], [0]]
}

test "the widest range of scores fits" {
  expect percents("Batch,Salt\nA,-9e9\nB,0\nC,9e9\n") == [[0], [50], [100]]
}

// Returns the estimate of how far apart the first two batches are, in six-hundredths of a range.
fn first_estimate(text: Str) -> Int {
  tasting = sheet.parse(text).tasting
  all_differences(scale.scales_of(tasting), tasting.batches.size, 600)[0][0].average(600)
}

// The usual gaps are 67, 100 and 67, so it's (25 + 50) ÷ 134 × 78 = 43.7%.
expect first_estimate("Batch,Salt,Acid,Rind\nA,0,,0\nB,1,1,2\nC,4,2,4\n") == 261
expect first_estimate("Batch,Salt,Acid\nA,1,\nB,,1\n") > 600
