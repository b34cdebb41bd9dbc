fn steps_and_range(column: List<Score?>) -> (List<u64?>, u64) {
  scale = Scale.of(column, none)
  (scale.steps, scale.range)
}

test steps_and_range {
  [10, 30, none, 70]                           => ([0, 1, none, 3], 3)
  [0.8, 0.5, 0.6]                              => ([3, 0, 1], 3)
  [4.91, 4.96, 5.29]                           => ([0, 5, 38], 38)
  [7, none, 7]                                 => ([0, none, 0], 1)
  [none]                                       => ([none], 1)
  [-9_000_000_000, 0.000000001, 9_000_000_000] => ([0, 9_000_000_000_000_000_001, 18_000_000_000_000_000_000], 18_000_000_000_000_000_000)
}

fn steps_on(lowest: Score, highest: Score, column: List<Score?>) -> (List<u64?>, u64) {
  scale = Scale.of(column, StatedScale { lowest, highest })
  (scale.steps, scale.range)
}

test "the steps land on both ends of a stated scale" {
  expect steps_on(1, 9, [5, none, 7]) == ([2, none, 3], 4)
  expect steps_on(0, 5, [2, 4]) == ([2, 4], 5)
  expect steps_on(-4, 4, [-4, -4]) == ([0, 0], 1)
  expect steps_on(-9_000_000_000, 9_000_000_000, [0]) == ([1], 2)
}
