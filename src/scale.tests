fn steps_and_range(column: List<Score?>) -> (List<u64?>, u64) {
  scale = Scale.of(column)
  (scale.steps, scale.range)
}

test steps_and_range {
  [10, 30, none, 70]                           => ([0, 1, none, 3], 3)
  [0.8, 0.5, 0.6]                              => ([3, 0, 1], 3)
  [4.91, 4.96, 5.29]                           => ([0, 5, 38], 38)
  [7, none, 7]                                 => ([0, none, 0], 1)
  [none]                                       => ([none], 1)
  [-9_000_000_000, 0.000000001, 9_000_000_000] => ([0, 9_000_000_000_000_000_001, 18_000_000_000_000_000_000], 18_000_000_000_000_000_000)
}
