test usual_gap {
  [0, 1, 3, 4, 2], 4    => 50
  [0, 0, 1], 1          => 67  // It's rounded up from two thirds,
  [0, 0, 0, 0, 0, 1], 1 => 34  // and from one third.
  [0, 0, 0], 1          => 1
  [0], 1                => 1
  [], 1                 => 1
  [18_000_000_000_000_000_000, 0], 18_000_000_000_000_000_000 => 100
}
