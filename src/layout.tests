test "rows stay on the screen and in order, and are apart if there's room" (
  drawn: List<Height>,
  choice: u8,
  spare_rows: u8,
) {
  // Once they're rounded, two levels can have the same height.
  heights = each(Set.of(drawn).keys().sorted(), drawn.sorted())
  row_count = min_tree_rows + Int(spare_rows)
  rows = place_rows(heights, Int(choice) % (heights.size + 1), row_count)
  expect 0 <= rows.line < row_count and rows.of_level.all(row => 0 <= row < row_count)
  expect rows.of_level.is_sorted()
  if heights.size < row_count { expect Set.of(rows.of_level).size == heights.size }
}

test "a big gap between heights gets the spare rows" {
  expect place_rows([1, 2, 100], 2, 10) == Rows { of_level: [0, 1, 9], line: 5 }
}

test "the cursor is always in view, and so is its group if that fits" {
  for width in 2..24 {
    for start in 0..9 {
      for end in start + 1..=9 {
        for cursor in start..end {
          columns = place_columns(9, Branch { start, end }, cursor, width)
          in_view = List
            .filled_by(end - start, i => start + i)
            .filter(leaf => 0 <= columns.of_leaf(leaf) < width)
          expect in_view.has(cursor) and columns.shown.has(cursor)
          if 2 * (end - start) <= width { expect in_view.size == end - start }
        }
      }
    }
  }
}
