import ./trees { with_joins }

fn colors_at(heights: [tree.Height], cut: Size) -> List<Color> {
  whole = with_joins(heights)
  group_colors(whole, whole.groups(cut))
}

test "a split recolors only the part that splits off" {
  expect colors_at([20, 30, 10], 2) == [colors[0], colors[1]]
  expect colors_at([20, 30, 10], 1) == [colors[0], colors[2], colors[1]]
}

test "neighbors never share a color" (heights: List<tree.Height>, cut: u8) {
  given = colors_at(heights, cut)
  for group in 1..given.size { expect given[group] != given[group - 1] }
}
