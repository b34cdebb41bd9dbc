import big { Integer }
import ./trees { with_joins }

fn group_sizes(tree: Tree, cut: Size) -> List<Int> { tree.groups(cut).map(group => group.size()) }

test "each step up joins the branches at one level, and ties join together" {
  tree = with_joins([10, 70, 10, 25])
  expect tree.highest_cut() == 3
  expect group_sizes(tree, 0) == [1, 1, 1, 1, 1]
  expect group_sizes(tree, 1) == [2, 2, 1]
  expect group_sizes(tree, 2) == [2, 3]
  expect group_sizes(tree, 3) == [5]
}

test "a single batch is a single group" {
  tree = with_joins([])
  expect tree.highest_cut() == 0 and tree.clearest_cut() == 0 and group_sizes(tree, 0) == [1]
}

test "a join's level has its height" (heights: List<Height>) {
  tree = with_joins(heights)
  expect tree.joins.map(level => tree.rounded_heights[level]) == heights
  expect tree.rounded_heights == Set.of(heights).keys().sorted()
}

expect with_joins([10, 70, 10, 25]).clearest_cut() == 2
expect with_joins([10, 50, 55, incomparable]).clearest_cut() == 1

test "the widest gap is found by the exact heights, and of two as wide it's the lower" {
  for (top, clearest) in [(3_000_000_000, 1), (3_000_000_001, 2)] {
    heights = [1_000_000_000, 2_000_000_000, top].map(
      height => Fraction(Integer.from_int(height), Integer.from_int(97_000_000_000))
    )
    expect Tree.new([0, 1, 2, 3], heights, [0, 1, 2]).clearest_cut() == clearest
  }
}

test "a number of groups gets its cut, or the one below the tie that skips it" {
  tree = with_joins([10, 70, 10, 25])
  expect [1, 2, 3, 4, 5].map(count => tree.cut_into(count)) == [3, 2, 1, 0, 0]
}
