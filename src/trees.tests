// Made-up trees, which several modules' tests share.
import big { Integer }
import ./fraction { Fraction }
import ./shares { full_range }
import ./tree { Height, Tree }

// Returns a tree whose leaves are each joined to the next at these heights.
pub fn with_joins(join_heights: [Height]) -> Tree {
  heights = Set.of(join_heights).keys().sorted()
  Tree.new(
    List.filled_by(join_heights.size + 1, i => i),
    heights.map(height => Fraction(Integer.from_int(height), Integer.from_int(full_range))),
    join_heights.map(height => heights.count(other => other < height)),
  )
}
