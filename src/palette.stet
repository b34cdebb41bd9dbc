// Gives each group a color.
import extra/tui { Color }
import ./tree { Branch, Tree }

// These are mid-tones, which can be read on a dark or a light background. Red is the line's.
const colors: List<Color> = [
  :numbered(172),  // amber
  :numbered(33),   // blue
  :numbered(35),   // green
  :numbered(168),  // pink
  :numbered(135),  // violet
  :numbered(37),   // teal
  :numbered(67),   // steel
  :numbered(106),  // olive
]

// Colors go out in the order in which the groups split off as the line comes down. So when a group
// splits, its left part keeps its color, and so do the other groups until the colors run out.
pub fn group_colors(tree: Tree, groups: [Branch]) -> List<Color> {
  var by_age: List<Size> = List.filled_by(groups.size, group => group)
  by_age[1..].sort_by(group => -tree.joins[groups[group].start - 1])

  var picks = List.filled(groups.size, 0)
  for age, group in by_age { picks[group] = age % colors.size }
  for group in 1..groups.size {
    if picks[group] == picks[group - 1] { picks[group] = (picks[group] + 1) % colors.size }
  }

  picks.map(pick => colors[pick])
}
