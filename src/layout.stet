// Decides where the tree's joins, its leaves and the line go on the screen.
import ./tree { Branch, Height }

// A join below the line, the line and a join above it.
pub const min_tree_rows = 3

// A leaf needs a column, and one to keep it apart from the next.
pub const min_pitch = 2
const max_pitch = 14

// Rows count upward from 0, which is just above the leaves.
pub data Rows { of_level: List<Int>, line: Int }

// Returns the row from 0 to `top` that a level would have if there were no line. Each level gets
// its own if there are enough, and the spare ones go where the gaps in height are.
fn row_without_line(heights: [Height], level: Size, top: Int) -> Int {
  require level < heights.size, top >= 0

  last = heights.size - 1
  tallest = max(heights[last], 1)
  if last <= top { return level + (top - last) * heights[level] / tallest }
  (top * level / last + top * heights[level] / tallest) / 2
}

pub fn place_rows(heights: [Height], cut: Size, row_count: Int) -> Rows {
  require cut <= heights.size, row_count >= min_tree_rows

  // However crowded the screen is, each join is on the side of the line that the cut puts it on.
  claim result.of_level.size == heights.size
  claim every level, row in result.of_level {
    if level < cut { row < result.line } else { row > result.line }
  }

  top = row_count - 2
  rows = List.filled_by(heights.size, level => row_without_line(heights, level, top))
  below = if cut == 0 { -1 } else { rows[cut - 1] }
  line = if cut == heights.size { top + 1 } else { min((below + rows[cut] + 2) / 2, top) }
  of_level = List.filled_by(heights.size, level => {
    if level < cut { min(rows[level], line - 1) } else { max(rows[level], line) + 1 }
  })

  Rows { of_level, line }
}

// Returns the first item to show, so that `wanted` is as near the middle as the ends allow.
pub fn first_shown(count: Int, wanted: Int, room: Int) -> Int {
  (wanted - room / 2).clamp(0, max(count - room, 0))
}

// Each leaf has a slot that's `pitch` columns wide, of which the last is left empty. The leaves in
// `shown` are on the screen.
pub data Columns { pitch: Int, shown: Branch, margin: Int }

pub fn Columns.slot_start(self, leaf: Int) -> Int { @margin + (leaf - @shown.start) * @pitch }

pub fn Columns.of_leaf(self, leaf: Int) -> Int { @slot_start(leaf) + (@pitch - 2) / 2 }

// A tree that's too wide is scrolled to show the cursor's whole group, or else the cursor.
pub fn place_columns(leaf_count: Size, group: Branch, cursor: Size, width: Int) -> Columns {
  require group.has(cursor), group.end <= leaf_count, width >= min_pitch

  pitch = (width / leaf_count).clamp(min_pitch, max_pitch)
  room = min(width / pitch, leaf_count)
  wanted = if group.size() <= room { (group.start + group.end) / 2 } else { cursor }
  start = first_shown(leaf_count, wanted, room)
  Columns { pitch, shown: Branch { start, end: start + room }, margin: (width - room * pitch) / 2 }
}
