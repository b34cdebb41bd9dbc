// Reads a picture of the tree, knowing nothing of how it was drawn.

pub data DrawnBranch { names: List<Text>, is_heavy: Bool }

// Follows the strokes from a cell of the picture, sideways and down, as a reader's eye would, and
// returns the names that they end at. Those are written across, under the row of group bars.
fn names_hanging_from(cells: [List<Char>], column: Int, row: Int) -> List<Text> {
  if row == cells.size - 2 {
    under = Text.from_chars(cells[row + 1][column - 1..min(column + 3, cells[row + 1].size)])
    return [under.trim()]
  }

  if cells[row][column] is '│' | '┃' { return names_hanging_from(cells, column, row + 1) }
  expect cells[row][column] is '┴' | '┻' | '┼' | '╋'
  var at = column, names = List<Text>()
  while cells[row][at] is not '┌' | '┏' { at -= 1 }
  loop {
    if cells[row][at] is not '─' | '━' | '┴' | '┻' {
      names += names_hanging_from(cells, at, row + 1)
    }

    if cells[row][at] is '┐' | '┓' { return names }
    at += 1
  }
}

// Returns the branches that cross the line, from left to right.
pub fn branches_below_line(cells: [List<Char>]) -> List<DrawnBranch> {
  line = cells.find_where(row => row.has('╌')) else panic("there's no line")
  var branches = List<DrawnBranch>()
  for column, cell in cells[line] {
    if cell is not '┼' | '╂' { continue }
    names = names_hanging_from(cells, column, line + 1)
    branches.push(DrawnBranch { names, is_heavy: cell == '╂' })
  }

  branches
}
