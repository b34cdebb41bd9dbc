import ./palette
import ./sheet
import ./tastings { Panel, csv_rows, sheet_of }

fn picture_of(app: App, size: (Int, Int)) -> Frame {
  var frame = Frame.new(size)
  draw(edit frame, app, palette.group_colors(app.tree.value, app.groups()))
  frame
}

fn lines_of(frame: Frame) -> List<Text> { frame.text().lines().map(line => copy line.trim_end()) }

// Follows the strokes from a cell of the picture, sideways and down, as a reader's eye would, and
// returns the names that they end at. Those are written across, under the row of group bars.
fn names_hanging_from(cells: [List<Char>], column: Int, row: Int) -> List<Text> {
  if row == cells.size - 2 {
    under = Text.from_chars(cells[row + 1][column - 1..min(column + 3, cells[row + 1].size)])
    return [under.trim()]
  }

  if cells[row][column] is '│' | '┃' { return names_hanging_from(cells, column, row + 1) }
  expect cells[row][column] is '┴' | '┻' | '┼' | '╋'
  var at = column, names = List<Text>()
  while cells[row][at] is not '┌' | '┏' { at -= 1 }
  loop {
    if cells[row][at] is not '─' | '━' | '┴' | '┻' {
      names += names_hanging_from(cells, at, row + 1)
    }

    if cells[row][at] is '┐' | '┓' { return names }
    at += 1
  }
}

type RowCount = Int where 6 <= it <= 24

test "the branches that are drawn below the line are the groups" (
  panel: Panel,
  row_count: RowCount,
) {
  var app = App.new("", sheet_of(csv_rows(panel)) else return)
  app.move_line(-100)
  for _ in 0..=app.tree.highest_cut() {
    cells = lines_of(picture_of(app, (80, row_count))).map(line => line.char_list())
    line = cells.find_where(row => row.has('╌')) else panic("there's no line")
    var seen = List<List<Text>>()
    for column, cell in cells[line] {
      if cell is '┼' | '╂' { seen.push(names_hanging_from(cells, column, line + 1)) }
    }

    expect seen == app.groups()
      .map(group => app.tree.batches_in(group).map(batch => app.sheet.tasting.batches[batch].name))
    app.move_line(1)
  }
}

test "a small tree" {
  app = App.new("", sheet.parse("Batch,Salt\nA,0\nB,1\nC,2\nD,8\nE,10\n"))
  expect lines_of(picture_of(app, (25, 9))) == [
    "80%       ┌────────┐",
    "          │        │",
    "cut╌╌╌╌╌╌╌╂╌╌╌╌╌╌╌╌┼╌╌╌╌",
    "          ┃        │",
    "20%       ┃      ┌─┴─┐",
    "15%    ┏━━┻━━┓   │   │",
    "10%  ┏━┻━┓   ┃   │   │",
    "         1         2",
    "     A   B   C   D   E",
  ]
}

test "a wide tree scrolls, and long names go down with their ends showing" {
  rows = List.filled_by(30, i => "Cheddar {i.zero_pad(2)},{i}").join("\n")
  var app = App.new("", sheet.parse("Batch,Salt\n{rows}"))
  app.move_line(-100)
  app.move_by_groups(12)
  lines = lines_of(picture_of(app, (25, 21)))
  expect lines.last_items(6) == [
    "    C C C C C C C C C C",
    "    h h h h h h h h h h",
    "    … … … … … … … … … …",
    "    0 0 0 1 1 1 1 1 1 1",
    "    7 8 9 0 1 2 3 4 5 6",
    "    ◀ 7 more   13 more ▶",
  ]
}
