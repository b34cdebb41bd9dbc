import ./apps { app_of, app_of_rows }
import ./groupings { names_by_group }
import ./palette
import ./pictures { branches_below_line }
import ./tastings { Panel, csv_rows }

fn picture_of(app: App, size: (Int, Int)) -> Frame {
  var frame = Frame.new(size)
  draw(edit frame, app, palette.group_colors(app.tree.value, app.groups()))
  frame
}

fn lines_of(frame: Frame) -> List<Text> { frame.text().lines().map(line => copy line.trim_end()) }

type RowCount = Int where 6 <= it <= 24

test "the branches that are drawn below the line are the groups" (
  panel: Panel,
  row_count: RowCount,
) {
  var app = app_of_rows(csv_rows(panel)) else return
  app.move_line(-100)
  for _ in 0..=app.tree.highest_cut() {
    cells = lines_of(picture_of(app, (80, row_count))).map(line => line.char_list())
    seen = branches_below_line(cells).map(branch => branch.names)
    expect seen == names_by_group(app.tasting.value, app.tree.value, app.groups())
    app.move_line(1)
  }
}

test "a small tree is drawn with its figures, its line, its group numbers and its names" {
  app = app_of("Batch,Salt\nA,0\nB,1\nC,2\nD,8\nE,10\n")
  expect lines_of(picture_of(app, (25, 9))) == [
    "80%       ┌────────┐",
    "          │        │",
    "cut╌╌╌╌╌╌╌╂╌╌╌╌╌╌╌╌┼╌╌╌╌",
    "          ┃        │",
    "20%       ┃      ┌─┴─┐",
    "15%    ┏━━┻━━┓   │   │",
    "10%  ┏━┻━┓   ┃   │   │",
    "         1         2",
    "     A   B   C   D   E",
  ]
}

test "a wide tree scrolls, and long names go down with their ends showing" {
  rows = List.filled_by(30, i => "Cheddar {i.zero_pad(2)},{i}").join("\n")
  var app = app_of("Batch,Salt\n{rows}")
  app.move_line(-100)
  app.move_by_groups(12)
  lines = lines_of(picture_of(app, (25, 21)))
  expect lines.last_items(6) == [
    "    C C C C C C C C C C",
    "    h h h h h h h h h h",
    "    … … … … … … … … … …",
    "    0 0 0 1 1 1 1 1 1 1",
    "    7 8 9 0 1 2 3 4 5 6",
    "    ◀ 7 more   13 more ▶",
  ]
}
