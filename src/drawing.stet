// Draws the tree, with the line across it, a bar under each group and the batches' names below.
import unicode
import extra/tui { Color, Frame, Style }
import ./app { App }
import ./layout { Columns, Rows, min_pitch, min_tree_rows }
import ./look { muted }
import ./shares
import ./tree { Branch, Height, incomparable }

// The heights are written down the left side, as in "100%".
const gutter_width = 4

// This keeps the line apart from the boxes beside it.
const right_margin = 1

// Under the tree come the groups' bars, the names and, if it scrolls, the counts of hidden batches.
const bar_rows = 1
const min_name_rows = 1
const hidden_count_rows = 1
const min_rows = min_tree_rows + bar_rows + min_name_rows + hidden_count_rows

const line_style = Style { color: :red, bold: true }

// The group under the cursor is drawn in heavy strokes, so it shows up without color too.
table Stroke   | light: Str | heavy: Str {
  stem         | "│"        | "┃"
  across_line  | "┼"        | "╂"
  bar          | "─"        | "━"
  left_corner  | "┌"        | "┏"
  right_corner | "┐"        | "┓"
  down         | "┬"        | "┳"
  up           | "┴"        | "┻"
  up_and_down  | "┼"        | "╋"
}

// A branch on its way up the screen.
type Stem { leaves: Branch, column: Int }

type Pen { style: Style, is_heavy: Bool }

fn Pen.draw(self, edit frame: Frame, column: Int, row: Int, stroke: Stroke) {
  frame.put(column, row, if @is_heavy { stroke.heavy } else { stroke.light }, @style)
}

pub fn height_text(height: Height) -> Text {
  if height == incomparable { "?" } else { "{shares.percent(height)}%" }
}

// Where everything goes in the picture.
type Plan {
  columns: Columns,
  rows: Rows,
  // How many rows the branches and the line have, at the top of the picture.
  tree_rows: Int,
  // The lines of each name that's shown.
  names: List<List<Text>>,
}

fn Plan.new(app: App, selected: Branch, width: Int, height: Int) -> Plan {
  leaf_count = app.tree.batches.size
  columns = layout.place_columns(leaf_count, selected, app.cursor, width)
  room = if columns.shown.size() < leaf_count { height - hidden_count_rows } else { height }

  // The names get up to a quarter of the rows, and the tree gets what's left.
  names = name_lines(app, columns, room / 4)
  name_rows = names.map(lines => lines.size).max() else panic("some leaf is shown")
  tree_rows = room - name_rows - bar_rows
  rows = layout.place_rows(app.tree.rounded_heights, app.cut, tree_rows)
  Plan { columns, rows, tree_rows, names }
}

// The tree's rows count up from the leaves, and the screen's count down from the top.
fn Plan.screen_row(self, row: Int) -> Int { @tree_rows - 1 - row }

pub fn draw(edit frame: Frame, app: App, colors: [Color]) {
  width = frame.columns - gutter_width - right_margin
  if width < min_pitch or frame.rows < min_rows { return frame.put(0, 0, "Too small", muted) }

  groups = app.groups()
  selected = app.selected()
  plan = Plan.new(app, groups[selected], width, frame.rows)
  pens = leaf_pens(groups, colors, selected)

  // The picture has a frame of its own, which clips the branches that are scrolled out of view.
  var picture = Frame.new((width, frame.rows))
  picture.put(0, plan.screen_row(plan.rows.line), "╌".repeat(width), line_style)
  draw_branches(edit picture, plan, app.tree.joins, pens)
  draw_group_bars(edit picture, plan, groups, colors)
  draw_names(edit picture, plan, pens, app.cursor)
  draw_hidden_counts(edit picture, plan.columns.shown, app.tree.batches.size)
  frame.put_frame(gutter_width, 0, picture)
  draw_gutter(edit frame, plan, app.tree.rounded_heights)
}

// Returns a pen for each leaf.
fn leaf_pens(groups: [Branch], colors: [Color], selected: Size) -> List<Pen> {
  var pens = List<Pen>()
  for index, group in groups {
    pen = Pen { style: Style { color: colors[index] }, is_heavy: index == selected }
    pens.grow_to(group.end, pen)
  }

  pens
}

fn draw_gutter(edit frame: Frame, plan: Plan, heights: [Height]) {
  // Where levels share a row, the highest is written last.
  for level, row in plan.rows.of_level {
    figure = height_text(heights[level]).pad_start(gutter_width - 1).pad_end(gutter_width)
    frame.put(0, plan.screen_row(row), figure, muted)
  }

  frame.put(0, plan.screen_row(plan.rows.line), "cut╌", line_style)
}

// Works up from the leaves. In each row, the stems that are joined there become one.
fn draw_branches(edit frame: Frame, plan: Plan, joins: [Size], pens: [Pen]) {
  rows = plan.rows
  var stems = List.filled_by(pens.size, leaf => Stem {
    leaves: Branch { start: leaf, end: leaf + 1 },
    column: plan.columns.of_leaf(leaf),
  })

  for row in 0..plan.tree_rows {
    is_above_line = row > rows.line
    if is_above_line and stems.size == 1 { break }

    screen_row = plan.screen_row(row)
    var next = List<Stem>(), first = 0
    for last, stem in stems {
      if last + 1 < stems.size and rows.of_level[joins[stem.leaves.end - 1]] == row { continue }
      pen = if is_above_line {
        Pen { style: muted, is_heavy: false }
      } else {
        pens[stem.leaves.start]
      }

      if first == last {
        pen.draw(
          edit frame,
          stem.column,
          screen_row,
          if row == rows.line { :across_line } else { :stem },
        )
        next.push(stem)
      } else {
        is_top = is_above_line and first == 0 and last + 1 == stems.size
        next.push(draw_join(edit frame, screen_row, stems[first..last + 1], pen, is_top))
      }

      first = last + 1
    }

    stems = next
  }
}

// Draws a bar across two or more stems, and returns the stem that goes up from its middle.
fn draw_join(edit frame: Frame, row: Int, stems: [Stem], pen: Pen, is_top: Bool) -> Stem {
  left = stems[0]
  right = stems[stems.size - 1]
  middle = (left.column + right.column).floor_div(2)
  for column in max(left.column, 0)..min(right.column, frame.columns) {
    pen.draw(edit frame, column, row, :bar)
  }

  for stem in stems { pen.draw(edit frame, stem.column, row, :down) }
  pen.draw(edit frame, left.column, row, :left_corner)
  pen.draw(edit frame, right.column, row, :right_corner)
  if not is_top {
    is_over_stem = stems.any(stem => stem.column == middle)
    pen.draw(edit frame, middle, row, if is_over_stem { :up_and_down } else { :up })
  }

  Stem { leaves: Branch { start: left.leaves.start, end: right.leaves.end }, column: middle }
}

// Each bar spans its group's leaves, and has the group's number if that fits.
fn draw_group_bars(edit frame: Frame, plan: Plan, groups: [Branch], colors: [Color]) {
  columns = plan.columns
  for index, group in groups {
    start = columns.slot_start(max(group.start, columns.shown.start))
    width = columns.slot_start(min(group.end, columns.shown.end)) - 1 - start
    if width <= 0 { continue }
    number = "{index + 1}"
    label = unicode.center(if number.size <= width { number } else { "" }, width)
    frame.put(start, plan.tree_rows, label, Style { color: colors[index], reverse: true })
  }
}

// Returns the lines of each name that's shown. Names go across if all of them fit, and else down.
fn name_lines(app: App, columns: Columns, max_rows: Int) -> List<List<Text>> {
  leaves = List.filled_by(app.tree.batches.size, leaf => leaf)
  fit_across = leaves.all(leaf => tui.display_width(app.batch_at(leaf).name) < columns.pitch)
  leaves[columns.shown.start..columns.shown.end].map(leaf => {
    name = app.batch_at(leaf).name
    if fit_across { [name] } else { stacked(name, max_rows) }
  })
}

// A long name loses its middle, since batches tend to differ by a number at one end.
fn stacked(name: Str, max_rows: Int) -> List<Text> {
  letters: List<Text> = unicode.graphemes(name).map(letter => copy letter)
  if letters.size <= max_rows { return letters }
  var kept = copy letters[..(max_rows - 1) / 2]
  kept.push("…")
  kept + letters.last_items(max_rows - kept.size)
}

fn draw_names(edit frame: Frame, plan: Plan, pens: [Pen], cursor: Size) {
  columns = plan.columns
  top = plan.tree_rows + bar_rows
  for index, lines in plan.names {
    leaf = columns.shown.start + index
    style = Style { ..pens[leaf].style, bold: pens[leaf].is_heavy, reverse: leaf == cursor }
    for row, line in lines {
      frame.put(columns.of_leaf(leaf) - (tui.display_width(line) - 1) / 2, top + row, line, style)
    }
  }
}

fn draw_hidden_counts(edit frame: Frame, shown: Branch, leaf_count: Size) {
  row = frame.rows - 1
  if shown.start > 0 { frame.put(0, row, "◀ {shown.start} more", muted) }
  if shown.end < leaf_count {
    label = "{leaf_count - shown.end} more ▶"
    frame.put(frame.columns - label.char_count(), row, label, muted)
  }
}
