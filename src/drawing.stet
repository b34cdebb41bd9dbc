// Draws the tree, with the line across it, a bar under each group and the batches' names below.
import unicode
import extra/tui { Color, Frame, Style }
import ./app { App }
import ./layout { Columns, Rows, min_tree_rows }
import ./look { muted }
import ./shares
import ./tree { Branch, Height, incomparable }

// The heights are written down the left side, as in "100%".
const gutter_width = 4

const line_style = Style { color: :red, bold: true }

// The group under the cursor is drawn in heavy strokes, so it shows up without color too.
table Stroke   | light: Str | heavy: Str {
  stem         | "│"        | "┃"
  across_line  | "┼"        | "╂"
  bar          | "─"        | "━"
  left_corner  | "┌"        | "┏"
  right_corner | "┐"        | "┓"
  down         | "┬"        | "┳"
  up           | "┴"        | "┻"
  up_and_down  | "┼"        | "╋"
}

// A branch on its way up the screen.
type Stem { leaves: Branch, column: Int }

type Pen { style: Style, is_heavy: Bool }

fn Pen.draw(self, edit frame: Frame, column: Int, row: Int, stroke: Stroke) {
  frame.put(column, row, if @is_heavy { stroke.heavy } else { stroke.light }, @style)
}

pub fn height_text(height: Height) -> Text {
  if height == incomparable { "?" } else { "{shares.percent(height)}%" }
}

pub fn draw(edit frame: Frame, app: App, colors: [Color]) {
  width = frame.columns - gutter_width - 1
  if width < 2 or frame.rows < min_tree_rows + 3 { return frame.put(0, 0, "Too small", muted) }

  tree = app.tree.value
  groups = app.groups()
  selected = app.selected()
  columns = layout.place_columns(tree.batches.size, groups[selected], app.cursor, width)
  var pens = List<Pen>()  // One for each leaf.
  for index, group in groups {
    pens.grow_to(group.end, Pen {
      style: Style { color: colors[index] },
      is_heavy: index == selected,
    })
  }

  scroll_rows = if columns.shown.size() < tree.batches.size { 1 } else { 0 }
  names = name_lines(app, columns, (frame.rows - scroll_rows) / 4)
  name_rows = names.map(lines => lines.size).max() else panic("some leaf is shown")
  tree_rows = frame.rows - scroll_rows - name_rows - 1
  rows = layout.place_rows(tree.rounded_heights, app.cut, tree_rows)

  // The picture has a frame of its own, which clips the branches that are scrolled out of view.
  var picture = Frame.new((width, frame.rows))
  picture.put(0, tree_rows - 1 - rows.line, "╌".repeat(width), line_style)
  draw_branches(edit picture, tree.joins, rows, tree_rows, columns, pens)
  draw_group_bars(edit picture, tree_rows, groups, colors, columns)
  draw_names(edit picture, tree_rows + 1, names, columns, pens, app.cursor)
  draw_hidden_counts(edit picture, columns.shown, tree.batches.size)
  frame.put_frame(gutter_width, 0, picture)

  // Where levels share a row, the highest is written last.
  for level, row in rows.of_level {
    frame.put(
      0,
      tree_rows - 1 - row,
      height_text(tree.rounded_heights[level]).pad_start(3).pad_end(4),
      muted,
    )
  }

  frame.put(0, tree_rows - 1 - rows.line, "cut╌", line_style)
}

// Works up from the leaves. In each row, the stems that are joined there become one.
fn draw_branches(
  edit frame: Frame,
  joins: [Size],
  rows: Rows,
  row_count: Int,
  columns: Columns,
  pens: [Pen],
) {
  var stems = List.filled_by(pens.size, leaf => Stem {
    leaves: Branch { start: leaf, end: leaf + 1 },
    column: columns.of_leaf(leaf),
  })

  for row in 0..row_count {
    is_above_line = row > rows.line
    if is_above_line and stems.size == 1 { break }

    screen_row = row_count - 1 - row
    var next = List<Stem>(), first = 0
    for last, stem in stems {
      if last + 1 < stems.size and rows.of_level[joins[stem.leaves.end - 1]] == row { continue }
      pen = if is_above_line {
        Pen { style: muted, is_heavy: false }
      } else {
        pens[stem.leaves.start]
      }

      if first == last {
        pen.draw(
          edit frame,
          stem.column,
          screen_row,
          if row == rows.line { :across_line } else { :stem },
        )
        next.push(stem)
      } else {
        is_top = is_above_line and first == 0 and last + 1 == stems.size
        next.push(draw_join(edit frame, screen_row, stems[first..last + 1], pen, is_top))
      }

      first = last + 1
    }

    stems = next
  }
}

// Draws a bar across two or more stems, and returns the stem that goes up from its middle.
fn draw_join(edit frame: Frame, row: Int, stems: [Stem], pen: Pen, is_top: Bool) -> Stem {
  left = stems[0]
  right = stems[stems.size - 1]
  middle = (left.column + right.column).floor_div(2)
  for column in max(left.column, 0)..min(right.column, frame.columns) {
    pen.draw(edit frame, column, row, :bar)
  }

  for stem in stems { pen.draw(edit frame, stem.column, row, :down) }
  pen.draw(edit frame, left.column, row, :left_corner)
  pen.draw(edit frame, right.column, row, :right_corner)
  if not is_top {
    is_over_stem = stems.any(stem => stem.column == middle)
    pen.draw(edit frame, middle, row, if is_over_stem { :up_and_down } else { :up })
  }

  Stem { leaves: Branch { start: left.leaves.start, end: right.leaves.end }, column: middle }
}

// Each bar spans its group's leaves, and has the group's number if that fits.
fn draw_group_bars(
  edit frame: Frame,
  row: Int,
  groups: [Branch],
  colors: [Color],
  columns: Columns,
) {
  for index, group in groups {
    start = columns.slot_start(max(group.start, columns.shown.start))
    width = columns.slot_start(min(group.end, columns.shown.end)) - 1 - start
    if width <= 0 { continue }
    number = "{index + 1}"
    label = unicode.center(if number.size <= width { number } else { "" }, width)
    frame.put(start, row, label, Style { color: colors[index], reverse: true })
  }
}

// Returns the lines of each name that's shown. Names go across if all of them fit, and else down.
fn name_lines(app: App, columns: Columns, max_rows: Int) -> List<List<Text>> {
  leaves = List.filled_by(app.tree.batches.size, leaf => leaf)
  fit_across = leaves.all(leaf => tui.display_width(app.batch_at(leaf).name) < columns.pitch)
  leaves[columns.shown.start..columns.shown.end].map(leaf => {
    name = app.batch_at(leaf).name
    if fit_across { [name] } else { stacked(name, max_rows) }
  })
}

// A long name loses its middle, since batches tend to differ by a number at one end.
fn stacked(name: Str, max_rows: Int) -> List<Text> {
  letters: List<Text> = unicode.graphemes(name).map(letter => copy letter)
  if letters.size <= max_rows { return letters }
  var kept = copy letters[..(max_rows - 1) / 2]
  kept.push("…")
  kept + letters.last_items(max_rows - kept.size)
}

fn draw_names(
  edit frame: Frame,
  top: Int,
  names: [List<Text>],
  columns: Columns,
  pens: [Pen],
  cursor: Size,
) {
  for index, lines in names {
    leaf = columns.shown.start + index
    style = Style { ..pens[leaf].style, bold: pens[leaf].is_heavy, reverse: leaf == cursor }
    for row, line in lines {
      frame.put(columns.of_leaf(leaf) - (tui.display_width(line) - 1) / 2, top + row, line, style)
    }
  }
}

fn draw_hidden_counts(edit frame: Frame, shown: Branch, leaf_count: Size) {
  row = frame.rows - 1
  if shown.start > 0 { frame.put(0, row, "◀ {shown.start} more", muted) }
  if shown.end < leaf_count {
    label = "{leaf_count - shown.end} more ▶"
    frame.put(frame.columns - label.char_count(), row, label, muted)
  }
}
