// The list of groups, and the details of the one that the cursor is in.
import unicode
import extra/term_ui as ui
import extra/tui { Color, Frame, Style }
import ./app { App }
import ./layout { first_shown }
import ./look { batch_count, border_cells, muted, shortened }
import ./profile { Contrast }
import ./tree { Branch }

// The room between two names in a row.
const name_gap = 2

// The table of qualities begins with an empty row and its heading.
const table_heading_rows = 2

// The room for a mark such as ▲ before a quality's name.
const mark_width = 2

// Returns how wide the boxes have to be to show every name whole.
pub fn wanted_width(app: App) -> Int {
  tasting = app.tasting
  batches = tasting.batches.map(batch => tui.display_width(batch.name))
  qualities = tasting.quality_names().map(name => tui.display_width("▲ {name}{averages("", "")}"))
  longest = (batches + qualities).max() else panic("there's a batch")
  longest + border_cells
}

pub fn group_list(app: App, colors: [Color], height: Size) {
  groups = app.groups()
  selected = app.selected()
  ui.panel("Group {selected + 1} of {groups.size}", height: :fixed(height), () => {
    ui.canvas((edit frame) => {
      first = first_shown(groups.size, selected, frame.rows)
      for index in first..min(first + frame.rows, groups.size) {
        style = Style { color: colors[index], reverse: index == selected }
        line = group_line(app, groups[index], "{index + 1}".pad_start("{groups.size}".size))
        frame.put(0, index - first, unicode.fit(line, frame.columns), style)
      }
    })
  })
}

fn group_line(app: App, group: Branch, number: Str) -> Text {
  distinct = app.contrasts(group).filter(contrast => contrast.standing.is_distinct)
  marks = distinct.map(contrast => "{contrast.standing.mark}{contrast.quality}").join(" ")
  "{number} {"({group.size()})".pad_end(4)} {marks}"
}

pub fn group_details(app: App, color: Color) {
  group = app.groups()[app.selected()]
  contrasts = app.contrasts(group)
  heading = table_heading(contrasts, group.size() == app.tree.batches.size)
  ui.with_size((box_columns, box_rows) => {
    (columns, rows) = (max(box_columns - border_cells, 0), max(box_rows - border_cells, 0))
    plan = plan_details(app, group, columns, rows)
    ui.panel(plan.title(), height: :fill, border_style: Style { color }, () => {
      if plan.listing.has_names { plan.grid.show(color, columns) }
      if plan.listing is :range_below { ui.label(plan.range_line(), style: muted) }
      if plan.has_table { show_table(heading, contrasts, columns) }
    })
  })
}

// How the box lists a group's batches. If it shows only a range of them, it says which.
table Listing    | has_names: Bool | range_rows: Int {
  no_room        | false           | 0
  whole          | true            | 0
  range_in_title | true            | 0
  range_below    | true            | 1
}

table listing_for(rows: Size, is_cut_short: Bool) -> Listing {
  0 | _     => :no_room
  _ | false => :whole
  1 | true  => :range_in_title
  _ | true  => :range_below
}

// What there's room for in the box of a group's details.
type DetailsPlan { grid: NameGrid, listing: Listing, has_table: Bool }

// Shares out the rows inside the border.
fn plan_details(app: App, group: Branch, columns: Size, rows: Size) -> DetailsPlan {
  // The batches get the rows that the qualities leave, and at least a third.
  name_rows = max(rows - table_heading_rows - app.tasting.qualities.size, rows / 3)
  grid = NameGrid.new(app, group, columns, max(name_rows, 1))
  listing = listing_for(rows, grid.is_cut_short())

  // A heading that overflowed would end in an ellipsis, which could cover a name.
  has_table = rows - grid.rows - listing.range_rows >= table_heading_rows
  DetailsPlan { grid, listing, has_table }
}

fn DetailsPlan.title(self) -> Text {
  count = batch_count(@grid.names.size)
  if @listing is :range_in_title { "{@grid.shown_text()} of {count}" } else { count }
}

fn DetailsPlan.range_line(self) -> Text {
  "{@grid.shown_text()} of {@grid.names.size}, n/p for more"
}

// A group's names in columns. Those from `first` up to but not including `end` are shown.
type NameGrid {
  names: List<Text>,
  cursor: Size,
  pitch: Size,
  per_row: Size,
  rows: Size,
  first: Size,
  end: Size,
}

// If there are too many names, it has the rows around the cursor, and leaves one to say which.
fn NameGrid.new(app: App, group: Branch, columns: Size, max_rows: Size) -> NameGrid {
  names = List.filled_by(group.size(), i => app.batch_at(group.start + i).name)
  cursor = app.cursor - group.start
  longest = names.map(name => tui.display_width(name)).max() else panic("no group is empty")
  pitch = longest + name_gap
  per_row = max((columns + name_gap) / pitch, 1)
  all_rows = names.size.ceil_div(per_row)
  rows = if all_rows > max_rows { max(max_rows - 1, 1) } else { all_rows }
  first = first_shown(all_rows, cursor / per_row, rows) * per_row
  end = min(first + rows * per_row, names.size)
  NameGrid { names, cursor, pitch, per_row, rows, first, end }
}

fn NameGrid.is_cut_short(self) -> Bool { @end - @first < @names.size }

fn NameGrid.shown_text(self) -> Text { "{@first + 1}-{@end}" }

fn NameGrid.show(self, color: Color, columns: Size) {
  ui.canvas(height: :fixed(@rows), (edit frame) => {
    for i in @first..@end {
      style = Style { color, reverse: i == @cursor }
      name = shortened(@names[i], columns)
      frame.put(i % @per_row * @pitch, (i - @first) / @per_row, name, style)
    }
  })
}

fn average_text(average: F64?, places: Int) -> Text {
  if average is some(value) { value.round_to(places).to_fixed(places) } else { "-" }
}

fn table_heading(contrasts: [Contrast], has_every_batch: Bool) -> Str {
  if has_every_batch { return "The only group" }
  is_distinct = contrasts.any(contrast => contrast.standing.is_distinct)
  if is_distinct { "Sets it apart" } else { "Nothing stands out" }
}

fn show_table(heading: Str, contrasts: [Contrast], columns: Size) {
  ui.label("")
  ui.label(table_row(heading, "group", "rest", columns), style: Style { underline: true })
  ui.canvas((edit frame) => draw_contrasts(edit frame, contrasts))
}

// If the qualities don't all fit, the last row counts the ones that are left, which stand out
// least.
fn draw_contrasts(edit frame: Frame, contrasts: [Contrast]) {
  shown = if contrasts.size <= frame.rows { contrasts.size } else { max(frame.rows - 1, 1) }
  for row, contrast in contrasts.first_items(shown) {
    line = table_row(
      "{contrast.standing.mark} {contrast.quality}",
      average_text(contrast.group_average, contrast.places),
      average_text(contrast.rest_average, contrast.places),
      frame.columns,
    )
    frame.put(0, row, line, Style { dim: not contrast.standing.is_distinct })
  }

  if shown < contrasts.size {
    frame.put(mark_width, shown, "and {contrasts.size - shown} more", muted)
  }
}

fn averages(group: Str, rest: Str) -> Text { " {group.pad_start(5)} {rest.pad_start(5)}" }

fn table_row(name: Str, group: Str, rest: Str, columns: Size) -> Text {
  numbers = averages(group, rest)
  room = max(columns - numbers.size, 0)
  unicode.fit(shortened(name, room), room) + numbers
}
