// What the screen shows, and what each key does.
import extra/term_ui as ui
import extra/tui { Key, Run, Style }
import ./app { App, Notice }
import ./drawing
import ./look { batch_count, border_cells, muted }
import ./palette
import ./panels
import ./quality_list
import ./saving
import ./scores { score_text }
import ./tree

// The boxes are wider for long names, up to half the screen.
const panel_width = 34

// The list of groups gets this much of the height, and at least a row for the chosen group.
const list_height_percent = 33
const min_list_height = border_cells + 1

const long_step = 10

const tree_help: List<(Text, Text)> = [
  ("↑↓", "line"),
  ("←→", "group"),
  ("n/p", "batch"),
  ("s", "save"),
  ("q", "quit"),
  ("c", "qualities"),
  ("1-9", "groups"),
]

const list_help: List<(Text, Text)> = [
  ("↑↓ k/j", "move"),
  ("Space", "switch"),
  ("c/Esc", "close"),
  ("s", "save"),
  ("q", "quit"),
]

// This runs again after every key, so it changes the state only inside a handler.
pub fn show(edit app: App) {
  handle_keys(edit app)
  heading(app)

  // On a short screen, these get only the rows that the lines below them leave.
  ui.column(height: :fill, () => {
    tree_and_panels(app)
    batch_line(app)
    thinly_scored_lines(app)
    switched_off_lines(app)
  })

  left_out_lines(app)
  if app.notice is some(notice) { notice_line(notice) } else { help_line(app) }
}

fn tree_and_panels(app: App) {
  colors = palette.group_colors(app.tree.value, app.groups())
  ui.with_size((columns, rows) => ui.row(height: :fill, () => {
    ui.canvas((edit frame) => drawing.draw(edit frame, app, colors))
    if app.chosen_quality is some(chosen) {
      beside_tree(quality_list.wanted_width(app), columns, () => quality_list.show(app, chosen))
    } else {
      beside_tree(panels.wanted_width(app), columns, () => {
        panels.group_list(app, colors, max(rows * list_height_percent / 100, min_list_height))
        panels.group_details(app, colors[app.selected()])
      })
    }
  }))
}

fn beside_tree(wanted_width: Int, screen_width: Size, boxes: fn()) {
  ui.column(width: :fixed(min(max(panel_width, wanted_width), screen_width / 2)), boxes)
}

fn is_either_pressed(key: Key, letter: Char) -> Bool {
  ui.is_pressed(key) or ui.is_pressed(:char(letter))
}

fn handle_keys(edit app: App) {
  ui.intercept_keys(_ => {
    app.notice = none
    false
  })

  if app.chosen_quality is some(chosen) {
    handle_list_keys(edit app, chosen)
  } else {
    handle_tree_keys(edit app)
  }

  if ui.is_pressed(:char('s')) { app.notice = save(app) }
  if ui.is_pressed(:char('q')) { ui.quit() }
}

fn handle_list_keys(edit app: App, chosen: Size) {
  if is_either_pressed(:up, 'k') { app.move_by_qualities(-1) }
  if is_either_pressed(:down, 'j') { app.move_by_qualities(1) }
  if ui.is_pressed(:char(' ')) { app.switch_quality(chosen) }
  if is_either_pressed(:escape, 'c') { app.close_qualities() }
}

fn handle_tree_keys(edit app: App) {
  if is_either_pressed(:up, 'k') { app.move_line(1) }
  if is_either_pressed(:down, 'j') { app.move_line(-1) }
  if is_either_pressed(:page_up, 'K') { app.move_line(long_step) }
  if is_either_pressed(:page_down, 'J') { app.move_line(-long_step) }
  for count in 1..=9 {
    if ui.is_pressed(:char(Char('0' + u8(count)))) { app.split_into(count) }
  }

  if ui.is_pressed(:char('0')) { app.reset_line() }
  if is_either_pressed(:left, 'h') { app.move_by_groups(-1) }
  if is_either_pressed(:right, 'l') { app.move_by_groups(1) }
  if ui.is_pressed(:char('p')) { app.move_by_batches(-1) }
  if ui.is_pressed(:char('n')) { app.move_by_batches(1) }
  if ui.is_pressed(:char('P')) { app.move_by_batches(-long_step) }
  if ui.is_pressed(:char('N')) { app.move_by_batches(long_step) }
  if ui.is_pressed(:home) { app.move_by_batches(-app.tree.batches.size) }
  if ui.is_pressed(:end) { app.move_by_batches(app.tree.batches.size) }
  if ui.is_pressed(:char('c')) { app.open_qualities() }
}

fn save(app: App) -> Notice {
  file_name = saving.save_grouping(app) catch error { return :not_saved("{error}") }
  :saved(file_name)
}

fn heading(app: App) {
  groups = app.groups().size.with_noun("group", "groups")
  summary = " {batch_count(app.tree.batches.size)} in {groups} "
  ui.row(gap: 1, () => {
    ui.label(summary, style: Style { bold: true, reverse: true })
    ui.label(app.title, width: :fill)
    ui.label(cut_text(app), style: muted, align: :right, width: :fill)
  })
}

// Says what the highest join below the line means.
fn cut_text(app: App) -> Text {
  if app.cut == 0 { return "nothing is joined" }
  height = app.tree.rounded_heights[app.cut - 1]
  if height == tree.incomparable { return "joined without shared scores" }
  "joined up to {drawing.height_text(height)} apart"
}

// Shows the scores of the batch under the cursor.
fn batch_line(app: App) {
  batch = app.batch_at(app.cursor)
  var runs: List<Run> = [Run { text: batch.name, style: Style { bold: true } }]
  for quality, name in app.tasting.quality_names() {
    runs.push(Run { text: "  {name} ", style: muted })
    score = batch.scores[quality].map(given => score_text(given))
    runs.push(Run { text: score else "blank" })
  }

  ui.styled_text(runs, wraps: false)
}

fn thinly_scored_lines(app: App) {
  batches = app.tasting.thinly_scored()
  whose = if batches.size == 1 { "its" } else { "their" }
  warning("{batch_count(batches.size)} placed on fewer than half of {whose} scores", batches)
}

fn switched_off_lines(app: App) {
  qualities = app.names_of_off()
  warning("{qualities.size.with_noun("quality", "qualities")} switched off", qualities)
}

// Columns and batches have lines of their own, so that a long list of one can't hide the other.
fn left_out_lines(app: App) {
  columns = app.sheet.ignored_columns
  batches = app.tasting.unscored
  warning(
    "{columns.size.with_noun("column", "columns")} left out for having no plain numbers",
    columns,
  )
  warning("{batch_count(batches.size)} left out for having no scores", batches)
}

fn warning(reason: Str, names: [Text]) {
  if names.is_empty() { return }
  ui.column(height: :at_most(2), () => {
    ui.text("{reason}: {names.join(", ")}", style: Style { color: :yellow })
  })
}

fn notice_line(notice: Notice) {
  match notice {
    :saved(file_name) => ui.text("Saved as {file_name}", style: Style { color: :green, bold: true })
    :not_saved(reason) => refusal("Not saved: {reason}")
    :one_has_to_count => refusal("At least one quality has to count")
    :too_few_batches(count) => refusal("Only {batch_count(count)} to group")
    :skipped_by_tie(wanted, fewer, more) =>
      refusal("Tied joins give {fewer} or {more} groups, but not {wanted}")
  }
}

fn refusal(message: Str) { ui.text(message, style: Style { color: :red, bold: true }) }

fn help_line(app: App) {
  ui.with_size(height: :fixed(1), (columns, _) => {
    runs = help_runs(if app.chosen_quality is none { tree_help_for(columns) } else { list_help })
    ui.styled_text(runs, wraps: false)
  })
}

// The steps of ten come last, and name fewer keys if the line would be too long.
fn tree_help_for(columns: Size) -> List<(Text, Text)> {
  whole = tree_help + [("PgUp/PgDn N/P", "by {long_step}")]
  width = help_runs(whole).sum(run => tui.display_width(run.text))
  if width <= columns { whole } else { tree_help + [("N/P", "by {long_step}")] }
}

fn help_runs(key_help: [(Text, Text)]) -> List<Run> {
  var runs = List<Run>()
  for (keys, action) in key_help {
    if not runs.is_empty() { runs.push(Run { text: "  ", style: muted }) }
    runs.push(Run { text: keys, style: Style { bold: true } })
    runs.push(Run { text: " {action}", style: muted })
  }

  runs
}
