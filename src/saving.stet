// Saves the current grouping in a new CSV file.
import csv
import io
import ./app { App }
import ./scores { Batch }
import ./tree { Branch }

fn description(app: App, group: Branch) -> Text {
  distinct = app.contrasts(group).filter(contrast => contrast.standing.is_distinct)
  distinct.map(contrast => "{contrast.standing.word} {contrast.quality}").join(", ")
}

fn left_blank(qualities: [Text], batch: Batch) -> Text {
  var blank = List<Text>()
  for quality, name in qualities {
    if batch.scores[quality] is none { blank.push(name) }
  }

  blank.join(", ")
}

// Returns a row for each batch, in the order of the tree and with the group numbers on the screen.
fn grouping_csv(app: App) -> Text {
  qualities = app.tasting.quality_names()
  var rows: List<List<Text>> = [["Batch", "Group", "What sets the group apart", "Left blank"]]
  for index, group in app.groups() {
    apart = description(app, group)
    for leaf in group.start..group.end {
      batch = app.batch_at(leaf)
      rows.push([batch.name, "{index + 1}", apart, left_blank(qualities, batch)])
    }
  }

  for name in app.tasting.unscored { rows.push([name, "", "not scored", qualities.join(", ")]) }

  off = app.names_of_off()
  if not off.is_empty() {
    rows[0].push("Switched off")
    for edit row in rows[1..] { row.push(off.join(", ")) }
  }

  var writer = csv.Writer.for_people(app.sheet.separator)
  for row in rows { writer.write_row(row) }

  // Without a byte-order mark, Excel garbles letters that aren't ASCII.
  text = writer.take_text()
  if text.is_ascii() { text } else { "\u{feff}" + text }
}

// Saves in the working folder under the first free name, such as may-groups-1.csv, and returns it.
pub fn save_grouping(app: App) -> Text {
  claim if succeeds { io.save_new returned _ }

  contents = grouping_csv(app)
  (stem, _) = app.title.cut_last('.')
  var number = 0
  loop {
    number += 1
    name = "{stem}-groups-{number}.csv"
    io.save_new("./{name}", contents) catch io.Error { reason: :exists, .. } { continue }
    return name
  }
}
