import ./apps { app_of }
import ./tastings { Panel, csv_rows }

// Z keeps all three columns in the table.
fn table_with(panel: Panel, is_kept: [Bool]) -> Text {
  lines = ["Batch,Salt (0-8),Acid,Firmness", "Z,1,2,3"] + csv_rows(panel)
  lines
    .map(line => {
      cells = line.split(',').list()
      var kept = "{cells[0]}"
      for quality in 0..is_kept.size {
        if is_kept[quality] { kept.add(",{cells[quality + 1]}") }
      }

      kept
    })
    .join("\n")
}

type Column = Int where 0 <= it <= 2
type Moves = List<(Column, i8, u8)> where it.size <= 6

test "any switches give the tree of the table without those columns" (panel: Panel, moves: Moves) {
  var is_on = [true, true, true], app = app_of(table_with(panel, is_on))
  for (quality, levels, steps) in moves {
    app.move_line(levels % 4)
    app.move_by_batches(steps % 8 - 2)
    before = copy app
    app.switch_quality(quality)
    if is_on[quality] and is_on.count(on => on) == 1 {
      expect app == App { ..before, notice: :one_has_to_count }
      continue
    }

    is_on[quality] = not is_on[quality]
    without = app_of(table_with(panel, is_on))
    expect app.tasting.value == without.sheet.tasting
    expect app.tree == without.tree and app.cut == without.cut
    for group in app.groups() { expect app.contrasts(group) == without.contrasts(group) }

    name = before.batch_at(before.cursor).name
    if without.tasting.unscored.has(name) {
      expect app.cursor == 0
    } else {
      expect app.batch_at(app.cursor).name == name
    }
  }
}

test "a quality that's off doesn't decide a tie" {
  // B is as near to A as to C, and the vats would put C first.
  var app = app_of("Batch,Vat,Salt\nA,3,1\nB,2,2\nC,1,3")
  app.switch_quality(0)
  expect app.groups().map(group => group.size()) == [2, 1] and app.batch_at(2).name == "C"
}

test "the qualities that are off are named in the table's order" {
  var app = app_of("Batch,Vat,Notes,Acid,Salt (1-9)\nA,1,mild,2,3")
  expect app.names_of_off().is_empty()
  app.switch_quality(2)
  app.switch_quality(0)
  expect app.names_of_off() == ["Vat", "Salt"]
}
