import ./apps { app_of }
import ./tastings { Panel, csv_rows_with_z }

// Writes the panel's table with only the columns that are on.
fn narrowed_table(panel: Panel, is_on: [Bool]) -> Text {
  lines = ["Batch,Salt (0-8),Acid,Firmness"] + csv_rows_with_z(panel)
  lines
    .map(line => {
      cells = line.split(',').list()
      var narrowed = "{cells[0]}"
      for quality in 0..is_on.size {
        if is_on[quality] { narrowed.add(",{cells[quality + 1]}") }
      }

      narrowed
    })
    .join("\n")
}

type Column = Int where 0 <= it <= 2
type Moves = List<(Column, i8, u8)> where it.size <= 6

test "any switches give the tree of the table without those columns" (panel: Panel, moves: Moves) {
  var is_on = [true, true, true], app = app_of(narrowed_table(panel, is_on))
  for (quality, levels, steps) in moves {
    app.move_line(levels % 4)
    app.move_by_batches(steps % 8 - 2)
    before = copy app
    app.switch_quality(quality)
    if is_on[quality] and is_on.count(on => on) == 1 {
      expect app == App { ..before, notice: :one_has_to_count }
      continue
    }

    is_on[quality] = not is_on[quality]
    without = app_of(narrowed_table(panel, is_on))
    expect app.tasting.value == without.sheet.tasting
    expect app.tree == without.tree and app.cut == without.cut
    for group in app.groups() { expect app.contrasts(group) == without.contrasts(group) }

    name = before.batch_at(before.cursor).name
    if without.tasting.unscored.has(name) {
      expect app.cursor == 0
    } else {
      expect app.batch_at(app.cursor).name == name
    }
  }
}

test "a quality that's off doesn't decide a tie" {
  // B is as near to A as to C, and the vats would put C first.
  var app = app_of("Batch,Vat,Salt\nA,3,1\nB,2,2\nC,1,3")
  app.switch_quality(0)
  expect app.groups().map(group => group.size()) == [2, 1] and app.batch_at(2).name == "C"
}

test "the qualities that are off are named in the table's order" {
  var app = app_of("Batch,Vat,Notes,Acid,Salt (1-9)\nA,1,mild,2,3")
  expect app.names_of_off().is_empty()
  app.switch_quality(2)
  app.switch_quality(0)
  expect app.names_of_off() == ["Vat", "Salt"]
}
