import ./sheet
import ./tastings { Panel, csv_rows, sheet_of }

fn saved_text(table_text: Str) -> Text { grouping_csv(App.new("", sheet.parse(table_text))) }

test "each batch is saved once, in the group that the line puts it in" (panel: Panel, steps: i8) {
  var app = App.new("", sheet_of(csv_rows(panel)) else return)
  app.move_line(steps % 8)
  rows = csv.rows(grouping_csv(app), ',').split_off(1)
  expect rows.map(row => row[0]).sorted() == List.filled_by(panel.size, i => "B{i}").sorted()

  var number = 1
  for leaf, batch in app.tree.batches {
    if leaf > 0 and app.tree.joins[leaf - 1] >= app.cut { number += 1 }
    expect rows[leaf][..2] == [app.sheet.tasting.batches[batch].name, "{number}"]
  }
}

test "a batch with no scores is saved with no group" {
  expect saved_text("Batch,Salt\nA,1\nB,\n")
    == "Batch,Group,What sets the group apart\r\nA,1,\r\nB,,not scored\r\n"
}

test "the file suits the spreadsheet that the table came from" {
  expect saved_text("Batch;Salt\nComté;1,5\n")
    == "\u{feff}Batch;Group;What sets the group apart\r\nComté;1;\r\n"
}

test "a name can't break its row or run as a formula" {
  rows = csv.rows(saved_text("Batch,Salt\n\"Vat 1, \"\"top\"\"\",1\n=1+1,2\n"), ',')
  expect rows[1][0] == `Vat 1, "top"` and rows[2][0] == "'=1+1"
}
