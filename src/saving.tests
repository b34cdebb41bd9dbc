import ./apps { app_of, app_of_rows }
import ./tastings { Panel, csv_rows, csv_rows_with_z, with_headings }

fn saved_text(table_text: Str) -> Text { grouping_csv(app_of(table_text)) }

test "each batch is saved once, in the group that the line puts it in" (panel: Panel, steps: i8) {
  var app = app_of_rows(csv_rows(panel)) else return
  app.move_line(steps % 8)
  rows = csv.rows(grouping_csv(app), ',').split_off(1)
  expect rows.map(row => row[0]).sorted() == List.filled_by(panel.size, i => "B{i}").sorted()

  var number = 1
  for leaf, batch in app.tree.batches {
    if leaf > 0 and app.tree.joins[leaf - 1] >= app.cut { number += 1 }
    expect rows[leaf][..2] == [app.tasting.batches[batch].name, "{number}"]
  }
}

test "a batch with no scores is saved with no group" {
  expect saved_text("Batch,Salt\nA,1\nB,\n")
    == "Batch,Group,What sets the group apart,Left blank\r\nA,1,,\r\nB,,not scored,Salt\r\n"
}

test "each batch is saved with the qualities that it has no score for" (panel: Panel) {
  text = with_headings(csv_rows_with_z(panel))
  saved = Map.of(csv.rows(saved_text(text), ','), row => (row[0], row[3]))
  for i, (salt, acid, firmness) in panel {
    cells = [("Salt", salt), ("Acid", acid), ("Firmness", firmness)]
    expect saved["B{i}"] == cells.filter(cell => cell.1 is none).map(cell => cell.0).join(", ")
  }
}

test "the faults that were left blank are listed, and a full row lists nothing" {
  text = "Batch,Salt,Bitter,Mould,Rancid\nA,1,0,0,0\nB,2,0,0,0\nC,4,0,0,0\nD,5,0,0,0\nE,3,,,"
  expect csv.rows(saved_text(text), ',').map(row => "{row[0]} {row[1]}: {row[3]}")
    == ["Batch Group: Left blank", "A 1: ", "B 1: ", "E 1: Bitter, Mould, Rancid", "C 2: ", "D 2: "]
}

test "a column that's left out isn't listed as blank" {
  text =
    "Batch,Salt,Acidity,Aroma,Notes\nA,1,,,mild\nB,3,,,sharp\nC,,2,5,dry\nD,,6,1,wet\nG,,,,lost"
  expect saved_text(text).ends_with("\r\nG,,not scored,\"Salt, Acidity, Aroma\"\r\n")
}

test "the file suits the spreadsheet that the table came from" {
  expect saved_text("Batch;Salt\nComté;1,5\n")
    == "\u{feff}Batch;Group;What sets the group apart;Left blank\r\nComté;1;;\r\n"
}

test "a batch's name can't break its row or run as a formula" {
  rows = csv.rows(saved_text("Batch,Salt\n\"Vat 1, \"\"top\"\"\",1\n=1+1,2\n"), ',')
  expect rows[1][0] == `Vat 1, "top"` and rows[2][0] == "'=1+1"
}

test "the name of a quality that was left blank can't run as a formula" {
  expect csv.rows(saved_text("Batch,=1+1,Salt\nA,1,1\nB,,2\n"), ',')[1][3] == "'=1+1"
}

fn saved_rows(table_text: Str) -> List<Text> {
  saved_text(table_text).replace(";", ",").lines()[1..].map(line => copy line)
}

test "groups are described by the stated scales, under the qualities' names" {
  text = each(
    "Batch,Salt (1-9),Acidity (1-9)\nA,2,5\nB,3,6\nC,7,5\nD,8,6",
    "Batch;Salt (-4 to 4);Moisture (35,0–39,0%)\nA;-3;37,0%\nB;-2;37,5%\nC;2;37,0%\nD;3;37,5%",
  )
  expect saved_rows(text)
    == ["A,1,lower Salt,", "B,1,lower Salt,", "C,2,higher Salt,", "D,2,higher Salt,"]
}

expect saved_rows("Batch,Salt (tasted),Acidity (1 to 9)\nA,2,5\nB,3,6\nC,7,5\nD,8,6")[0]
  == "A,1,lower Salt (tasted),"

test "a tenth of a stated scale doesn't set a group apart" {
  text = "Batch,Salt (1-9),Acidity (1-9),Mould (0-5)\nA,2,5,0\nB,3,6,0\nC,7,5,0\nD,8,6,1\nE,4,,"
  expect saved_rows(text) == [
    "A,1,lower Salt,",
    "B,1,lower Salt,",
    `E,1,lower Salt,"Acidity, Mould"`,
    "C,2,higher Salt,",
    "D,2,higher Salt,",
  ]
}

test "with qualities off, it saves the table without them, and names them in every row" (
  panel: Panel,
) {
  rows = csv_rows_with_z(panel)
  with_more = List.filled_by(rows.size, i => {
    (name, marks) = rows[i].cut(',')
    "{name},{i % 3},{marks else ""},{if i % 2 == 0 { "4" } else { "" }}"
  })

  var app = app_of("Batch,=Vat,Salt,Acid,Firmness,Age (0-9)\n" + with_more.join("\n"))
  app.switch_quality(4)
  app.switch_quality(0)
  saved = csv.rows(grouping_csv(app), ',')
  expect saved.map(row => copy row[..4]) == csv.rows(saved_text(with_headings(rows)), ',')
  expect saved[0][4..] == ["Switched off"] and saved[1..].all(row => row[4..] == ["'=Vat, Age"])
}
