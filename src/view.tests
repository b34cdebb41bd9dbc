// A Session runs the view with no terminal.
import ./sample
import ./sheet
import ./tastings

const up = "\x1b[A"
const down = "\x1b[B"
const right = "\x1b[C"
const left = "\x1b[D"

// Returns the screen after these keys are typed.
fn frame_after(edit app: App, keys: Str, size: (Int, Int) = (80, 24)) -> tui.Frame {
  var session = ui.Session.new(size)
  session.send_keys(keys)
  session.render((edit provider) => with ui.View = edit provider { show(edit app) })
}

fn sample_after(keys: Str) -> Text {
  var app = App.new("sample", sample.load())
  frame_after(edit app, keys).text()
}

fn table_after(text: Str, keys: Str) -> Text {
  var app = App.new("table", sheet.parse(text))
  frame_after(edit app, keys).text()
}

test "the line joins and separates groups, and stops at each end" {
  expect sample_after("").contains("16 batches in 5 groups")
  expect sample_after(up).contains("in 4 groups") and sample_after("k").contains("in 4 groups")
  expect sample_after(down).contains("in 6 groups") and sample_after("j").contains("in 6 groups")
  expect sample_after("KK").contains("in 1 group ") and sample_after("KKj").contains("in 2 groups")
  expect sample_after("JJJ").contains("in 16 groups")
}

test "moving onto a group shows its batches and what sets it apart" {
  screen = table_after("Batch,Salt,Rind\nA,1,0.2\nB,2,0.2\nC,9,0.2\nD,8,\n", right + right)
  expect screen.contains("Group 2 of 2") and screen.contains("│D  C  ")
  expect screen.contains("▲ Salt                 8.5   1.5")
  expect screen.contains("D  Salt 8  Rind blank")
  expect sample_after(right + right + left).contains("Group 2 of 5")
}

test "the cursor stays on its batch while the line moves" {
  var app = App.new("sample", sample.load())
  _ = frame_after(edit app, "Nnp" + "KK" + "JJJ")
  expect app.cursor == 10 and app.selected() == 10
}

test "a group that's too long for its panel scrolls to the cursor" {
  rows = List.filled_by(200, i => "Vat {i.zero_pad(3)},5").join("\n")
  expect table_after("Batch,Salt\n{rows}", "").contains("│Vat 000  Vat 001")
  expect table_after("Batch,Salt\n{rows}", "\x1b[F").contains("│Vat 198  Vat 199")
}

test "what has no scores is named" {
  screen = table_after("Batch,Salt,Notes\nA,1,fine\nB,,\n", "")
  expect screen.contains("2 left out for having no scores: batch B, column Notes")
}

type Cells = Int where 1 <= it <= 60

test "any keys work on a screen of any size" (
  panel: tastings.Panel,
  columns: Cells,
  rows: Cells,
  choices: List<u8>,
) {
  var app = App.new("table", tastings.sheet_of(tastings.csv_rows(panel)) else return)
  keys = "kjKJhlnpNP"
  for choice in choices.first_items(6) {
    _ = frame_after(edit app, "{Char(keys[choice % keys.size])}", (columns, rows))
    expect app.groups()[app.selected()].has(app.cursor)
  }
}

test "qualities that don't fit are counted" {
  headings = List.filled_by(20, i => ",Q{i}").join("")
  screen = table_after("Batch{headings}\nA{",1".repeat(20)}\n", "")
  expect screen.contains("The only group")
    and screen.contains("Q8   ")
    and screen.contains("and 11 more")
}

test "a narrow screen still says how many groups there are" {
  var app = App.new("sample", sample.load())
  expect frame_after(edit app, "", (40, 14)).text().contains("16 batches in 5 groups")
}

// Returns the number of colors in the row of the tree that has the batches' first letters.
fn name_colors_after(keys: Str) -> Int {
  var app = App.new("sample", sample.load())
  frame = frame_after(edit app, keys)
  row = frame.text().lines().find_where(line => line.contains("V V V")) else panic("no names")
  letters = frame.runs()[row].filter(run => run.text.contains("V"))
  Set.of(letters.map(run => "{run.style.color}")).size
}

test "the batches are recolored as groups join and separate" {
  expect [name_colors_after(""), name_colors_after(up), name_colors_after(down)] == [5, 4, 6]
}
