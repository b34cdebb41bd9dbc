// A Session runs the view with no terminal.
import ./apps { app_of, app_of_rows, sample_app }
import ./groupings { group_texts }
import ./model { Ladder }
import ./pictures { DrawnBranch, branches_below_line }
import ./tastings { Panel, csv_rows, csv_rows_with_z, with_headings }

const up = "\x1b[A"
const down = "\x1b[B"
const right = "\x1b[C"
const left = "\x1b[D"
const page_up = "\x1b[5~"
const page_down = "\x1b[6~"
const home = "\x1b[H"
const end = "\x1b[F"
const escape = "\x1b"

// Returns the screen after these keys are typed.
fn frame_after(edit app: App, keys: Str, size: (Int, Int) = (80, 24)) -> tui.Frame {
  var session = ui.Session.new(size)
  session.send_keys(keys, uses_alt: false)
  session.render((edit provider) => with ui.View = edit provider { show(edit app) })
}

fn screen_after(edit app: App, keys: Str, size: (Int, Int) = (80, 24)) -> Text {
  frame_after(edit app, keys, size).text()
}

fn sample_after(keys: Str, size: (Int, Int) = (80, 24)) -> Text {
  var app = sample_app()
  screen_after(edit app, keys, size)
}

fn table_after(text: Str, keys: Str, size: (Int, Int) = (80, 24)) -> Text {
  var app = app_of(text)
  screen_after(edit app, keys, size)
}

fn groups_of(app: App) -> List<Text> {
  group_texts(app.tasting.value, app.tree.value, app.groups())
}

const with_vats = "Batch,Vat,Salt (1-9),Acidity (1-9)\nA,1,2,5\nB,2,3,6\nC,1,7,5\nD,2,8,6\nE,2,,"

type NameSize = Int where 0 <= it <= 70
type ScreenColumns = Int where 80 <= it <= 200

type ScreenRows = Int where 12 <= it <= 30

// The line and the cursor

test "the line joins and separates groups, and stops at each end" {
  expect sample_after("").contains("16 batches in 5 groups")
  expect sample_after(up).contains("in 4 groups") and sample_after("k").contains("in 4 groups")
  expect sample_after(down).contains("in 6 groups") and sample_after("j").contains("in 6 groups")
  expect sample_after("KK").contains("in 1 group ") and sample_after("KKj").contains("in 2 groups")
  expect sample_after("JJJ").contains("in 16 groups")
}

test "PgDn and PgUp move the line by ten joins, and stop at each end" {
  bottom = "1" + page_down + page_down
  expect sample_after("1" + page_down).contains("in 11 groups")
  expect sample_after(bottom).contains("in 16 groups")
  expect sample_after(bottom + page_up).contains("in 6 groups")
  expect sample_after(bottom + page_up + page_up).contains("in 1 group ")
}

test "the cursor stays on its batch while the line moves" {
  var app = sample_app()
  _ = frame_after(edit app, "Nnp" + "KK" + "JJJ")
  expect app.cursor == 10 and app.selected() == 10
}

// Returns the number of colors in the row of the tree that has the batches' first letters.
fn name_colors_after(keys: Str) -> Int {
  var app = sample_app()
  frame = frame_after(edit app, keys)
  row = frame.text().lines().find_where(line => line.contains("V V V")) else panic("no names")
  letters = frame.runs()[row].filter(run => run.text.contains("V"))
  Set.of(letters.map(run => "{run.style.color}")).size
}

test "the batches are recolored as groups join and separate" {
  expect [name_colors_after(""), name_colors_after(up), name_colors_after(down)] == [5, 4, 6]
}

// The digits

const five_scored = "Batch,Salt (1-9),Acidity (1-9)\nA,1,1\nB,2,1\nC,5,2\nD,9,6\nE,9,9\nF,,"

test "digits go straight to that many of the sample's groups, and 0 goes back" {
  var app = sample_app()
  opening = screen_after(edit app, "")
  four = screen_after(edit app, "4")
  expect four.contains("16 batches in 4 groups") and four.contains("joined up to 36% apart")
  expect groups_of(app)[..2] == ["V02 V04 V06 V08 V10 V12 V14", "V16"]

  three = screen_after(edit app, "3")
  expect three.contains("in 3 groups") and three.contains("joined up to 41% apart")
  expect groups_of(app)[0] == "V02 V04 V06 V08 V10 V12 V14 V16"

  nine = screen_after(edit app, "9")
  expect nine.contains("in 9 groups") and nine.contains("joined up to 11% apart")
  expect opening.contains("in 5 groups") and opening.contains("joined up to 14% apart")
  expect screen_after(edit app, "0") == opening
}

test "with too few batches the line stays, and the screen says so until the next key" {
  five = table_after(five_scored, "5")
  expect five.contains("in 5 groups") and five.contains("nothing is joined")

  refused = table_after(five_scored, "536")
  expect refused.contains("in 3 groups") and refused.contains("\nOnly 5 batches to group")
  expect table_after(five_scored, "536" + each("3", "x")) == table_after(five_scored, "3")

  expect table_after("Batch,Salt\nA,4", "2").contains("\nOnly 1 batch to group")
  expect table_after("Batch,Salt\nA,4", each("1", "21")) == table_after("Batch,Salt\nA,4", "")
}

test "a batch whose scores are all switched off isn't there to group" {
  expect table_after(with_vats, "c c5").contains("\nOnly 4 batches to group")
}

test "where a tie skips the number the line stays, and the screen gives the nearest two" {
  pairs = "Batch,Salt\nA,1\nB,2\nC,8\nD,9"
  start = each("1", "2", "4")
  refused = table_after(pairs, start + "3").lines().map(line => line.trim_end())
  expect refused[..23] == table_after(pairs, start).lines().map(line => line.trim_end())[..23]
  expect refused[23] == "Tied joins give 2 or 4 groups, but not 3"
  expect table_after("Batch,Salt\nA,4\nB,4\nC,4", "2").contains("give 1 or 3 groups, but not 2")
}

test "the cursor stays on its batch at a digit, and the arrows go on from there" {
  var app = app_of(five_scored)
  expect screen_after(edit app, "nn").contains("\nC  Salt 5")
  expect screen_after(edit app, "1").contains("│A  B  C  D  E  ")

  four = screen_after(edit app, "4")
  expect four.contains("╭ 1 batch ") and four.contains("│C  ") and four.contains("\nC  Salt 5")
  _ = frame_after(edit app, up)
  expect groups_of(app) == ["A B", "C", "D E"]
  expect screen_after(edit app, "0").contains("\nC  Salt 5")
}

test "digits wait for the list to close, and then go by the qualities that are on" {
  var app = app_of(five_scored)
  listing = screen_after(edit app, "c ")
  expect listing.contains("in 2 groups") and screen_after(edit app, "3") == listing
  expect table_after(five_scored, "4c{each(0..=9)}") == table_after(five_scored, "4c")

  expect screen_after(edit app, "c3").contains("joined up to 13% apart")
  expect groups_of(app) == ["A B C", "D", "E"]

  reset = screen_after(edit app, "0")
  expect reset.contains("joined up to 38% apart") and reset.contains("switched off: Salt")
  expect groups_of(app) == ["A B C", "D E"]
}

test "from anywhere, each digit gives the plain model's groups and changes nothing else" (
  panel: Panel,
  ladders: (Ladder, Ladder, Ladder),
  levels: i8,
  steps: u8,
) {
  rows = model.rows_of(panel, ladders)
  var before = app_of_rows(rows.map(row => row.csv())) else return
  opening_cut = before.cut
  before.move_line(levels % 14)
  before.move_by_batches(steps % 14)
  groups_by_cut = model.cuts(rows).map(cut => cut.groups)
  counts = groups_by_cut.map(groups => groups.size)

  for digit in 0..=9 {
    var app = copy before
    screen = screen_after(edit app, "{digit}")
    expect app.tree == before.tree and app.is_on == before.is_on and app.cursor == before.cursor
    if digit == 0 {
      expect app.cut == opening_cut and app.notice is none
    } else if counts.find(digit) is some(cut) {
      expect groups_of(app).sorted() == groups_by_cut[cut] and app.notice is none
    } else if counts.last_where(count => count > digit) is some(more) {
      fewer = counts.first_where(count => count < digit) else panic("the top is one group")
      expect app.cut == before.cut and screen.contains(" {fewer} or {more} groups, but not {digit}")
    } else {
      expect app.cut == before.cut and screen.contains("Only {batch_count(counts[0])} to group")
    }
  }
}

// What the screen says of a batch and its group

test "moving onto a group shows its batches and what sets it apart" {
  screen = table_after("Batch,Salt,Rind\nA,1,0.2\nB,2,0.2\nC,9,0.2\nD,8,\n", right + right)
  expect screen.contains("Group 2 of 2") and screen.contains("│D  C  ")
  expect screen.contains("▲ Salt                 8.5   1.5")
  expect screen.contains("D  Salt 8  Rind blank")
  expect sample_after(right + right + left).contains("Group 2 of 5")
}

test "percentages are grouped and shown like any other scores" {
  screen = table_after("Batch,Salt,Moisture\nA,1,36%\nB,2,41 %\nC,4,37%", "")
  expect screen == table_after("Batch,Salt,Moisture\nA,1,36\nB,2,41\nC,4,37", "")
  expect screen.contains("A  Salt 1  Moisture 36") and screen.contains("│A  C  ")
  expect screen.contains("\n60% ") and screen.contains("\n70% ") and not screen.contains("left out")
}

test "a blank is shown as one, and a join with nothing to compare has no height" {
  screen = table_after("Batch,Salt,Acid\nA,0,\nB,,0\n", "")
  expect screen.contains("joined without shared scores") and screen.contains("\n  ? ")
  expect screen.contains("B  Salt blank  Acid 0")
}

test "qualities that don't fit are counted" {
  headings = List.filled_by(20, i => ",Q{i}").join("")
  screen = table_after("Batch{headings}\nA{",1".repeat(20)}\n", "")
  expect screen.contains("The only group")
    and screen.contains("Q8   ")
    and screen.contains("and 11 more")
}

test "a group that's too long for its panel scrolls to the cursor" {
  rows = List.filled_by(200, i => "Vat {i.zero_pad(3)},5").join("\n")
  expect table_after("Batch,Salt\n{rows}", "").contains("│Vat 000  Vat 001")
  expect table_after("Batch,Salt\n{rows}", end).contains("│Vat 198  Vat 199")
}

test "a box with a single row says in its title which batches it shows" {
  var app = sample_app()
  start = screen_after(edit app, "1", (80, 9))
  expect start.contains("╭ 1-6 of 16 batches ─")
    and start.contains("│V14  V02  V10  V06  V04  V12 ")
  expect screen_after(edit app, end, (80, 9)).contains("╭ 13-16 of 16 batches ─")

  taller = screen_after(edit app, "", (80, 10))
  expect taller.contains("╭ 16 batches ─") and taller.contains("│13-16 of 16, n/p for more ")
  expect screen_after(edit app, "5", (80, 9)).contains("╭ 4 batches ─")
}

test "a box with no rows claims to show no batches, and doesn't overflow its border" {
  lines = sample_after("1", (80, 8)).lines()
  expect lines[4].contains("╭ 16 batches ─") and lines[5].ends_with("╰{"─".repeat(32)}╯")
}

test "long names that differ at the end can be told apart beside the tree" {
  screen = table_after(
    """
      Batch,Texture in the mouth: firm,Texture in the mouth: creamy
      Farmhouse Cheddar from the second of November vat 1,1,5
      Farmhouse Cheddar from the second of November vat 2,2,5
      Z,9,1
      """,
    "",
  )
  expect screen.contains("vat 2│")
    and screen.contains("firm   1.5")
    and screen.contains("creamy   5.0")
}

test "a name beside the tree keeps both ends, and is whole if half the screen holds it" (
  batch_size: NameSize,
  quality_size: NameSize,
  columns: ScreenColumns,
) {
  letter = each("x", "酪")
  batch = "Vat{letter.repeat(batch_size)}123"
  quality = "Rind{letter.repeat(quality_size)}end"
  lines = table_after("Batch,{quality}\nA,1\n{batch},2\nZ,9", "", (columns, 24)).lines()
  batch_row =
    lines.first_where(line => line.contains("Vat") and line.contains("123")) else panic("no batch")
  quality_row = lines.first_where(line => line.contains("▼ Rind")) else panic("no quality")
  expect quality_row.contains("end ") and quality_row.ends_with("1.5   9.0│")
  if tui.display_width(batch) + 2 <= columns / 2 { expect batch_row.contains(batch) }
  if tui.display_width(quality) + 16 <= columns / 2 { expect quality_row.contains(quality) }
}

// The boxes agree with the drawn tree

// This is wide enough for every name in a generated table to be written across.
const wide_screen = 100

// A box beside the tree, with the words of its title and of each line.
type Listing { title: List<Text>, lines: List<List<Text>> }

type Screen {
  heading: Text,
  branches: List<DrawnBranch>,
  group_numbers: List<Text>,
  groups: Listing,
  details: Listing,
  cursor_name: Text,
}

fn words_of(cells: [Char]) -> List<Text> { Text.from_chars(cells).words().map(word => copy word) }

fn read_listing(rows: [List<Char>]) -> Listing {
  inside = rows.map(row => words_of(row[wide_screen - panel_width + 1..wide_screen - 1]))
  Listing {
    title: inside[0].filter(word => not word.contains("─")),
    lines: copy inside[1..inside.size - 1],
  }
}

fn read_screen(frame: tui.Frame) -> Screen {
  cells = frame.text().lines().map(line => line.pad_end(wide_screen).char_list())
  middle = cells.find_where(row => row.has('╰')) else panic("there are no boxes")
  bottom = cells.find_last_where(row => row.has('╰')) else panic("there are no boxes")
  picture = cells[1..bottom + 1].map(row => copy row[..wide_screen - panel_width])
  Screen {
    heading: Text.from_chars(cells[0]),
    branches: branches_below_line(picture),
    group_numbers: words_of(picture[picture.size - 2]),
    groups: read_listing(cells[1..middle + 1]),
    details: read_listing(cells[middle + 1..bottom + 1]),
    cursor_name: words_of(cells[bottom + 1])[0],
  }
}

// The list may be scrolled, but it shows the chosen group and has no gaps.
fn expect_groups_listed(screen: Screen, chosen: Size) {
  count = screen.branches.size
  expect screen.heading.contains(" in {count} group")
  expect screen.group_numbers == List.filled_by(count, index => "{index + 1}")
  expect screen.groups.title == ["Group", "{chosen + 1}", "of", "{count}"]

  all = List.filled_by(count, index => "{index + 1} ({screen.branches[index].names.size})")
  listed = screen.groups.lines.filter(line => not line.is_empty()).map(line => line[..2].join(" "))
  first = all.find(listed[0]) else panic("{listed[0]} isn't drawn")
  expect listed == all[first..].first_items(screen.groups.lines.size)
  expect listed.size == min(count, screen.groups.lines.size) and listed.has(all[chosen])
}

// If some of the names are left out, the last line says which are shown, or the title does if the
// box has a single row.
fn expect_batches_listed(screen: Screen, names: [Text]) {
  title = screen.details.title.join(" ")
  lines = screen.details.lines.split_where(line => line.is_empty())[0]
  listed = lines.flat_map(line => line.filter(word => word.starts_with("B")))
  expect listed.has(screen.cursor_name)

  first = names.find(listed[0]) else panic("{listed[0]} isn't in the branch")
  expect listed == names[first..].first_items(listed.size)
  shown = "{first + 1}-{first + listed.size} of {names.size}"
  if listed == names {
    expect title == batch_count(names.size)
  } else if screen.details.lines.size == 1 {
    expect title == "{shown} batches"
  } else {
    expect title == "{names.size} batches"
    expect lines[lines.size - 1].join(" ") == "{shown}, n/p for more"
  }
}

// Moves the cursor over every batch, and compares the boxes with the strokes beside them.
fn expect_lists_to_match_tree(edit app: App, rows: Int) {
  var screen = read_screen(frame_after(edit app, home, (wide_screen, rows)))
  branches = copy screen.branches
  expect branches.flat_map(branch => branch.names).sorted()
    == app.tasting.batches.map(batch => batch.name).sorted()

  for chosen, branch in branches {
    for name in branch.names {
      expect screen.cursor_name == name
      expect screen.branches.map(drawn => drawn.names) == branches.map(drawn => drawn.names)
      expect screen.branches.filter(drawn => drawn.is_heavy).map(drawn => drawn.names)
        == [branch.names]
      expect_groups_listed(screen, chosen)
      expect_batches_listed(screen, branch.names)
      screen = read_screen(frame_after(edit app, "n", (wide_screen, rows)))
    }
  }
}

test "the groups and batches that are listed are the branches drawn below the line" (
  panel: Panel,
  rows: ScreenRows,
  choice: u8,
) {
  set_time_limit(120s)
  var app = app_of_rows(csv_rows(panel)) else return
  _ = frame_after(edit app, "JJ" + "k".repeat(Int(choice) % (app.tree.highest_cut() + 1)))
  expect_lists_to_match_tree(edit app, rows)
}

test "the lists match the tree at every cut, on a screen that makes both of them scroll" {
  rows = List.filled_by(14, i => "B{i},{i * i}").join("\n")
  var app = app_of("Batch,Salt\n{rows}")
  screen_rows = each(9, 10, 14)  // At 9, the box of batches has a single row.
  app.move_line(-100)
  for _ in 0..=app.tree.highest_cut() {
    expect_lists_to_match_tree(edit app, screen_rows)
    app.move_line(1)
  }
}

test "warnings on a short screen leave the listed batches whole" {
  thin = "B0,,,0\nB1,0,,\nB2,,,0\nB3,,,1\nB4,1,,\nB5,,,0\nB6,,,2\nB7,2,,\nB8,,0,"
  more = each("", "\nB9,,,", "\nB9,,,\nB10,1,,\nB11,1,,\nB12,1,,\nB13,1,,")
  var app = app_of("Batch,Salt,Acid,Firmness\n{thin}{more}")
  app.move_line(100)
  expect_lists_to_match_tree(edit app, 12)
}

// The list of qualities

// Returns the rows of the list of qualities that aren't empty, with single spaces between words.
fn quality_rows(screen: Str) -> List<Text> {
  screen.lines()
    .filter(line => line.trim_end().ends_with("│") and line.count("│") >= 2)
    .map(line => line.split_text("│").list().reversed()[1].words().list().join(" "))
    .filter(row => not row.is_empty())
}

test "c lists the qualities and their scales in place of the boxes" {
  text = "Batch,Vat (skip),Salt (tasted),Acidity (1 to 9),Notes (SKIP)\n"
    + "A,1,2,5,mild\nB,2,3,6,5\nC,1,7,5,\nD,2,8,6,sharp"
  closed = table_after(text, "")
  expect closed.contains("q quit  c qualities  1-9 groups  N/P by 10")
  expect closed.contains("A  Salt (tasted) 2  Acidity 5") and not closed.contains("left out")

  open = table_after(text, "c")
  expect quality_rows(open) == ["on Salt (tasted) 2 to 8 as scored", "on Acidity 1 to 9"]
  expect open.contains("↑↓ k/j move  Space switch  c/Esc close  s save  q quit")
  expect not open.contains("Group 1")
  expect table_after(text, "c" + each("c", escape)) == closed
}

test "the list opens on the first quality, and only its own keys move anything" {
  (keys, chosen) = each(
    ("c", 1),
    ("cj", 2),
    ("c{down}{down}{up}", 2),
    ("cjjjjk", 2),
    ("ckj", 2),
    ("cjcc", 1),
    ("cKJhlnN", 1),
  )
  expect table_after(with_vats, keys).contains("Quality {chosen} of 3")
  expect table_after(with_vats, keys + "c") == table_after(with_vats, " " + escape)
}

// Returns the figures beside the tree, from the lowest up.
fn figures(screen: Str) -> List<Text> {
  screen.lines()
    .filter_map(line => line.words().first())
    .filter(word => word.ends_with("%"))
    .reversed()
    .map(word => copy word)
}

test "switching qualities off and on again redraws the tree each time" {
  var app = app_of(with_vats)
  opening = screen_after(edit app, "")
  expect figures(opening) == ["0%", "14%", "21%", "53%"] and groups_of(app) == ["A C", "B D E"]
  expect opening.contains("1 batch placed on fewer than half of its scores: E")
  expect screen_after(edit app, "nn").contains("\nE  Vat 2")

  no_vat = screen_after(edit app, "c ")
  expect figures(no_vat) == ["13%", "34%"] and groups_of(app) == ["A B", "C D"]
  expect no_vat.contains("\nA  Salt 2  Acidity 5") and not no_vat.contains("placed on")
  expect no_vat.contains("\n1 quality switched off: Vat")
  expect no_vat.contains("\n1 batch left out for having no scores: E")

  no_salt = screen_after(edit app, "j ")
  expect figures(no_salt) == ["0%", "13%"] and groups_of(app) == ["A C", "B D"]
  expect no_salt.contains("\n2 qualities switched off: Vat, Salt")
  expect quality_rows(no_salt)
    == ["off Vat 1 to 2 as scored", "off Salt 1 to 9", "on Acidity 1 to 9"]

  on_acidity = screen_after(edit app, "j")
  refused = screen_after(edit app, " ")
  expect refused.lines()[..23] == on_acidity.lines()[..23]
  expect refused.contains("At least one quality has to count")
  expect screen_after(edit app, "k k " + escape) == opening
}

type ManyQualities = Int where 1 <= it <= 40

test "the list scrolls to the chosen quality, and shows its scale and both ends of its name" (
  count: ManyQualities,
  name_size: NameSize,
  rows: ScreenRows,
  steps: u8,
) {
  letter = each("x", "酪")
  headings = List.filled_by(count, i => ",Rind{letter.repeat(name_size)}-{i}").join("")
  text = "Batch{headings}\nA{",-1000.25".repeat(count)}\nB{",2500.75".repeat(count)}"
  var app = app_of(text)
  chosen = Int(steps) % count
  shown = ui.highlighted_text(frame_after(edit app, "c" + "j".repeat(chosen), (80, rows)))
  expect shown.contains("on  Rind") and shown.words().has("-1000.25")
  expect shown.words().any(word => word.ends_with("-{chosen}"))
  expect shown.contains("-1000.25 to 2500.75 as scored")
}

// The warnings

test "warnings name the columns and the batches that have no scores" {
  screen = table_after("Batch,Salt,Notes\nA,1,fine\nB,,\n", "")
  expect screen.contains("1 column left out for having no plain numbers: Notes")
  expect screen.contains("1 batch left out for having no scores: B")
}

test "batches that weren't tasted don't hide a quality that's left out" {
  untasted = List.filled_by(4, i => "Vat 10{i},,").join("\n")
  expect table_after("Batch,Salt,Rind\nA,1,7/10\n{untasted}", "").contains("numbers: Rind")
}

type FewColumns = Int where 1 <= it <= 8
type ManyBatches = Int where 1 <= it <= 200

test "what's left out is counted, and each kind has room for its names" (
  columns: FewColumns,
  batches: ManyBatches,
) {
  headings = List.filled_by(columns, i => "Remark-{i}")
  names = List.filled_by(batches, i => "Vat-{i.zero_pad(3)}")
  rows = ["A,1"] + names.map(name => "{name},")
  text = "Batch,Salt,{headings.join(",")}\n" + rows.map(row => row + ",".repeat(columns)).join("\n")
  screen = table_after(text, "")
  for name in headings + names.first_items(10) { expect screen.contains(name) }
  expect screen.contains("{columns.with_noun("column", "columns")} left out")
  expect screen.contains("{batch_count(batches)} left out") and screen.contains("q quit")
}

test "a batch is named if it has fewer than half of its scores, and not if it has just half" {
  faults = "Batch,Salt,Bitter,Mould,Rancid\nA,1,0,0,0\nB,2,0,0,0\nC,4,0,0,0\nD,5,0,0,0\nE,3,,,"
  for text in [faults, faults + "\nF,3,5,4,5"] {
    expect table_after(text, "").contains("\n1 batch placed on fewer than half of its scores: E")
  }

  half = "Batch,Salt,Acidity,Bitter,Mould\nA,2,2,0,0\nB,3,3,0,0\nC,7,7,0,0\nD,8,8,0,0\n"
    + "E,4,5,,\nF,8,7,0,3"
  expect not table_after(half, "").contains("placed on")
}

test "the batches that are named as thinly scored are those with one score of three" (
  panel: Panel,
) {
  screen = table_after(with_headings(csv_rows_with_z(panel)), "")
  var thin = List<Text>()
  for i, (salt, acid, firmness) in panel {
    if [salt, acid, firmness].count(mark => mark is none) == 2 { thin.push("B{i}") }
  }

  expect screen.contains("placed on") == not thin.is_empty()
  if thin.is_empty() { return }
  words = screen.words().list().join(" ")
  expect words.contains(" {batch_count(thin.size)} placed on")
  expect words.contains(" scores: {thin.sorted().join(", ")} ")
}

test "thinly scored batches, and columns and batches that are left out, are warned of at once" {
  text =
    "Batch,Salt,Acidity,Aroma,Notes\nA,1,,,mild\nB,3,,,sharp\nC,,2,5,dry\nD,,6,1,wet\nG,,,,lost"
  expect table_after(text, "").lines().last_items(4)[..3].map(line => line.trim_end()) == [
    "2 batches placed on fewer than half of their scores: A, B",
    "1 column left out for having no plain numbers: Notes",
    "1 batch left out for having no scores: G",
  ]
}

test "thinly scored batches hide no other warning, however short the screen is" (
  batches: ManyBatches,
) {
  rows = each(2, 3, 4, 5, 6, 7, 8, 9, 12, 24)
  others = "Batch,Salt,Acid,Rind,Notes\nA,1,1,1,mild\n"
    + List.filled_by(batches, i => "Lost-{i},,,,\n").join("")
  [without, with_thin] = ["2,2,2,", "2,,,"].map(scores => {
    thin = List.filled_by(batches, i => "Vat-{i},{scores}\n").join("")
    table_after(others + thin, "", (80, rows))
  }) else panic("there are two")

  for line in without.lines().filter(line => line.contains("left out") or line.contains("Lost-")) {
    expect with_thin.contains(line)
  }

  if rows >= 9 {
    expect with_thin.contains("{batch_count(batches)} placed on") and with_thin.contains("q quit")
  }
}

test "qualities that are off hide no other warning, however long each one is" {
  headings = List.filled_by(30, i => ",Quality-{i},Remark-{i}").join("")
  rows = List.filled_by(30, i => "Thin-{i},1,,{",,".repeat(30)}\nLost-{i},,,{",1,".repeat(30)}")
  text = "Batch,Salt,Acid,Rind{headings}\nA,1,1,1{",1,".repeat(30)}\n{rows.join("\n")}"
  screen = table_after(text, "cjj" + "j ".repeat(30) + each("", "c"))
  expect screen.contains("30 qualities switched off: Quality-0, Quality-1")
  expect screen.contains("30 batches placed on fewer than half of their scores: Thin-0")
  expect screen.contains("30 columns left out for having no plain numbers: Remark-0")
  expect screen.contains("30 batches left out for having no scores: Lost-0")
  expect screen.contains("cut╌") and screen.contains("q quit")
}

// The size of the screen

type Cells = Int where 1 <= it <= 60

test "any keys work on a screen of any size" (
  panel: Panel,
  columns: Cells,
  rows: Cells,
  choices: List<u8>,
) {
  var app = app_of_rows(csv_rows(panel)) else return
  keys = "kjKJhlnpNPcc  0123456789" + escape
  for choice in choices.first_items(9) {
    _ = frame_after(edit app, "{Char(keys[choice % keys.size])}", (columns, rows))
    expect app.groups()[app.selected()].has(app.cursor)
  }
}

test "a narrow screen still says how many groups there are" {
  expect sample_after("", (40, 14)).contains("16 batches in 5 groups")
}

test "a short screen still lists the chosen group" {
  expect sample_after("l", (80, 12)).contains("│2 (3)  ▲Salt")
}

test "the help line has the digits, and names PgUp and PgDn where they fit" {
  (columns, tens) = each((80, "N/P"), (89, "N/P"), (90, "PgUp/PgDn N/P"))
  expect sample_after("", (columns, 24)).lines()[23].trim_end()
    == "↑↓ line  ←→ group  n/p batch  s save  q quit  c qualities  1-9 groups  {tens} by 10"
}
