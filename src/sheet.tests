// These tests read whole tables, so they also cover splitting.stet, numbers.stet and headings.stet.
// They're in sections by topic, after the helpers that several topics share.

fn scores_of(text: Str, name: Str) -> List<Score?> {
  sheet = parse(text)
  batch = sheet.tasting.batches.first_where(batch => batch.name == name) else panic("no {name}")
  batch.scores
}

fn refusal_of(text: Str) -> Problem {
  _ = parse(text) catch problem { return problem }
  panic("it wasn't refused")
}

// Like a spreadsheet, this quotes only the cells that hold its own separator.
fn table_of(rows: [List<Text>], separator: Str) -> Text {
  rows
    .map(row => row.map(cell => if cell.contains(separator) { "\"{cell}\"" } else { cell }))
    .map(row => row.join(separator))
    .join("\n")
}

type Cell = blank(BlankMark) | hundredths(i16)
type BlankMark = Int where 0 <= it <= 5

fn Cell.written(self, separator: Str, sign: Str = "") -> Text {
  match self {
    :blank(mark) => ["", " ", "-", "?", "NA", "n/a"][mark]
    :hundredths(number) => {
      size = Int(number).abs()
      point = if separator == ";" { "," } else { "." }
      "{if number < 0 { "-" } else { "" }}{size / 100}{point}{(size % 100).zero_pad(2)}{sign}"
    }
  }
}

fn Cell.score(self) -> Score? {
  if self is :hundredths(number) { Score.units(Int(number) * 10_000_000) } else { none }
}

// What a name or a heading may end in.
table Ending | words: Str {
  plain      | ""
  comma      | ", north"
  two_commas | ", low, high"
  semicolon  | "; dry"
  tab        | "\tvat"
  bar        | "|top"
}

// Each of these could get a table refused, or split elsewhere, if it were read.
table Clutter | cell: Str {
  empty       | ""
  word        | "mild"
  number      | "5"
  huge        | "1e10"
  percentage  | "36%"
  thousands   | "1.200"
  commas      | "1,2,3,4,5,6,7"
  semicolons  | "1;2;3;4;5;6;7"
  tabs        | "1\t2\t3\t4\t5\t6\t7"
}

// The table as a whole

test "it reads what spreadsheets save" {
  text = each(
    "\u{feff}Batch,Salt\r\nA,7.5\r\n,\r\n",
    "Batch;Salt\nA;7,5\n",
    "Batch\tSalt\nA\t7.5",
    "Batch,Salt\rA,7.5\r",
    ", Salt ,\n\n \"A\" , 75e-1,\n",
    "Batch,Salt\nA,7.50000000000001\n",
  )
  expect parse(text).tasting.quality_names() == ["Salt"]
  expect scores_of(text, "A") == [7.5]
}

test "columns and batches with no scores are set aside by name" {
  sheet = parse("Batch,Notes,Salt,Rind\nA,nutty,1,\nB,not tasted,,\n")
  expect sheet.tasting.quality_names() == ["Salt"] and sheet.ignored_columns == ["Notes", "Rind"]
  expect sheet.tasting.batches.size == 1 and sheet.tasting.unscored == ["B"]
}

expect parse("") fails Problem.no_scores
expect parse("Batch,Salt\n") fails Problem.no_scores
expect parse("Batch,Salt\nA,\n") fails Problem.no_scores
expect parse("A,1,\nB,2,3\n") fails Problem.no_headings
expect parse("Batch,Salt,\nA,1,2\n") fails Problem.unnamed_quality(3)
expect parse("Batch,Salt,salt\nA,1,2\n") fails Problem.repeated_quality("salt")
expect parse("Batch,Salt,Acid\nA,1\n") fails Problem.wrong_cell_count(2, 2, 3)
expect parse("Batch,Salt\n,1\n") fails Problem.unnamed_batch(2)
expect parse("Batch,Salt\nA,1\n\na,2\n") fails Problem.repeated_batch(4, "a")
expect parse("Batch,Salt\nA,1\nB,1O\n") fails Problem.not_a_score(3, "Salt", "1O")
expect parse("Batch,Salt\nA,1\nB,NaN\n") fails Problem.not_a_score(3, "Salt", "NaN")
expect parse("Batch,Salt\nA,1e10\n") fails Problem.not_a_score(2, "Salt", "1e10")
expect parse("Batch,Salt\nA,1\nB,\"1,200\"\n") fails Problem.not_a_score(3, "Salt", "1,200")
expect parse("Batch,Salt\n\"A,1\n") fails Problem.not_csv(_)

test "a damaged table is read or refused, and never panics" (position: u8, inserted: Text) {
  var text = "Batch,Salt,Acid\nA,1,\n\"B, vat 2\",2.5,3\n"
  text.insert(Int(position) % text.size, inserted)
  sheet = parse(text) catch _ { return }
  expect sheet.tasting.batches.all(batch => batch.scores.size == sheet.tasting.qualities.size)
}

test "the order of the rows is forgotten" {
  expect parse("Batch,Salt,Acid\nC,1,\nE,,\nA,2,2\nB,1,\nD,,\n")
    == parse("Batch,Salt,Acid\nD,,\nB,1,\nA,2,2\nE,,\nC,1,\n")
}

// The separator

test "the separator doesn't depend on which rows come first" {
  (headings, usual, odd) = each(
    ("Batch;Salt, g, dry;Acid, %", ";1,5;2,5", "Z;2;2"),
    ("Batch;Salt (low, mid, high)", ", north;1", "Z;2"),
    ("Batch,Salt;g", ";a,1", "Z,2"),
  )
  rows = List.filled_by(25, i => "V{i}{usual}").join("\n")
  expect parse("{headings}\n{rows}\n{odd}") == parse("{headings}\n{odd}\n{rows}")
}

// A table that no separator suits is refused by the likeliest.
expect parse("Batch;Salt;Acid\nA;1,5;2\nB;1\n") fails Problem.wrong_cell_count(3, 2, 3)

test "decimal commas aren't taken for separators, though they line up" {
  text = "Batch, vat;Salt, %\nA, north;1,9\nB, south;2,0\n"
  expect parse(text).tasting.quality_names() == ["Salt, %"]
  expect scores_of(text, "A, north") == [1.9]
}

test "a short row is refused, though the table lines up at its commas" {
  expect parse("Batch;Taster;Salt, %\nA;Jo;1,9\nB;2,0\n") fails Problem.wrong_cell_count(3, 2, 3)
}

test "tabs that only line the cells up aren't separators" {
  separator = each(",", ";")
  text = "Batch,\tSalt,\tAcid\nA,\t1,\t2\n".replace(",", separator)
  expect scores_of(text, "A") == [1, 2]
}

test "a long number in a remark doesn't outweigh the scores" {
  (separator, other) = each((";", ","), ("\t", ","), (",", ";"))
  text = "Batch/Salt/Made (day{other} year)\nA/5/3 Nov{other} 2026\n".replace("/", separator)
  expect scores_of(text, "A") == [5]
}

test "a percentage that ends a remark doesn't outweigh the scores" {
  text = "Batch;Salt;Notes (fat, rind)\nA;5;soft, 30,5%\n"
  expect scores_of(text, "A") == [5]
}

type Scores = List<i16> where 1 <= it.size <= 30

// The endings are those of the first heading, the last heading and every batch's name.
fn punctuated_rows(scores: Scores, endings: [Ending; 3], separator: Str) -> List<List<Text>> {
  sign = each("", "%")
  var rows: List<List<Text>> = [["Batch{endings[0].words}", "Taster", "Salt{endings[1].words}"]]
  for i, score in scores {
    rows.push(["B{i}{endings[2].words}", "Jo", Cell.hundredths(score).written(separator, sign)])
  }

  rows
}

test "a table is split where it was written, whatever punctuation its words have" (scores: Scores) {
  separator = each(",", ";", "\t")
  rows = punctuated_rows(scores, [each(Ending.all), each(Ending.all), each(Ending.all)], separator)
  tasting = parse(table_of(rows, separator)).tasting
  expect tasting.quality_names() == [rows[0][2]]
  for i, score in scores {
    expect tasting.batches.has(Batch {
      name: rows[i + 1][0],
      scores: [Cell.hundredths(score).score()],
    })
  }
}

test "a short row is refused, whatever punctuation its table has" (scores: Scores, choice: u8) {
  separator = each(",", ";", "\t")
  var rows =
    punctuated_rows(scores, [each(Ending.all), each(Ending.all), each(Ending.all)], separator)
  short = 1 + Int(choice) % scores.size
  _ = rows[short].remove(1)
  expect parse(table_of(rows, separator)) fails Problem.wrong_cell_count(_, 2, 3)
}

test "a (skip) doesn't choose a separator that gives no scores" {
  expect scores_of("Batch,Salt,Notes (skip);;;\nA,1,mild;;;", "A") == [1]
}

test "the numbers in a skipped column don't choose the separator" {
  text = each(
    "Batch;Salt;Notes, day (skip)\nA;1;mild, 3\nB;;ok, 4",
    "Vat (skip);Batch;Salt;Notes, day, hour (skip)\n1;A;1;mild, 3, 9\n2;B;;ok, 4, 9",
  )
  expect parse(text) == parse("Batch;Salt\nA;1\nB;")
}

test "if two separators each skip the last column, the one with more scores is chosen" {
  (salt, quality) = each(("2", "Salt"), ("", "low"))
  text = "Batch;Salt;Vat, low, high (skip)\nA;1;,3,3\nB;{salt};,3,3\nC;9;,3,3"
  expect parse(text).tasting.quality_names() == [quality]
}

// Stray quotes

test "wherever two stray quotes fall, every batch is read or the table is refused" {
  separator = each(",", ";", "\t")
  line_end = each("\n", "\r\n", "\r")
  lines = ["Lot,Rind,Salt,(skip)", "A,x,1,y", "B,,2,", "C,,,", "D,x,9,"]
  clean = lines.join(line_end).replace(",", separator)
  for second in 0..=clean.size {
    for first in 0..=second {
      text = [clean[..first], clean[first..second], clean[second..]].join("\"")
      tasting = parse(text).tasting catch _ { continue }
      expect tasting.batches.map(batch => batch.name) == ["A", "B", "D"]
      expect tasting.unscored == ["C"]
    }
  }
}

// How many separators a quoted cell has on each of its lines.
type Wrapping = List<SeparatorCount> where 1 <= it.size <= 4
type SeparatorCount = Int where 0 <= it <= 4

test "a row is refused just when two of its lines have a cell for each heading" (
  wrapping: Wrapping,
) {
  separator = each(",", ";", "\t")
  line_end = each("\n", "\r\n", "\r")
  word = each("x", "")
  (before, after) = each(("B,", ",2,ok"), ("B,ok,2,", ""))
  remark = wrapping.map(count => word + ",{word}".repeat(count)).join("\n")
  written =
    "Batch,Rind,Salt,Notes (skip)\nA,\"thin\ndry\",1,ok\n\n{before}\"{remark}\"{after}\nC,ok,8,ok"
  text = written.replace(",", separator).replace("\n", line_end)
  if (before + remark + after).lines().count(line => line.count(",") >= 3) >= 2 {
    expect "{refusal_of(text)}"
      == "line 5: a quote runs on to line {4 + wrapping.size}, and may hide a batch"
  } else {
    expect parse(text).tasting == parse("Batch,Salt\nA,1\nB,2\nC,8").tasting
  }
}

// Rows that sum up the batches

const summary_words: List<Text> = ["Total", "Totals", "Sum", "Average", "Avg", "Mean"]

test "a summary is refused as one, whatever its case, its place and its cells" (
  capitals: [Bool; 7],
  cells: List<Clutter>,
) {
  word = each(summary_words)
  letters = List.filled_by(word.size, i => {
    if capitals[i] { word[i..i + 1].upper_ascii() } else { word[i..i + 1].lower_ascii() }
  })

  name = letters.join("")
  at = each(1..=3)
  var rows: List<List<Text>> = [
    ["Batch", "Salt (1-9)", "Fat"],
    ["A", "1", "30%"],
    ["B", "9", "40%"],
  ]
  rows.insert(at, [" {name} "] + cells.map(clutter => copy clutter.cell))
  expect "{refusal_of(table_of(rows, each(",", ";", "\t")))}"
    == "line {at + 1}: {name} looks like a summary. Remove or rename it"
}

test "a summary's word is harmless in a longer name, a heading or a remark" {
  word = each(summary_words)
  name = each("{word}mer", "Sub{word}", "{word} 2", "Grand {word}", "{word}:")
  expect scores_of("{word},{word},Notes\n{name},1,{word}", name) == [1]
}

// Scores, blanks and decimal marks

test "a blank stays blank, and a zero stays zero" {
  blank = each("", "  ", "-", "?", "NA", "n/a")
  text = "Batch,Salt,Acid\nA,{blank},0\nB,2.5,-1\n"
  expect scores_of(text, "A") == [none, 0]
  expect scores_of(text, "B") == [2.5, -1]
}

test "every score and blank is read into its own place" (rows: List<(Cell, Cell)>) {
  separator = each(",", ";", "\t")
  sign = each("", "%", " %", "\u{a0}%", "\u{202f}%")
  var lines: List<Text> = [
    ["Batch", "Salt", "Acid"].join(separator),
    ["Z", "0", "0{sign}"].join(separator),
  ]
  for i, (salt, acid) in rows {
    lines.push(["B{i}", salt.written(separator), acid.written(separator, sign)].join(separator))
  }

  tasting = parse(lines.join("\n")).tasting
  expect tasting.batches.size + tasting.unscored.size == rows.size + 1
  for i, (salt, acid) in rows {
    if salt is :blank(_) and acid is :blank(_) {
      expect tasting.unscored.has("B{i}")
    } else {
      expect tasting.batches.has(Batch { name: "B{i}", scores: [salt.score(), acid.score()] })
    }
  }
}

test "a point for thousands isn't read as a decimal point beside decimal commas" {
  expect parse("Batch;Salt;Grams\nA;1,5;980\nB;1,5;1.010\n") fails Problem.unclear_mark(3, "1.010")
}

type Thousands = Int where 1000 <= it <= 999_999

test "a number with a mark for thousands is refused, and other mixed marks are read" (
  number: Thousands,
) {
  (decimal, other) = each((",", "."), (".", ","))
  sign = each("", "-")
  before = "Batch;Salt;Grams\nA;1{decimal}5;1\nB;2;"
  grouped = sign + number.with_commas().replace(",", other)
  expect parse(before + grouped) fails Problem.unclear_mark(3, _)

  for cell in [grouped + "0", "0{other}{number % 1000}", "{number}{other}125", "1{other}25"] {
    expect scores_of(before + cell, "B")[1] == Score.read(cell.replace(",", "."))
  }

  // With just one mark in the table, it's the decimal one.
  expect scores_of(before.replace(decimal, other) + grouped, "B")[1]
    == Score.read(grouped.replace(",", "."))
}

// Percentages

test "a column of percentages is the same quality as its plain numbers" {
  text = each(
    "Batch,Salt,Moisture\nA,1,36%\nB,2,41 %\nC,4,37%",
    "Batch;Salt;Moisture\nA;1;36,0%\nB;2;41,0%\nC;4;37,0%",
  )
  expect parse(text).tasting == parse("Batch,Salt,Moisture\nA,1,36\nB,2,41\nC,4,37").tasting
  expect parse(text).ignored_columns.is_empty()
}

test "a column that's half percentages and half anything else is left out" {
  other = each("damp", "41  %", "41%%", "%", "-%", "%41", `"41,5%"`, "7/10")
  sheet = parse("Batch,Salt,Moisture\nA,1,36%\nB,2,{other}")
  expect sheet.tasting.quality_names() == ["Salt"] and sheet.ignored_columns == ["Moisture"]
}

test "a slip in a column that's mostly percentages is refused" {
  slip = each("4l%", "0.41")
  expect refusal_of("Batch,Salt,Moisture\nA,1,36%\nB,2,{slip}\nC,4,37%")
    == :not_a_percentage(3, "Moisture", slip)
}

expect parse("Batch,Salt,Notes\nA,1,50%\nB,2,mild\nC,4,").ignored_columns == ["Notes"]

table Entry  | cell: Str {
  blank      | "n/a"
  percentage | "36%"
  number     | "0.41"
  word       | "damp"
}

test "a column is read, refused or left out by how many of its cells are percentages" (
  entries: List<Entry>,
) {
  rows = List.filled_by(entries.size, i => "B{i},1,{entries[i].cell}\n")
  text = "Batch,Salt,Fat\n{rows.join("")}Z,1,"
  percentages = entries.count(entry => entry is :percentage)
  others = entries.count(entry => entry is :number | :word)
  if percentages > others and entries.find_where(entry => entry is :number | :word) is some(at) {
    expect refusal_of(text) == :not_a_percentage(at + 2, "Fat", entries[at].cell)
  } else if entries.has(:number) and entries.any(entry => entry is :percentage | :word) {
    expect parse(text) fails Problem.not_a_score(_, "Fat", _)
  } else {
    is_left_out = entries.has(:word) or percentages + others == 0
    expect parse(text).ignored_columns.has("Fat") == is_left_out
  }
}

expect parse("Batch,Fat\nA,36%\nB,0.41\n") fails Problem.not_a_score(2, "Fat", "36%")
expect parse("Batch,Fat\nA,0.41\nB,36%\n") fails Problem.not_a_score(3, "Fat", "36%")
expect parse("Batch,Fat\nA,36%\nB,1e10%\n") fails Problem.not_a_score(3, "Fat", "1e10")
expect parse("Batch;Salt;Yield\nA;1,5;1.010%\n") fails Problem.unclear_mark(2, "1.010")

test "a percentage is a heading over plain numbers, and a score over percentages" {
  expect parse("Batch,10%,20%\nA,1,2\n").tasting.quality_names() == ["10%", "20%"]
  expect parse("Batch,Salt,20%\nA,1,2%\n").tasting.quality_names() == ["Salt", "20%"]
  expect parse("A,1,36%\nB,2,41%\n") fails Problem.no_headings
  expect parse("A,36%\nB,41%\n") fails Problem.no_headings
}

expect parse("Batch,%\nA,36%\n").tasting.quality_names() == ["%"]

// Skipped columns

test "a skipped column is ignored without a warning" {
  skipping = "Batch,Vat (skip),Salt (1-9),Acidity (1-9),Notes (SKIP)\n"
    + "A,1,2,5,mild\nB,2,3,6,5\nC,1,7,5,\nD,2,8,6,sharp"
  expect parse(skipping) == parse("Batch,Salt (1-9),Acidity (1-9)\nA,2,5\nB,3,6\nC,7,5\nD,8,6")
}

test "only the end of a heading skips its column" {
  expect parse("Vat (skip),Batch (skip) no,Salt (skip) dry,Skip\n7,A,1,2")
    == parse("Batch,Salt (skip) dry,Skip\nA,1,2")
  expect scores_of("Batch (skip) no,Salt (skip) dry,Skip\nA,1,2", "A") == [1, 2]
}

expect parse("Batch,Vat (skip)\nA,1\n") fails Problem.no_scores
expect parse("Vat (skip),Batch\n1,101\n") fails Problem.no_scores
expect parse("Vat (skip),Batch,Salt,\n1,A,2,3\n") fails Problem.unnamed_quality(4)
expect parse("Vat (skip),Batch,Salt\n1,A,2\n1\n") fails Problem.wrong_cell_count(3, 1, 3)
expect parse("Batch,Vat (skip),Salt,\nA,1,2,3\n") fails Problem.unnamed_quality(4)
expect parse("Batch,Salt,Vat (skip)\nA,1\n") fails Problem.wrong_cell_count(2, 2, 3)

type ClutteredRows = List<(Cell, Clutter)> where it.size <= 8

test "a table reads the same without a skipped column, whatever that holds" (
  cells: ClutteredRows,
  ending: Ending,
  stray: Clutter,
) {
  separator = each(",", ";", "\t")
  heading = each("(skip)", "Salt(Skip)", "Vat (9-1){ending.words} (sKIP)")
  at = each(0, 1, 2)
  var rows: List<List<Text>> = [["Batch", "Salt"], ["Z", "0"], ["", ""]]
  var skipped: List<Text> = [heading, "", stray.cell]
  for i, (salt, clutter) in cells {
    rows.push(["B{i}", salt.written(separator)])
    skipped.push(clutter.cell)
  }

  without = parse(table_of(rows, separator))
  for i in 0..rows.size { rows[i].insert(at, skipped[i]) }
  expect parse(table_of(rows, separator)) == without
}

// A skipped column with the same in every row, so that the table can line up at another separator.
type Skipped { place: u8, ending: Ending, clutter: Clutter? }
type SkippedColumns = List<Skipped> where it.size <= 4

// With no clutter, it has a number after each separator that its heading has.
fn Skipped.cell(self) -> Text {
  if @clutter is some(clutter) { return clutter.cell }
  @ending.words.char_list().filter(c => ",;\t|".contains("{c}")).map(c => "{c}3").join("")
}

test "with any columns skipped, a table is read or refused as it is without them" (
  columns: SkippedColumns,
) {
  separator = each(",", ";", "\t")
  name = each("C", "103", "a", "", "Total")
  var rows: List<List<Text>> = [["Batch", "Salt"], ["A", "1"], ["B", ""], [name, "9"]]
  without = table_of(rows, separator)
  for column in columns {
    at = Int(column.place) % (rows[0].size + 1)
    rows[0].insert(at, "Vat{column.ending.words} (skip)")
    for edit row in rows[1..] { row.insert(at, column.cell()) }
  }

  // This is also a good table at its commas, with the same one column skipped. See the next test.
  is_ambiguous = columns.size == 1 and separator != "," and rows[1][2] == ",3,3"
  if is_ambiguous { return }

  skipping = table_of(rows, separator)
  sheet = parse(without) catch problem {
    expect refusal_of(skipping) == problem
    return
  }

  expect parse(skipping) == sheet
}

// Headings and their scales

expect parse("Batch,\"Salt\n(dry)\"\nA,1\n").tasting.quality_names() == ["Salt (dry)"]

// Returns the name and the scale that are read from a heading, over a score of 1.
fn heading_read_as(heading: Str) -> Text {
  quality = parse("Batch;\"{heading}\"\nA;1").tasting.qualities[0]
  scale = quality.stated else return quality.name
  "{quality.name}: {range_text(scale.lowest, scale.highest)}"
}

test heading_read_as {
  "Salt (1-9)"          => "Salt: 1 to 9"
  "Salt\n(1-9)"         => "Salt: 1 to 9"
  "Age (1—9)"           => "Age: 1 to 9"
  "Firmness (-3 to 3)"  => "Firmness: -3 to 3"
  "Moisture (0,5–45%)"  => "Moisture: 0.5 to 45"
  "Mould (1e-3-+5)"     => "Mould: 0.001 to 5"
  "Age (months) (1-24)" => "Age (months): 1 to 24"
  "Na (0-5)"            => "Na: 0 to 5"
  "Grams (-9e9 to 9e9)" => "Grams: -9000000000 to 9000000000"
}

test "last brackets that hold two numbers but aren't a scale are refused" {
  heading = "Age " + each(
    "(1-9 g)",
    "(1-9-10)",
    "(1 9)",
    "(1, 9)",
    "(1-9%%)",
    "(1 (low) to 9 (high))",
    "((1-9))",
    "(1-9))",
  )
  expect refusal_of("Batch;{heading}\nA;1") == :not_a_scale(heading)
}

test "a bracket stays in the name unless it's round, comes last and holds two numbers" {
  heading = "Age " + each(
    "(months)",
    "(1-9) dry",
    "(1-9) (dry)",
    "(-9)",
    "(1-)",
    "(1,9)",
    "()",
    "[1-9]",
    "(1-9",
    "1-9)",
    "(1-inf)",
  )
  expect heading_read_as(heading) == heading
}

test "a scale is read however it's joined and spaced, if it rises" (first: i16, second: i16) {
  separator = each(",", ";")
  joiner = each("-", "−", "–", "—", "to", "To", "TO")
  minus = each("-", "−", "–", "—")
  space = each("", " ", " \u{a0}")
  (first_sign, second_sign) = each(("", ""), ("%", ""), ("", "%"))
  low = Cell.hundredths(first)
  high = Cell.hundredths(second)
  parts = [low.written(separator), first_sign, joiner, high.written(separator), second_sign]
  heading = "Salt{space}({space}{parts.join(space).replace("-", minus)})"
  text = table_of([["Batch", heading], ["A", parts[0]], ["B", parts[3]]], separator)
  if first >= second {
    expect refusal_of(text) == :scale_not_rising(heading)
  } else {
    [quality] = parse(text).tasting.qualities else panic("there's one")
    expect quality.name == "Salt"
    expect quality.stated?.lowest == low.score() and quality.stated?.highest == high.score()
  }
}

// What may stand around the numbers in a heading's brackets. None of it can join two into one.
table Filler | words: Str {
  space      | " "
  hyphen     | "-"
  other_dash | "‒"
  to         | " to "
  slash      | "/"
  points     | ".."
  comma      | ", "
  percent    | "%"
  unit       | " pts "
  aside      | " (low) "
}

type Numerals = List<(Numeral, Filler)> where it.size <= 4

table Numeral | digits: Str {
  short       | "1"
  long        | "100"
  point       | "0.5"
  comma       | "2,5"
  both        | "1,000.5"
}

test "a quality with two numbers in its last brackets has a scale or is refused" (
  opening: Filler?,
  numerals: Numerals,
) {
  separator = each(",", ";")
  var parts = numerals.flat_map(((numeral, filler)) => [numeral.digits, filler.words])
  if each(false, true) { _ = parts.pop() }
  heading = "{each("Acid", "Day 1-2 (3 of 4)")} ({opening?.words else ""}{parts.join("")})"

  // It makes no difference over the names, a skipped column or one that's left out.
  unscored: List<List<Text>> = [
    [heading, "Salt", "{heading} (skip)", heading],
    ["A", "1", "1", "ok"],
  ]
  expect scores_of(table_of(unscored, separator), "A") == [1]

  text = table_of([["Batch", heading], ["A", "1"]], separator)
  if numerals.size < 2 {
    expect parse(text).tasting.qualities == [Quality { name: heading }]
  } else {
    is_noticed = (parse(text).tasting.qualities[0].stated is not none) catch problem {
      problem is :not_a_scale(_) | :scale_not_rising(_) | :outside_scale(_, _, _, _)
    }

    expect is_noticed
  }
}

test "a score is refused just when it's outside its scale" {
  (score, is_inside) =
    each(("0.999999999", false), ("1", true), ("", true), ("9", true), ("9.000000001", false))
  text = "Batch,Acid,Salt (1-9)\nA,77,5\nB,0,{score}"
  if is_inside {
    expect scores_of(text, "B") == [0, Score.read(score)]
  } else {
    expect parse(text) fails Problem.outside_scale(3, "Salt", _, _)
  }
}

expect parse("Batch,Salt (1-9),salt (0-10)\nA,2,5") fails Problem.repeated_quality("salt")
expect parse("Batch,(1-9)\nA,2") fails Problem.unnamed_quality(2)
expect parse("Batch,Salt (0-1e10)\nA,2") fails Problem.scale_too_wide("Salt (0-1e10)")
expect parse("Batch,Salt (1-9)\nA,2\nB,x") fails Problem.not_a_score(3, "Salt", "x")
expect parse("Batch,Fat (0-50)\nA,2%\nB,3%\nC,x") fails Problem.not_a_percentage(4, "Fat", "x")
expect parse("Batch,Fat (30–45%)\nA,46%") fails Problem.outside_scale(2, "Fat", _, _)

test "the ends of a scale are written as the table's scores are" {
  expect parse("Batch,\"Salt (0,5-9)\"\nA,1") fails Problem.not_a_scale("Salt (0,5-9)")
  expect parse("Batch;Salt;Grams (0-1.200)\nA;1,5;1") fails Problem.unclear_mark(1, "1.200")
  expect parse("Batch;Salt (0,5-9);Grams\nA;1;1.200") fails Problem.unclear_mark(2, "1.200")
}

test "a column that's left out has no scale to be refused for" {
  sheet = parse("Batch (9-1),Salt,Made (2026-11),Mould (0-5)\nA,1,Monday,")
  expect sheet.ignored_columns == ["Made (2026-11)", "Mould (0-5)"]
}
