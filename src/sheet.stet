// Reads a table of scores, as a spreadsheet saves it in CSV.
import csv
import unicode
import ./scores { Batch, Quality, Score, StatedScale, Tasting, range_text, score_text }

// What graders and their programs write where there's no score.
const blank_marks: List<Text> = ["", "-", "?", "na", "n/a"]

// The names of rows that sum up the batches.
const summary_names: List<Text> = ["total", "totals", "sum", "average", "avg", "mean"]

// What follows the number in a percentage. Spreadsheets often make the space a non-breaking one.
const percent_signs: List<Text> = [" %", "\u{a0}%", "\u{202f}%", "%"]

// What stands between the two ends of a stated scale.
const scale_joiners: List<Text> = ["-", "to"]

// What a word processor may put in place of a scale's hyphens.
const typeset_dashes: List<Text> = ["−", "–", "—"]

pub data Sheet {
  tasting: Tasting,
  // The headings of the columns that hold no scores, such as the taster's notes.
  ignored_columns: List<Text>,
  separator: csv.Separator,
}

pub type Problem =
  | not_csv(csv.ParseError)
  | runaway_quote(line: Int, last_line: Int)
  | no_headings
  | no_scores
  | unnamed_quality(column: Int)
  | repeated_quality(name: Text)
  | not_a_scale(heading: Text)
  | scale_not_rising(heading: Text)
  | scale_too_wide(heading: Text)
  | wrong_cell_count(line: Int, found: Int, expected: Int)
  | summary_row(line: Int, name: Text)
  | unnamed_batch(line: Int)
  | repeated_batch(line: Int, name: Text)
  | not_a_score(line: Int, quality: Text, cell: Text)
  | not_a_percentage(line: Int, quality: Text, cell: Text)
  | outside_scale(line: Int, quality: Text, score: Score, scale: StatedScale)
  | unclear_mark(line: Int, cell: Text)

Problem is Shown {
  fn text(self) -> LogLine {
    match self {
      :not_csv(error) => "{error}"
      :runaway_quote(line, last_line) =>
        "line {line}: a quote runs on to line {last_line}, and may hide a batch"
      :no_headings => "the first row has to name the qualities, as in Batch,Salt,Acidity"
      :no_scores => "it has no scores. Each row needs a batch's name and then its scores"
      :unnamed_quality(column) => "column {column} has scores but no heading"
      :repeated_quality(name) => "two columns are called {name}"
      :not_a_scale(heading) =>
        "the brackets in {heading} aren't a scale. Write a scale like (1-9), or drop the brackets"
      :scale_not_rising(heading) => "the scale in {heading} has to run from low to high"
      :scale_too_wide(heading) => "the scale in {heading} has to be within 9 billion of 0"
      :wrong_cell_count(line, found, expected) =>
        "line {line}: expected {expected} cells like the first row, but found {found}"
      :summary_row(line, name) => "line {line}: {name} looks like a summary. Remove or rename it"
      :unnamed_batch(line) => "line {line}: the batch has no name"
      :repeated_batch(line, name) => "line {line}: there's already a batch called {name}"
      :not_a_score(line, quality, cell) =>
        "line {line}: {cell} under {quality} has to be blank or a number within 9 billion of 0"
      :not_a_percentage(line, quality, cell) => "line {line}: {cell} under {quality} has to be blank or a percentage, like most of its column"
      :outside_scale(line, quality, score, scale) => {
        ends = range_text(scale.lowest, scale.highest)
        "line {line}: {score_text(score)} under {quality} is outside its scale of {ends}"
      }
      :unclear_mark(line, cell) =>
        "line {line}: {cell} may be in thousands, as the scores have both points and commas"
    }
  }
}

type Row {
  line: Int,
  cells: List<Text>,
  // The row as it would be written with no quotes around its cells.
  unquoted: Text,
}

fn is_blank(cell: Str) -> Bool { blank_marks.has(cell.lower_ascii()) }

fn is_skipped(heading: Str) -> Bool { heading.lower_ascii().ends_with("(skip)") }

// Returns the columns that aren't skipped. The first of them names the batches.
fn kept_columns(headings: [Text]) -> List<Int> {
  List.filled_by(headings.size, column => column).filter(column => not is_skipped(headings[column]))
}

// Spreadsheets separate cells by semicolons in the countries that write 7,5 for 7.5.
fn with_decimal_point(cell: Str, separator: csv.Separator) -> Text {
  if separator == ';' { cell.replace(",", ".") } else { cell }
}

fn is_number(cell: Str, separator: csv.Separator) -> Bool {
  with_decimal_point(cell, separator).to_float() is not none
}

fn without_percent_sign(cell: Str) -> Str {
  sign = percent_signs.first_where(sign => cell.ends_with(sign)) else return cell
  cell.trim_suffix(sign)
}

fn is_percentage(cell: Str, separator: csv.Separator) -> Bool {
  cell.ends_with("%") and is_number(without_percent_sign(cell), separator)
}

// It takes more than half, so that one 50% in a column of remarks doesn't refuse a table.
fn has_mostly_percentages(rows: [Row], column: Int, separator: csv.Separator) -> Bool {
  given = rows.map(row => row.cells[column][..]).filter(cell => not is_blank(cell))
  given.count(cell => is_percentage(cell, separator)) * 2 > given.size
}

fn check_percentages(rows: [Row], column: Int, quality: Str, separator: csv.Separator) {
  for row in rows {
    cell = row.cells[column]
    if is_blank(cell) or is_percentage(cell, separator) { continue }
    fail Problem.not_a_percentage(row.line, quality, cell)
  }
}

fn parse_score(cell: Str, separator: csv.Separator) -> Score? {
  number = with_decimal_point(cell, separator)
  if Score.read(number) is some(exact) { return exact }
  Score.from_float(try number.to_float(), :half_even)  // It has an exponent, or too many places.
}

// The parts of a quality's heading: its name, and the two ends of its scale if it states one.
type Label { name: Text, ends: (Text, Text)? = none }

fn scale_end(text: Str) -> Str { unicode.trim(unicode.trim(text).trim_suffix("%")) }

// A hyphen may also be a minus sign or part of an exponent, so this tries each one.
fn scale_ends(written: Str, separator: csv.Separator) -> (Text, Text)? {
  var text = written.lower_ascii()
  for dash in typeset_dashes { text = text.replace(dash, "-") }

  for (at, _) in unicode.char_indices(text) {
    joiner = scale_joiners.first_where(joiner => text[at..].starts_with(joiner)) else continue
    first = scale_end(text[..at])
    second = scale_end(text[at + joiner.size..])
    if is_number(first, separator) and is_number(second, separator) { return (first, second) }
  }

  none
}

// If a heading ends with brackets, returns what's before them and what's inside, which may have
// brackets of its own.
fn cut_brackets(heading: Str) -> (Str, Str)? {
  text = try heading.strip_suffix(")")
  var opening = try text.find_last('('), depth = 1
  for at in reverse 0..text.size {
    if text[at] == ')' { depth += 1 }
    if text[at] == '(' { (opening, depth) = (at, depth - 1) }
    if depth == 0 { break }
  }

  (text[..opening], text[opening + 1..])
}

// Counts the runs of digits. A point or a comma between two digits doesn't end one.
fn count_numbers(text: Str) -> Int {
  var count = 0
  for at, byte in text.bytes {
    previous = if text.get(at - 1) is some('.' | ',') { at - 2 } else { at - 1 }
    if byte.is_digit() and text.get(previous) is not some('0'..='9') { count += 1 }
  }

  count
}

fn looks_like_scale(heading: Str) -> Bool {
  cut_brackets(heading) is some((_, inside)) and count_numbers(inside) >= 2
}

fn label_of(heading: Str, separator: csv.Separator) -> Label {
  if cut_brackets(heading) is some((name, inside)) and scale_ends(inside, separator) is some(ends) {
    return Label { name: unicode.trim(name), ends }
  }

  Label { name: heading }
}

fn read_quality(heading: Str, separator: csv.Separator) -> Quality {
  label = label_of(heading, separator)
  if label.ends is none and looks_like_scale(heading) { fail Problem.not_a_scale(heading) }
  (first, second) = label.ends else return Quality { name: label.name }
  lowest = parse_score(first, separator) else fail Problem.scale_too_wide(heading)
  highest = parse_score(second, separator) else fail Problem.scale_too_wide(heading)
  if lowest >= highest { fail Problem.scale_not_rising(heading) }
  Quality { name: label.name, stated: StatedScale { lowest, highest } }
}

// Returns the rows that aren't empty, with their cells trimmed.
fn read_rows(text: Str, separator: csv.Separator) -> List<Row> {
  leniency = csv.Leniency { allow_lone_cr: true, trim_around_quotes: true }
  repaired = csv.repair(text, separator, leniency)
  var reader = csv.reader(repaired, separator), rows = List<Row>()
  while (reader.next() catch error { fail Problem.not_csv(error) }) {
    cells: List<Text> = reader.row.map(cell => copy unicode.trim(cell))
    if cells.all(cell => cell.is_empty()) { continue }
    rows.push(Row { line: reader.line, cells, unquoted: reader.row.join("{Char(separator)}") })
  }

  rows
}

// A percentage past the last heading is likelier to be cut out of a remark than to be a score.
fn numbers_in(row: Row, columns: [Int], heading_count: Size) -> List<Str> {
  var cells = List<Str>()
  for column in columns {
    if column < row.cells.size { cells.push(without_percent_sign(row.cells[column])) }
  }

  for column in heading_count..row.cells.size { cells.push(row.cells[column]) }

  cells.filter(cell => is_number(cell, ';'))
}

// How well a table splits at some separator. The earlier fields matter more.
type Fit {
  // How many columns it skips, if its rows are of equal length. This comes first, since those
  // columns may hold any number of numbers for another separator to find.
  skipped: Int = 0,
  scores: Int = 0,
  headings: Int = 0,
}

Fit is Ordered

// A score with a decimal comma counts twice, since splitting at that comma would leave a number
// too.
fn fit_of(text: Str, separator: csv.Separator) -> Fit {
  rows = read_rows(text, separator) catch _ { return Fit {} }
  header = rows.first() else return Fit {}
  columns = kept_columns(header.cells)
  if columns.size < 2 { return Fit {} }
  numbers = rows[1..].flat_map(row => numbers_in(row, columns[1..], header.cells.size))
  if numbers.is_empty() { return Fit {} }
  is_even = rows.all(row => row.cells.size == header.cells.size)
  Fit {
    skipped: if is_even { header.cells.size - columns.size } else { 0 },
    scores: numbers.sum(number => if number.trim_suffix(",").contains(",") { 2 } else { 1 }),
    headings: header.cells.size,
  }
}

// A wrong separator can give rows of equal length too, but it cuts scores up or runs them together.
// Every row has a say, so their order doesn't matter.
fn separator_of(text: Str) -> csv.Separator {
  // A tie goes to the earlier, since a tab may be padding after a comma.
  candidates: [csv.Separator; 4] = [';', ',', '\t', '|']
  best = candidates.max_by(separator => fit_of(text, separator)) else panic("there are four")

  // A table with no scores will be refused, and the guess only chooses the reason.
  if fit_of(text, best).scores > 0 { best } else { csv.guess_separator(text) }
}

// Two stray quotes, such as ditto marks, are valid CSV for one cell that holds all that's between.
fn check_quotes(rows: [Row], heading_count: Size, separator: csv.Separator) {
  // The reader's line numbers miss the lines that end in a lone CR between quotes.
  var missed_lines = 0
  for row in rows {
    lines = row.unquoted.replace("\r\n", "\n").split_in(ascii_set("\r\n"))
    if lines.count(line => line.split(separator).count() >= heading_count) >= 2 {
      first_line = row.line + missed_lines
      fail Problem.runaway_quote(first_line, first_line + lines.size - 1)
    }

    missed_lines += lines.size - 1 - row.unquoted.count("\n")
  }
}

fn check_no_summary(rows: [Row], name_column: Int) {
  for row in rows {
    name = row.cells.get(name_column) else continue  // It'll be refused as a short row.
    if summary_names.has(name.lower_ascii()) { fail Problem.summary_row(row.line, name) }
  }
}

// A short row isn't padded with blanks, since there's no telling which score is missing.
fn check_row_lengths(rows: [Row], expected: Size) {
  if rows.first_where(row => row.cells.size != expected) is some(row) {
    fail Problem.wrong_cell_count(row.line, row.cells.size, expected)
  }
}

fn check_headings(
  headings: [Text],
  score_columns: [Int],
  percent_columns: [Int],
  separator: csv.Separator,
) {
  if score_columns.is_empty() { fail Problem.no_scores }

  // A table with no headings would otherwise lose its first batch.
  are_all_scores = score_columns.all(column => {
    title = headings[column]
    is_number(title, separator)
      or is_blank(title)
      or percent_columns.has(column) and is_percentage(title, separator)
  })

  if are_all_scores { fail Problem.no_headings }

  var seen = Set<Text>()
  for column in score_columns {
    name = label_of(headings[column], separator).name
    if name.is_empty() { fail Problem.unnamed_quality(column + 1) }
    if not seen.add(unicode.name_key(name)) { fail Problem.repeated_quality(name) }
  }
}

fn check_batch_names(rows: [Row], name_column: Int) {
  var seen = Set<Text>()
  for row in rows {
    name = row.cells[name_column]
    if name.is_empty() { fail Problem.unnamed_batch(row.line) }
    if not seen.add(unicode.name_key(name)) { fail Problem.repeated_batch(row.line, name) }
  }
}

// 1.200 may stand for 1200, but 0.200, 1.20 and 1000.200 can't.
fn may_be_thousands(cell: Str) -> Bool {
  (whole, some(rest)) =
    cell.trim_chars(ascii_set("+-")).replace(",", ".").cut('.') else return false
  1 <= whole.size <= 3
    and not whole.starts_with("0")
    and rest.size == 3
    and rest.parse_digits(10) is not none
}

// If the scores have both points and commas, either may be a mark for thousands. The ends of the
// scales, on the line of the headings, are written as scores are.
fn check_decimal_marks(heading_line: Int, labels: [Label], rows: [Row], score_columns: [Int]) {
  var cells = List<(Int, Str)>()
  for column in score_columns {
    (first, second) = labels[column].ends else continue
    cells += [(heading_line, first[..]), (heading_line, second[..])]
  }

  cells += rows.flat_map(row => score_columns.map(column => (row.line, row.cells[column][..])))
  has_both = [".", ","].all(mark => cells.any(((_, cell)) => cell.contains(mark)))
  if has_both and cells.first_where(((_, cell)) => may_be_thousands(cell)) is some((line, cell)) {
    fail Problem.unclear_mark(line, cell)
  }
}

fn read_score(row: Row, column: Int, quality: Str, separator: csv.Separator) -> Score? {
  // An empty cell is never refused or read as a score, and only a blank is read as none.
  claim if row.cells[column].is_empty() { succeeds and result is none }
  claim if succeeds { (result is none) == is_blank(row.cells[column]) }

  cell = row.cells[column]
  if is_blank(cell) { return none }
  score = parse_score(cell, separator) else fail Problem.not_a_score(row.line, quality, cell)
  score
}

fn check_scales(batch: Batch, line: Int, qualities: [Quality]) {
  require batch.scores.size == qualities.size

  claim fails == any i, quality in qualities {
    quality.stated is some(scale)
      and batch.scores[i] is some(score)
      and (score < scale.lowest or score > scale.highest)
  }

  for i, quality in qualities {
    if quality.stated is some(scale) and batch.scores[i] is some(score) and not scale.has(score) {
      fail Problem.outside_scale(line, quality.name, score, scale)
    }
  }
}

// The first row names the qualities, and the first column that isn't skipped names the batches.
pub fn parse(text: Str) -> Sheet {
  separator = separator_of(text)
  all_rows = read_rows(text, separator)
  header = all_rows.first() else fail Problem.no_scores
  check_quotes(all_rows, header.cells.size, separator)

  // A heading may be wrapped.
  headings: List<Text> = header.cells.map(cell => cell.lines().join(" "))
  labels = headings.map(heading => label_of(heading, separator))
  columns = kept_columns(headings)
  name_column = columns.first() else fail Problem.no_scores
  var rows = copy all_rows[1..]

  // A summary is named first, since there's no point in mending its cells.
  check_no_summary(rows, name_column)
  check_row_lengths(rows, headings.size)

  // A row that has only skipped cells would be empty without them.
  rows.retain(row => columns.any(column => not row.cells[column].is_empty()))

  var score_columns = List<Int>(), percent_columns = List<Int>(), ignored_columns = List<Text>()
  for column in columns[1..] {
    // Percentages lose their signs here, and are then read and checked like any other numbers.
    if has_mostly_percentages(rows, column, separator) {
      check_percentages(rows, column, labels[column].name, separator)
      percent_columns.push(column)
      for edit row in rows { row.cells[column] = without_percent_sign(row.cells[column]) }
    }

    if rows.any(row => is_number(row.cells[column], separator)) {
      score_columns.push(column)
    } else if not headings[column].is_empty() {
      ignored_columns.push(headings[column])
    }
  }

  check_headings(headings, score_columns, percent_columns, separator)
  check_batch_names(rows, name_column)
  batches = rows.map(row => Batch {
    name: row.cells[name_column],
    scores: score_columns.map(column => read_score(row, column, labels[column].name, separator)),
  })

  check_decimal_marks(header.line, labels, rows, score_columns)
  qualities = score_columns.map(column => read_quality(headings[column], separator))
  for i, batch in batches { check_scales(batch, rows[i].line, qualities) }

  Sheet { tasting: Tasting.new(qualities, batches), ignored_columns, separator }
}
