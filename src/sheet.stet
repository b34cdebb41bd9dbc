// Reads a table of scores, as a spreadsheet saves it in CSV, or says why it can't be used.
import csv
import unicode
import ./headings { Heading, unskipped_columns }
import ./numbers { DecimalMark, is_blank, is_number, is_percentage, may_be_thousands, parse_score }
import ./scores { Batch, Quality, Score, StatedScale, Tasting, range_text, score_text }
import ./splitting { Row }

// The names of rows that sum up the batches.
const summary_names: List<Text> = ["total", "totals", "sum", "average", "avg", "mean"]

pub data Sheet {
  tasting: Tasting,
  // The headings of the columns that hold no scores, such as the taster's notes.
  ignored_columns: List<Text>,
  separator: csv.Separator,
}

pub type Problem =
  | not_csv(csv.ParseError)
  | runaway_quote(line: Int, last_line: Int)
  | no_headings
  | no_scores
  | unnamed_quality(column: Int)
  | repeated_quality(name: Text)
  | not_a_scale(heading: Text)
  | scale_not_rising(heading: Text)
  | scale_too_wide(heading: Text)
  | wrong_cell_count(line: Int, found: Int, expected: Int)
  | summary_row(line: Int, name: Text)
  | unnamed_batch(line: Int)
  | repeated_batch(line: Int, name: Text)
  | not_a_score(line: Int, quality: Text, cell: Text)
  | not_a_percentage(line: Int, quality: Text, cell: Text)
  | outside_scale(line: Int, quality: Text, score: Score, scale: StatedScale)
  | unclear_mark(line: Int, cell: Text)

Problem is Shown {
  fn text(self) -> LogLine {
    match self {
      :not_csv(error) => "{error}"
      :runaway_quote(line, last_line) =>
        "line {line}: a quote runs on to line {last_line}, and may hide a batch"
      :no_headings => "the first row has to name the qualities, as in Batch,Salt,Acidity"
      :no_scores => "it has no scores. Each row needs a batch's name and then its scores"
      :unnamed_quality(column) => "column {column} has scores but no heading"
      :repeated_quality(name) => "two columns are called {name}"
      :not_a_scale(heading) =>
        "the brackets in {heading} aren't a scale. Write a scale like (1-9), or drop the brackets"
      :scale_not_rising(heading) => "the scale in {heading} has to run from low to high"
      :scale_too_wide(heading) => "the scale in {heading} has to be within 9 billion of 0"
      :wrong_cell_count(line, found, expected) =>
        "line {line}: expected {expected} cells like the first row, but found {found}"
      :summary_row(line, name) => "line {line}: {name} looks like a summary. Remove or rename it"
      :unnamed_batch(line) => "line {line}: the batch has no name"
      :repeated_batch(line, name) => "line {line}: there's already a batch called {name}"
      :not_a_score(line, quality, cell) =>
        "line {line}: {cell} under {quality} has to be blank or a number within 9 billion of 0"
      :not_a_percentage(line, quality, cell) => "line {line}: {cell} under {quality} has to be blank or a percentage, like most of its column"
      :outside_scale(line, quality, score, scale) => {
        ends = range_text(scale.lowest, scale.highest)
        "line {line}: {score_text(score)} under {quality} is outside its scale of {ends}"
      }
      :unclear_mark(line, cell) =>
        "line {line}: {cell} may be in thousands, as the scores have both points and commas"
    }
  }
}

type Contents = plain_numbers | percentages | no_numbers

// A column that isn't skipped, and doesn't name the batches.
type Column { index: Int, heading: Heading, contents: Contents }

// The first row names the qualities, and the first column that isn't skipped names the batches. The
// order of the checks decides which of a table's problems is reported.
pub fn parse(text: Str) -> Sheet {
  separator = splitting.separator_of(text)
  all_rows = splitting.read_rows(text, separator) catch error { fail Problem.not_csv(error) }
  header = all_rows.first() else fail Problem.no_scores
  check_quotes(all_rows, header.cells.size, separator)

  unskipped = unskipped_columns(header.cells)
  name_column = unskipped.first() else fail Problem.no_scores
  var rows = copy all_rows[1..]

  // A summary is named first, since there's no point in mending its cells.
  check_no_summary(rows, name_column)
  check_row_lengths(rows, header.cells.size)

  // A row that has only skipped cells would be empty without them.
  rows.retain(row => unskipped.any(index => not row.cells[index].is_empty()))

  mark = numbers.decimal_mark_for(separator)
  columns = unskipped[1..].map(index => read_column(header, rows, index, mark))
  scored = columns.filter(column => column.contents is not :no_numbers)
  check_headings(scored, mark)
  check_batch_names(rows, name_column)
  batches = rows.map(row => read_batch(row, name_column, scored, mark))
  check_decimal_marks(header.line, rows, scored)
  qualities = scored.map(column => read_quality(column.heading, mark))
  for i, batch in batches { check_scales(batch, rows[i].line, qualities) }

  Sheet { tasting: Tasting.new(qualities, batches), ignored_columns: left_out(columns), separator }
}

// The rows

// Two stray quotes, such as ditto marks, are valid CSV for one cell that holds all that's between.
fn check_quotes(rows: [Row], heading_count: Size, separator: csv.Separator) {
  // The reader's line numbers miss the lines that end in a lone CR between quotes.
  var missed_lines = 0
  for row in rows {
    lines = row.unquoted.replace("\r\n", "\n").split_in(ascii_set("\r\n"))
    if lines.count(line => line.split(separator).count() >= heading_count) >= 2 {
      first_line = row.line + missed_lines
      fail Problem.runaway_quote(first_line, first_line + lines.size - 1)
    }

    missed_lines += lines.size - 1 - row.unquoted.count("\n")
  }
}

fn check_no_summary(rows: [Row], name_column: Int) {
  for row in rows {
    name = row.cells.get(name_column) else continue  // It'll be refused as a short row.
    if summary_names.has(name.lower_ascii()) { fail Problem.summary_row(row.line, name) }
  }
}

// A short row isn't padded with blanks, since there's no telling which score is missing.
fn check_row_lengths(rows: [Row], expected: Size) {
  if rows.first_where(row => row.cells.size != expected) is some(row) {
    fail Problem.wrong_cell_count(row.line, row.cells.size, expected)
  }
}

fn check_batch_names(rows: [Row], name_column: Int) {
  var seen = Set<Text>()
  for row in rows {
    name = row.cells[name_column]
    if name.is_empty() { fail Problem.unnamed_batch(row.line) }
    if not seen.add(unicode.name_key(name)) { fail Problem.repeated_batch(row.line, name) }
  }
}

// The columns

fn read_column(header: Row, rows: [Row], index: Int, mark: DecimalMark) -> Column {
  heading = Heading.of(header.cells[index], mark)
  column = Column { index, heading, contents: contents_of(rows, index, mark) }
  if column.contents is :percentages { check_percentages(rows, column, mark) }
  column
}

fn contents_of(rows: [Row], index: Int, mark: DecimalMark) -> Contents {
  given = rows.map(row => row.cells[index][..]).filter(cell => not is_blank(cell))

  // It takes more than half, so that one 50% in a column of remarks doesn't refuse a table.
  if given.count(cell => is_percentage(cell, mark)) * 2 > given.size { return :percentages }
  if given.any(cell => is_number(cell, mark)) { :plain_numbers } else { :no_numbers }
}

fn check_percentages(rows: [Row], column: Column, mark: DecimalMark) {
  for row in rows {
    cell = row.cells[column.index]
    if is_blank(cell) or is_percentage(cell, mark) { continue }
    fail Problem.not_a_percentage(row.line, column.heading.name, cell)
  }
}

// Returns the headings of the columns that hold no scores, for those that have one.
fn left_out(columns: [Column]) -> List<Text> {
  columns
    .filter(column => column.contents is :no_numbers and not column.heading.text.is_empty())
    .map(column => column.heading.text)
}

fn check_headings(scored: [Column], mark: DecimalMark) {
  if scored.is_empty() { fail Problem.no_scores }

  // A table with no headings would otherwise lose its first batch.
  are_all_scores = scored.all(column => {
    text = column.heading.text
    is_number(text, mark)
      or is_blank(text)
      or column.contents is :percentages and is_percentage(text, mark)
  })

  if are_all_scores { fail Problem.no_headings }

  var seen = Set<Text>()
  for column in scored {
    name = column.heading.name
    if name.is_empty() { fail Problem.unnamed_quality(column.index + 1) }
    if not seen.add(unicode.name_key(name)) { fail Problem.repeated_quality(name) }
  }
}

fn read_quality(heading: Heading, mark: DecimalMark) -> Quality {
  if heading.ends is none and heading.looks_like_scale() { fail Problem.not_a_scale(heading.text) }
  (first, second) = heading.ends else return Quality { name: heading.name }
  lowest = parse_score(first, mark) else fail Problem.scale_too_wide(heading.text)
  highest = parse_score(second, mark) else fail Problem.scale_too_wide(heading.text)
  if lowest >= highest { fail Problem.scale_not_rising(heading.text) }
  Quality { name: heading.name, stated: StatedScale { lowest, highest } }
}

// The scores

// A percentage loses its sign here, and is then read and checked like any other number.
fn score_cell(row: Row, column: Column) -> Str {
  cell = row.cells[column.index][..]
  if column.contents is :percentages { numbers.without_percent_sign(cell) } else { cell }
}

fn read_batch(row: Row, name_column: Int, scored: [Column], mark: DecimalMark) -> Batch {
  Batch {
    name: row.cells[name_column],
    scores: scored.map(column => read_score(row, column, mark)),
  }
}

fn read_score(row: Row, column: Column, mark: DecimalMark) -> Score? {
  // An empty cell is never refused or read as a score, and only a blank is read as none.
  claim if score_cell(row, column).is_empty() { succeeds and result is none }
  claim if succeeds { (result is none) == is_blank(score_cell(row, column)) }

  cell = score_cell(row, column)
  if is_blank(cell) { return none }
  score = parse_score(cell, mark) else fail Problem.not_a_score(row.line, column.heading.name, cell)
  score
}

// If the scores have both points and commas, either may be a mark for thousands. The ends of the
// scales, on the line of the headings, are written as scores are.
fn check_decimal_marks(heading_line: Int, rows: [Row], scored: [Column]) {
  var cells = List<(Int, Str)>()
  for column in scored {
    (first, second) = column.heading.ends else continue
    cells += [(heading_line, first[..]), (heading_line, second[..])]
  }

  cells += rows.flat_map(row => scored.map(column => (row.line, score_cell(row, column))))
  has_both = [".", ","].all(mark => cells.any(((_, cell)) => cell.contains(mark)))
  if has_both and cells.first_where(((_, cell)) => may_be_thousands(cell)) is some((line, cell)) {
    fail Problem.unclear_mark(line, cell)
  }
}

fn check_scales(batch: Batch, line: Int, qualities: [Quality]) {
  require batch.scores.size == qualities.size

  claim fails == any i, quality in qualities {
    quality.stated is some(scale)
      and batch.scores[i] is some(score)
      and (score < scale.lowest or score > scale.highest)
  }

  for i, quality in qualities {
    if quality.stated is some(scale) and batch.scores[i] is some(score) and not scale.has(score) {
      fail Problem.outside_scale(line, quality.name, score, scale)
    }
  }
}
