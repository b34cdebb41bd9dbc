// Splits a table's text into rows of cells, and guesses which separator to split it at.
import csv
import unicode
import ./headings { unskipped_columns }
import ./numbers { is_number, without_percent_sign }

pub data Row {
  line: Int,
  cells: List<Text>,
  // The row as it would be written with no quotes around its cells.
  unquoted: Text,
}

// Returns the rows that aren't empty, with their cells trimmed.
pub fn read_rows(text: Str, separator: csv.Separator) -> List<Row> {
  leniency = csv.Leniency { allow_lone_cr: true, trim_around_quotes: true }
  repaired = csv.repair(text, separator, leniency)
  var reader = csv.reader(repaired, separator), rows = List<Row>()
  while reader.next() {
    cells: List<Text> = reader.row.map(cell => copy unicode.trim(cell))
    if cells.all(cell => cell.is_empty()) { continue }
    rows.push(Row { line: reader.line, cells, unquoted: reader.row.join("{Char(separator)}") })
  }

  rows
}

// A percentage past the last heading is likelier to be cut out of a remark than to be a score.
fn numbers_in(row: Row, columns: [Int], heading_count: Size) -> List<Str> {
  var cells = List<Str>()
  for column in columns {
    if column < row.cells.size { cells.push(without_percent_sign(row.cells[column])) }
  }

  for column in heading_count..row.cells.size { cells.push(row.cells[column]) }

  cells.filter(cell => is_number(cell, :point_or_comma))
}

// How well a table splits at some separator. The earlier fields matter more.
type Fit {
  // How many columns it skips, if its rows are of equal length. This comes first, since those
  // columns may hold any number of numbers for another separator to find.
  skipped: Int = 0,
  scores: Int = 0,
  headings: Int = 0,
}

Fit is Ordered

// A score with a decimal comma counts twice, since splitting at that comma would leave a number
// too.
fn fit_of(text: Str, separator: csv.Separator) -> Fit {
  rows = read_rows(text, separator) catch _ { return Fit {} }
  header = rows.first() else return Fit {}
  columns = unskipped_columns(header.cells)
  if columns.size < 2 { return Fit {} }
  numbers = rows[1..].flat_map(row => numbers_in(row, columns[1..], header.cells.size))
  if numbers.is_empty() { return Fit {} }
  is_even = rows.all(row => row.cells.size == header.cells.size)
  Fit {
    skipped: if is_even { header.cells.size - columns.size } else { 0 },
    scores: numbers.sum(number => if number.trim_suffix(",").contains(",") { 2 } else { 1 }),
    headings: header.cells.size,
  }
}

// A wrong separator can give rows of equal length too, but it cuts scores up or runs them together.
// Every row has a say, so their order doesn't matter.
pub fn separator_of(text: Str) -> csv.Separator {
  // A tie goes to the earlier, since a tab may be padding after a comma.
  candidates: [csv.Separator; 4] = [';', ',', '\t', '|']
  best = candidates.max_by(separator => fit_of(text, separator)) else panic("there are four")

  // A table with no scores will be refused, and the guess only chooses the reason.
  if fit_of(text, best).scores > 0 { best } else { csv.guess_separator(text) }
}
