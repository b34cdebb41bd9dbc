// Generated tastings, which several modules' tests share.
import ./sheet { Sheet }

// With so few marks, ties and repeated rows are common.
pub type Mark = Int where 0 <= it <= 4
pub type Marks = (Mark?, Mark?, Mark?)
pub type Panel = List<Marks> where it.size <= 14

// Returns a CSV row for each batch. The first quality's marks are rescaled.
pub fn csv_rows(panel: Panel, factor: Int = 1, offset: Int = 0) -> List<Text> {
  List.filled_by(panel.size, i => {
    (salt, acid, firmness) = panel[i]
    cells = [
      salt.map(mark => mark * factor + offset),
      acid.map(mark => Int(mark)),
      firmness.map(mark => Int(mark)),
    ]
    "B{i}," + cells.map(cell => if cell is some(mark) { "{mark}" } else { "" }).join(",")
  })
}

// Adds a batch Z that has every score, so that no column is left out for being blank.
pub fn csv_rows_with_z(panel: Panel) -> List<Text> { csv_rows(panel) + ["Z,1,2,3"] }

// Puts headings over the rows. The scales are the ends that some of the columns state.
pub fn with_headings(rows: [Text], scales: Map<Int, (Int, Int)> = Map()) -> Text {
  var headings: List<Text> = ["Salt", "Acid", "Firmness"]
  for column, (lowest, highest) in scales { headings[column] += " ({lowest}-{highest})" }
  "Batch,{headings.join(",")}\n" + rows.join("\n")
}

// Returns none if every score is blank.
pub fn sheet_of(rows: [Text], scales: Map<Int, (Int, Int)> = Map()) -> Sheet? {
  sheet.parse(with_headings(rows, scales)) catch sheet.Problem.no_scores { none }
}
