// Generated tastings, which several modules' tests share.
import ./sheet { Sheet }

// With so few marks, ties and repeated rows are common.
pub type Mark = Int where 0 <= it <= 4
pub type Marks = (Mark?, Mark?, Mark?)
pub type Panel = List<Marks> where it.size <= 14

// Returns a CSV row for each batch. The first quality's marks are rescaled.
pub fn csv_rows(panel: Panel, factor: Int = 1, offset: Int = 0) -> List<Text> {
  List.filled_by(panel.size, i => {
    (salt, acid, firmness) = panel[i]
    cells = [
      salt.map(mark => mark * factor + offset),
      acid.map(mark => Int(mark)),
      firmness.map(mark => Int(mark)),
    ]
    "B{i}," + cells.map(cell => if cell is some(mark) { "{mark}" } else { "" }).join(",")
  })
}

// Returns none if every score is blank. The scales are the ends that some of the columns state.
pub fn sheet_of(rows: [Text], scales: Map<Int, (Int, Int)> = Map()) -> Sheet? {
  var headings: List<Text> = ["Salt", "Acid", "Firmness"]
  for column, (lowest, highest) in scales { headings[column] += " ({lowest}-{highest})" }
  sheet.parse("Batch,{headings.join(",")}\n" + rows.join("\n")) catch sheet.Problem.no_scores {
    none
  }
}
