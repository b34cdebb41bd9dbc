// Opens a table as the program would, for several modules' tests.
import ./app { App }
import ./sample
import ./sheet
import ./tastings { sheet_of }

pub fn sample_app() -> App { App.new("sample", sample.load()) }

pub fn app_of(text: Str) -> App { App.new("table", sheet.parse(text)) }

// Returns none if every score is blank.
pub fn app_of_rows(rows: [Text]) -> App? { App.new("table", try sheet_of(rows)) }
