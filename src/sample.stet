// A made-up tasting, with four styles of cheese, one odd batch, a few blanks and three scales.
import ./sheet { Sheet }

const sample_csv: [u8] = embed "sample.csv"

pub fn load() -> Sheet {
  text = sample_csv.utf8() else panic("the sample is UTF-8")
  sheet.parse(text) catch problem { panic("the sample is a valid table, but {problem}") }
}
