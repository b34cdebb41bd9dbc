// Reads what's in one cell of a table: a blank, a number or a percentage.
import csv
import ./scores { Score }

// What graders and their programs write where there's no score.
const blank_marks: List<Text> = ["", "-", "?", "na", "n/a"]

// What follows the number in a percentage. Spreadsheets often make the space a non-breaking one.
const percent_signs: List<Text> = [" %", "\u{a0}%", "\u{202f}%", "%"]

pub type DecimalMark = point | point_or_comma

// Spreadsheets separate cells by semicolons in the countries that write 7,5 for 7.5.
pub fn decimal_mark_for(separator: csv.Separator) -> DecimalMark {
  if separator == ';' { :point_or_comma } else { :point }
}

pub fn is_blank(cell: Str) -> Bool { blank_marks.has(cell.lower_ascii()) }

fn with_decimal_point(cell: Str, mark: DecimalMark) -> Text {
  if mark is :point_or_comma { cell.replace(",", ".") } else { cell }
}

pub fn is_number(cell: Str, mark: DecimalMark) -> Bool {
  with_decimal_point(cell, mark).to_float() is not none
}

pub fn without_percent_sign(cell: Str) -> Str {
  sign = percent_signs.first_where(sign => cell.ends_with(sign)) else return cell
  cell.trim_suffix(sign)
}

pub fn is_percentage(cell: Str, mark: DecimalMark) -> Bool {
  cell.ends_with("%") and is_number(without_percent_sign(cell), mark)
}

pub fn parse_score(cell: Str, mark: DecimalMark) -> Score? {
  number = with_decimal_point(cell, mark)
  if Score.read(number) is some(exact) { return exact }
  Score.from_float(try number.to_float(), :half_even)  // It has an exponent, or too many places.
}

// 1.200 may stand for 1200, but 0.200, 1.20 and 1000.200 can't.
pub fn may_be_thousands(cell: Str) -> Bool {
  (whole, some(rest)) =
    cell.trim_chars(ascii_set("+-")).replace(",", ".").cut('.') else return false
  1 <= whole.size <= 3
    and not whole.starts_with("0")
    and rest.size == 3
    and rest.parse_digits(10) is not none
}
