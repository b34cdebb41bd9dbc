// Reads a column's heading: whether it's skipped, its name, and any scale that it states.
import unicode
import ./numbers { DecimalMark, is_number }

// What stands between the two ends of a stated scale.
const scale_joiners: List<Text> = ["-", "to"]

// What a word processor may put in place of a scale's hyphens.
const typeset_dashes: List<Text> = ["−", "–", "—"]

pub data Heading {
  // The whole heading, on one line.
  text: Text,
  // What comes before the scale, or all of the text if there's none.
  name: Text,
  // The two ends of the scale, which have yet to be read as scores.
  ends: (Text, Text)? = none,
}

pub fn Heading.of(cell: Str, mark: DecimalMark) -> Heading {
  text = cell.lines().join(" ")  // A heading may be wrapped.
  if cut_brackets(text) is some((name, inside)) and scale_ends(inside, mark) is some(ends) {
    return Heading { name: unicode.trim(name), ends, text }
  }

  Heading { name: text, text }
}

pub fn Heading.looks_like_scale(self) -> Bool {
  cut_brackets(@text) is some((_, inside)) and count_numbers(inside) >= 2
}

fn is_skipped(heading: Str) -> Bool { heading.lower_ascii().ends_with("(skip)") }

// Returns the columns that aren't skipped. The first of them names the batches.
pub fn unskipped_columns(headings: [Text]) -> List<Int> {
  List.filled_by(headings.size, column => column).filter(column => not is_skipped(headings[column]))
}

fn scale_end(text: Str) -> Str { unicode.trim(unicode.trim(text).trim_suffix("%")) }

// A hyphen may also be a minus sign or part of an exponent, so this tries each one.
fn scale_ends(written: Str, mark: DecimalMark) -> (Text, Text)? {
  var text = written.lower_ascii()
  for dash in typeset_dashes { text = text.replace(dash, "-") }

  for (at, _) in unicode.char_indices(text) {
    joiner = scale_joiners.first_where(joiner => text[at..].starts_with(joiner)) else continue
    first = scale_end(text[..at])
    second = scale_end(text[at + joiner.size..])
    if is_number(first, mark) and is_number(second, mark) { return (first, second) }
  }

  none
}

// If a heading ends with brackets, returns what's before them and what's inside, which may have
// brackets of its own.
fn cut_brackets(heading: Str) -> (Str, Str)? {
  text = try heading.strip_suffix(")")
  var opening = try text.find_last('('), depth = 1
  for at in reverse 0..text.size {
    if text[at] == ')' { depth += 1 }
    if text[at] == '(' { (opening, depth) = (at, depth - 1) }
    if depth == 0 { break }
  }

  (text[..opening], text[opening + 1..])
}

// Counts the runs of digits. A point or a comma between two digits doesn't end one.
fn count_numbers(text: Str) -> Int {
  var count = 0
  for at, byte in text.bytes {
    previous = if text.get(at - 1) is some('.' | ',') { at - 2 } else { at - 1 }
    if byte.is_digit() and text.get(previous) is not some('0'..='9') { count += 1 }
  }

  count
}
