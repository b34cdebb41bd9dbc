// The styles, measures and wording that the parts of the screen share.
import unicode
import extra/tui { Style }

pub const muted = Style { dim: true }

// What a box's border takes from its width, and from its height: a cell on each side.
pub const border_cells = 2

pub fn batch_count(count: Int) -> Text { count.with_noun("batch", "batches") }

// A long name loses its middle, since names tend to differ at one end.
pub fn shortened(name: Str, columns: Size) -> Text {
  if tui.display_width(name) <= columns { return name }
  var ending = ""
  for letter in reverse unicode.graphemes(name).list() {
    longer = "{letter}{ending}"
    if tui.display_width(longer) > (columns - 1) / 2 { break }
    ending = longer
  }

  tui.truncate(name, columns - tui.display_width(ending)) + ending
}
