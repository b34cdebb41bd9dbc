// The list in which qualities are switched off and on.
import unicode
import extra/term_ui as ui
import extra/tui { Style }
import ./app { App }
import ./layout { first_shown }
import ./look { border_cells, shortened }
import ./scale { quality_ends }
import ./scores { range_text }

// The room for "on" or "off" before each name.
const state_width = 4

// The least room between a name and its scale.
const scale_gap = 2

type Entry { is_on: Bool, name: Text, scale: Text }

fn entries_of(app: App) -> List<Entry> {
  tasting = app.sheet.tasting
  List.filled_by(tasting.qualities.size, i => {
    quality = tasting.qualities[i]
    (lowest, highest) = quality_ends(tasting, i)
    source = if quality.stated is none { " as scored" } else { "" }
    Entry { is_on: app.is_on[i], name: quality.name, scale: range_text(lowest, highest) + source }
  })
}

// Returns the width at which each entry fits whole in one row.
fn widest(entries: [Entry]) -> Int {
  entries
      .map(entry => state_width + tui.display_width(entry.name) + scale_gap + entry.scale.size)
      .max()
    else panic("there's a quality")
}

pub fn wanted_width(app: App) -> Int { widest(entries_of(app)) + border_cells }

// Returns the entry's rows. With two, the scale goes under the name.
fn Entry.rows(self, row_count: Int, columns: Size) -> List<Text> {
  state = (if @is_on { "on" } else { "off" }).pad_end(state_width)
  room = max(columns - state_width, 0)
  if row_count == 1 {
    return [state + unicode.fit(@name, room - @scale.size) + @scale]
  }

  [state + shortened(@name, room), @scale.pad_start(columns)]
}

pub fn show(app: App, chosen: Size) {
  entries = entries_of(app)
  ui.panel("Quality {chosen + 1} of {entries.size}", height: :fill, () => {
    ui.canvas((edit frame) => {
      rows_each = if widest(entries) <= frame.columns { 1 } else { 2 }
      room = max(frame.rows / rows_each, 1)
      first = first_shown(entries.size, chosen, room)
      for at, entry in entries[first..].first_items(room) {
        style = Style { dim: not entry.is_on, reverse: first + at == chosen }
        for row, line in entry.rows(rows_each, frame.columns) {
          frame.put(0, at * rows_each + row, unicode.fit(line, frame.columns), style)
        }
      }
    })
  })
}
