// What the grader is looking at: a tasting, its tree, the line and the batch under the cursor. This
// module knows nothing about the screen or files.
import ./cluster
import ./profile { Contrast }
import ./scale { Scale, scales_of }
import ./scores { Batch, Quality, Rescaling, Tasting, are_rescaled, are_scales_rescaled }
import ./sheet { Sheet }
import ./tree { Branch, Tree }

pub type Notice =
  | saved(file_name: Text)
  | not_saved(reason: Text)
  | one_has_to_count
  | too_few_batches(count: Size)
  | skipped_by_tie(wanted: Size, fewer: Size, more: Size)

// The state is copied for every key, so the large parts are Frozen.
pub type App {
  pub readonly title: Text,
  pub readonly sheet: Frozen<Sheet>,
  // Whether each of the sheet's qualities counts.
  pub readonly is_on: List<Bool>,
  // The sheet's scores in the qualities that are on. Everything that's shown or saved is of these.
  pub readonly tasting: Frozen<Tasting>,
  scales: Frozen<List<Scale>>,
  pub readonly tree: Frozen<Tree>,
  pub readonly cut: Size,
  // The cursor is on a leaf and not a group, so that it stays put while groups join and separate.
  pub readonly cursor: Size,
  // The quality that's chosen in the list of them, or none while that's closed.
  pub readonly chosen_quality: Size? = none,
  // How the last save, switch or digit went. It's shown until the next key.
  pub notice: Notice? = none,
}
  claim @cut <= @tree.rounded_heights.size and @cursor < @tree.batches.size
  claim @is_on.size == @sheet.tasting.qualities.size and @is_on.has(true)
  claim if @chosen_quality is some(quality) { quality < @is_on.size }
  // The tree is the one that the scores give in the qualities that are on, whatever keys have been
  // pressed.
  claim tasting_of_on(@sheet.tasting, @is_on) returns _
    and @tasting.value == tasting_of_on(@sheet.tasting, @is_on)
  claim scales_of(@tasting.value) returns _ and @scales.value == scales_of(@tasting.value)
  claim cluster.build_tree(@tasting.value) returns _
    and @tree.value == cluster.build_tree(@tasting.value)

// The positions are those of the qualities that are on and no others, in the table's order.
pub spec fn are_on(positions: [Size], is_on: [Bool]) -> Bool {
  (every at in 1..positions.size { positions[at - 1] < positions[at] })
    and (every quality in positions { quality < is_on.size and is_on[quality] })
    and every quality, on in is_on { not on or positions.has(quality) }
}

pub fn positions_of_on(is_on: [Bool]) -> List<Size> {
  claim are_on(result, is_on)

  List.filled_by(is_on.size, quality => Size(quality)).filter(quality => is_on[quality])
}

fn tasting_of_on(tasting: Tasting, is_on: [Bool]) -> Tasting {
  tasting.narrowed_to(positions_of_on(is_on))
}

fn App.opening(title: Str, take sheet: Frozen<Sheet>, take is_on: List<Bool>) -> App {
  require is_on.size == sheet.tasting.qualities.size, is_on.has(true)

  tasting = tasting_of_on(sheet.tasting, is_on)
  tree = cluster.build_tree(tasting)
  App {
    title,
    sheet,
    is_on,
    scales: Frozen.of(scales_of(tasting)),
    tasting: Frozen.of(tasting),
    cut: tree.clearest_cut(),
    tree: Frozen.of(tree),
    cursor: 0,
  }
}

pub fn App.new(title: Str, take sheet: Sheet) -> App {
  claim result.sheet.value == old sheet and result.cut == result.tree.clearest_cut()
  claim not result.is_on.has(false)

  is_on = List.filled(sheet.tasting.qualities.size, true)
  App.opening(title, Frozen.of(sheet), is_on)
}

pub fn App.open_qualities(edit self) { @chosen_quality = 0 }

pub fn App.close_qualities(edit self) { @chosen_quality = none }

pub fn App.move_by_qualities(edit self, steps: i8) {
  chosen = @chosen_quality else return
  @chosen_quality = (chosen + steps).clamp(0, @is_on.size - 1)
}

// Switches one of the sheet's qualities off or on, unless it's the last one that's on.
pub fn App.switch_quality(edit self, quality: Size) {
  spec is_last = every other, on in (old @is_on) { on == (other == quality) }
  claim @sheet == old @sheet
  claim if is_last {
    self == App { ..old self, notice: @notice }
  } else {
    (every other, on in @is_on { (on != (old @is_on)[other]) == (other == quality) })
      and @cut == @tree.clearest_cut()
  }

  var is_on = @is_on
  is_on[quality] = not is_on[quality]
  if not is_on.has(true) {
    @notice = :one_has_to_count
    return
  }

  name = @batch_at(@cursor).name
  switched = App.opening(@title, @sheet, is_on)
  leaf = switched.tree.batches.find_where(batch => switched.tasting.batches[batch].name == name)
  self = App { ..switched, cursor: leaf else 0, chosen_quality: @chosen_quality }
}

// Returns the names of the qualities that are off, in the table's order.
pub fn App.names_of_off(self) -> List<Text> {
  var names = List<Text>()
  for i, quality in @sheet.tasting.qualities {
    if not @is_on[i] { names.push(quality.name) }
  }

  names
}

// The tree, the list and the saved file all take their groups from here.
pub fn App.groups(self) -> List<Branch> {
  // They're the branches below the line where it is now.
  claim @tree.has_groups(result, @cut)

  @tree.groups(@cut)
}

// Returns the index of the group that the cursor is in.
pub fn App.selected(self) -> Size {
  @groups().find_where(group => group.has(@cursor)) else panic("every leaf is in a group")
}

pub fn App.batch_at(self, leaf: Size) -> read Batch {
  // It's the batch that the tree was built with at that leaf.
  claim result == @tasting.batches[cluster.build_tree(@tasting.value).batches[leaf]]

  @tasting.batches[@tree.batches[leaf]]
}

pub fn App.contrasts(self, group: Branch) -> List<Contrast> {
  rest = @tree.batches[..group.start] + @tree.batches[group.end..]
  profile.contrasts(@tasting.value, @scales.value, @tree.batches_in(group), rest)
}

// Raises the line by some levels, or lowers it if that's negative. Each move stops at the end.
pub fn App.move_line(edit self, levels: i8) { @cut = (@cut + levels).clamp(0, @tree.highest_cut()) }

// Moves the line to where there are exactly this many groups. If there's no such place, the line
// stays and the notice says why.
pub fn App.split_into(edit self, count: Size) {
  require count > 0

  spec can_be_had = any cut in 0..=(old @tree).rounded_heights.size {
    (old @tree).group_count(cut) == count
  }

  claim self == App { ..old self, cut: @cut, notice: @notice }
  claim if can_be_had {
    // Where it goes doesn't depend on where it was.
    @groups().size == count and @cut == @tree.cut_into(count) and @notice == old @notice
  } else {
    @cut == old @cut and @notice is not none
  }

  if count > @tree.batches.size {
    @notice = :too_few_batches(@tree.batches.size)
    return
  }

  cut = @tree.cut_into(count)
  found = @tree.groups(cut).size
  if found == count {
    @cut = cut
  } else {
    @notice = :skipped_by_tie(wanted: count, fewer: @tree.groups(cut + 1).size, more: found)
  }
}

pub fn App.reset_line(edit self) {
  claim self == App { ..old self, cut: @tree.clearest_cut() }

  @cut = @tree.clearest_cut()
}

pub fn App.move_by_batches(edit self, steps: Int) {
  @cursor = (@cursor + steps).clamp(0, @tree.batches.size - 1)
}

pub fn App.move_by_groups(edit self, steps: i8) {
  groups = @groups()
  target = (@selected() + steps).clamp(0, groups.size - 1)
  if target != @selected() { @cursor = groups[target].start }
}

// The rest are promises to the grader, about what can't change the groups.

// Both have the same tree, with the same batch at each leaf. So wherever the line is put, they have
// the same groups, and it starts in the same place.
pub spec fn App.groups_like(self, other: App) -> Bool {
  @tree.value == other.tree.value
    and @tasting.batches.map(batch => batch.name) == other.tasting.batches.map(batch => batch.name)
}

pub proof fn row_order_changes_no_group(
  a: App,
  b: App,
  qualities: [Quality],
  rows: [Batch],
  shuffled: [Batch],
) {
  require is_permutation(rows, shuffled)
  require a.sheet.tasting == Tasting.new(qualities, rows),
    b.sheet.tasting == Tasting.new(qualities, shuffled)
  require a.is_on == b.is_on

  claim a.groups_like(b)
  claim if a.cut == b.cut { a.groups() == b.groups() }

  scores.row_order_is_forgotten(qualities, rows, shuffled)
}

// Whatever was switched before, the app is the one that the table without the qualities that are
// off opens as. Its figures, groups and descriptions all come from these three fields.
pub proof fn switching_off_is_leaving_out(
  a: App,
  b: App,
  qualities: [Quality],
  rows: [Batch],
  fewer: [Quality],
  shorter: [Batch],
) {
  require scores.are_qualities_narrowed(qualities, fewer, positions_of_on(a.is_on))
  require scores.are_narrowed(rows, shorter, positions_of_on(a.is_on))
  require a.sheet.tasting == Tasting.new(qualities, rows)
  require b.sheet.tasting == Tasting.new(fewer, shorter), not b.is_on.has(false)

  claim a.tasting.value == b.tasting.value
    and a.scales.value == b.scales.value
    and a.tree.value == b.tree.value
  claim if a.cut == b.cut { a.groups() == b.groups() }

  scores.other_qualities_are_forgotten(qualities, rows, positions_of_on(a.is_on), fewer, shorter)
  all_on_is_the_table(b, fewer, shorter)
}

pub proof fn all_on_is_the_table(app: App, qualities: [Quality], rows: [Batch]) {
  require every row in rows { row.scores.size == qualities.size }
  require app.sheet.tasting == Tasting.new(qualities, rows), not app.is_on.has(false)

  claim app.tasting.value == app.sheet.tasting

  scores.other_qualities_are_forgotten(qualities, rows, positions_of_on(app.is_on), qualities, rows)
}

// Each quality can be rescaled in its own way, along with any scale that it states.
pub proof fn scale_changes_no_group(
  a: App,
  b: App,
  qualities: [Quality],
  rows: [Batch],
  new_qualities: [Quality],
  rescaled: [Batch],
  rescalings: [Rescaling],
) {
  require are_scales_rescaled(qualities, new_qualities, rescalings)
  require are_rescaled(rows, rescaled, rescalings)
  require a.sheet.tasting == Tasting.new(qualities, rows),
    b.sheet.tasting == Tasting.new(new_qualities, rescaled)
  require a.is_on == b.is_on

  claim a.groups_like(b)
  claim if a.cut == b.cut { a.groups() == b.groups() }

  spec on = positions_of_on(a.is_on)
  scores.narrowing_preserves_rescaling(qualities, rows, new_qualities, rescaled, rescalings, on)
  scale.every_scale_is_forgotten(
    a.tasting.value,
    b.tasting.value,
    scores.narrowed_rescalings(rescalings, on),
  )
}
