// What the grader is looking at: a tasting, its tree, the line and the batch under the cursor. This
// module knows nothing about the screen or files.
import ./cluster
import ./profile { Contrast }
import ./scale { Scale, scales_of }
import ./scores { Batch, Quality, Rescaling, Tasting, are_rescaled, are_scales_rescaled }
import ./sheet { Sheet }
import ./tree { Branch, Tree }

pub type Notice = saved(file_name: Text) | not_saved(reason: Text)

// The state is copied for every key, so the parts that never change are Frozen.
pub type App {
  pub readonly title: Text,
  pub readonly sheet: Frozen<Sheet>,
  scales: Frozen<List<Scale>>,
  pub readonly tree: Frozen<Tree>,
  pub readonly cut: Size,
  // The cursor is on a leaf and not a group, so that it stays put while groups join and separate.
  pub readonly cursor: Size,
  // How the last save went. It's shown until the next key.
  pub notice: Notice? = none,
}
  claim @cut <= @tree.heights.size and @cursor < @tree.batches.size
  // The tree is the one that the scores give, whatever keys have been pressed.
  claim cluster.build_tree(@sheet.tasting) returns _
    and @tree.value == cluster.build_tree(@sheet.tasting)

pub fn App.new(title: Str, take sheet: Sheet) -> App {
  claim result.sheet.value == old sheet and result.cut == result.tree.clearest_cut()

  tree = cluster.build_tree(sheet.tasting)
  App {
    title,
    scales: Frozen.of(scales_of(sheet.tasting)),
    sheet: Frozen.of(sheet),
    cut: tree.clearest_cut(),
    tree: Frozen.of(tree),
    cursor: 0,
  }
}

// The tree, the list and the saved file all take their groups from here.
pub fn App.groups(self) -> List<Branch> {
  // They're the branches below the line where it is now.
  claim @tree.has_groups(result, @cut)

  @tree.groups(@cut)
}

// Returns the index of the group that the cursor is in.
pub fn App.selected(self) -> Size {
  @groups().find_where(group => group.has(@cursor)) else panic("every leaf is in a group")
}

pub fn App.batch_at(self, leaf: Size) -> read Batch {
  // It's the batch that the tree was built with at that leaf.
  claim result == @sheet.tasting.batches[cluster.build_tree(@sheet.tasting).batches[leaf]]

  @sheet.tasting.batches[@tree.batches[leaf]]
}

pub fn App.contrasts(self, group: Branch) -> List<Contrast> {
  rest = @tree.batches[..group.start] + @tree.batches[group.end..]
  profile.contrasts(@sheet.tasting, @scales.value, @tree.batches_in(group), rest)
}

// Raises the line by some levels, or lowers it if that's negative. Each move stops at the end.
pub fn App.move_line(edit self, levels: i8) { @cut = (@cut + levels).clamp(0, @tree.highest_cut()) }

pub fn App.move_by_batches(edit self, steps: Int) {
  @cursor = (@cursor + steps).clamp(0, @tree.batches.size - 1)
}

pub fn App.move_by_groups(edit self, steps: i8) {
  groups = @groups()
  target = (@selected() + steps).clamp(0, groups.size - 1)
  if target != @selected() { @cursor = groups[target].start }
}

// Both have the same tree, with the same batch at each leaf. So wherever the line is put, they have
// the same groups, and it starts in the same place.
pub spec fn App.groups_like(self, other: App) -> Bool {
  @tree.value == other.tree.value
    and @sheet.tasting.batches.map(batch => batch.name)
      == other.sheet.tasting.batches.map(batch => batch.name)
}

pub proof fn row_order_changes_no_group(
  a: App,
  b: App,
  qualities: [Quality],
  rows: [Batch],
  shuffled: [Batch],
) {
  require is_permutation(rows, shuffled)
  require a.sheet.tasting == Tasting.new(qualities, rows),
    b.sheet.tasting == Tasting.new(qualities, shuffled)

  claim a.groups_like(b)
  claim if a.cut == b.cut { a.groups() == b.groups() }

  scores.row_order_is_forgotten(qualities, rows, shuffled)
}

// Each quality can be rescaled in its own way, along with any scale that it states.
pub proof fn scale_changes_no_group(
  a: App,
  b: App,
  qualities: [Quality],
  rows: [Batch],
  new_qualities: [Quality],
  rescaled: [Batch],
  rescalings: [Rescaling],
) {
  require are_scales_rescaled(qualities, new_qualities, rescalings)
  require are_rescaled(rows, rescaled, rescalings)
  require a.sheet.tasting == Tasting.new(qualities, rows),
    b.sheet.tasting == Tasting.new(new_qualities, rescaled)

  claim a.groups_like(b)
  claim if a.cut == b.cut { a.groups() == b.groups() }

  scores.rescaling_keeps_order(qualities, rows, new_qualities, rescaled, rescalings)
  scale.every_scale_is_forgotten(a.sheet.tasting, b.sheet.tasting, rescalings)
}
