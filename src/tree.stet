// A tree of batches, and the groups that hang below a line across it.
//
// The batches are the leaves, in a row. Every branch is a run of neighboring leaves, so the whole
// tree is given by the height at which each leaf is first joined to the next.
import ./fraction { Fraction }
import ./shares { full_range }

// The height of a join between branches that have no scored quality in common. It's above the rest.
pub const incomparable = full_range + 1

// How much two branches differ, rounded down to parts of `full_range` for the screen.
pub type Height = Int where 0 <= it <= incomparable

// The leaves from `start` up to but not including `end`.
pub data Branch { start: Size, end: Size }

pub fn Branch.has(self, leaf: Int) -> Bool { @start <= leaf < @end }

pub fn Branch.size(self) -> Int { @end - @start }

pub spec fn is_rising(heights: [Fraction]) -> Bool {
  every level in 1..heights.size { heights[level - 1].value().is_below(heights[level].value()) }
}

pub type Tree {
  // The batch at each leaf, from left to right, as its index in the tasting.
  pub readonly batches: List<Size>,
  // The heights that have a join, from the lowest up. A *level* is an index in this list. Joins
  // that tie share a level, since no line could pass between them.
  pub readonly exact_heights: List<Fraction>,
  // The same, rounded. Two levels may then look equally high.
  pub readonly rounded_heights: List<Height>,
  // The level at which each leaf is joined to the one on its right.
  pub readonly joins: List<Size>,
}
  claim @batches.size == @joins.size + 1 and @rounded_heights.size == @exact_heights.size
  claim is_rising(@exact_heights)

pub fn Tree.new(
  take batches: List<Size>,
  take exact_heights: List<Fraction>,
  take joins: List<Size>,
) -> Tree {
  require batches.size == joins.size + 1
  proved require is_rising(exact_heights)

  rounded_heights: List<Height> =
    exact_heights.map(height => min(height.of(full_range), incomparable))
  Tree { batches, exact_heights, rounded_heights, joins }
}

// A *cut* says where the line is, as the number of levels below it.
pub fn Tree.highest_cut(self) -> Size { @rounded_heights.size }

// Two leaves hang from one branch below the line if every join between them is below it.
spec fn Tree.hang_together(self, left: Int, right: Int, cut: Int) -> Bool {
  every at, level in @joins {
    if left <= at < right { level < cut }
  }
}

// No group is empty, and each leaf is in exactly one. A leaf's group has the leaves that hang
// together with it, and no others.
pub spec fn Tree.has_groups(self, groups: [Branch], cut: Size) -> Bool {
  groups.size > 0
    and groups[0].start == 0
    and groups[groups.size - 1].end == @batches.size
    and (every group in groups { group.start < group.end <= @batches.size })
    and (every i in 1..groups.size { groups[i - 1].end == groups[i].start })
    and every group in groups {
      every leaf in group.start..group.end {
        every other in 0..@batches.size {
          group.has(other) == @hang_together(min(leaf, other), max(leaf, other), cut)
        }
      }
    }
}

// Each join above the line parts two groups.
pub spec fn Tree.group_count(self, cut: Int) -> Int { 1 + @joins.count(level => level >= cut) }

// Returns the branches that hang below the line, from left to right.
pub fn Tree.groups(self, cut: Size) -> List<Branch> {
  claim @has_groups(result, cut) and result.size == @group_count(cut)

  var groups = List<Branch>(), start: Size = 0
  for leaf, level in @joins {
    invariant start <= leaf and @hang_together(start, leaf, cut)
    invariant start == 0 or @joins[start - 1] >= cut

    if level >= cut {
      groups.push(Branch { start, end: leaf + 1 })
      start = leaf + 1
    }
  }

  groups.push(Branch { start, end: @batches.size })
  groups
}

// Returns the highest cut that leaves at least this many groups. It leaves more only if joins that
// tie skip the number.
pub fn Tree.cut_into(self, count: Size) -> Size {
  require count <= @batches.size

  claim result <= @rounded_heights.size and @group_count(result) >= count
  claim every higher in result + 1..=@rounded_heights.size { @group_count(higher) < count }

  // If any line gives exactly that many, this one does.
  claim every other in 0..=@rounded_heights.size {
    if @group_count(other) == count { @group_count(result) == count }
  }

  var cut = @highest_cut()
  while @groups(cut).size < count { cut -= 1 }

  cut
}

// Returns the batches that hang from a branch, from left to right.
pub fn Tree.batches_in(self, branch: Branch) -> [Size] { @batches[branch.start..branch.end] }

// Returns the cut in the widest gap between two levels, where the groups are most distinct.
pub fn Tree.clearest_cut(self) -> Size {
  claim result <= @rounded_heights.size

  var best = min(1, @rounded_heights.size), widest = Fraction.whole(0)
  for cut in 1..@rounded_heights.size {
    gap = @exact_heights[cut].minus(@exact_heights[cut - 1])

    // The height of an incomparable join isn't a measurement, so nor is the gap below it.
    if widest.is_below(gap) and @rounded_heights[cut] != incomparable {
      (best, widest) = (cut, gap)
    }
  }

  best
}
