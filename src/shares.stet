// The unit in which a share of a quality's range is shown and described. Nothing is grouped by it.

// A whole range has this many parts. It's a multiple of 200, so each half percent is a whole number
// of them, and rounding a share down to parts never changes its nearest percent. It also divides by
// 1 to 16, so a step on any of the usual scales isn't rounded at all.
pub const full_range = 3_603_600

// Returns the whole percentage of the range that's nearest to a number of parts.
pub fn percent(parts: Int) -> Int { (parts * 100 + full_range / 2) / full_range }
