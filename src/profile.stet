// Works out which qualities set a group apart from the rest of the batches.
import ./scale { Scale, quality_ends }
import ./scores { Tasting, units_per_point }
import ./shares { full_range }

// A smaller difference than this share of a quality's range isn't worth pointing out.
const notable_distance = full_range * 15 / 100

// Averages get enough decimal places to tell this many steps of a range apart.
const steps_to_tell_apart = 20.0

pub table Standing | mark: Str | word: Str    | is_distinct: Bool {
  higher           | "▲"       | "higher"     | true
  lower            | "▼"       | "lower"      | true
  // The other batches are well to both sides of the group, which their average would hide.
  between          | "◆"       | "in-between" | true
  alike            | " "       | "similar"    | false
  // The group or the rest has only blanks.
  unknown          | " "       | "unknown"    | false
}

// How a group compares with the rest in one quality. The averages are on its own scale.
pub data Contrast {
  quality: Text,
  standing: Standing,
  // How far the group stands from the rest, in steps of `full_range`.
  distance: Int,
  group_average: F64?,
  rest_average: F64?,
  // The decimal places that the averages need.
  places: Int,
}

// Each distance is rounded down just once, which can't take it across `notable_distance`.
fn standing_of(group: [i128], rest: [i128], range: i128) -> (Standing, Int) {
  if group.is_empty() or rest.is_empty() { return (:unknown, 0) }

  total_lead = group.sum() * rest.size - rest.sum() * group.size
  lead = Int(total_lead * full_range / (range * group.size * rest.size))
  if lead >= notable_distance { return (:higher, lead) }
  if -lead >= notable_distance { return (:lower, -lead) }

  lowest = group.min() else panic("the group has a score")
  highest = group.max() else panic("the group has a score")
  steps_clear = rest.map(other => max(lowest - other, other - highest)).min()
    else panic("the rest have a score")
  clearance = Int(steps_clear * full_range / range)
  if clearance >= notable_distance { (:between, clearance) } else { (:alike, lead.abs()) }
}

fn average_score(tasting: Tasting, batches: [Size], quality: Size) -> F64? {
  given = batches.filter_map(batch => tasting.batches[batch].scores[quality])
  if given.is_empty() { return none }
  given.sum(score => F64(score.units)) / units_per_point / F64(given.size)
}

// If all of the quality's scores are the same, that score stands in for its range.
fn places_for(tasting: Tasting, quality: Size) -> Int {
  (lowest, highest) = quality_ends(tasting, quality)
  range = if lowest == highest { F64(lowest.units) } else { F64(highest.units) - F64(lowest.units) }
  wanted_range = steps_to_tell_apart * units_per_point
  var places = 0
  while range != 0.0 and range.abs() * F64(10).powi(places) < wanted_range { places += 1 }
  places
}

fn given_steps(scale: Scale, batches: [Size]) -> List<i128> {
  batches.filter_map(batch => scale.steps[batch].map(step => i128(step)))
}

// Returns a contrast for each quality, with those that most set the group apart first.
pub fn contrasts(tasting: Tasting, scales: [Scale], group: [Size], rest: [Size]) -> List<Contrast> {
  var all = List.filled_by(tasting.qualities.size, quality => {
    scale = scales[quality]
    (standing, distance) =
      standing_of(given_steps(scale, group), given_steps(scale, rest), scale.range)
    Contrast {
      quality: tasting.qualities[quality].name,
      standing,
      distance,
      group_average: average_score(tasting, group, quality),
      rest_average: average_score(tasting, rest, quality),
      places: places_for(tasting, quality),
    }
  })

  all.sort_by(contrast => -contrast.distance)
  all
}
