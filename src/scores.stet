// The scores from one tasting.
part proofs/scores

// Scores are exact, so that changing a quality's scale can't tip a tie by a rounding error.
pub type Score = Decimal(9)

// A Score's `units` count its last decimal place, so a score of 1 has this many.
pub const units_per_point = 1e9

pub fn score_text(score: Score) -> Text { score.text().without_trailing_zeros() }

pub fn range_text(lowest: Score, highest: Score) -> Text {
  "{score_text(lowest)} to {score_text(highest)}"
}

// The scale that a quality's heading gives, as in Salt (1-9).
pub data StatedScale { lowest: Score, highest: Score } where lowest < highest

pub fn StatedScale.has(self, score: Score) -> Bool { @lowest <= score <= @highest }

pub data Quality { name: Text, stated: StatedScale? = none }

// A batch has an entry for each quality, which is none if it was left blank.
pub data Batch { name: Text, scores: List<Score?> }

pub fn Batch.is_scored(self) -> Bool { @scores.any(score => score is not none) }

fn Batch.narrowed_to(self, on: [Size]) -> Batch {
  require every quality in on { quality < @scores.size }

  claim never panics
  claim is_narrowed(self, result, on)

  Batch { name: @name, scores: on.map(quality => @scores[quality]) }
}

// Blanks sort first.
fn score_sorts_before(a: Score?, b: Score?) -> Bool {
  second = b else return false
  first = a else return true
  first < second
}

// A name decides only between batches that scored exactly alike, so that renumbering the batches
// doesn't regroup them either.
fn sorts_before(a: Batch, b: Batch) -> Bool {
  if a.scores.size != b.scores.size { return a.scores.size < b.scores.size }
  for quality, score in a.scores {
    if score != b.scores[quality] { return score_sorts_before(score, b.scores[quality]) }
  }

  a.name < b.name
}

fn in_standard_order(rows: [Batch]) -> List<Batch> {
  var ordered = copy rows
  ordered.sort_with((a, b) => sorts_before(a, b))
  ordered
}

// A Tasting keeps no trace of the order that its rows came in, so nothing that's worked out from it
// can depend on that.
pub type Tasting {
  pub readonly qualities: List<Quality>,
  // The batches that have at least one score.
  pub readonly batches: List<Batch>,
  // The names of the batches that have none.
  pub readonly unscored: List<Text>,
  // Both kinds together, for `narrowed_to` to start again from.
  rows: List<Batch>,
}

pub fn Tasting.new(qualities: [Quality], rows: [Batch]) -> Tasting {
  // One score is enough to keep a batch in, however many blanks it has.
  claim every row in rows {
    result.batches.has(row) == any quality in 0..row.scores.size { row.scores[quality] is not none }
  }

  // No row is lost, repeated or changed.
  claim is_permutation(result.batches, rows.filter(row => row.is_scored()))
  claim is_permutation(
    result.unscored,
    rows.filter(row => not row.is_scored()).map(row => row.name),
  )

  in_order = in_standard_order(rows)
  Tasting {
    qualities: copy qualities,
    batches: in_order.filter(row => row.is_scored()),
    unscored: in_order.filter(row => not row.is_scored()).map(row => row.name),
    rows: in_order,
  }
}

// Returns the tasting with only the qualities that are on, given by their positions. The others
// leave no trace, even in the order of the batches, which decides ties.
pub fn Tasting.narrowed_to(self, on: [Size]) -> Tasting {
  require every quality in on { quality < @qualities.size }

  claim are_qualities_narrowed(@qualities, result.qualities, on)

  Tasting.new(on.map(quality => @qualities[quality]), @rows.map(row => row.narrowed_to(on)))
}

pub fn Tasting.quality_names(self) -> List<Text> { @qualities.map(quality => quality.name) }

// Returns one quality's scores, with an entry for each batch.
pub fn Tasting.column(self, quality: Size) -> List<Score?> {
  claim result.size == @batches.size
  claim every i, batch in @batches { result[i] == batch.scores[quality] }

  @batches.map(batch => batch.scores[quality])
}

// Returns the names of the batches in the tree that have scores for fewer than half of the
// qualities.
pub fn Tasting.thinly_scored(self) -> List<Text> {
  @batches
    .filter(batch => batch.scores.count(score => score is not none) * 2 < @qualities.size)
    .map(batch => batch.name)
    .sorted()
}

// The batch has the same name, and only its scores in the qualities that are on.
pub spec fn is_narrowed(before: Batch, after: Batch, on: [Size]) -> Bool {
  before.name == after.name and after.scores.size == on.size and every at, quality in on {
    quality < before.scores.size and after.scores[at] == before.scores[quality]
  }
}

pub spec fn are_narrowed(before: [Batch], after: [Batch], on: [Size]) -> Bool {
  before.size == after.size and every i in 0..before.size { is_narrowed(before[i], after[i], on) }
}

pub spec fn are_qualities_narrowed(before: [Quality], after: [Quality], on: [Size]) -> Bool {
  after.size == on.size
    and every at, quality in on { quality < before.size and after[at] == before[quality] }
}

// Keeping some qualities gives just the tasting that a table without the others would.
pub proof fn other_qualities_are_forgotten(
  qualities: [Quality],
  rows: [Batch],
  on: [Size],
  fewer: [Quality],
  shorter: [Batch],
) {
  require are_qualities_narrowed(qualities, fewer, on), are_narrowed(rows, shorter, on)
  require Tasting.new(qualities, rows).narrowed_to(on) returns _

  claim Tasting.new(qualities, rows).narrowed_to(on) == Tasting.new(fewer, shorter)

  spec ordered = in_standard_order(rows)
  spec partners = ordered.map(row => partner(rows, shorter, row))
  partners_are_narrowed(rows, shorter, on, ordered)
  prove every i in 0..ordered.size {
    ordered[i].narrowed_to(on) returns _ and ordered[i].narrowed_to(on) == partners[i]
  }

  prove on.map(quality => qualities[quality]) == fewer
  row_order_is_forgotten(fewer, partners, shorter)
}

pub proof fn row_order_is_forgotten(qualities: [Quality], rows: [Batch], shuffled: [Batch]) {
  require is_permutation(rows, shuffled)

  claim Tasting.new(qualities, rows) == Tasting.new(qualities, shuffled)

  prove is_strict_weak_order(rows, (a, b) => sorts_before(a, b))
  prove is_strict_weak_order(shuffled, (a, b) => sorts_before(a, b))

  permutation_sorted(
    in_standard_order(rows),
    in_standard_order(shuffled),
    (a, b) => sorts_before(a, b),
  )
}

// A change of scale, which turns a score into (score * factor + offset) / divisor.
pub spec data Rescaling { factor: Int, divisor: Int, offset: Int }

pub spec fn Rescaling.turns(self, before: Score?, after: Score?) -> Bool {
  if @factor <= 0 or @divisor <= 0 { return false }
  score = before else return after is none
  after is some(new_score) and new_score.units * @divisor == score.units * @factor + @offset
}

pub spec fn Rescaling.turns_scale(self, before: StatedScale?, after: StatedScale?) -> Bool {
  @turns(before?.lowest, after?.lowest) and @turns(before?.highest, after?.highest)
}

pub spec fn are_scales_rescaled(
  before: [Quality],
  after: [Quality],
  rescalings: [Rescaling],
) -> Bool {
  before.size == after.size == rescalings.size and every quality, rescaling in rescalings {
    rescaling.turns_scale(before[quality].stated, after[quality].stated)
  }
}

// The batch has the same name, and each of its scores is rescaled as its quality is.
pub spec fn is_rescaled(before: Batch, after: Batch, rescalings: [Rescaling]) -> Bool {
  before.name == after.name
    and before.scores.size == after.scores.size == rescalings.size
    and every quality, rescaling in rescalings {
      rescaling.turns(before.scores[quality], after.scores[quality])
    }
}

pub spec fn are_rescaled(before: [Batch], after: [Batch], rescalings: [Rescaling]) -> Bool {
  before.size == after.size
    and every i in 0..before.size { is_rescaled(before[i], after[i], rescalings) }
}

// Ties go by the standard order, so rescaling mustn't change that either.
pub proof fn rescaling_preserves_order(
  qualities: [Quality],
  rows: [Batch],
  new_qualities: [Quality],
  rescaled: [Batch],
  rescalings: [Rescaling],
) {
  require are_rescaled(rows, rescaled, rescalings)

  claim are_rescaled(
    Tasting.new(qualities, rows).batches,
    Tasting.new(new_qualities, rescaled).batches,
    rescalings,
  )

  spec ordered = in_standard_order(rows)
  spec partners = ordered.map(row => partner(rows, rescaled, row))
  partners_are_rescaled(rows, rescaled, rescalings, ordered)
  prove is_strict_weak_order(rows, (a, b) => sorts_before(a, b))
  prove is_strict_weak_order(rescaled, (a, b) => sorts_before(a, b))
  prove every i in 1..ordered.size {
    sorts_before(partners[i - 1], partners[i]) or partners[i - 1] == partners[i]
  } by {
    rescaled_pair_sorts_alike(ordered[i - 1], ordered[i], partners[i - 1], partners[i], rescalings)
  }

  permutation_sorted(in_standard_order(rescaled), partners, (a, b) => sorts_before(a, b))
  scored_rows_are_rescaled(ordered, partners, rescalings)
}

pub spec fn narrowed_rescalings(rescalings: [Rescaling], on: [Size]) -> [Rescaling] {
  on.map(quality => rescalings.get(quality) else Rescaling { factor: 1, divisor: 1, offset: 0 })
}

// Two tables that are rescalings of each other still are with only some of their qualities.
pub proof fn narrowing_preserves_rescaling(
  qualities: [Quality],
  rows: [Batch],
  new_qualities: [Quality],
  rescaled: [Batch],
  rescalings: [Rescaling],
  on: [Size],
) {
  require are_scales_rescaled(qualities, new_qualities, rescalings)
  require are_rescaled(rows, rescaled, rescalings)
  require every quality in on { quality < qualities.size }
  require Tasting.new(qualities, rows).narrowed_to(on) returns _
  require Tasting.new(new_qualities, rescaled).narrowed_to(on) returns _

  claim are_scales_rescaled(
    Tasting.new(qualities, rows).narrowed_to(on).qualities,
    Tasting.new(new_qualities, rescaled).narrowed_to(on).qualities,
    narrowed_rescalings(rescalings, on),
  )
  claim are_rescaled(
    Tasting.new(qualities, rows).narrowed_to(on).batches,
    Tasting.new(new_qualities, rescaled).narrowed_to(on).batches,
    narrowed_rescalings(rescalings, on),
  )

  spec fewer = on.map(quality => qualities[quality])
  spec new_fewer = on.map(quality => new_qualities[quality])
  all_are_narrowed(rows, on)
  all_are_narrowed(rescaled, on)
  spec shorter = rows.map(row => row.narrowed_to(on))
  spec new_shorter = rescaled.map(row => row.narrowed_to(on))
  other_qualities_are_forgotten(qualities, rows, on, fewer, shorter)
  other_qualities_are_forgotten(new_qualities, rescaled, on, new_fewer, new_shorter)
  rescaling_preserves_order(
    fewer,
    shorter,
    new_fewer,
    new_shorter,
    narrowed_rescalings(rescalings, on),
  )
}
