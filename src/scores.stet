// The scores from one tasting.
//
// The promises to the grader about the order of the rows, switching qualities off and rescaling are
// at the end of app.stet. The parts in proofs/ hold only steps toward them, with one for each
// topic.
part rescaling, proofs/scores_order, proofs/scores_narrowing, proofs/scores_rescaling

// Scores are exact, so that changing a quality's scale can't tip a tie by a rounding error.
pub type Score = Decimal(9)

// A Score's `units` count its last decimal place, so a score of 1 has this many.
pub const units_per_point = 1e9

pub fn score_text(score: Score) -> Text { score.text().without_trailing_zeros() }

pub fn range_text(lowest: Score, highest: Score) -> Text {
  "{score_text(lowest)} to {score_text(highest)}"
}

// The scale that a quality's heading gives, as in Salt (1-9).
pub data StatedScale { lowest: Score, highest: Score } where lowest < highest

pub fn StatedScale.has(self, score: Score) -> Bool { @lowest <= score <= @highest }

pub data Quality { name: Text, stated: StatedScale? = none }

// A batch has an entry for each quality, which is none if it was left blank.
pub data Batch { name: Text, scores: List<Score?> }

pub fn Batch.is_scored(self) -> Bool { @scores.any(score => score is not none) }

fn Batch.narrowed_to(self, on: [Size]) -> Batch {
  require every quality in on { quality < @scores.size }

  claim never panics
  claim is_narrowed(self, result, on)

  Batch { name: @name, scores: on.map(quality => @scores[quality]) }
}

// Blanks sort first.
fn score_sorts_before(a: Score?, b: Score?) -> Bool {
  second = b else return false
  first = a else return true
  first < second
}

// A name decides only between batches that scored exactly alike, so that renumbering the batches
// doesn't regroup them either.
fn sorts_before(a: Batch, b: Batch) -> Bool {
  if a.scores.size != b.scores.size { return a.scores.size < b.scores.size }
  for quality, score in a.scores {
    if score != b.scores[quality] { return score_sorts_before(score, b.scores[quality]) }
  }

  a.name < b.name
}

fn in_standard_order(rows: [Batch]) -> List<Batch> {
  var ordered = copy rows
  ordered.sort_with((a, b) => sorts_before(a, b))
  ordered
}

// A Tasting keeps no trace of the order that its rows came in, so nothing that's worked out from it
// can depend on that.
pub type Tasting {
  pub readonly qualities: List<Quality>,
  // The batches that have at least one score.
  pub readonly batches: List<Batch>,
  // The names of the batches that have none.
  pub readonly unscored: List<Text>,
  // Both kinds together, for `narrowed_to` to start again from.
  rows: List<Batch>,
}

pub fn Tasting.new(qualities: [Quality], rows: [Batch]) -> Tasting {
  // One score is enough to keep a batch in, however many blanks it has.
  claim every row in rows {
    result.batches.has(row) == any quality in 0..row.scores.size { row.scores[quality] is not none }
  }

  // No row is lost, repeated or changed.
  claim is_permutation(result.batches, rows.filter(row => row.is_scored()))
  claim is_permutation(
    result.unscored,
    rows.filter(row => not row.is_scored()).map(row => row.name),
  )

  in_order = in_standard_order(rows)
  Tasting {
    qualities: copy qualities,
    batches: in_order.filter(row => row.is_scored()),
    unscored: in_order.filter(row => not row.is_scored()).map(row => row.name),
    rows: in_order,
  }
}

// Returns the tasting with only the qualities that are on, given by their positions. The others
// leave no trace, even in the order of the batches, which decides ties.
pub fn Tasting.narrowed_to(self, on: [Size]) -> Tasting {
  require every quality in on { quality < @qualities.size }

  claim are_qualities_narrowed(@qualities, result.qualities, on)

  Tasting.new(on.map(quality => @qualities[quality]), @rows.map(row => row.narrowed_to(on)))
}

pub fn Tasting.quality_names(self) -> List<Text> { @qualities.map(quality => quality.name) }

// Returns one quality's scores, with an entry for each batch.
pub fn Tasting.column(self, quality: Size) -> List<Score?> {
  claim result.size == @batches.size
  claim every i, batch in @batches { result[i] == batch.scores[quality] }

  @batches.map(batch => batch.scores[quality])
}

// Returns the names of the batches in the tree that have scores for fewer than half of the
// qualities.
pub fn Tasting.thinly_scored(self) -> List<Text> {
  @batches
    .filter(batch => batch.scores.count(score => score is not none) * 2 < @qualities.size)
    .map(batch => batch.name)
    .sorted()
}

// What it means to narrow a table. The claims above and the promises are stated in these terms.

// The batch has the same name, and only its scores in the qualities that are on.
pub spec fn is_narrowed(before: Batch, after: Batch, on: [Size]) -> Bool {
  before.name == after.name and after.scores.size == on.size and every at, quality in on {
    quality < before.scores.size and after.scores[at] == before.scores[quality]
  }
}

pub spec fn are_narrowed(before: [Batch], after: [Batch], on: [Size]) -> Bool {
  before.size == after.size and every i in 0..before.size { is_narrowed(before[i], after[i], on) }
}

pub spec fn are_qualities_narrowed(before: [Quality], after: [Quality], on: [Size]) -> Bool {
  after.size == on.size
    and every at, quality in on { quality < before.size and after[at] == before[quality] }
}
