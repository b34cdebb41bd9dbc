// The scores from one tasting.

// Scores are exact, so that changing a quality's scale can't tip a tie by a rounding error.
pub type Score = Decimal(9)

// A batch has an entry for each quality, which is none if it was left blank.
pub data Batch { name: Text, scores: List<Score?> }

pub fn Batch.is_scored(self) -> Bool { @scores.any(score => score is not none) }

pub data Tasting {
  qualities: List<Text>,
  // The batches that have at least one score.
  batches: List<Batch>,
  // The names of the batches that have none.
  unscored: List<Text>,
}

pub fn Tasting.new(take qualities: List<Text>, rows: [Batch]) -> Tasting {
  Tasting {
    qualities,
    batches: rows.filter(row => row.is_scored()),
    unscored: rows.filter(row => not row.is_scored()).map(row => row.name),
  }
}
