// Puts each quality on a scale of its own, which keeps no trace of the one that it was scored on.
import ./gaps { UsualGap, is_usual_gap }
import ./scores { Rescaling, Score, StatedScale, Tasting, are_rescaled, are_scales_rescaled }

part proofs/scale

// One quality's scores, as whole steps up from the bottom of its stated scale, or else from the
// lowest score. The steps are as long as they can be, so 10, 30 and 70 become 0, 1 and 3, and so do
// 0.5, 0.6 and 0.8. Nothing is rounded.
pub type Scale {
  // Each batch's step, or none for a blank.
  pub readonly steps: List<u64?>,
  // The step at the top, or 1 if no scale is stated and all the scores agree.
  pub readonly range: u64,
  pub readonly usual_gap: UsualGap,
}
  claim @range > 0 and every entry in @steps {
    if entry is some(step) { step <= @range }
  }
  // Blanks have no part in the usual gap.
  claim is_usual_gap(@usual_gap, @steps.filter_map(entry => entry), @range)

fn Scale.new(take steps: List<u64?>, range: u64) -> Scale {
  proved require range > 0,
    every entry in steps {
      if entry is some(step) { step <= range }
    }

  usual_gap = gaps.usual_gap(steps.filter_map(entry => entry), range)
  Scale { steps, range, usual_gap }
}

// A column is one quality's scores, with an entry for each batch.
pub fn extremes(column: [Score?]) -> (Score, Score)? {
  claim (result is none) == column.all(entry => entry is none)
  claim if result is some((lowest, highest)) {
    column.has(lowest) and column.has(highest) and every entry in column {
      if entry is some(score) { lowest <= score <= highest }
    }
  }

  given = column.filter_map(entry => entry)
  (try given.min(), try given.max())
}

// Returns the bottom and the top of a quality's range.
pub fn ends_of(column: [Score?], stated: StatedScale?) -> (Score, Score)? {
  if stated is some(scale) { (scale.lowest, scale.highest) } else { extremes(column) }
}

// The same, for a quality that was read from a table. A column of blanks isn't read as a quality.
pub fn quality_ends(tasting: Tasting, quality: Size) -> (Score, Score) {
  ends_of(tasting.column(quality), tasting.qualities[quality].stated)
    else panic("every quality has a score")
}

// The steps have to land on the ends of a stated scale, as well as on every score.
fn with_ends(column: [Score?], stated: StatedScale?) -> List<Score?> {
  scale = stated else return copy column
  column + [some(scale.lowest), some(scale.highest)]
}

// std's `u64.gcd` doesn't claim enough to prove that a factor cancels.
fn common_divisor(a: u64, b: u64) -> u64 {
  claim result == gcd(a, b)

  var divisor = a, remainder = b
  while remainder > 0 { (divisor, remainder) = (remainder, divisor % remainder) }

  divisor
}

fn rise(lowest: Score, score: Score) -> u64 { u64(i128(score.units) - i128(lowest.units)) }

// Returns the longest step that lands on every score, or 0 if they're all the lowest.
fn step_length(column: [Score?], lowest: Score) -> u64 {
  claim result == gcd_of_rises(column, lowest)

  var length: u64 = 0
  for entry in column {
    if entry is some(score) { length = common_divisor(length, rise(lowest, score)) }
  }

  length
}

// Every score is the same share of the way up this scale as it is up the stated one, or else from
// the lowest score to the highest. A blank stays blank, and a score never turns into one.
pub spec fn Scale.stands_for(self, column: [Score?], stated: StatedScale?) -> Bool {
  ends = if stated is some(scale) { some((scale.lowest, scale.highest)) } else { extremes(column) }
  @steps.size == column.size and every i in 0..column.size {
    if column[i] is some(score) {
      @steps[i] is some(step)
        and ends is some((lowest, highest))
        and step * (highest.units - lowest.units) == @range * (score.units - lowest.units)
        and (step == 0) == (score == lowest)
    } else {
      @steps[i] is none
    }
  }
}

pub fn Scale.of(column: [Score?], stated: StatedScale?) -> Scale {
  require every entry in column {
    if entry is some(score) and stated is some(scale) { scale.has(score) }
  }

  claim result.stands_for(column, stated)

  (lowest, highest) = ends_of(column, stated) else return Scale(column.map(_ => none), 1)
  marks = with_ends(column, stated)
  length = max(step_length(marks, lowest), 1)
  proof steps_are_exact(marks, lowest, highest)
  Scale(
    column.map(entry => entry.map(score => rise(lowest, score) / length)),
    max(rise(lowest, highest) / length, 1),
  )
}

// Returns a scale for each of the tasting's qualities.
pub fn scales_of(tasting: Tasting) -> List<Scale> {
  claim result.size == tasting.qualities.size
  claim every quality, scale in result {
    scale.stands_for(tasting.column(quality), tasting.qualities[quality].stated)
  }

  claim every quality, scale in result {
    tasting.column(quality) returns _
      and Scale.of(tasting.column(quality), tasting.qualities[quality].stated) returns _
      and scale == Scale.of(tasting.column(quality), tasting.qualities[quality].stated)
  }

  List.filled_by(tasting.qualities.size, quality => {
    Scale.of(tasting.column(quality), tasting.qualities[quality].stated)
  })
}

// Scoring a quality on a scale that's bigger or smaller, or starts elsewhere, moves no batch.
pub proof fn scale_is_forgotten(
  before: [Score?],
  stated: StatedScale?,
  after: [Score?],
  new_stated: StatedScale?,
  rescaling: Rescaling,
) {
  require before.size == after.size, rescaling.turns_scale(stated, new_stated)
  require every i in 0..before.size { rescaling.turns(before[i], after[i]) }
  require Scale.of(before, stated) returns _, Scale.of(after, new_stated) returns _

  claim Scale.of(before, stated) == Scale.of(after, new_stated)

  if ends_of(before, stated) is some((lowest, highest)) {
    if ends_of(after, new_stated) is some((new_lowest, new_highest)) {
      // The ends are rescaled like the scores, so the offset and the factor cancel out.
      extremes_are_rescaled(before, after, rescaling)
      spec marks = with_ends(before, stated)
      spec new_marks = with_ends(after, new_stated)
      gcd_of_rises_is_rescaled(marks, new_marks, lowest, new_lowest, rescaling)
      spec length = gcd_of_rises(marks, lowest)
      spec new_length = gcd_of_rises(new_marks, new_lowest)
      step_is_unchanged(lowest, highest, length, new_lowest, new_highest, new_length, rescaling)
      prove every i in 0..before.size {
        if before[i] is some(score) and after[i] is some(new_score) {
          (score.units - lowest.units) / max(length, 1)
            == (new_score.units - new_lowest.units) / max(new_length, 1)
        }
      } by {
        if before[i] is some(score) and after[i] is some(new_score) {
          step_is_unchanged(lowest, score, length, new_lowest, new_score, new_length, rescaling)
        }
      }
    }
  }
}

pub proof fn every_scale_is_forgotten(before: Tasting, after: Tasting, rescalings: [Rescaling]) {
  require are_scales_rescaled(before.qualities, after.qualities, rescalings)
  require are_rescaled(before.batches, after.batches, rescalings)
  require scales_of(before) returns _, scales_of(after) returns _

  claim scales_of(before) == scales_of(after)

  prove every quality in 0..rescalings.size {
    scales_of(before)[quality] == scales_of(after)[quality]
  } by {
    spec column = before.batches.map(batch => batch.scores.get(quality) else none)
    spec rescaled = after.batches.map(batch => batch.scores.get(quality) else none)
    prove before.column(quality) == column and after.column(quality) == rescaled
    spec stated = before.qualities[quality].stated
    spec new_stated = after.qualities[quality].stated
    scale_is_forgotten(column, stated, rescaled, new_stated, rescalings[quality])
  }
}
