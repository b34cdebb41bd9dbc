// What it means to change a table's scores to other units. The promise `scale_changes_no_group` in
// app.stet is stated in these terms, and none of this runs.
part of scores

// A change of scale, which turns a score into (score * factor + offset) / divisor.
pub spec data Rescaling { factor: Int, divisor: Int, offset: Int }

pub spec fn Rescaling.turns(self, before: Score?, after: Score?) -> Bool {
  if @factor <= 0 or @divisor <= 0 { return false }
  score = before else return after is none
  after is some(new_score) and new_score.units * @divisor == score.units * @factor + @offset
}

pub spec fn Rescaling.turns_scale(self, before: StatedScale?, after: StatedScale?) -> Bool {
  @turns(before?.lowest, after?.lowest) and @turns(before?.highest, after?.highest)
}

pub spec fn are_scales_rescaled(
  before: [Quality],
  after: [Quality],
  rescalings: [Rescaling],
) -> Bool {
  before.size == after.size == rescalings.size and every quality, rescaling in rescalings {
    rescaling.turns_scale(before[quality].stated, after[quality].stated)
  }
}

// The batch has the same name, and each of its scores is rescaled as its quality is.
pub spec fn is_rescaled(before: Batch, after: Batch, rescalings: [Rescaling]) -> Bool {
  before.name == after.name
    and before.scores.size == after.scores.size == rescalings.size
    and every quality, rescaling in rescalings {
      rescaling.turns(before.scores[quality], after.scores[quality])
    }
}

pub spec fn are_rescaled(before: [Batch], after: [Batch], rescalings: [Rescaling]) -> Bool {
  before.size == after.size
    and every i in 0..before.size { is_rescaled(before[i], after[i], rescalings) }
}
