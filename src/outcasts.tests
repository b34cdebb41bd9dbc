// Draws tastings like a dairy's, and counts how often a good batch opens in a group of its own. It
// knows nothing of how gaps are measured.
import random
import ./app { App }
import ./scores { Batch, Quality, Score, Tasting }
import ./sheet { Sheet }

const tasting_count = 500
const batch_count = 20
const style_count = 3
const quality_count = 6
const fault_count = 8

fn score(mark: Int) -> Score { Score.units(mark * 1_000_000_000) }

// Each batch is within a mark of its style, and nearly every fault is 0. The first batch has none.
fn draw_batches(edit rng: random.Rng) -> List<Batch> {
  styles = List.filled_by(style_count, _ => List.filled_by(quality_count, _ => rng.between(2, 8)))
  List.filled_by(batch_count, batch => {
    marks = styles[batch % style_count].map(mark => mark + rng.between(-1, 1))
    faults = List.filled_by(fault_count, _ => {
      if batch > 0 and rng.chance(0.03) { rng.between(1, 5) } else { 0 }
    })

    Batch { name: "B{batch}", scores: (marks + faults).map(mark => some(score(mark))) }
  })
}

fn first_opens_alone(batches: [Batch]) -> Bool {
  qualities = List.filled_by(quality_count + fault_count, quality => Quality { name: "Q{quality}" })
  tasting = Tasting.new(qualities, batches)
  app = App.new("", Sheet { tasting, ignored_columns: [], separator: ',' })
  app.groups().any(group => group.size() == 1 and app.batch_at(group.start).name == "B0")
}

test "a good batch seldom opens alone, however many of its faults are left blank" {
  blanks = each(0, fault_count / 2, fault_count)
  var rng = random.new(1), outcasts = 0
  for _ in 0..tasting_count {
    var batches = draw_batches(edit rng)
    for fault in 0..blanks { batches[0].scores[quality_count + fault] = none }
    if first_opens_alone(batches) { outcasts += 1 }
  }

  // The owner counts 8 in 500 as seldom enough.
  expect outcasts <= 8
}
