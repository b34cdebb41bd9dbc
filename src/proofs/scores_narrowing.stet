// Why the qualities that are off leave no trace: steps toward `switching_off_is_leaving_out`.
part of scores

proof fn all_are_narrowed(rows: [Batch], on: [Size]) {
  require every row in rows {
    every quality in on { quality < row.scores.size }
  }

  require on.size <= 1 << 48

  claim every i in 0..rows.size { rows[i].narrowed_to(on) returns _ }

  claim are_narrowed(rows, rows.map(row => row.narrowed_to(on)), on)
}

proof fn partners_are_narrowed(rows: [Batch], shorter: [Batch], on: [Size], ordered: [Batch]) {
  require are_narrowed(rows, shorter, on), is_permutation(ordered, rows)

  claim are_narrowed(ordered, ordered.map(row => partner(rows, shorter, row)), on)
  claim is_permutation(ordered.map(row => partner(rows, shorter, row)), shorter)

  prove rows.map(row => partner(rows, shorter, row)) == shorter
}

// Narrowing to some qualities gives just the tasting that a table without the others would.
pub proof fn other_qualities_are_forgotten(
  qualities: [Quality],
  rows: [Batch],
  on: [Size],
  fewer: [Quality],
  shorter: [Batch],
) {
  require are_qualities_narrowed(qualities, fewer, on), are_narrowed(rows, shorter, on)
  require Tasting.new(qualities, rows).narrowed_to(on) returns _

  claim Tasting.new(qualities, rows).narrowed_to(on) == Tasting.new(fewer, shorter)

  spec ordered = in_standard_order(rows)
  spec partners = ordered.map(row => partner(rows, shorter, row))
  partners_are_narrowed(rows, shorter, on, ordered)
  prove every i in 0..ordered.size {
    ordered[i].narrowed_to(on) returns _ and ordered[i].narrowed_to(on) == partners[i]
  }

  prove on.map(quality => qualities[quality]) == fewer
  row_order_is_forgotten(fewer, partners, shorter)
}
