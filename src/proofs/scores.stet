// Why rescaling a table leaves its rows in the same standard order, and what narrowed_to only some
// of its qualities does to them.
part of scores

spec fn partner(rows: [Batch], changed: [Batch], row: Batch) -> Batch {
  changed.get(rows.find(row) else 0) else row
}

proof fn rescaled_pair_sorts_alike(
  a: Batch,
  b: Batch,
  new_a: Batch,
  new_b: Batch,
  rescalings: [Rescaling],
) {
  require is_rescaled(a, new_a, rescalings), is_rescaled(b, new_b, rescalings)

  claim if a == b { new_a == new_b }
  claim sorts_before(a, b) == sorts_before(new_a, new_b)
}

proof fn partners_are_rescaled(
  rows: [Batch],
  rescaled: [Batch],
  rescalings: [Rescaling],
  ordered: [Batch],
) {
  require are_rescaled(rows, rescaled, rescalings), is_permutation(ordered, rows)

  claim are_rescaled(ordered, ordered.map(row => partner(rows, rescaled, row)), rescalings)
  claim is_permutation(ordered.map(row => partner(rows, rescaled, row)), rescaled)

  prove rows.map(row => partner(rows, rescaled, row)) == rescaled
}

proof fn scored_rows_are_rescaled(rows: [Batch], rescaled: [Batch], rescalings: [Rescaling]) {
  require are_rescaled(rows, rescaled, rescalings)

  claim are_rescaled(
    rows.filter(row => row.is_scored()),
    rescaled.filter(row => row.is_scored()),
    rescalings,
  )

  spec last = rows.size - 1
  if last >= 0 {
    scored_rows_are_rescaled(rows[..last], rescaled[..last], rescalings)
    prove rows[last].is_scored() == rescaled[last].is_scored()
  }
}

proof fn all_are_narrowed(rows: [Batch], on: [Size]) {
  require every row in rows {
    every quality in on { quality < row.scores.size }
  }

  require on.size <= 1 << 48

  claim every i in 0..rows.size { rows[i].narrowed_to(on) returns _ }

  claim are_narrowed(rows, rows.map(row => row.narrowed_to(on)), on)
}

proof fn partners_are_narrowed(rows: [Batch], shorter: [Batch], on: [Size], ordered: [Batch]) {
  require are_narrowed(rows, shorter, on), is_permutation(ordered, rows)

  claim are_narrowed(ordered, ordered.map(row => partner(rows, shorter, row)), on)
  claim is_permutation(ordered.map(row => partner(rows, shorter, row)), shorter)

  prove rows.map(row => partner(rows, shorter, row)) == shorter
}
