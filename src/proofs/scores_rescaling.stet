// Why rescaling a table leaves its rows in the same standard order, whichever qualities are on:
// steps toward `scale_changes_no_group`.
part of scores

proof fn rescaled_pair_sorts_alike(
  a: Batch,
  b: Batch,
  new_a: Batch,
  new_b: Batch,
  rescalings: [Rescaling],
) {
  require is_rescaled(a, new_a, rescalings), is_rescaled(b, new_b, rescalings)

  claim if a == b { new_a == new_b }
  claim sorts_before(a, b) == sorts_before(new_a, new_b)
}

proof fn partners_are_rescaled(
  rows: [Batch],
  rescaled: [Batch],
  rescalings: [Rescaling],
  ordered: [Batch],
) {
  require are_rescaled(rows, rescaled, rescalings), is_permutation(ordered, rows)

  claim are_rescaled(ordered, ordered.map(row => partner(rows, rescaled, row)), rescalings)
  claim is_permutation(ordered.map(row => partner(rows, rescaled, row)), rescaled)

  prove rows.map(row => partner(rows, rescaled, row)) == rescaled
}

proof fn scored_rows_are_rescaled(rows: [Batch], rescaled: [Batch], rescalings: [Rescaling]) {
  require are_rescaled(rows, rescaled, rescalings)

  claim are_rescaled(
    rows.filter(row => row.is_scored()),
    rescaled.filter(row => row.is_scored()),
    rescalings,
  )

  spec last = rows.size - 1
  if last >= 0 {
    scored_rows_are_rescaled(rows[..last], rescaled[..last], rescalings)
    prove rows[last].is_scored() == rescaled[last].is_scored()
  }
}

// Ties go by the standard order, so rescaling mustn't change that either.
pub proof fn rescaling_preserves_order(
  qualities: [Quality],
  rows: [Batch],
  new_qualities: [Quality],
  rescaled: [Batch],
  rescalings: [Rescaling],
) {
  require are_rescaled(rows, rescaled, rescalings)

  claim are_rescaled(
    Tasting.new(qualities, rows).batches,
    Tasting.new(new_qualities, rescaled).batches,
    rescalings,
  )

  spec ordered = in_standard_order(rows)
  spec partners = ordered.map(row => partner(rows, rescaled, row))
  partners_are_rescaled(rows, rescaled, rescalings, ordered)
  prove is_strict_weak_order(rows, (a, b) => sorts_before(a, b))
  prove is_strict_weak_order(rescaled, (a, b) => sorts_before(a, b))
  prove every i in 1..ordered.size {
    sorts_before(partners[i - 1], partners[i]) or partners[i - 1] == partners[i]
  } by {
    rescaled_pair_sorts_alike(ordered[i - 1], ordered[i], partners[i - 1], partners[i], rescalings)
  }

  permutation_sorted(in_standard_order(rescaled), partners, (a, b) => sorts_before(a, b))
  scored_rows_are_rescaled(ordered, partners, rescalings)
}

pub spec fn narrowed_rescalings(rescalings: [Rescaling], on: [Size]) -> [Rescaling] {
  on.map(quality => rescalings.get(quality) else Rescaling { factor: 1, divisor: 1, offset: 0 })
}

// Two tables that are rescalings of each other still are with only some of their qualities.
pub proof fn narrowing_preserves_rescaling(
  qualities: [Quality],
  rows: [Batch],
  new_qualities: [Quality],
  rescaled: [Batch],
  rescalings: [Rescaling],
  on: [Size],
) {
  require are_scales_rescaled(qualities, new_qualities, rescalings)
  require are_rescaled(rows, rescaled, rescalings)
  require every quality in on { quality < qualities.size }
  require Tasting.new(qualities, rows).narrowed_to(on) returns _
  require Tasting.new(new_qualities, rescaled).narrowed_to(on) returns _

  claim are_scales_rescaled(
    Tasting.new(qualities, rows).narrowed_to(on).qualities,
    Tasting.new(new_qualities, rescaled).narrowed_to(on).qualities,
    narrowed_rescalings(rescalings, on),
  )
  claim are_rescaled(
    Tasting.new(qualities, rows).narrowed_to(on).batches,
    Tasting.new(new_qualities, rescaled).narrowed_to(on).batches,
    narrowed_rescalings(rescalings, on),
  )

  spec fewer = on.map(quality => qualities[quality])
  spec new_fewer = on.map(quality => new_qualities[quality])
  all_are_narrowed(rows, on)
  all_are_narrowed(rescaled, on)
  spec shorter = rows.map(row => row.narrowed_to(on))
  spec new_shorter = rescaled.map(row => row.narrowed_to(on))
  other_qualities_are_forgotten(qualities, rows, on, fewer, shorter)
  other_qualities_are_forgotten(new_qualities, rescaled, on, new_fewer, new_shorter)
  rescaling_preserves_order(
    fewer,
    shorter,
    new_fewer,
    new_shorter,
    narrowed_rescalings(rescalings, on),
  )
}
