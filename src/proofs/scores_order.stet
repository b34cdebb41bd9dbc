// Why a tasting doesn't depend on the order of its rows: a step toward
// `row_order_changes_no_group`.
part of scores

pub proof fn row_order_is_forgotten(qualities: [Quality], rows: [Batch], shuffled: [Batch]) {
  require is_permutation(rows, shuffled)

  claim Tasting.new(qualities, rows) == Tasting.new(qualities, shuffled)

  prove is_strict_weak_order(rows, (a, b) => sorts_before(a, b))
  prove is_strict_weak_order(shuffled, (a, b) => sorts_before(a, b))

  permutation_sorted(
    in_standard_order(rows),
    in_standard_order(shuffled),
    (a, b) => sorts_before(a, b),
  )
}

// Returns the changed row that's in the same place as this one, so that the proofs on narrowing and
// rescaling can follow a row through the sort.
spec fn partner(rows: [Batch], changed: [Batch], row: Batch) -> Batch {
  changed.get(rows.find(row) else 0) else row
}
