// Lemmas about lists that are made of pieces.

pub proof fn counts_add_up<T: Exact, U: Exact>(pieces: [T], items: fn(T) -> List<U>, counted: U) {
  claim pieces.flat_map(items).count_of(counted)
    == pieces.sum(piece => items(piece).count_of(counted))
}

pub proof fn reordering_pieces_keeps_their_items<T: Exact, U: Exact>(
  a: [T],
  b: [T],
  items: fn(T) -> List<U>,
) {
  require is_permutation(a, b)
  claim is_permutation(a.flat_map(items), b.flat_map(items))

  // An item's count is a sum over the pieces, and their order doesn't change a sum.
  prove every item in a.flat_map(items) + b.flat_map(items) {
    a.flat_map(items).count_of(item) == b.flat_map(items).count_of(item)
  } by {
    counts_add_up(a, items, item)
    counts_add_up(b, items, item)                                // Both counts are now sums.
    permutation_sum(a, b, piece => items(piece).count_of(item))  // The two sums are equal.
  }
}
