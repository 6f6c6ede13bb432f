// The lemmas behind the claims in forms.stet.
part of forms

proof fn rewriting_keeps_free_indices(
  after: [Factor],
  before: [Factor],
  chosen: Renaming,
  names: Names,
) {
  require after.size == before.size, chosen.free == names.free
  require every at, factor in before {
    is_permutation(after[at].indices, renamed_indices(factor, chosen))
      and every index in factor.indices { chosen.covers(index) }
  }

  claim if names.protect(product_indices(before)) {
    keeps_free_indices(product_indices(after), product_indices(before))
  }

  if names.protect(product_indices(before)) {
    factors_are_renamed_together(after, before, chosen)
    renaming.renaming_keeps_free_indices(chosen, names, product_indices(before))
  }
}

proof fn covered_product_is_self_contained(factors: [Factor], chosen: Renaming, names: Names) {
  require chosen.free == names.free
  require every factor in factors {
    every index in factor.indices { chosen.covers(index) }
  }

  require every letter: Letter {
    not chosen.new_names.has(letter) or times_written(letter, product_indices(factors)) > 1
  }

  claim is_self_contained(factors, names)

  prove every index in product_indices(factors) { chosen.covers(index) }
}

proof fn factors_are_renamed_together(after: [Factor], before: [Factor], chosen: Renaming) {
  require after.size == before.size
  require every at, factor in before {
    is_permutation(after[at].indices, renamed_indices(factor, chosen))
  }

  claim is_permutation(
    product_indices(after),
    product_indices(before).map(index => chosen.renamed(index)),
  )

  if before.size > 0 {
    end = before.size - 1
    factors_are_renamed_together(after[..end], before[..end], chosen)
  }
}

// Each letter's first appearance is in `first_ends`, and each later one is in `found`.
spec fn are_noted(indices: [Index], first_ends: Map<Letter, End>, found: [Contraction]) -> Bool {
  every letter: Letter {
    written = times_written(letter, indices)
    first_ends.has(letter) == (written > 0) and times_listed(letter, found) == max(written - 1, 0)
  }
}
