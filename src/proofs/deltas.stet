// The lemmas behind the claims in deltas.stet.
part of deltas

spec fn times_lost(index: Index, after: [Index], before: [Index]) -> Int {
  before.count_of(index) - after.count_of(index)
}

// No letter is added, and each is lost as often up as down.
spec fn loses_only_pairs(after: [Index], before: [Index]) -> Bool {
  every index: Index {
    index.label is :component(_)
      or 0 <= times_lost(index, after, before) == times_lost(index.partner(), after, before)
  }
}

proof fn no_repeats_by_count(indices: [Index]) {
  claim has_no_repeats(indices)
    == every index: Index { index.label is :component(_) or indices.count_of(index) <= 1 }
}

proof fn losing_pairs_keeps_free_indices(after: [Index], before: [Index]) {
  require loses_only_pairs(after, before)
  claim if has_no_repeats(before) { keeps_free_indices(after, before) }

  no_repeats_by_count(before)
}

proof fn numbered_deltas_have_no_letters(factors: [Factor], symmetries: Symmetries) {
  spec rest = factors.filter(factor => not has_numbers(factor, symmetries, are_equal: true))
  claim every index: Index {
    index.label is :component(_)
      or product_indices(rest).count_of(index) == product_indices(factors).count_of(index)
  }

  if factors.size > 0 {
    numbered_deltas_have_no_letters(factors[..factors.size - 1], symmetries)
  }
}

proof fn a_step_links_no_earlier_delta(
  link: Link,
  after: [Factor],
  before: [Factor],
  symmetries: Symmetries,
) {
  require link.leads(after, before)
  claim every at in 0..link.delta.factor {
    if stands_alone(before, at) { stands_alone(after, at) }
  }

  claim every at in 0..link.delta.factor {
    is_kronecker(after[at], symmetries) == is_kronecker(before[at], symmetries)
  }
}
