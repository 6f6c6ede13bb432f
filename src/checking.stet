// The rules of index notation: which indices are free, and which sums make sense.
import ./terms { Factor, Index, Term }

// No letter is written twice at one height, so none is written three times either.
pub spec fn has_no_repeats(indices: [Index]) -> Bool {
  every later in 0..indices.size {
    every earlier in 0..later {
      indices[later].label is :component(_) or indices[earlier] != indices[later]
    }
  }
}

// A letter is free if it doesn't also appear at the other height.
pub spec fn is_free(indices: [Index], index: Index) -> Bool {
  opaque
  index.label is :letter(_)
    and indices.has(index)
    and every other in indices { other.label != index.label or other.height == index.height }
}

pub spec fn product_indices(factors: [Factor]) -> [Index] {
  factors.flat_map(factor => factor.indices)
}

pub spec fn written_indices(term: Term) -> [Index] { product_indices(term.factors) }

pub spec fn have_same_free_indices(a: Term, b: Term) -> Bool {
  every index: Index {
    is_free(written_indices(a), index) == is_free(written_indices(b), index)
  }
}

// `after` is as valid as `before`, and has the same free indices at the same heights.
pub spec fn keeps_free_indices(after: [Index], before: [Index]) -> Bool {
  has_no_repeats(after) == has_no_repeats(before)
    and every index: Index { is_free(after, index) == is_free(before, index) }
}

pub proof fn reordering_keeps_free_indices(after: [Index], before: [Index]) {
  require is_permutation(after, before)
  claim keeps_free_indices(after, before)
}

// A sum that follows the rules.
pub type CheckedSum { pub readonly terms: List<Term>, pub readonly free: Set<Index> }
  claim every term in @terms { has_no_repeats(written_indices(term)) }
  claim every term in @terms {
    every index: Index { @free.has(index) == is_free(written_indices(term), index) }
  }

// A product could be one more term of the sum.
pub spec fn CheckedSum.admits(self, factors: [Factor]) -> Bool {
  indices = product_indices(factors)
  has_no_repeats(indices) and every index: Index { @free.has(index) == is_free(indices, index) }
}

pub type Problem = repeated(Index) | different_free(found: Set<Index>, expected: Set<Index>)

// The first term that breaks a rule, by its position in the sum.
pub data BadTerm { position: Size, problem: Problem }

pub fn check(take terms: List<Term>) -> CheckedSum {
  require terms.size > 0
  claim succeeds == every term in terms {
    has_no_repeats(written_indices(term)) and have_same_free_indices(term, terms[0])
  }

  claim if succeeds { result.terms == terms }

  expected = free_indices(terms[0].indices())
  for position, term in terms {
    invariant every done in terms[..position] {
      has_no_repeats(written_indices(done)) and have_same_free_indices(done, terms[0])
    }

    indices = term.indices()
    if first_repeat(indices) is some(index) { fail BadTerm { position, problem: :repeated(index) } }

    found = free_indices(indices)
    if found != expected {
      fail BadTerm { position, problem: :different_free(found, expected) }
    }
  }

  CheckedSum { terms, free: expected }
}

fn first_repeat(indices: [Index]) -> Index? {
  claim (result is none) == has_no_repeats(indices)

  var seen = Set<Index>()
  for at, index in indices {
    invariant every other: Index { seen.has(other) == indices[..at].has(other) }

    if index.label is :letter(_) and seen.has(index) { return index }
    seen.add(index)
  }

  none
}

pub fn free_indices(indices: [Index]) -> Set<Index> {
  claim every index: Index { result.has(index) == is_free(indices, index) }

  written = Set.of(indices)
  Set.of(indices.filter(index => index.label is :letter(_) and not written.has(index.partner())))
}
