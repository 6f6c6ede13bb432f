// The standard form of a product whose factors stay in the order given.
part proofs/forms

import ./checking { keeps_free_indices, product_indices }
import ./renaming { Names, Renaming }
import ./signs { Sign }
import ./symmetries { Place, Symmetries, is_sorted_within, sign_within }
import ./terms { Factor, Height, Index, Letter }

// The product that a form came from equals its factors times its sign.
pub data Form { sign: Sign, factors: List<Factor> }

// One of the two appearances of a summed index. `factor` is a position in the product.
pub data End { factor: Size, place: Place }

End is Ordered

// A summed index. `first` is never after `second`.
pub data Contraction { letter: Letter, first: End, second: End, first_height: Height }

// Neither a renaming nor a swap changes this.
fn Contraction.order(self) -> (End, Int, End) { (@first, Int(@first_height), @second) }

pub spec fn times_written(letter: Letter, indices: [Index]) -> Int {
  indices.count(index => index.label == :letter(letter))
}

pub spec fn times_listed(letter: Letter, summed: [Contraction]) -> Int {
  summed.count(contraction => contraction.letter == letter)
}

// Lists a product's summed indices, in an order that doesn't depend on their names.
pub fn contractions(factors: [Factor], symmetries: Symmetries) -> List<Contraction> {
  // A letter that's written twice is listed once, and one that's written once isn't listed.
  claim every letter: Letter {
    times_listed(letter, result) == max(times_written(letter, product_indices(factors)) - 1, 0)
  }

  var first_ends = Map<Letter, End>(), found = List<Contraction>()
  for position, factor in factors {
    invariant are_noted(product_indices(factors[..position]), first_ends, found)

    for slot, place in symmetries.places(factor) {
      invariant are_noted(
        product_indices(factors[..position]) + factor.indices[..slot],
        first_ends,
        found,
      )

      index = factor.indices[slot]
      letter = index.letter() else continue
      end = End { factor: position, place }
      other = first_ends.get(letter) else {
        first_ends[letter] = end
        continue
      }

      // If both ends are in one group, the upper one counts as the first.
      is_first = end < other or (end == other and index.height == :up)
      first_height = if is_first { index.height } else { index.partner().height }
      found.push(Contraction {
        letter,
        first: min(end, other),
        second: max(end, other),
        first_height,
      })
    }
  }

  found.sort_by(contraction => contraction.order())
  found
}

pub spec fn renamed_indices(factor: Factor, renaming: Renaming) -> [Index] {
  factor.indices.map(index => renaming.renamed(index))
}

// `after` is `before` with each of its indices renamed, and then each group of them sorted.
pub spec fn is_rewritten(
  after: Factor,
  before: Factor,
  renaming: Renaming,
  symmetries: Symmetries,
) -> Bool {
  groups = symmetries.declared(before.name, before.indices.size)
  after.name == before.name
    and (every index in before.indices { renaming.covers(index) })
    and is_sorted_within(groups, after.indices, renamed_indices(before, renaming))
}

// Multiplies the signs that the factors gain when they're sorted, once they've been renamed.
pub spec fn product_sign(factors: [Factor], renaming: Renaming, symmetries: Symmetries) -> Sign {
  last = factors.last() else return :plus
  groups = symmetries.declared(last.name, last.indices.size)
  product_sign(factors[..factors.size - 1], renaming, symmetries)
    .times(sign_within(groups, renamed_indices(last, renaming)))
}

// One renaming takes all of the factors to the form's, and the sign is that of the swaps.
pub spec fn Form.comes_from(
  self,
  factors: [Factor],
  renaming: Renaming,
  symmetries: Symmetries,
) -> Bool {
  @factors.size == factors.size
    and (every at, factor in factors { is_rewritten(@factors[at], factor, renaming, symmetries) })
    and @sign == product_sign(factors, renaming, symmetries)
}

pub spec fn Form.is_reached_from(
  self,
  factors: [Factor],
  symmetries: Symmetries,
  names: Names,
) -> Bool {
  any renaming: Renaming {
    renaming.free == names.free and @comes_from(factors, renaming, symmetries)
  }
}

// Each letter that isn't free is summed within these factors, so it can be renamed in them alone.
pub spec fn is_self_contained(factors: [Factor], names: Names) -> Bool {
  every letter: Letter {
    names.free.has(letter) or times_written(letter, product_indices(factors)) != 1
  }
}

// A self-contained product gets this form from some order of its factors.
pub spec fn Form.is_form_of(self, factors: [Factor], symmetries: Symmetries, names: Names) -> Bool {
  opaque
  any ordered: List<Factor> {
    is_permutation(ordered, factors)
      and is_self_contained(ordered, names)
      and @is_reached_from(ordered, symmetries, names)
  }
}

// Two forms of a product have the same factors and opposite signs, or one has the sign zero.
pub spec fn equals_its_negative(factors: [Factor], symmetries: Symmetries, names: Names) -> Bool {
  any a: Form {
    a.is_form_of(factors, symmetries, names) and any b: Form {
      b.is_form_of(factors, symmetries, names)
        and a.factors == b.factors
        and a.sign == b.sign.times(:minus)
    }
  }
}

// Renames the summed indices, and sorts the indices that may swap.
pub fn standard_form(factors: [Factor], symmetries: Symmetries, names: Names) -> Form {
  claim result.is_reached_from(factors, symmetries, names) and is_self_contained(factors, names)
  claim if names.protect(product_indices(factors)) {
    keeps_free_indices(product_indices(result.factors), product_indices(factors))
  }

  summed = contractions(factors, symmetries)
  renaming = Renaming.new(summed.map(contraction => contraction.letter), names)
  form = rewrite(factors, renaming, symmetries)
  proof rewriting_keeps_free_indices(form.factors, factors, renaming, names)
  proof covered_product_is_self_contained(factors, renaming, names)
  form
}

fn rewrite(factors: [Factor], renaming: Renaming, symmetries: Symmetries) -> Form {
  claim result.comes_from(factors, renaming, symmetries)
  claim every at, factor in factors {
    is_permutation(result.factors[at].indices, renamed_indices(factor, renaming))
  }

  var form = Form { sign: :plus, factors }
  for at, edit factor in form.factors {
    invariant form.sign == product_sign(factors[..at], renaming, symmetries)

    rename(edit factor, renaming)
    form.sign = form.sign.times(symmetries.sort_indices(edit factor))
  }

  form
}

fn rename(edit factor: Factor, renaming: Renaming) {
  claim factor.name == old factor.name and factor.indices == renamed_indices(old factor, renaming)
  claim every index in old factor.indices { renaming.covers(index) }

  for edit index in factor.indices { index = renaming.apply(index) }
}

// Two summed indices that join the same two groups can trade names, with one swap in each group.
// If just one of those is antisymmetric, as in S^{ij} F_{ij}, the product equals its negative.
fn cancel_each_other(a: Contraction, b: Contraction) -> Bool {
  a.order() == b.order() and a.first.place.is_antisymmetric != a.second.place.is_antisymmetric
}

// `summed` is the product's contractions. A pair only counts once it's seen to flip the sign.
pub fn has_canceling_pair(
  factors: [Factor],
  summed: [Contraction],
  symmetries: Symmetries,
  names: Names,
) -> Bool {
  claim if result { equals_its_negative(factors, symmetries, names) }

  for at in 1..summed.size {
    if not cancel_each_other(summed[at - 1], summed[at]) { continue }

    var letters = summed.map(contraction => contraction.letter)
    letters.swap(at - 1, at)
    traded = rewrite(factors, Renaming.new(letters, names), symmetries)
    standard = standard_form(factors, symmetries, names)
    if traded.factors != standard.factors or traded.sign != standard.sign.times(:minus) {
      panic("trading a canceling pair doesn't negate the product")
    }

    prove traded.is_form_of(factors, symmetries, names)
    prove standard.is_form_of(factors, symmetries, names)
    return true
  }

  false
}
