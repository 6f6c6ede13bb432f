// The standard form of a product whose factors stay in the order given.
import ./renaming { Names, Renaming }
import ./signs { Sign }
import ./symmetries { Place, Symmetries }
import ./terms { Factor, Height, Letter }

// The product that a form came from equals its factors times its sign.
pub data Form { sign: Sign, factors: List<Factor> }

// One of the two appearances of a summed index. `factor` is a position in the product.
pub data End { factor: Size, place: Place }

End is Ordered

// A summed index. `first` is never after `second`.
pub data Contraction { letter: Letter, first: End, second: End, first_height: Height }

// Neither a renaming nor a swap changes this.
fn Contraction.order(self) -> (End, Int, End) { (@first, Int(@first_height), @second) }

// Lists a product's summed indices, in an order that doesn't depend on their names.
pub fn contractions(factors: [Factor], symmetries: Symmetries) -> List<Contraction> {
  var first_ends = Map<Letter, End>(), found = List<Contraction>()
  for position, factor in factors {
    for slot, place in symmetries.places(factor) {
      index = factor.indices[slot]
      letter = index.letter() else continue
      end = End { factor: position, place }
      other = first_ends.get(letter) else {
        first_ends[letter] = end
        continue
      }

      // If both ends are in one group, the upper one counts as the first.
      is_first = end < other or (end == other and index.height == :up)
      first_height = if is_first { index.height } else { index.partner().height }
      found.push(Contraction {
        letter,
        first: min(end, other),
        second: max(end, other),
        first_height,
      })
    }
  }

  found.sort_by(contraction => contraction.order())
  found
}

// Renames the summed indices, and sorts the indices that may swap.
pub fn standard_form(factors: [Factor], symmetries: Symmetries, names: Names) -> Form {
  summed = contractions(factors, symmetries)
  renaming = Renaming.new(summed.map(contraction => contraction.letter), names)
  var form = Form { sign: if has_canceling_pair(summed) { :zero } else { :plus }, factors }
  for edit factor in form.factors {
    for edit index in factor.indices { index = renaming.apply(index) }
    form.sign = form.sign.times(symmetries.sort_indices(edit factor))
  }

  form
}

// Two summed indices that join the same two groups can trade names, with one swap in each group.
// If just one of those is antisymmetric, as in S^{ij} F_{ij}, the product equals its negative.
fn has_canceling_pair(summed: [Contraction]) -> Bool {
  summed.chunks_by(contraction => contraction.order()).any(parallel => {
    Contraction { first, second, .. } = parallel[0]
    parallel.size > 1 and first.place.is_antisymmetric != second.place.is_antisymmetric
  })
}
