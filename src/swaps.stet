// Checks that a definition's sum has the symmetries that are declared for its tensor.
import ./definitions { Definition }
import ./flattening
import ./multiplying { Operand }
import ./signs { Sign }
import ./symmetries { Symmetries, Symmetry }
import ./terms { Factor, Height, Letter }

pub data Swap { symmetry: Symmetry, first: Letter, second: Letter }

// Lists the swaps of neighbors in one group and at one height, from which the other such swaps
// follow. A swap across heights asks nothing of the sum, since it gives other heights.
pub fn at_one_height(tensor: Factor, symmetries: Symmetries) -> List<Swap> {
  var found = List<Swap>()
  for group in symmetries.groups_of(tensor) {
    for height in Height.all {
      indices = group.slots.map(slot => tensor.indices[slot])
      letters = indices.filter(index => index.height == height).filter_map(index => index.letter())
      for at in 1..letters.size {
        found.push(Swap { symmetry: group.symmetry, first: letters[at - 1], second: letters[at] })
      }
    }
  }

  found
}

pub fn first_broken(definition: Definition, symmetries: Symmetries) -> Swap? {
  at_one_height(definition.tensor, symmetries).first_where(swap => {
    var swapped = Operand.bracket(definition.terms)
    swapped.labels[swap.first] = :letter(swap.second)
    swapped.labels[swap.second] = :letter(swap.first)
    sign = if swap.symmetry == :symmetric { Sign.plus } else { Sign.minus }
    flattening.tidy_products(multiplying.multiply([swapped]), symmetries)
      != definitions.with_sign(definition.terms, sign)
  })
}
