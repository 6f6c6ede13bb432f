// Checks that a definition's sum has the symmetries that are declared for its tensor.
import ./checking
import ./definitions { Definition }
import ./multiplying { Operand }
import ./renaming { working_alphabet }
import ./signs { Sign }
import ./symmetries { Symmetries, Symmetry }
import ./terms { Factor, Height, Letter, Term }
import ./tidying

pub data Swap { symmetry: Symmetry, first: Letter, second: Letter }

// Lists the swaps of neighbors in one group and at one height, from which the other such swaps
// follow. A swap across heights asks nothing of the sum, since it gives other heights.
pub fn at_one_height(tensor: Factor, symmetries: Symmetries) -> List<Swap> {
  var found = List<Swap>()
  for group in symmetries.groups_of(tensor) {
    for height in Height.all {
      indices = group.slots.map(slot => tensor.indices[slot])
      letters = indices.filter(index => index.height == height).filter_map(index => index.letter())
      for at in 1..letters.size {
        found.push(Swap { symmetry: group.symmetry, first: letters[at - 1], second: letters[at] })
      }
    }
  }

  found
}

pub fn first_broken(definition: Definition, symmetries: Symmetries) -> Swap? {
  at_one_height(definition.tensor, symmetries).first_where(swap => {
    sign = if swap.symmetry == :symmetric { Sign.plus } else { Sign.minus }
    swap.applied_to(definition.terms, symmetries) != definitions.with_sign(definition.terms, sign)
  })
}

// Exchanges two free letters of a tidied sum, and tidies it again.
fn Swap.applied_to(self, sum: [Term], symmetries: Symmetries) -> List<Term> {
  if sum.is_empty() { return [] }

  var operand = Operand.bracket(sum)
  operand.labels[@first] = :letter(@second)
  operand.labels[@second] = :letter(@first)
  swapped = checking.check(multiplying.multiply([operand])) catch _ {
    panic("a swap has broken the index rules")
  }

  tidying.tidy(swapped, symmetries, working_alphabet)
}
