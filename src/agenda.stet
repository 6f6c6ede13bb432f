// Chooses which of a product's sums to multiply by next.
//
// Terms can't combine while they differ at an index that's still waiting for its partner. So it
// pays to finish one stretch of a product before starting on another, whatever order it's written
// in. Plain tensors only pass a stretch on, as g does from one p to the other in g_{ab} p^a p^b.
import ./checking
import ./multiplying { Operand }
import ./ordering
import ./symmetries { Symmetries }
import ./terms { Letter, Term }

// Each link lists the open letters of some plain tensors that are summed with each other. `reached`
// has the letters of the sums that have been taken, and of the links that those touch.
pub type Agenda { waiting: List<Operand>, links: List<List<Letter>>, reached: Set<Letter> }

// `plain` is the product of the operands that have just one term.
pub fn Agenda.new(take waiting: List<Operand>, plain: Term, symmetries: Symmetries) -> Agenda {
  var links = List<List<Letter>>()

  // Links have no say in the first choice, or in the last.
  if waiting.size > 2 {
    for piece in ordering.split_into_pieces(plain.factors, symmetries) {
      open = checking.free_indices(piece.flat_map(factor => factor.indices))
      if open.size > 1 { links.push(open.filter_map(index => index.letter())) }
    }
  }

  Agenda { waiting, links, reached: Set() }
}

pub fn Agenda.is_done(self) -> Bool { @waiting.is_empty() }

// Takes the sum that's summed most with the product so far. Of several, it takes the one that's
// summed most with what's been reached, and then the first.
pub fn Agenda.take_next(edit self, so_far: Operand) -> Operand {
  best = @waiting.find_max_by(
    operand => (
      count_letters(operand, letter => so_far.labels.has(letter)),
      count_letters(operand, letter => @reached.has(letter)),
    )
  ) else panic("no sum is waiting")

  next = @waiting.remove(best)
  for _, label in next.labels {
    if label is :letter(letter) { @reached.add(letter) }
  }

  for link in @links {
    if link.any(letter => @reached.has(letter)) { @reached.extend(link) }
  }

  next
}

fn count_letters(operand: Operand, is_counted: fn(Letter) -> Bool) -> Int {
  operand.labels.count((_, label) => label is :letter(letter) and is_counted(letter))
}
