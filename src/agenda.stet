// Chooses which of a product's sums to multiply by next.
//
// Terms can't combine while they differ at an index that's still waiting for its partner. So it
// pays to keep few such indices open, whatever order the product is written in.
import ./checking
import ./multiplying { Operand }
import ./ordering
import ./symmetries { Symmetries }
import ./terms { Letter, Term }

// The tensors outside the sums are multiplied first, and fall into pieces. A piece carries an open
// index on from one sum to another, as g does from one p to the other in g_{ab} p^a p^b.
//
// `piece_letters` has the free letters of each piece that has two or more. `reached` has the
// letters of the sums that have been taken, and of the pieces that those touch.
pub type Agenda { waiting: List<Operand>, piece_letters: List<List<Letter>>, reached: Set<Letter> }

// `plain` is the product of the operands that have just one term.
pub fn Agenda.new(take waiting: List<Operand>, plain: Term, symmetries: Symmetries) -> Agenda {
  var piece_letters = List<List<Letter>>()

  // Pieces have no say in the first choice, or in the last.
  if waiting.size > 2 {
    for piece in ordering.split_into_pieces(plain.factors, symmetries) {
      open = checking.free_indices(piece.flat_map(factor => factor.indices))
      if open.size > 1 { piece_letters.push(open.filter_map(index => index.letter())) }
    }
  }

  Agenda { waiting, piece_letters, reached: Set() }
}

pub fn Agenda.size(self) -> Size { @waiting.size }

// Takes the sum that closes the most open indices of the product so far.
//
// That often ties, since the product has all the pieces from the start: among sixteen copies of
// g_{ab} p^a p^b, every p closes one index. Taking all the first p's would leave 2^16 terms that
// can't combine. So the second key prefers the sum that carries on from those already taken, which
// here is the other p of the same g. Any tie that's left goes to the first.
//
// The second key only breaks ties, because it doesn't count the indices that a sum closes on pieces
// that haven't been reached, and so can pass over one that closes more. Putting it first speeds up
// some chains of projectors, but slows other products down.
pub fn Agenda.take_next(edit self, so_far: Operand) -> Operand {
  best = @waiting.find_max_by(
    operand => (
      count_letters(operand, letter => so_far.labels.has(letter)),
      count_letters(operand, letter => @reached.has(letter)),
    )
  ) else panic("no sum is waiting")

  next = @waiting.remove(best)
  for _, label in next.labels {
    if label is :letter(letter) { @reached.add(letter) }
  }

  for letters in @piece_letters {
    if letters.any(letter => @reached.has(letter)) { @reached.extend(letters) }
  }

  next
}

fn count_letters(operand: Operand, is_counted: fn(Letter) -> Bool) -> Int {
  operand.labels.count((_, label) => label is :letter(letter) and is_counted(letter))
}
