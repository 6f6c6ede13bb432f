// Chooses between Latin and Greek names for the summed indices of an answer.
//
// One Latin letter is enough to make them Latin. Letters count as they're written, even in a term
// that cancels or in a delta that's taken out.
import ./definitions { Definitions }
import ./greek
import ./renaming { Alphabet }
import ./sums { Sum }
import ./symmetries { Symmetries }
import ./terms { Factor, Letter }

// The sum's own letters decide. If it has none, the definitions that it draws on do.
pub fn for_answer(sum: Sum, definitions: Definitions, symmetries: Symmetries) -> Alphabet {
  if has_letter_of(sum, :latin) { return :latin }
  if has_letter_of(sum, :greek) { return :greek }
  drawn_on(sum, definitions, symmetries)
}

// Returns what a definition asks of a sum that leaves the choice to it. Here every letter counts:
// those on both sides of its =, and those of the definitions that it draws on.
pub fn for_definition(
  tensor: Factor,
  sum: Sum,
  definitions: Definitions,
  symmetries: Symmetries,
) -> Alphabet {
  if is_written_with(tensor, :latin) or has_letter_of(sum, :latin) { return :latin }
  drawn_on(sum, definitions, symmetries)
}

fn drawn_on(sum: Sum, definitions: Definitions, symmetries: Symmetries) -> Alphabet {
  used = definitions.used_by(sum, symmetries)
  if used.any(number => definitions.numbered(number).alphabet == :latin) { :latin } else { :greek }
}

fn has_letter_of(sum: Sum, alphabet: Alphabet) -> Bool {
  var is_found = false
  sum.each_tensor(tensor => { is_found = is_found or is_written_with(tensor, alphabet) })
  is_found
}

fn is_written_with(tensor: Factor, alphabet: Alphabet) -> Bool {
  tensor.indices.any(index => index.letter() is some(letter) and alphabet_of(letter) == alphabet)
}

fn alphabet_of(letter: Letter) -> Alphabet {
  if greek.is_letter(letter.base) { :greek } else { :latin }
}
