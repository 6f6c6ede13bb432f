// The lemmas behind the claims in ordering.stet.
part of ordering

proof fn each_factor_is_picked_once(factors: [Factor], positions: [Size]) {
  require is_order_of(positions, factors.size),
    every position in positions { position < factors.size }
  claim is_permutation(positions.map(position => factors[position]), factors)

  if factors.first() is some(first) {
    numbers = positions.map(position => Int(position))
    permutation_map(numbers, range_list(0, factors.size), at => factors.get(at) else first)
    prove numbers.map(at => factors.get(at) else first)
      == positions.map(position => factors[position])
  }
}

proof fn each_piece_is_a_part(pieces: [List<Factor>], at: Int, factors: [Factor]) {
  require 0 <= at < pieces.size, is_permutation(pieces.flat_map(piece => piece), factors)
  claim is_part_of(pieces[at], factors)

  prove every factor: Factor { pieces[at].count_of(factor) <= factors.count_of(factor) } by {
    counts_add_up(pieces, piece => piece, factor)
  }
}
