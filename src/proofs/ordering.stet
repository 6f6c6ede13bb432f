// The lemmas behind the claims in ordering.stet.
part of ordering

proof fn each_factor_is_picked_once(factors: [Factor], positions: [Size]) {
  require is_order_of(positions, factors.size),
    every position in positions { position < factors.size }
  claim is_permutation(positions.map(position => factors[position]), factors)

  if factors.first() is some(first) {
    numbers = positions.map(position => Int(position))
    permutation_map(numbers, range_list(0, factors.size), at => factors.get(at) else first)
    prove numbers.map(at => factors.get(at) else first)
      == positions.map(position => factors[position])
  }
}
