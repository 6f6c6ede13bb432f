// The sign that comes from putting antisymmetric indices in order.
import ./terms { Index }

// Something that equals its own negative has the sign zero.
pub type Sign = plus | minus | zero

pub table Sign.times(self, other: Sign) -> Sign {
  :zero  | _      => :zero
  _      | :zero  => :zero
  :plus  | :plus  => :plus
  :minus | :minus => :plus
  _      | _      => :minus
}

pub spec fn are_distinct(indices: [Index]) -> Bool {
  every later in 0..indices.size {
    every earlier in 0..later { indices[earlier] != indices[later] }
  }
}

// Counts the pairs of indices that are out of order.
spec fn inversions(indices: [Index]) -> Int {
  claim result >= 0

  last = indices.last() else return 0
  before = indices[..indices.size - 1]
  inversions(before) + before.count(index => last.order() < index.order())
}

pub spec fn sign_of(indices: [Index]) -> Sign {
  if not are_distinct(indices) {
    :zero
  } else if inversions(indices) % 2 == 0 {
    :plus
  } else {
    :minus
  }
}

// Returns the sign that a tensor gains when these indices, in which it's antisymmetric, are sorted.
pub fn sorting_sign(indices: [Index]) -> Sign {
  claim result == sign_of(indices)

  var is_odd = false
  for at, index in indices {
    invariant are_distinct(indices[..at]) and is_odd == (inversions(indices[..at]) % 2 == 1)

    if indices[..at].has(index) { return :zero }
    passed = indices[..at].count(earlier => index.order() < earlier.order())
    if passed % 2 == 1 { is_odd = not is_odd }
  }

  if is_odd { :minus } else { :plus }
}

// With the next lemma, this leaves only one possible sign for each order of the indices.
pub proof fn sorted_indices_keep_their_sign(indices: [Index]) {
  require every later in 0..indices.size {
    every earlier in 0..later { indices[earlier].order() < indices[later].order() }
  }

  claim sign_of(indices) == :plus

  if indices.size > 0 { sorted_indices_keep_their_sign(indices[..indices.size - 1]) }
}

pub proof fn each_swap_flips_the_sign(indices: [Index], left: Int, right: Int) {
  require 0 <= left < right < indices.size
  decreases right
  claim sign_of(indices.swapped(left, right)) == sign_of(indices).times(:minus)

  // Any swap is a shorter one between two swaps of neighbors.
  swapping_neighbors_flips_the_sign(indices, right)
  if left < right - 1 {
    first = indices.swapped(right - 1, right)
    second = first.swapped(left, right - 1)
    each_swap_flips_the_sign(first, left, right - 1)
    swapping_neighbors_flips_the_sign(second, right)

    // Those three swaps, an odd number, have the effect of the one.
    prove second.swapped(right - 1, right) == indices.swapped(left, right)
  }
}

proof fn swapping_neighbors_flips_the_sign(indices: [Index], at: Int) {
  require 0 < at < indices.size
  claim sign_of(indices.swapped(at - 1, at)) == sign_of(indices).times(:minus)

  if are_distinct(indices) { swapping_neighbors_changes_one_inversion(indices, at) }
}

proof fn swapping_neighbors_changes_one_inversion(indices: [Index], at: Int) {
  require 0 < at < indices.size, indices[at - 1] != indices[at]
  decreases indices.size
  claim inversions(indices.swapped(at - 1, at))
    == inversions(indices) + if indices[at - 1].order() < indices[at].order() { 1 } else { -1 }

  end = indices.size - 1
  swapped = indices.swapped(at - 1, at)
  if at < end {
    swapping_neighbors_changes_one_inversion(indices[..end], at)
    prove swapped[..end] == indices[..end].swapped(at - 1, at)
  } else {
    prove swapped[..end] == indices[..end - 1] + [indices[end]]
    prove indices[..end] == indices[..end - 1] + [indices[end - 1]]
  }
}
