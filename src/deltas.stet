// Takes the Kronecker deltas out of a term.
part proofs/deltas

import ./checking { has_no_repeats, keeps_free_indices, product_indices }
import ./lists
import ./symmetries { Symmetries }
import ./terms { Factor, Index }

// Where an index is in a product.
data Spot { factor: Size, slot: Size }

// One of a delta's indices, and the index of another factor that it's summed with.
data Link { delta: Spot, partner: Spot }

spec fn is_mixed(factor: Factor) -> Bool { factor.indices is [a, b] and a.height != b.height }

spec fn is_kronecker(factor: Factor, symmetries: Symmetries) -> Bool {
  symmetries.delta_name == factor.name and is_mixed(factor)
}

// A delta has two component numbers, which are equal or aren't.
spec fn has_numbers(factor: Factor, symmetries: Symmetries, are_equal: Bool) -> Bool {
  is_kronecker(factor, symmetries)
    and factor.indices[0].label is :component(a)
    and factor.indices[1].label is :component(b)
    and (a == b) == are_equal
}

spec fn are_summed(a: Index, b: Index) -> Bool {
  a.label is :letter(_) and a.label == b.label and a.height != b.height
}

// None of this factor's indices is summed with another factor's.
spec fn stands_alone(factors: [Factor], position: Int) -> Bool {
  0 <= position < factors.size and every at, factor in factors {
    every own in factors[position].indices {
      every index in factor.indices { at == position or not are_summed(own, index) }
    }
  }
}

spec fn Link.is_in(self, factors: [Factor]) -> Bool {
  @delta.factor != @partner.factor
    and factors.get(@delta.factor)?.indices.get(@delta.slot) is some(summed)
    and factors.get(@partner.factor)?.indices.get(@partner.slot) is some(partner)
    and are_summed(summed, partner)
}

// The linked delta is gone, and its other letter or number is in the partner's place, at the
// partner's height. Nothing else has changed.
spec fn Link.leads(self, after: [Factor], before: [Factor]) -> Bool {
  if not @is_in(before) or not is_mixed(before[@delta.factor]) { return false }

  other = before[@delta.factor].indices[1 - @delta.slot].label
  after.size == before.size - 1 and every at, factor in after {
    source = if at < @delta.factor { at } else { at + 1 }
    factor.name == before[source].name
      and factor.indices.size == before[source].indices.size
      and every slot, was in before[source].indices {
        is_partner = source == @partner.factor and slot == @partner.slot
        factor.indices[slot] == if is_partner { Index { ..was, label: other } } else { was }
      }
  }
}

// Any number of linked deltas have been taken out, one after another.
spec fn is_reached(after: [Factor], before: [Factor], symmetries: Symmetries) -> Bool {
  decreases before.size - after.size

  if after.size >= before.size { return after == before }
  any middle: List<Factor> {
    middle.size == after.size + 1 and is_reached(middle, before, symmetries) and any link: Link {
      link.leads(after, middle) and is_kronecker(middle[link.delta.factor], symmetries)
    }
  }
}

// Linked deltas have been taken out until there are none.
spec fn is_summed_away(after: [Factor], before: [Factor], symmetries: Symmetries) -> Bool {
  is_reached(after, before, symmetries) and every at, factor in after {
    not is_kronecker(factor, symmetries) or stands_alone(after, at)
  }
}

// Summing the deltas away leaves one with two different numbers.
pub spec fn comes_to_zero(factors: [Factor], symmetries: Symmetries) -> Bool {
  any summed: List<Factor> {
    is_summed_away(summed, factors, symmetries)
      and any factor in summed { has_numbers(factor, symmetries, are_equal: false) }
  }
}

// Summing the deltas away leaves none with two different numbers. It leaves `rest`, and any with
// two equal ones.
pub spec fn comes_to(rest: [Factor], factors: [Factor], symmetries: Symmetries) -> Bool {
  any summed: List<Factor> {
    is_summed_away(summed, factors, symmetries)
      and (every factor in summed { not has_numbers(factor, symmetries, are_equal: false) })
      and rest == summed.filter(factor => not has_numbers(factor, symmetries, are_equal: true))
  }
}

pub fn has_any(factors: [Factor], symmetries: Symmetries) -> Bool {
  claim result or comes_to(factors, factors, symmetries)

  factors.any(factor => symmetries.is_delta(factor))
}

// Returns none if a delta makes the product zero.
pub fn take_out(take factors: List<Factor>, symmetries: Symmetries) -> List<Factor>? {
  spec before = old factors
  claim if result is none { comes_to_zero(before, symmetries) }
  claim if result is some(rest) { comes_to(rest, before, symmetries) }

  // The free indices and their heights are as they were, and no letter is now written twice.
  claim if result is some(rest) and has_no_repeats(product_indices(before)) {
    keeps_free_indices(product_indices(rest), product_indices(before))
  }

  sum_away(edit factors, symmetries)
  if factors.any(factor => value_of(factor, symmetries) == 0) { return none }

  spec summed = factors
  factors.retain(factor => value_of(factor, symmetries) is none)
  proof numbered_deltas_have_no_letters(summed, symmetries)
  proof losing_pairs_keeps_free_indices(product_indices(factors), product_indices(before))
  factors
}

// One pass is enough, since taking a delta out doesn't link one that had no link.
fn sum_away(edit factors: List<Factor>, symmetries: Symmetries) {
  spec before = old factors
  claim is_summed_away(factors, before, symmetries)
  claim loses_only_pairs(product_indices(factors), product_indices(before))

  var at: Size = 0
  while at < factors.size {
    // The deltas that have been passed stay unlinked.
    invariant every done in 0..at {
      not is_kronecker(factors[done], symmetries) or stands_alone(factors, done)
    }

    if symmetries.is_delta(factors[at]) and find_link(factors, at) is some(link) {
      spec middle = factors
      contract(edit factors, link)
      proof a_step_links_no_earlier_delta(link, factors, middle, symmetries)
    } else {
      at += 1
    }
  }
}

// The trace δ^i_i has no link, since it's only summed with itself.
fn find_link(factors: [Factor], delta: Size) -> Link? {
  proved require delta < factors.size
  claim if result is some(link) {
    link.is_in(factors) and link.delta.factor == delta
  } else {
    stands_alone(factors, delta)
  }

  for slot, index in factors[delta].indices {
    if index.label is :component(_) { continue }

    partner = index.partner()
    for at, factor in factors {
      if at != delta and factor.indices.find(partner) is some(found) {
        return Link {
          delta: Spot { factor: delta, slot },
          partner: Spot { factor: at, slot: found },
        }
      }
    }
  }

  none
}

// The delta's other index has the partner's height, so it can take the partner's place.
fn contract(edit factors: List<Factor>, link: Link) {
  proved require link.is_in(factors) and is_mixed(factors[link.delta.factor])
  claim link.leads(factors, old factors)
  claim loses_only_pairs(product_indices(factors), product_indices(old factors))

  spec before = factors
  spec summed = factors[link.delta.factor].indices[link.delta.slot]
  other = factors[link.delta.factor].indices[1 - link.delta.slot]
  factors[link.partner.factor].indices[link.partner.slot] = other
  factors.remove(link.delta.factor)
  prove every index: Index {
    times_lost(index, product_indices(factors), product_indices(before))
      == if index.label == summed.label { 1 } else { 0 }
  } by {
    lists.counts_add_up(before, factor => factor.indices, index)
    lists.counts_add_up(factors, factor => factor.indices, index)
  }
}

// Returns none unless the factor is a delta with two component numbers.
fn value_of(factor: Factor, symmetries: Symmetries) -> Int? {
  if not symmetries.is_delta(factor) { return none }

  (:component(a), :component(b)) =
    (factor.indices[0].label, factor.indices[1].label) else return none
  if a == b { 1 } else { 0 }
}
