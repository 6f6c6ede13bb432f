// Takes the Kronecker deltas out of a term.
import ./symmetries { Symmetries }
import ./terms { Factor }

// Where an index is in a product.
data Spot { factor: Size, slot: Size }

// One of a delta's indices, and the index of another factor that it's summed with.
data Link { delta: Spot, partner: Spot }

// Returns none if a delta makes the product zero.
pub fn take_out(take factors: List<Factor>, symmetries: Symmetries) -> List<Factor>? {
  sum_away(edit factors, symmetries)
  if factors.any(factor => value_of(factor, symmetries) == 0) { return none }

  factors.retain(factor => value_of(factor, symmetries) is none)
  factors
}

// One pass is enough, since taking a delta out doesn't link one that had no link.
fn sum_away(edit factors: List<Factor>, symmetries: Symmetries) {
  var at: Size = 0
  while at < factors.size {
    if symmetries.is_delta(factors[at]) and find_link(factors, at) is some(link) {
      contract(edit factors, link)
    } else {
      at += 1
    }
  }
}

// The trace δ^i_i has no link, since it's only summed with itself.
fn find_link(factors: [Factor], delta: Size) -> Link? {
  for slot, index in factors[delta].indices {
    if index.label is :component(_) { continue }

    partner = index.partner()
    for at, factor in factors {
      if at != delta and factor.indices.find(partner) is some(found) {
        return Link {
          delta: Spot { factor: delta, slot },
          partner: Spot { factor: at, slot: found },
        }
      }
    }
  }

  none
}

// The delta's other index has the partner's height, so it can take the partner's place.
fn contract(edit factors: List<Factor>, link: Link) {
  other = factors[link.delta.factor].indices[1 - link.delta.slot]
  factors[link.partner.factor].indices[link.partner.slot] = other
  factors.remove(link.delta.factor)
}

// Returns none unless the factor is a delta with two component numbers.
fn value_of(factor: Factor, symmetries: Symmetries) -> Int? {
  if not symmetries.is_delta(factor) { return none }

  (:component(a), :component(b)) =
    (factor.indices[0].label, factor.indices[1].label) else return none
  if a == b { 1 } else { 0 }
}
