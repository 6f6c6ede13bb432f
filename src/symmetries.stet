// What's declared of the tensors: which indices of each may swap, what a swap does to the sign, and
// which tensor is the Kronecker delta.
part proofs/symmetries

import ./signs { Sign }
import ./terms { Factor, Index }

pub type Symmetry = symmetric | antisymmetric

// A slot is a position in a tensor's list of indices. Any two slots of a group may swap.
pub data Group { symmetry: Symmetry, slots: List<Size> }

// A tensor is known by its name and its rank, so R, R_{ij} and R^i_{jkl} are three tensors.
pub data Declaration { name: Text, rank: Size, group: Group }
  where not group.slots.is_empty() and group.slots.all(slot => slot < rank)

// A slot would be in both a symmetric and an antisymmetric group, which only a zero tensor allows.
pub data Contradiction { name: Text }

// Only one name can be the Kronecker delta, and `first` already is.
pub data SecondDelta { first: Text }

pub spec fn Group.overlaps(self, other: Group) -> Bool {
  any slot in @slots { other.slots.has(slot) }
}

// A group lists some of a tensor's slots, in rising order.
pub spec fn Group.fits(self, rank: Int) -> Bool {
  @slots.size > 0 and every later, slot in @slots {
    slot < rank and every earlier in 0..later { @slots[earlier] < slot }
  }
}

// One tensor's groups share no slots.
pub spec fn are_valid(groups: [Group], rank: Int) -> Bool {
  every later, group in groups {
    group.fits(rank) and every earlier in 0..later { not groups[earlier].overlaps(group) }
  }
}

pub spec fn may_swap(groups: [Group], symmetry: Symmetry, a: Size, b: Size) -> Bool {
  any group in groups {
    group.symmetry == symmetry and group.slots.has(a) and group.slots.has(b)
  }
}

// A slot is in a new group, or may already swap with one that is.
spec fn is_joined(slot: Size, added: Group, groups: [Group]) -> Bool {
  added.slots.has(slot) or any group in groups { group.slots.has(slot) and group.overlaps(added) }
}

// `after` allows the swaps of `before`, those of `added`, and no others but what follows from them.
pub spec fn is_merged(after: [Group], before: [Group], added: Group) -> Bool {
  every symmetry: Symmetry {
    every a: Size {
      every b: Size {
        is_new =
          symmetry == added.symmetry and is_joined(a, added, before) and is_joined(b, added, before)
        may_swap(after, symmetry, a, b) == (is_new or may_swap(before, symmetry, a, b))
      }
    }
  }
}

pub type Symmetries {
  groups: Map<(Text, Size), List<Group>>,
  pub readonly delta_name: Text? = none,
}
  claim every (_, rank), groups in @groups { are_valid(groups, rank) }

pub spec fn Symmetries.declared(self, name: Text, rank: Size) -> [Group] {
  @groups.get((name, rank)) else []
}

pub fn Symmetries.new() -> Symmetries {
  claim every name: Text {
    every rank: Size { result.declared(name, rank).is_empty() }
  }

  Symmetries { groups: Map() }
}

// Groups that overlap are merged, since their swaps together can exchange any two of their slots.
pub fn Symmetries.declare(edit self, declaration: Declaration) {
  spec added = declaration.group
  spec before = (old self).declared(declaration.name, declaration.rank)
  claim fails == any group in before { group.overlaps(added) and group.symmetry != added.symmetry }

  claim if succeeds {
    is_merged(@declared(declaration.name, declaration.rank), before, added)
  }

  claim every name: Text {
    every rank: Size {
      (succeeds and name == declaration.name and rank == declaration.rank)
        or @declared(name, rank) == (old self).declared(name, rank)
    }
  }

  Group { symmetry, slots } = declaration.group
  edit groups = @groups.get_or_insert((declaration.name, declaration.rank), [])
  overlapping = groups.filter(group => group.slots.any(slot => slots.has(slot)))
  prove every group: Group {
    overlapping.has(group) == (before.has(group) and group.overlaps(added))
  }

  if overlapping.any(group => group.symmetry != symmetry) {
    fail Contradiction { name: declaration.name }
  }

  merged = Group { symmetry, slots: all_slots(slots, overlapping) }
  prove every slot: Size { merged.slots.has(slot) == is_joined(slot, added, before) }
  prove merged.fits(declaration.rank)
  groups.retain(group => not overlapping.has(group))
  proof merging_keeps_groups_valid(before, added, groups, merged, declaration.rank)
  proof merging_allows_the_right_swaps(before, added, groups, merged, declaration.rank)
  groups.push(merged)
}

fn all_slots(slots: [Size], groups: [Group]) -> List<Size> {
  claim every later, slot in result {
    every earlier in 0..later { result[earlier] < slot }
  }

  claim every slot: Size {
    result.has(slot) == (slots.has(slot) or any group in groups { group.slots.has(slot) })
  }

  var all = slots + groups.flat_map(group => group.slots)
  all.sort()
  all.dedup()
  all
}

// Makes a name the Kronecker delta, which is symmetric. It stays the delta even if that's a
// contradiction, so that a second name is still refused.
pub fn Symmetries.declare_delta(edit self, name: Text) {
  if @delta_name is some(first) and first != name { fail SecondDelta { first } }

  @delta_name = name
  @declare(Declaration { name, rank: 2, group: Group { symmetry: :symmetric, slots: [0, 1] } })
}

// With both indices at one height, the delta's name is that of an ordinary tensor.
pub fn Symmetries.is_delta(self, factor: Factor) -> Bool {
  @delta_name is some(name) and factor.name == name and factor.is_one_up_one_down()
}

pub fn Symmetries.groups_of(self, factor: Factor) -> [Group] {
  from self
  claim result == @declared(factor.name, factor.indices.size)
  claim are_valid(result, factor.indices.size)

  if @groups.get((factor.name, factor.indices.size)) is some(groups) { groups } else { [] }
}

pub spec fn Group.indices_in(self, indices: [Index]) -> [Index] {
  require every slot in @slots { slot < indices.size }

  @slots.map(slot => indices[slot])
}

pub spec fn are_in_order(indices: [Index]) -> Bool {
  every later, index in indices {
    every earlier in 0..later { not (index.order() < indices[earlier].order()) }
  }
}

// `after` has each group's own indices in order, and every other index where it was.
pub spec fn is_sorted_within(groups: [Group], after: [Index], before: [Index]) -> Bool {
  after.size == before.size
    and (every group in groups {
      group.fits(before.size)
        and is_permutation(group.indices_in(after), group.indices_in(before))
        and are_in_order(group.indices_in(after))
    })
    and every slot, index in before {
      after[slot] == index or any group in groups { group.slots.has(slot) }
    }
}

// Multiplies the signs of the antisymmetric groups' indices.
pub spec fn sign_within(groups: [Group], indices: [Index]) -> Sign {
  last = groups.last() else return :plus
  others = sign_within(groups[..groups.size - 1], indices)
  if last.symmetry == :symmetric or not last.fits(indices.size) { return others }
  others.times(signs.sign_of(last.indices_in(indices)))
}

// Puts the indices of each group in order. The old factor equals the new one times the result.
pub fn Symmetries.sort_indices(self, edit factor: Factor) -> Sign {
  spec before = old factor.indices
  spec groups = @declared(old factor.name, before.size)
  claim factor.name == old factor.name and is_permutation(factor.indices, before)
  claim is_sorted_within(groups, factor.indices, before)
  claim result == sign_within(groups, before)

  var sign = Sign.plus
  for done, group in @groups_of(factor) {
    invariant factor.name == old factor.name and is_permutation(factor.indices, before)
    invariant is_sorted_within(groups[..done], factor.indices, before)

    indices = group.slots.map(slot => factor.indices[slot])
    prove indices == group.indices_in(before)
    if group.symmetry == :antisymmetric { sign = sign.times(signs.sorting_sign(indices)) }
    spec unsorted = factor.indices
    sorted = indices.sorted_by(index => index.order())
    prove are_in_order(sorted)
    group.rearrange(edit factor.indices, sorted)
    proof one_more_group_is_sorted(groups, done, before, unsorted, factor.indices)
  }

  sign
}

// Two ways to write a tensor that differ by one declared swap are sorted alike. Their signs are
// opposite if the swap is antisymmetric, and the same if it's symmetric.
pub proof fn a_declared_swap_only_changes_the_sign(
  groups: [Group],
  indices: [Index],
  symmetry: Symmetry,
  a: Size,
  b: Size,
) {
  require are_valid(groups, indices.size), a < b < indices.size, may_swap(groups, symmetry, a, b)

  spec swapped = indices.swapped(a, b)
  claim sign_within(groups, swapped)
    == sign_within(groups, indices).times(if symmetry == :antisymmetric { :minus } else { :plus })
  claim every sorted: List<Index> {
    is_sorted_within(groups, sorted, swapped) == is_sorted_within(groups, sorted, indices)
  }

  swapping_changes_one_groups_sign(groups, indices, symmetry, a, b)
  prove every group in groups {
    is_permutation(group.indices_in(swapped), group.indices_in(indices))
  } by {
    swapping_within_a_group(group, indices, a, b)
  }
}

// The claims on `sort_indices` leave it just one answer.
pub proof fn there_is_one_sorted_order(groups: [Group], indices: [Index], a: [Index], b: [Index]) {
  require is_sorted_within(groups, a, indices), is_sorted_within(groups, b, indices)
  claim a == b

  prove every group in groups { group.indices_in(a) == group.indices_in(b) } by {
    permutation_sorted(group.indices_in(a), group.indices_in(b), (x, y) => x.order() < y.order())
  }
}

// Where there's nothing to swap, the sign stays. It's zero only for an antisymmetric repeat.
pub proof fn sorted_groups_keep_their_sign(groups: [Group], indices: [Index]) {
  require is_sorted_within(groups, indices, indices)

  spec has_repeat = any group in groups {
    group.symmetry == :antisymmetric and not signs.are_distinct(group.indices_in(indices))
  }

  claim sign_within(groups, indices) == if has_repeat { :zero } else { :plus }

  if groups.last() is some(last) {
    sorted_groups_keep_their_sign(groups[..groups.size - 1], indices)
    if signs.are_distinct(last.indices_in(indices)) {
      signs.sorted_indices_keep_their_sign(last.indices_in(indices))
    }
  }
}

// Puts a group's own indices back in another order.
fn Group.rearrange(self, edit indices: [Index], reordered: [Index]) {
  proved require @fits(indices.size) and is_permutation(reordered, @indices_in(indices))
  claim is_permutation(indices, old indices) and @indices_in(indices) == reordered
  claim every slot, index in old indices { indices[slot] == index or @slots.has(slot) }

  spec before = indices
  for at, index in reordered {
    invariant every slot, was in before { indices[slot] == was or @slots[..at].has(slot) }
    invariant every any_index: Index {
      indices.count_of(any_index) + @indices_in(before)[..at].count_of(any_index)
        == before.count_of(any_index) + reordered[..at].count_of(any_index)
    }

    indices[@slots[at]] = index
  }
}

// Where an index is in a tensor, as far as swaps can't change it: at a group's first slot, or at
// its own if it's in no group.
pub data Place { slot: Size, is_antisymmetric: Bool }

Place is Ordered

// Returns the place of each of a factor's indices.
pub fn Symmetries.places(self, factor: Factor) -> List<Place> {
  claim result.size == factor.indices.size

  var places = List.filled_by(factor.indices.size, slot => Place { slot, is_antisymmetric: false })
  for group in @groups_of(factor) {
    place = Place { slot: group.slots[0], is_antisymmetric: group.symmetry == :antisymmetric }
    for slot in group.slots { places[slot] = place }
  }

  places
}
