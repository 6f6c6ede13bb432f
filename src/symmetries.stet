// Which indices of each tensor may swap, and what a swap does to the sign.
import ./signs { Sign }
import ./terms { Factor }

pub type Symmetry = symmetric | antisymmetric

// A slot is a position in a tensor's list of indices. Any two slots of a group may swap.
pub data Group { symmetry: Symmetry, slots: List<Size> }

// A tensor is known by its name and its rank, so R, R_{ij} and R^i_{jkl} are three tensors.
pub data Declaration { name: Text, rank: Size, group: Group }

// A slot would be in both a symmetric and an antisymmetric group, which only a zero tensor allows.
pub type Contradiction {}

// A tensor's groups share no slots, and each lists its slots in rising order.
pub type Symmetries { groups: Map<(Text, Size), List<Group>> }

pub fn Symmetries.new() -> Symmetries { Symmetries { groups: Map() } }

// Groups that overlap are merged, since their swaps together can exchange any two of their slots.
pub fn Symmetries.declare(edit self, declaration: Declaration) {
  Group { symmetry, slots } = declaration.group
  edit groups = @groups.get_or_insert((declaration.name, declaration.rank), [])
  overlapping = groups.filter(group => group.slots.any(slot => slots.has(slot)))
  if overlapping.any(group => group.symmetry != symmetry) { fail Contradiction {} }

  var merged = slots + overlapping.flat_map(group => group.slots)
  merged.sort()
  merged.dedup()
  groups.retain(group => not overlapping.has(group))
  groups.push(Group { symmetry, slots: merged })
}

pub fn Symmetries.groups_of(self, factor: Factor) -> [Group] {
  from self

  if @groups.get((factor.name, factor.indices.size)) is some(groups) { groups } else { [] }
}

// Puts the indices of each group in order. The old factor equals the new one times the result.
pub fn Symmetries.sort_indices(self, edit factor: Factor) -> Sign {
  var sign = Sign.plus
  for group in @groups_of(factor) {
    indices = group.slots.map(slot => factor.indices[slot])
    if group.symmetry == :antisymmetric { sign = sign.times(signs.sorting_sign(indices)) }
    for at, index in indices.sorted_by(each => each.order()) {
      factor.indices[group.slots[at]] = index
    }
  }

  sign
}

// Where an index is in a tensor, as far as swaps can't change it: at a group's first slot, or at
// its own if it's in no group.
pub data Place { slot: Size, is_antisymmetric: Bool }

Place is Ordered

// Returns the place of each of a factor's indices.
pub fn Symmetries.places(self, factor: Factor) -> List<Place> {
  var places = List.filled_by(factor.indices.size, slot => Place { slot, is_antisymmetric: false })
  for group in @groups_of(factor) {
    place = Place { slot: group.slots[0], is_antisymmetric: group.symmetry == :antisymmetric }
    for slot in group.slots { places[slot] = place }
  }

  places
}
