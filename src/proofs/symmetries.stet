// The lemmas behind the claims in symmetries.stet.
part of symmetries

proof fn merging_keeps_groups_valid(
  before: [Group],
  added: Group,
  kept: [Group],
  merged: Group,
  rank: Int,
) {
  require are_valid(before, rank), merged.fits(rank)
  require kept == before.filter(group => not group.overlaps(added))
  require every slot: Size { merged.slots.has(slot) == is_joined(slot, added, before) }
  claim are_valid(kept + [merged], rank)

  prove every group in kept { not group.overlaps(merged) }
}

proof fn merging_allows_the_right_swaps(
  before: [Group],
  added: Group,
  kept: [Group],
  merged: Group,
  rank: Int,
) {
  require merged.symmetry == added.symmetry
  require every group in before {
    not group.overlaps(added) or group.symmetry == added.symmetry
  }

  require kept == before.filter(group => not group.overlaps(added))
  require every slot: Size { merged.slots.has(slot) == is_joined(slot, added, before) }
  claim is_merged(kept + [merged], before, added)
}

proof fn one_more_group_is_sorted(
  groups: [Group],
  done: Int,
  first: [Index],
  before: [Index],
  after: [Index],
) {
  require 0 <= done < groups.size, are_valid(groups, first.size), after.size == first.size
  require is_sorted_within(groups[..done], before, first)
  require is_permutation(groups[done].indices_in(after), groups[done].indices_in(first))
  require are_in_order(groups[done].indices_in(after))
  require every slot, index in before { after[slot] == index or groups[done].slots.has(slot) }
  claim is_sorted_within(groups[..done + 1], after, first)

  prove every group in groups[..done] { group.indices_in(after) == group.indices_in(before) }
}

proof fn swapping_within_a_group(group: Group, indices: [Index], a: Size, b: Size) {
  require group.fits(indices.size), a < b < indices.size, group.slots.has(a) == group.slots.has(b)

  spec before = group.indices_in(indices)
  spec after = group.indices_in(indices.swapped(a, b))
  claim is_permutation(after, before)
  claim if group.slots.has(a) {
    signs.sign_of(after) == signs.sign_of(before).times(:minus)
  } else {
    after == before
  }

  if group.slots.find(a) is some(left) and group.slots.find(b) is some(right) {
    prove after == before.swapped(left, right)
    signs.each_swap_flips_the_sign(before, left, right)
  }
}

proof fn swapping_changes_one_groups_sign(
  groups: [Group],
  indices: [Index],
  symmetry: Symmetry,
  a: Size,
  b: Size,
) {
  require a < b < indices.size, are_valid(groups, indices.size)
  require every group in groups {
    group.slots.has(a) == group.slots.has(b)
      and (group.symmetry == symmetry or not group.slots.has(a))
  }

  claim sign_within(groups, indices.swapped(a, b)) == sign_within(groups, indices).times(
    if symmetry == :antisymmetric and may_swap(groups, symmetry, a, b) { :minus } else { :plus }
  )

  if groups.last() is some(last) {
    swapping_changes_one_groups_sign(groups[..groups.size - 1], indices, symmetry, a, b)
    swapping_within_a_group(last, indices, a, b)
  }
}
