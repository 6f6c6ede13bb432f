// The lemmas behind the claims in symmetries.stet.
part of symmetries

proof fn merging_keeps_groups_valid(
  before: [Group],
  added: Group,
  kept: [Group],
  merged: Group,
  rank: Int,
) {
  require are_valid(before, rank), merged.fits(rank)
  require kept == before.filter(group => not group.overlaps(added))
  require every slot: Size { merged.slots.has(slot) == is_joined(slot, added, before) }
  claim are_valid(kept + [merged], rank)

  prove are_valid(kept, rank)
  prove every group in kept { not group.overlaps(merged) }
}

proof fn merging_allows_the_right_swaps(
  before: [Group],
  added: Group,
  kept: [Group],
  merged: Group,
  rank: Int,
) {
  require merged.symmetry == added.symmetry
  require every group in before {
    not group.overlaps(added) or group.symmetry == added.symmetry
  }

  require kept == before.filter(group => not group.overlaps(added))
  require every slot: Size { merged.slots.has(slot) == is_joined(slot, added, before) }
  claim is_merged(kept + [merged], before, added)
}

proof fn one_more_group_is_sorted(
  groups: [Group],
  done: Int,
  first: [Index],
  before: [Index],
  after: [Index],
) {
  require 0 <= done < groups.size, are_valid(groups, first.size), after.size == first.size
  require is_sorted_within(groups[..done], before, first)
  require is_permutation(groups[done].indices_in(after), groups[done].indices_in(first))
  require are_in_order(groups[done].indices_in(after))
  require every slot, index in before { after[slot] == index or groups[done].slots.has(slot) }
  claim is_sorted_within(groups[..done + 1], after, first)

  prove every group in groups[..done] { group.indices_in(after) == group.indices_in(before) }
}
