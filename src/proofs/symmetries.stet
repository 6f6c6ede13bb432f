// The lemmas behind the claims in symmetries.stet.
part of symmetries

proof fn merging_keeps_groups_valid(
  before: [Group],
  added: Group,
  kept: [Group],
  merged: Group,
  rank: Int,
) {
  require are_valid(before, rank), merged.fits(rank)
  require kept == before.filter(group => not group.overlaps(added))
  require every slot: Size { merged.slots.has(slot) == is_joined(slot, added, before) }
  claim are_valid(kept + [merged], rank)

  prove are_valid(kept, rank)
  prove every group in kept { not group.overlaps(merged) }
}

proof fn merging_allows_the_right_swaps(
  before: [Group],
  added: Group,
  kept: [Group],
  merged: Group,
  rank: Int,
) {
  require merged.symmetry == added.symmetry
  require every group in before {
    not group.overlaps(added) or group.symmetry == added.symmetry
  }

  require kept == before.filter(group => not group.overlaps(added))
  require every slot: Size { merged.slots.has(slot) == is_joined(slot, added, before) }
  claim is_merged(kept + [merged], before, added)
}
