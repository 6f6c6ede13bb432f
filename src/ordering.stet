// Chooses the order of a product's factors, so that equal products get the same standard form.
//
// Sorting by name isn't enough, since a tensor can appear many times. So the factors are ranked by
// what they're summed with. Where that leaves a tie, each factor is tried first in turn, and the
// least form wins. This is how graphs are given canonical labels.
part proofs/ordering

import graph { UnionFind }
import ./forms { Contraction, Form }
import ./lists { counts_add_up, reordering_pieces_keeps_their_items }
import ./renaming { Names }
import ./symmetries { Symmetries }
import ./terms { Factor, FactorOrder }

// Two orders of a product gave the same form with opposite signs, or one gave the sign zero.
type EqualsItsNegative {}

// For each factor, the number of factors that must come before it. Equal ranks are a tie.
type Ranks = List<Size>

// Factors that are joined by summed indices.
type Piece {
  factors: List<Factor>,
  contractions: List<Contraction>,
  symmetries: read Symmetries,
  names: read Names,
}

// Each position below `count` is listed once.
spec fn is_order_of(positions: [Size], count: Int) -> Bool {
  is_permutation(positions.map(position => Int(position)), range_list(0, count))
}

// One order of a piece's factors, as their positions in the piece, and the form that it gives.
data Arrangement { positions: List<Size>, form: Form }

fn Arrangement.order(self) -> List<FactorOrder> { terms.product_order(@form.factors) }

spec fn Piece.has_form(self, form: Form) -> Bool { form.is_form_of(@factors, @symmetries, @names) }

spec fn Piece.is_zero(self) -> Bool { forms.equals_its_negative(@factors, @symmetries, @names) }

spec fn is_part_of(chosen: [Factor], factors: [Factor]) -> Bool {
  every factor: Factor { chosen.count_of(factor) <= factors.count_of(factor) }
}

// Some of a product's factors, which aren't summed with the others, equal their own negative.
pub spec fn vanishes(factors: [Factor], symmetries: Symmetries, names: Names) -> Bool {
  any chosen: List<Factor> {
    is_part_of(chosen, factors) and forms.equals_its_negative(chosen, symmetries, names)
  }
}

// Returns the factors in their standard order, or none if the product equals its own negative.
pub fn standard_order(factors: [Factor], symmetries: Symmetries, names: Names) -> List<Factor>? {
  claim if result is some(ordered) { is_permutation(ordered, factors) }
  claim if result is none { vanishes(factors, symmetries, names) }

  // With nothing summed, each factor is a piece of its own, and there's nothing to search for.
  if factors.all(factor => is_settled(factor, names)) {
    return factors.sorted_by(factor => sorted_order(factor, symmetries))
  }

  var pieces = List<(List<FactorOrder>, List<Factor>)>()
  unordered = split_into_pieces(factors, symmetries)
  for done, joined in unordered {
    invariant is_permutation(
      pieces.flat_map(piece => piece.1),
      unordered[..done].flat_map(piece => piece),
    )

    proof each_piece_is_a_part(unordered, done, factors)
    contractions = forms.contractions(joined, symmetries)
    if forms.has_canceling_pair(joined, contractions, symmetries, names) { return none }

    piece = Piece { factors: joined, contractions, symmetries, names }
    var orbits = UnionFind.new()
    best = piece.search(piece.refine(piece.first_ranks()), edit orbits) catch _ { return none }
    arranged = best.positions.map(position => joined[position])
    proof each_factor_is_picked_once(joined, best.positions)
    prove is_permutation(arranged, joined)
    pieces.push((best.order(), arranged))
  }

  spec unsorted = pieces
  pieces.sort_by(piece => piece.0[..])
  proof reordering_pieces_keeps_their_items(pieces, unsorted, piece => piece.1)
  pieces.flat_map(piece => piece.1).sorted_by(factor => factor.name[..])
}

fn is_settled(factor: Factor, names: Names) -> Bool {
  factor.indices.all(index => index.letter() is not some(letter) or names.free.has(letter))
}

fn sorted_order(take factor: Factor, symmetries: Symmetries) -> FactorOrder {
  _ = symmetries.sort_indices(edit factor)
  factor.order()
}

// Groups the factors that are joined by summed indices. Each such group is called a piece.
pub fn split_into_pieces(factors: [Factor], symmetries: Symmetries) -> List<List<Factor>> {
  claim is_permutation(result.flat_map(piece => piece), factors)

  var joined = UnionFind.new(), pieces = Map<Size, List<Factor>>()
  for contraction in forms.contractions(factors, symmetries) {
    _ = joined.union(contraction.first.factor, contraction.second.factor)
  }

  for position, factor in factors {
    invariant every counted: Factor {
      pieces.values().sum(piece => piece.count_of(counted)) == factors[..position].count_of(counted)
    }

    pieces.get_or_insert(joined.find(position), []).push(factor)
  }

  prove every counted: Factor {
    pieces.values().flat_map(piece => piece).count_of(counted) == factors.count_of(counted)
  } by {
    counts_add_up(pieces.values(), piece => piece, counted)
  }

  pieces.values()
}

// Ranks the factors by their names, and by the indices that aren't summed.
fn Piece.first_ranks(self) -> Ranks {
  claim result.size == @factors.size

  rank_by(@factors.map(factor => {
    var fixed = List<(Size, terms.IndexOrder)>()
    for slot, place in @symmetries.places(factor) {
      index = factor.indices[slot]
      is_summed = index.letter() is some(letter) and not @names.free.has(letter)
      if not is_summed { fixed.push((place.slot, index.order())) }
    }

    (copy factor.name, factor.indices.size, fixed.sorted())
  }))
}

// Breaks ties by the ranks of each factor's neighbors, for as long as that breaks any.
fn Piece.refine(self, take ranks: Ranks) -> Ranks {
  claim result.size == old ranks.size

  while has_tie(ranks) {
    var keys = ranks.map(rank => (rank, List<(Size, Bool, Size, Size)>()))
    for Contraction { first, second, first_height, .. } in @contractions {
      for (own, is_down, other) in [
        (first, first_height == :down, second),
        (second, first_height == :up, first),
      ] {
        keys[own.factor].1.push((own.place.slot, is_down, ranks[other.factor], other.place.slot))
      }
    }

    for edit key in keys { key.1.sort() }
    refined = rank_by(keys)
    if refined == ranks { break }
    ranks = refined
  }

  ranks
}

// Breaks a tie in favor of one factor.
fn Piece.put_first(self, ranks: Ranks, chosen: Size) -> Ranks {
  claim result.size == ranks.size

  @refine(rank_by(List.filled_by(ranks.size, position => (ranks[position], position != chosen))))
}

// Returns the arrangement with the least form, of those that agree with `ranks`.
//
// `orbits` starts empty, and gathers the factors that can trade places under `ranks`. Only one of
// each orbit has to be tried, or S_{abc…} v^a v^b v^c … would take factorial time.
fn Piece.search(self, ranks: Ranks, edit orbits: UnionFind) -> Arrangement {
  proved require ranks.size == @factors.size
  claim if succeeds {
    is_order_of(result.positions, ranks.size) and @has_form(result.form)
  }

  claim if fails { @is_zero() }

  if not has_tie(ranks) { return @arrange(ranks) }

  tied = first_tie(ranks)
  first_branch = @put_first(ranks, tied[0])
  var best = @search(first_branch, edit orbits), tried = List<Size>(), samples = List<Arrangement>()
  tried.push(tied[0])
  samples.push(@sample(first_branch))
  for factor in tied[1..] {
    invariant @has_form(best.form) and every earlier in samples { @has_form(earlier.form) }

    if tried.any(other => orbits.find(other) == orbits.find(factor)) { continue }

    // If one form in this branch matches one in an earlier branch, then they all do.
    branch = @put_first(ranks, factor)
    sample = @sample(branch)
    if samples.any(earlier => note_if_same(earlier, sample, edit orbits)) { continue }

    var branch_orbits = UnionFind.new()
    found = @search(branch, edit branch_orbits)
    if not note_if_same(best, found, edit orbits) and found.order() < best.order() { best = found }
    tried.push(factor)
    samples.push(sample)
  }

  best
}

// Returns any one arrangement that agrees with `ranks`.
fn Piece.sample(self, take ranks: Ranks) -> Arrangement {
  proved require ranks.size == @factors.size
  claim if succeeds { @has_form(result.form) } else { @is_zero() }

  while first_tie(ranks).first() is some(factor) { ranks = @put_first(ranks, factor) }
  @arrange(ranks)
}

fn Piece.arrange(self, ranks: Ranks) -> Arrangement {
  proved require ranks.size == @factors.size
  claim if succeeds {
    is_order_of(result.positions, ranks.size) and @has_form(result.form)
  }

  claim if fails { @is_zero() }

  positions = positions_by(ranks)
  ordered = positions.map(position => @factors[position])
  form = forms.standard_form(ordered, @symmetries, @names)
  proof each_factor_is_picked_once(@factors, positions)
  if form.sign == :zero { fail EqualsItsNegative {} }
  Arrangement { positions, form }
}

// Returns whether two arrangements have the same form. If so, their factors can trade places.
fn note_if_same(a: Arrangement, b: Arrangement, edit orbits: UnionFind) -> Bool {
  claim fails == (a.form.factors == b.form.factors and a.form.sign != b.form.sign)

  if a.form.factors != b.form.factors { return false }
  if a.form.sign != b.form.sign { fail EqualsItsNegative {} }

  for at, position in a.positions { _ = orbits.union(position, b.positions[at]) }
  true
}

// With no tie, the ranks are 0, 1, 2 and so on, and each tie lowers their sum.
fn has_tie(ranks: Ranks) -> Bool { 2 * ranks.sum() < ranks.size * (ranks.size - 1) }

// Returns the factors that share the lowest tied rank, which is none of them if there's no tie.
fn first_tie(ranks: Ranks) -> List<Size> {
  for tied in positions_by(ranks).chunks_by(position => ranks[position]) {
    if tied.size > 1 { return copy tied }
  }

  []
}

fn rank_by<K: Ordered>(keys: [K]) -> Ranks {
  claim result.size == keys.size

  positions = positions_by(keys)
  var ranks: Ranks = List.filled(keys.size, 0)
  for at in 1..positions.size {
    (previous, position) = (positions[at - 1], positions[at])
    ranks[position] = if keys[previous] == keys[position] { ranks[previous] } else { at }
  }

  ranks
}

// Lists the positions of the keys, from the least key to the greatest.
fn positions_by<K: Ordered>(keys: [K]) -> List<Size> {
  claim is_order_of(result, keys.size)

  var positions = List.filled_by(keys.size, position => Size(position))
  positions.sort_with((a, b) => keys[a] < keys[b])
  positions
}
