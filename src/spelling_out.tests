import random { Rng }
import ./helpers { answer, answers, mistakes }
import ./samples { fresh_name, permutations }

const plane = Space { first: 1, last: 2 }

test "a matrix product has a line for each choice of its free indices" {
  expect answers(`A^i_j B^j_k`, plane) == [
    `A^i_j B^j_k`,
    `  i=1 k=1: A^1_1 B^1_1 + A^1_2 B^2_1`,
    `  i=1 k=2: A^1_1 B^1_2 + A^1_2 B^2_2`,
    `  i=2 k=1: A^2_1 B^1_1 + A^2_2 B^2_1`,
    `  i=2 k=2: A^2_1 B^1_2 + A^2_2 B^2_2`,
  ]
}

test "components are tidied too" {
  expect answers(`antisymmetric F_ij; F_ij`, plane)
    == [`F_{ij}`, `  i=1 j=1: 0`, `  i=1 j=2: F_{12}`, `  i=2 j=1: -F_{12}`, `  i=2 j=2: 0`]
  expect answers(`symmetric g_ij; 1/2 g_ab v^a v^b`, plane)[1]
    == `  = 1/2 g_{11} v^1 v^1 + g_{12} v^1 v^2 + 1/2 g_{22} v^2 v^2`
}

test "a term can vanish in just some dimensions" {
  expect answers(`antisymmetric e_ijk; e_ijk u^i v^j w^k`, plane)[1] == `  = 0`
}

test "an antisymmetric tensor with more indices than there are numbers is zero at once" {
  input = `antisymmetric e_abcdefghijklmnop; e_abcdefghijklmnop T^abcdefghijklmnop`
  expect answers(input, Space.new(15, false))[1] == `  = 0`
}

test "antisymmetric indices at different heights can have the same number" {
  expect answers(`antisymmetric F_ij; F^i_j A^j_i`, Space.new(1, false))[1] == `  = A^1_1 F^1_1`
}

test "a determinant has a term for each permutation" {
  input = `antisymmetric ε_abc; 1/6 ε_abc ε^ijk A^a_i A^b_j A^c_k`
  expect answers(input, Space.new(3, false))[1].replace(` ε^{123} ε_{123}`, "")
    == "  = A^1_1 A^2_2 A^3_3 - A^1_1 A^2_3 A^3_2 - A^1_2 A^2_1 A^3_3 + A^1_2 A^2_3 A^3_1"
      + " + A^1_3 A^2_1 A^3_2 - A^1_3 A^2_2 A^3_1"
}

test "the trace of the delta stays in the tidied line, and is the dimension below it" {
  input = `kronecker δ^i_j; δ^a_a δ^b_b δ^c_c δ^d_d δ^e_e δ^f_f δ^g_g δ^h_h; δ^i_i - 10`
  tidied: List<Text> = [`δ^i_i δ^j_j δ^k_k δ^l_l δ^m_m δ^n_n δ^p_p δ^q_q`, `-10 + δ^i_i`]
  expect answers(input) == tidied
  expect answers(input, Space.new(10, false)) == [tidied[0], `  = 100000000`, tidied[1], `  = 0`]
}

test "the pieces of a term keep its sign, its coefficient and its free indices" {
  input = `kronecker δ^i_j; antisymmetric F_ij; 1/32 x F_ij A^a_a ` + `(δ^a_a)`.repeat(4)
  expect answers(input, plane)[1..] == [
    `  i=1 j=1: 0`,
    `  i=1 j=2: 1/2 A^1_1 F_{12} x + 1/2 A^2_2 F_{12} x`,
    `  i=2 j=1: -1/2 A^1_1 F_{12} x - 1/2 A^2_2 F_{12} x`,
    `  i=2 j=2: 0`,
  ]
}

test "an antisymmetric tensor with a component number is spelled out beside traces" {
  input = """
    kronecker δ^i_j; antisymmetric ε_\{ijk}
    1/6 x ε_\{1jk} u^j v^k δ^a_a
    ε_\{ijk} u^i u^j v^k
    ε_\{12k} ε^\{12k} A^a_a δ^b_b
    """

  expect answers(input, Space.new(3, false)) == [
    `1/6 u^i v^j x δ^k_k ε_{1ij}`,
    `  = 1/2 u^2 v^3 x ε_{123} - 1/2 u^3 v^2 x ε_{123}`,
    `0`,
    `A^i_i δ^j_j ε^{12k} ε_{12k}`,
    `  = 3 A^1_1 ε^{123} ε_{123} + 3 A^2_2 ε^{123} ε_{123} + 3 A^3_3 ε^{123} ε_{123}`,
  ]
}

test "a small piece that's zero spares the others" {
  chain = List.filled_by(40, at => "M^{fresh_name(at)}_{fresh_name((at + 1) % 40)}").join(" ")
  expect answers("antisymmetric e_ijk; {chain} e_abc u^a v^b w^c", plane)[1] == `  = 0`
}

test "a term with no summed index is counted once, and a sum that cancels isn't spelled out" {
  expect answers(`A^i_i + 3; v^i - v^i`, plane) == [`3 + A^i_i`, `  = 3 + A^1_1 + A^2_2`, `0`]
}

test "components past 9 are in order, and in parentheses" {
  expect answers(`A^i_i`, Space { first: 9, last: 10 })[1] == `  = A^9_9 + A^(10)_(10)`
}

test "a component has to exist" {
  expect mistakes(`v^1 + v^3`, plane)
    == ["1:7: this term has component 3, but indices run from 1 to 2"]
  expect mistakes(`v^0`, plane).size == 1
  expect mistakes("define w = v^3\na\n", plane)
    == ["1:12: this term has component 3, but indices run from 1 to 2"]
}

test "the largest dimension and component don't overflow" {
  largest = Int.max_value()
  expect answers("v^({largest})", Space.new(largest, false))[1] == "  = v^({largest})"
}

test "a sum with brackets is spelled out, even if one of them cancels" {
  expect answers(`(u^i u_i) u^i; (u^i - u^i) x; u^i + (x - x) v^i`, Space.new(1, false))
    == [`u^i u^j u_j`, `  i=1: u^1 u^1 u_1`, `0`, `u^i`, `  i=1: u^1`]
  expect mistakes(`x (y + (v^3))`, Space.new(2, false))
    == ["1:9: this term has component 3, but indices run from 1 to 2"]
}

// Returns the one component of a sum that has no free indices.
fn spelled_out(input: Str, dimension: Int) -> Text {
  lines = answers(input, Space.new(dimension, from_zero: false))
  lines[lines.size - 1].trim_prefix("  = ")
}

// This test and the next draw terms that have a short answer and a vast number of choices, so they
// only finish in time if most of those are skipped.
test "pieces that share no letter are spelled out as the product of their answers" (seed: u64) {
  var rng = random.new(seed)
  declarations = samples.declarations_for(has_deltas: true)
  supply = samples.random_supply(edit rng, [1, 2], has_deltas: rng.chance(0.5))
  var pieces = List<Text>()
  for _ in 0..2 {
    pieces.push("1" + samples.product_text(edit rng, supply.random_product(edit rng, [], 2)))
  }

  pieces.grow_by(rng.between(0, 8), `u^i u_i`)
  pieces.grow_by(rng.between(20, 30), `δ^i_i`)
  rng.shuffle(edit pieces)

  written = pieces.map(piece => "({piece})").join("")
  one_by_one = pieces.map(piece => "({spelled_out(declarations + piece, 2)})").join("")
  expect spelled_out(declarations + written, 2) == answer(declarations + one_by_one)
}

// An antisymmetric tensor with a number in all but a few slots. Its letters can only take the
// numbers that are missing, and the model writes out each order of those.
data Epsilon { slots: List<Text>, letters: List<Text>, missing: List<Text> }

fn random_epsilon(edit rng: Rng, dimension: Int, take letters: List<Text>) -> Epsilon {
  var slots = List.filled_by(dimension, at => "{at + 1}")
  rng.shuffle(edit slots)
  missing = slots.split_off(dimension - letters.size)
  slots.extend(letters)
  rng.shuffle(edit slots)
  Epsilon { slots, letters, missing }
}

// Puts a number in for each letter, which is a word of the text.
fn with_numbers(text: Str, letters: [Text], numbers: [Text]) -> Text {
  text.words()
    .map(word => if letters.find(word) is some(at) { numbers[at] } else { copy word })
    .join(" ")
}

test "a term with antisymmetric tensors is the sum of its choices that aren't zero" (seed: u64) {
  var rng = random.new(seed)
  dimension = rng.between(7, 9)
  var letters = List.filled_by(9, at => fresh_name(at)), epsilons = List<Epsilon>()
  var term = "T^\{ {rng.sample(letters, letters.size).join(" ")} }"
  while not letters.is_empty() {
    own = letters.split_off(max(letters.size - rng.between(1, 3), 0))
    epsilons.push(random_epsilon(edit rng, dimension, own))
  }

  for epsilon in epsilons { term.add(" e_\{ {epsilon.slots.join(" ")} }") }

  var by_hand: List<Text> = [term]
  for Epsilon { letters: own, missing, .. } in epsilons {
    by_hand =
      by_hand.flat_map(text => permutations(missing).map(each => with_numbers(text, own, each)))
  }

  declaration = "antisymmetric e_{"abcdefghi"[..dimension]}\n"
  expect spelled_out(declaration + term, dimension) == answer(declaration + by_hand.join(" + "))
}
