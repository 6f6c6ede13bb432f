import ./helpers { answers, mistakes }
import ./samples { fresh_name }

const plane = Space { first: 1, last: 2 }

test "a matrix product has a line for each choice of its free indices" {
  expect answers(`A^i_j B^j_k`, plane) == [
    `A^i_j B^j_k`,
    `  i=1 k=1: A^1_1 B^1_1 + A^1_2 B^2_1`,
    `  i=1 k=2: A^1_1 B^1_2 + A^1_2 B^2_2`,
    `  i=2 k=1: A^2_1 B^1_1 + A^2_2 B^2_1`,
    `  i=2 k=2: A^2_1 B^1_2 + A^2_2 B^2_2`,
  ]
}

test "components are tidied too" {
  expect answers(`antisymmetric F_ij; F_ij`, plane)
    == [`F_{ij}`, `  i=1 j=1: 0`, `  i=1 j=2: F_{12}`, `  i=2 j=1: -F_{12}`, `  i=2 j=2: 0`]
  expect answers(`symmetric g_ij; 1/2 g_ab v^a v^b`, plane)[1]
    == `  = 1/2 g_{11} v^1 v^1 + g_{12} v^1 v^2 + 1/2 g_{22} v^2 v^2`
}

test "a term can vanish in just some dimensions" {
  expect answers(`antisymmetric e_ijk; e_ijk u^i v^j w^k`, plane)[1] == `  = 0`
}

test "an antisymmetric tensor with more indices than there are numbers is zero at once" {
  input = `antisymmetric e_abcdefghijklmnop; e_abcdefghijklmnop T^abcdefghijklmnop`
  expect answers(input, Space.new(15, false))[1] == `  = 0`
}

test "antisymmetric indices at different heights can have the same number" {
  expect answers(`antisymmetric F_ij; F^i_j A^j_i`, Space.new(1, false))[1] == `  = A^1_1 F^1_1`
}

test "a determinant has a term for each permutation" {
  input = `antisymmetric ε_abc; 1/6 ε_abc ε^ijk A^a_i A^b_j A^c_k`
  expect answers(input, Space.new(3, false))[1].replace(` ε^{123} ε_{123}`, "")
    == "  = A^1_1 A^2_2 A^3_3 - A^1_1 A^2_3 A^3_2 - A^1_2 A^2_1 A^3_3 + A^1_2 A^2_3 A^3_1"
      + " + A^1_3 A^2_1 A^3_2 - A^1_3 A^2_2 A^3_1"
}

test "the trace of the delta stays in the tidied line, and is the dimension below it" {
  input = `kronecker δ^i_j; δ^a_a δ^b_b δ^c_c δ^d_d δ^e_e δ^f_f δ^g_g δ^h_h; δ^i_i - 10`
  tidied: List<Text> = [`δ^i_i δ^j_j δ^k_k δ^l_l δ^m_m δ^n_n δ^p_p δ^q_q`, `-10 + δ^i_i`]
  expect answers(input) == tidied
  expect answers(input, Space.new(10, false)) == [tidied[0], `  = 100000000`, tidied[1], `  = 0`]
}

test "the pieces of a term keep its sign, its coefficient and its free indices" {
  input = `kronecker δ^i_j; antisymmetric F_ij; 1/32 x F_ij A^a_a ` + `(δ^a_a)`.repeat(4)
  expect answers(input, plane)[1..] == [
    `  i=1 j=1: 0`,
    `  i=1 j=2: 1/2 A^1_1 F_{12} x + 1/2 A^2_2 F_{12} x`,
    `  i=2 j=1: -1/2 A^1_1 F_{12} x - 1/2 A^2_2 F_{12} x`,
    `  i=2 j=2: 0`,
  ]
}

test "an antisymmetric tensor with a component number is spelled out beside traces" {
  input = """
    kronecker δ^i_j; antisymmetric ε_\{ijk}
    1/6 x ε_\{1jk} u^j v^k δ^a_a
    ε_\{ijk} u^i u^j v^k
    ε_\{12k} ε^\{12k} A^a_a δ^b_b
    """

  expect answers(input, Space.new(3, false)) == [
    `1/6 u^i v^j x δ^k_k ε_{1ij}`,
    `  = 1/2 u^2 v^3 x ε_{123} - 1/2 u^3 v^2 x ε_{123}`,
    `0`,
    `A^i_i δ^j_j ε^{12k} ε_{12k}`,
    `  = 3 A^1_1 ε^{123} ε_{123} + 3 A^2_2 ε^{123} ε_{123} + 3 A^3_3 ε^{123} ε_{123}`,
  ]
}

test "a small piece that's zero spares the others" {
  chain = List.filled_by(40, at => "M^{fresh_name(at)}_{fresh_name((at + 1) % 40)}").join(" ")
  expect answers("antisymmetric e_ijk; {chain} e_abc u^a v^b w^c", plane)[1] == `  = 0`
}

test "a term with no summed index is counted once, and a sum that cancels isn't spelled out" {
  expect answers(`A^i_i + 3; v^i - v^i`, plane) == [`3 + A^i_i`, `  = 3 + A^1_1 + A^2_2`, `0`]
}

test "components past 9 are in order, and in parentheses" {
  expect answers(`A^i_i`, Space { first: 9, last: 10 })[1] == `  = A^9_9 + A^(10)_(10)`
}

test "a component has to exist" {
  expect mistakes(`v^1 + v^3`, plane)
    == ["1:7: this term has component 3, but indices run from 1 to 2"]
  expect mistakes(`v^0`, plane).size == 1
  expect mistakes("define w = v^3\na\n", plane)
    == ["1:12: this term has component 3, but indices run from 1 to 2"]
}

test "the largest dimension and component don't overflow" {
  largest = Int.max_value()
  expect answers("v^({largest})", Space.new(largest, false))[1] == "  = v^({largest})"
}

test "a sum with brackets is spelled out, even if one of them cancels" {
  expect answers(`(u^i u_i) u^i; (u^i - u^i) x; u^i + (x - x) v^i`, Space.new(1, false))
    == [`u^i u^j u_j`, `  i=1: u^1 u^1 u_1`, `0`, `u^i`, `  i=1: u^1`]
  expect mistakes(`x (y + (v^3))`, Space.new(2, false))
    == ["1:9: this term has component 3, but indices run from 1 to 2"]
}
