import ./helpers { answer, answers, mistakes }
import ./spaces { Space }

const declared = "kronecker δ^i_j\n"

test "a delta with a summed index is taken out" {
  input = """
    δ^i_j v^j
    δ^i_j v^j - v^i
    δ^j_i w_j
    δ^i_j δ^j_k
    δ_k^i + δ^i_k
    δ^i_j A^j_i
    δ^a_b δ^b_c δ^c_d u^d w_a
    δ_\{ji} v^j
    δ^\{ij}_\{kl} v^k
    """

  expect answers(declared + input)
    == [`v^i`, `0`, `w_i`, `δ^i_k`, `2 δ^i_k`, `A^i_i`, `u^i w_i`, `v^j δ_{ij}`, `v^k δ^{ij}_{kl}`]
}

test "a component number is put in too, and a delta with two of them is 1 or 0" {
  input = """
    antisymmetric F_\{ij}
    δ^2_j v^j
    3 δ^1_1 a + δ^1_2 b
    δ^1_j δ^j_2
    δ^i_1 v^1
    δ^i_2 F_\{i1}
    δ^i_k F_\{ij} u^k u^j
    Kronecker δ_a^b
    """

  expect answers(input) == [`v^2`, `3 a`, `0`, `v^1 δ^i_1`, `-F_{12}`, `0`]
  expect answers(declared + `δ_(12)^(12); δ^1_j δ^j_1 + 2; δ^1_2 v^i; δ^i_1 δ^1_j`)
    == [`1`, `3`, `0`, `δ^1_j δ^i_1`]
}

test "with both indices at one height it's an ordinary tensor, and so is an undeclared δ" {
  expect answers(declared + `δ_21; δ^11; δ^ij δ_jk; δ^i_j δ_ki`)
    == [`δ_{12}`, `δ^{11}`, `δ^{ij} δ_{jk}`, `δ_{jk}`]
  expect answers(each("", "kronecker E^i_j; ") + `δ^i_j v^j; δ^1_2; δ_j^i`)
    == [`v^j δ^i_j`, `δ^1_2`, `δ_j^i`]
}

test "a ring of deltas comes to the trace, which stays until it's spelled out" {
  expect answer(declared + each(`δ_a^a`, `δ^a_b δ^b_a`, `δ^a_b δ^c_a δ_c^b`)) == `δ^i_i`
  expect answers(declared + `δ^a_b δ^c_c δ^b_a`, Space.new(3, false)) == [`δ^i_i δ^j_j`, `  = 9`]
}

test "a term is checked as it's written, before its deltas are taken out" {
  sum = each(`δ^i_j v^j w^i`, `δ^i_j v^j u^j`, `δ^1_2 v^i + w_i`, `δ^3_3`, `δ^3_j v^j`)
  expect mistakes(declared + sum, Space.new(2, false)).size == 1
}

test "deltas in brackets and definitions are taken out" {
  input = """
    define P^i_j = δ^i_j - n^i n_j
    define T^μ_ν = (e + p) u^μ u_ν + p δ^μ_ν
    (δ^i_m δ^j_n - δ^i_n δ^j_m) A_j B^m C^n
    P^i_k P^k_j - P^i_j
    T^μ_ν u^ν
    """

  expect answers(declared + input) == [
    `A_j B^i C^j - A_j B^j C^i`,
    `n^i n^k n_k n_j - n^i n_j`,
    `e u^μ u^ν u_ν + p u^μ + p u^μ u^ν u_ν`,
  ]

  expect answers(declared + `define I^i_j = δ^i_j; I^1_1; I^1_2; I^a_a; (δ^i_j v^j) u^j`)
    == [`1`, `0`, `δ^i_i`, `u^j v^i`]
}

test "a definition's symmetry may show only once its deltas are taken out" {
  defined = `symmetric S^ij; define S^ij = δ^i_k A^kj + A^ji; S^12`
  expect answer(declared + defined) == `A^{12} + A^{21}`
  expect mistakes(defined).size == 1
}

test "a delta is 1 or 0 when it's spelled out" {
  input = "kronecker E^a_b\nA^i_j - x E^i_j\nE^i_j v^j w_i\nδ^i_j v^j\n"
  expect answers(input, Space.new(2, true)) == [
    `A^i_j - E^i_j x`,
    `  i=0 j=0: A^0_0 - x`,
    `  i=0 j=1: A^0_1`,
    `  i=1 j=0: A^1_0`,
    `  i=1 j=1: A^1_1 - x`,
    `v^i w_i`,
    `  = v^0 w_0 + v^1 w_1`,
    `v^j δ^i_j`,
    `  i=0: v^0 δ^0_0 + v^1 δ^0_1`,
    `  i=1: v^0 δ^1_0 + v^1 δ^1_1`,
  ]
}
