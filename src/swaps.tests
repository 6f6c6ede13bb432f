import ./helpers { answer, answers, mistakes }

const rule = "but a definition has to be symmetric or antisymmetric wherever its tensor is"

test "a definition has its tensor's symmetry, even if it isn't used" {
  expect mistakes("antisymmetric F_\{ij}\ndefine F_\{ij} = u_i v_j\na\n")
    == ["2:1: this sum isn't antisymmetric in i and j, {rule}"]
  expect mistakes("define S^μν = u^μ v^ν - u^ν v^μ\nS^ab; symmetric S_ij")
    == ["1:1: this sum isn't symmetric in μ and ν, {rule}"]
}

test "the symmetry may show only once the sum is multiplied out and tidied" {
  others = `antisymmetric F_ij; antisymmetric G_ij; define W_ij = u_i v_j; define F_ij = `
  sum = each(`0`, `G_ji`, `W_ij - W_ji`, `(u_i + v_i)(u_j - v_j) - u_i u_j + v_i v_j`)
  expect answers("{others}{sum}; F_11; F_ab + F_ba") == ["0", "0"]
  expect mistakes(`symmetric S_ij; define S_ij = (A_ik x^k)(A_jk x^k)`) == []
}

test "every swap at one height counts, and none across heights" {
  expect mistakes(`symmetric T_ijk; define T_ijk = u_i u_j v_k`)
    == ["1:18: this sum isn't symmetric in j and k, {rule}"]
  expect mistakes(`symmetric T_ijk; define T_i^j_k = u_i u^j v_k`)
    == ["1:18: this sum isn't symmetric in i and k, {rule}"]
  expect answer(`symmetric T_ijk; define T_i^j_k = u_i v^j u_k; T^a_bc`) == `u_b u_c v^a`
  expect answer(`symmetric T_ijk in j k; define T_ijk = v_i u_j u_k; T_cba`) == `u_a u_b v_c`
}

test "a definition isn't blamed for a mistake in one that it draws on" {
  faulty = each(
    `define G_ij = u_i v_j; antisymmetric G_ij`,
    `define G_ij = u_i v_j - u_j v^i`,
    `define G_ij = u_i v_j - ?`,
    `define G_ii = 0`,
    `define G_ij = G_ji`,
    `define G_ij = u_i v_j; define G_ij = 0`,
  )

  found = mistakes("{faulty}\nantisymmetric F_ij; define F_ij = H_ij; define H_ij = G_ij; F_ab")
  expect found.size == 1 and found[0].starts_with("1:")
}

test "the delta's name may be defined with other indices, and is then held to its symmetry" {
  expect answer(`kronecker δ^i_j; define δ_ij = u_i u_j; define δ = 2; δ δ_ab`) == `2 u_a u_b`
  expect mistakes(`kronecker δ^i_j; define δ_ij = u_i v_j`)[0].contains("isn't symmetric")
}
