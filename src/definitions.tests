import ./helpers { answer, answers, mistakes }
import ./spaces { Space }

test "definitions are put in, and may use each other" {
  input = """
    symmetric g^\{μν}; antisymmetric F_\{μν}
    define F_\{μν} = k_μ A_ν - k_ν A_μ
    define F^\{μν} = g^\{μα} g^\{νβ} F_\{αβ}
    define L = -1/4 F_\{μν} F^\{μν}
    L
    k_μ F_\{νρ} + k_ν F_\{ρμ} + k_ρ F_\{μν}
    """

  expect answers(input)
    == [`-1/2 A_μ A_ν g^{μν} g^{ρσ} k_ρ k_σ + 1/2 A_μ A_ν g^{μρ} g^{νσ} k_ρ k_σ`, `0`]
}

test "a use may have letters, components or a summed pair, and come before its definition" {
  input = """
    M^k_j
    M^j_i
    M^i_i
    M^i_k M^k_j
    M^μ_2
    M_j^i + M^i_j
    Define M^i_j = A^i_k B^k_j
    define R_\{ij} = 0
    define T_\{ij} = R_\{ij}
      + u_i u_j
    (T_\{ab} - R_\{ab}) v^a
    """

  expect answers(input) == [
    `A^k_i B^i_j`,
    `A^j_k B^k_i`,
    `A^i_j B^j_i`,
    `A^k_l A^i_m B^m_k B^l_j`,
    `A^μ_ν B^ν_2`,
    `A^i_k B^k_j + M_j^i`,
    `u_b u_i v^i`,
  ]
}

test "a definition covers just its own name and heights" {
  expect answers(`define v_i = g_ij v^j; v_j; v^j; v_ij; v; V_j`)
    == [`g_{ji} v^i`, `v^j`, `v_{ij}`, `v`, `V_j`]
}

test "a definition also covers the uses that declared swaps reach" {
  input = """
    antisymmetric F_\{ij}; symmetric g^\{ij}
    define F^i_j = g^\{ik} F_\{kj}
    F^i_j + F_j^i
    F^i_i
    F_k^i v^k
    """

  expect answers(input, Space.new(2, false)) == [
    `0`,
    `0`,
    `-F_{jk} g^{ij} v^k`,
    `  i=1: -F_{12} g^{11} v^2 + F_{12} g^{12} v^1`,
    `  i=2: -F_{12} g^{12} v^2 + F_{12} g^{22} v^1`,
  ]

  defined = `define T_{ij}^k = u_i v_j w^k; T_{ab}^c; T^c_ba; T_a^c_b`
  expect answers("{defined}; antisymmetric T_ijk in i k")
    == [`u_a v_b w^c`, `-u_a v_b w^c`, `T_a^c_b`]
}
