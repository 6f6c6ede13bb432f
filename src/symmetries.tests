import ./helpers { answer, answers, mistakes }

test "a swap flips the sign only if it's antisymmetric" {
  expect answer(`symmetric S_ij; S_ba`) == `S_{ab}`
  expect answer(`antisymmetric F_ij; F_ba`) == `-F_{ab}`
  expect answer(`antisymmetric F_ij; F_ba F_dc`) == `F_{ab} F_{cd}`
  expect answer(`A_ba`) == `A_{ba}`
}

test "an index keeps its height as it moves" {
  expect answers(`antisymmetric F_ij; F_a^b; F^b_a; F^1_1`) == [`-F^b_a`, `F^b_a`, `F^1_1`]
}

test "a repeated component of an antisymmetric tensor is zero" {
  expect answer(`antisymmetric e_ijk; e_{1a1}`) == "0"
}

test "a declaration can choose some of the indices" {
  expect answer(`symmetric Γ^i_jk in j k; Γ^c_ba`) == `Γ^c_{ab}`
  expect answer(`antisymmetric R_abcd in a b; antisymmetric R_abcd in dc; R_dcba`) == `R_{cdab}`
  expect answer(`antisymmetric T_ijk in i k; T_cab`) == `-T_{bac}`
}

test "only the declared swaps bring terms together" {
  input = """
    antisymmetric R_\{abcd} in a b; antisymmetric R_\{abcd} in c d
    symmetric Γ^i_\{jk} in j k
    R_\{dcba} + 0.25 R_\{cdba}
    Γ^c_\{ba} - 1/3 Γ^c_\{ab}
    R_\{abcd} - R_\{cdab}
    R_\{ba} + R_\{ab}
    """

  expect answers(input)
    == [`3/4 R_{cdab}`, `2/3 Γ^c_{ab}`, `R_{abcd} - R_{cdab}`, `R_{ab} + R_{ba}`]
}

test "declarations that overlap are merged" {
  pairs = `antisymmetric T_ijkl in ij; antisymmetric T_ijkl in kl; antisymmetric T_ijkl in jk`
  expect answer("{pairs}; T_dbca") == `-T_{abcd}`
}

test "a declaration covers the whole input, but only one rank" {
  expect answers(`R_ba; R_cba; symmetric R_ij`) == [`R_{ab}`, `R_{cba}`]
}

test "a declaration covers only the tensor with just that name" {
  expect answers(`antisymmetric F'_ij; F'_ba; F_ba; F''_ba; f'_ba; F2'_ba`)
    == [`-F'_{ab}`, `F_{ba}`, `F''_{ba}`, `f'_{ba}`, `F2'_{ba}`]
}

test "declarations that contradict each other are refused" {
  both = "an index of T is now declared both symmetric and antisymmetric, which only a zero tensor"
  expect mistakes("symmetric T_ijk in i j\nantisymmetric T_ijk in j k") == ["2:1: {both} can be"]
}

test "a malformed declaration is refused" {
  expect mistakes("symmetric {each("g", "g_i", "g^i_i", "g_12")}")
    == [`1:11: write the tensor with two or more indices, all different letters, as in F_{ij}`]
  expect mistakes("symmetric g_ij in {each("i", "i i", "i k")}")
    == ["1:16: after 'in', list two or more of the tensor's indices, once each"]
  expect mistakes(`symmetric g_ij in i j + x`) == ["1:23: expected an index, but found '+'"]
  expect mistakes(`symmetric g_ij h_ij`)
    == ["1:16: expected 'in' or the end of the line, but found 'h'"]
}

test "two pairs after one 'in' aren't taken for a group of four" {
  expect mistakes(`antisymmetric R_abcd in ab cd; R_abcd + R_acbd`)
    == ["1:22: 'in' takes one group of indices, so declare each group on its own"]
}

test "a declaration is accepted only if its spacing shows one group" {
  letters = each("a b c d e", `\mu ν a' b \rho`).words().list()
  count = each(2..=5)
  var chosen = copy letters[0], spaces = 0
  for letter in letters[1..count] {
    gap = each("", " ")
    chosen.add(gap + letter)
    spaces += gap.size
  }

  input = "symmetric T_\{{letters.join(" ")}} in {chosen}"
  expect mistakes(input).is_empty() == (spaces == 0 or spaces == count - 1)
}

test "a kronecker declaration prints nothing, and makes its tensor symmetric from anywhere" {
  declaration = each(`kronecker δ^i_j`, `KRONECKER \delta_μ{}^{μ'} # why`, `kRoNeCkEr delta_b^a;`)
  sums = "δ_k^i + δ^i_k\nδ_ji\n"
  input = each("{declaration}\n{sums}", sums + declaration, "{declaration}\n{sums}{declaration}")
  expect answers(input) == [`2 δ^i_k`, `δ_{ij}`]
}

test "only one name is the delta" {
  second = "δ is already the kronecker delta, and only one name can be"
  expect mistakes("kronecker δ^i_j\nkronecker E^i_j\na\n") == ["2:1: {second}"]
  expect mistakes("kronecker δ^i_j\nkronecker Δ^i_j\nkronecker δ^a_b\nkronecker Δ^i_j")
    == ["2:1: {second}", "4:1: {second}"]
}

test "the delta can't be antisymmetric too" {
  input = each("kronecker δ^i_j\nantisymmetric δ_\{ij}\na\n", "antisymmetric δ_ij\nkronecker δ^i_j")

  expect mistakes(input) == [
    "2:1: an index of δ is now declared both symmetric and antisymmetric, which only a zero tensor "
      + "can be",
  ]

  expect mistakes("{input}\nkronecker E^i_j")[1].contains("δ is already the kronecker delta")
  expect mistakes(`kronecker δ^i_j; symmetric δ_ij; antisymmetric δ^{ij}_{kl} in k l`) == []
}
