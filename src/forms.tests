import ./helpers { answer }

test "summed indices are named in the order that they appear" {
  expect answer(`A^i_j B^j_k + A^i_m B^m_k`) == `2 A^i_j B^j_k`
  expect answer(`T^{ba}_c U_{ab}^c`) == `T^{ij}_k U_{ji}^k`
  expect answer(`u^α v_α`) == `u^μ v_μ`
}

test "a summed index never takes a free one's name" {
  expect answer(`A^j_a B^a_i`) == `A^j_k B^k_i`
  expect answer(`A^{ia}_a + A^{ai}_a`) == `A^{ij}_j + A^{ji}_j`
}

test "a summed pair keeps its heights" {
  expect answer(`A^a B_a - A_a B^a`) == `A^i B_i - A_i B^i`
  expect answer(`antisymmetric F_ij; F_a^a`) == `-F^i_i`
}

test "renaming and swapping work together" {
  expect answer(`antisymmetric F_ij; F_ab u^a v^b + F_ab u^b v^a`) == `0`
  expect answer(`symmetric S_ij; S_ab u^a v^b + S_ab u^b v^a`) == `2 S_{ij} u^i v^j`
  expect answer(`antisymmetric e_ijk; e_abc e^bac`) == `-e^{ijk} e_{ijk}`
}

test "a symmetric pair summed with an antisymmetric pair is zero" {
  expect answer(`symmetric S_ij; antisymmetric F_ij; S^ab F_ab`) == `0`
  expect answer(`symmetric S_ij; antisymmetric F_ij; S^a_b F^b_a`) == `F^i_j S^j_i`
}
