// Tests the declaration of the Kronecker delta.
import ./helpers { answer, answers, mistake_places, mistakes }

test "the declaration prints nothing, and makes its tensor symmetric wherever it's written" {
  declaration = each(`kronecker δ^i_j`, `KRONECKER \delta_μ{}^{μ'} # why`, `kRoNeCkEr delta_b^a;`)
  sums = "δ_k^i + δ^i_k\nδ_ji\n"
  input = each("{declaration}\n{sums}", sums + declaration, "{declaration}\n{sums}{declaration}")
  expect answers(input) == [`2 δ^i_k`, `δ_{ij}`]
}

test "any other form is a mistake that says 'kronecker'" {
  expect mistakes("kronecker δ_\{ij}\na\n") == [
    "1:11: in a kronecker declaration, write the tensor with two different letters, one up and one "
      + "down, as in δ^i_j",
  ]

  wrong_indices = [`δ`, `δ^i`, `δ^ij`, `δ^i_i`, `δ^1_j`, `δ^i_2`, `δ^i_jk`, `δ^{ij}_{kl}`]
  unreadable = ["", `2`, `^i_j`, `δ^i_`, `δ^{i_j`, `δ^ij_k`, `δx^i_j`, `(δ^i_j)`, `define^i_j`]
  too_long = [`δ^i_j in i j`, `δ^i_j E^k_l`, `δ^i_j = 1`, `δ^i_j +`]
  for form in wrong_indices[..] + unreadable[..] + too_long[..] {
    found = mistakes("KRONECKER {form}\na")
    expect found.size == 1 and found[0].starts_with("1:") and found[0].contains("kronecker")
  }
}

test "only one name is the delta" {
  second = "δ is already the kronecker delta, and only one name can be"
  expect mistakes("kronecker δ^i_j\nkronecker E^i_j\na\n") == ["2:1: {second}"]
  expect mistakes("kronecker δ^i_j\nkronecker Δ^i_j\nkronecker δ^a_b\nkronecker Δ^i_j")
    == ["2:1: {second}", "4:1: {second}"]
}

test "the delta can't be antisymmetric too" {
  input = each("kronecker δ^i_j\nantisymmetric δ_\{ij}\na\n", "antisymmetric δ_ij\nkronecker δ^i_j")

  expect mistakes(input) == [
    "2:1: an index of δ is now declared both symmetric and antisymmetric, which only a zero tensor "
      + "can be",
  ]

  expect mistakes("{input}\nkronecker E^i_j")[1].contains("δ is already the kronecker delta")
  expect mistakes(`kronecker δ^i_j; symmetric δ_ij; antisymmetric δ^{ij}_{kl} in k l`) == []
}

test "no definition may cover the delta" {
  covers = "δ is the kronecker delta, so it can't be defined with one index up and one down"
  expect mistakes("define δ_j^i = u^i v_j\nkronecker δ^i_j\na\n") == ["1:1: {covers}"]

  definition = "define δ^a_b = " + each(`0`, `δ_b^a`, `u^a`, `P^a_b; define P^i_j = δ^i_j`)
  expect mistakes("kronecker δ^i_j\n{definition}\nδ^i_j v^j") == ["2:1: {covers}"]
  expect mistakes("kronecker δ^i_j\ndefine δ^i_j = 0\ndefine δ_j^i = 0")
    == ["2:1: {covers}", "3:1: {covers}"]
}

test "the delta's name may be defined with other indices, and is then held to its symmetry" {
  expect answer(`kronecker δ^i_j; define δ_ij = u_i u_j; define δ = 2; δ δ_ab`) == `2 u_a u_b`
  expect mistakes(`kronecker δ^i_j; define δ_ij = u_i v_j`)[0].contains("isn't symmetric")
}

test "either sign starts a sum below the declaration" {
  expect answers("kronecker δ^i_j\n{each("", "  ")}+ a\nkronecker δ^i_j\n  - b") == ["a", "-b"]
  expect mistake_places("kronecker δ\n  + A_ii") == ["1:11", "2:5"]
}
