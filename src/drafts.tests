import ./helpers { answer, mistake_places, mistakes }

test "a malformed definition is refused" {
  expect mistakes("define {each("T_ii", "T^i_i", "T_1")} = 0")
    == ["1:8: a defined tensor's indices have to be different letters"]
  expect mistakes(`define x y = 1`) == ["1:10: expected '=', but found 'y'"]
  expect mistakes(`define f(x) = x`)[0].contains("space")
  expect mistakes(each(`define`, `define 2 = x`, `define x = y = z`, `define symmetric = 1`)).size
    == 1
}

test "a definition's sum has its tensor's free indices, or is just 0" {
  expect mistakes(`define v_i = u^i`)
    == ["1:1: this definition's sum has the free index ^i, but its tensor has the free index _i"]
  expect mistakes("define v_i = " + each(`u_j`, `T_ij`, `1`, `0 x`, `(0)`, `0 + 0`)).size == 1
  expect answer("define v_i = {each(`0`, `0.0`, `-0`, `0 u_i`)}; v_j + w_j") == "w_j"
}

test "a definition is checked as a sum is, and its mistake isn't repeated at its uses" {
  uses = each("", "\nx + x\ndefine y = x; y")
  expect mistake_places("define x = a\n  + (u^i u^i)" + uses) == ["2:6"]
  expect mistakes("define x = 1/0" + uses) == ["1:14: can't divide by zero"]
  expect mistakes("define x = v^3" + uses, Space.new(2, false))
    == ["1:12: this term has component 3, but indices run from 1 to 2"]
}

test "a use is checked as it's written, even if it stands for 0" {
  expect mistakes("define Z_i = 0; " + each(`Z_i v_i`, `x + Z_i`, `Z_3`), Space.new(2, false)).size
    == 1
}

test "two definitions can't cover the same use" {
  twice = "2:1: F is defined twice, since an earlier definition covers the same uses"
  expect mistakes("define F^i_j = 0\ndefine F^a_b = 0\nF^i_j") == [twice]
  both = "define F^i_j = 0\ndefine F_j^i = 0\n"
  expect mistakes(both) == []
  expect mistakes(both + each("symmetric F_ij", "antisymmetric F_ij")) == [twice]
}

test "no definition may cover the delta" {
  covers = "δ is the kronecker delta, so it can't be defined with one index up and one down"
  expect mistakes("define δ_j^i = u^i v_j\nkronecker δ^i_j\na\n") == ["1:1: {covers}"]

  definition = "define δ^a_b = " + each(`0`, `δ_b^a`, `u^a`, `P^a_b; define P^i_j = δ^i_j`)
  expect mistakes("kronecker δ^i_j\n{definition}\nδ^i_j v^j") == ["2:1: {covers}"]
  expect mistakes("kronecker δ^i_j\ndefine δ^i_j = 0\ndefine δ_j^i = 0")
    == ["2:1: {covers}", "3:1: {covers}"]
}

test "a definition can't lead back to itself" {
  expect mistakes("define v_i = g_\{ij} v^j\ndefine v^i = g^\{ij} v_j\na\n") == [
    "1:1: the definition of v leads back to itself",
    "2:1: the definition of v leads back to itself",
  ]

  circle = each(`x = x`, `x = b + 0 (x)`, `x_i = x_1 u_i`, `x^i_j = x_j^i; symmetric x_ij`)
  expect mistakes("define {circle}\ndefine y = x; y")
    == ["1:1: the definition of x leads back to itself"]
}

test "a definition is only multiplied out if it's needed, and then just once" {
  var squares = "", doubles = ""
  for at in 1..=64 {
    squares.add("define x{at} = x{at - 1} x{at - 1}\n")
    doubles.add("define x{at} = x{at - 1} + x{at - 1}\n")
  }

  expect answer("{squares}x2") == "x0 x0 x0 x0"
  expect mistakes("{squares}x64; ?").size == 1
  expect answer("{doubles}x64") == "18446744073709551616 x0"
}
