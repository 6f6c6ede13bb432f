import ./helpers { mistake_places, mistakes }

test "terms may differ in their summed indices, and in the order of their free ones" {
  expect mistakes(`A^i_j B^j_k + C_k^i - D^{im}_{mk}`) == []
  expect mistakes(`A^i_i + 3 + x^1 x^1`) == []
}

test "an index can't appear twice at one height" {
  rule = "more than once, but an index can appear only once up and once down"
  expect mistakes(`A^i B^i`) == ["1:1: this term has i up {rule}"]
  expect mistakes(`v_μ + A^μ_{mu} B_\mu`) == ["1:7: this term has μ down {rule}"]
}

test "every term has the same free indices at the same heights" {
  expect mistakes(`A^i + B_i`)
    == ["1:7: this term has the free index _i, but the first term has the free index ^i"]
  expect mistakes("A^i_j -\n  B^k_k")
    == ["2:3: this term has no free indices, but the first term has the free indices ^i _j"]
}

test "a term is checked even if it's zero, or would cancel" {
  expect mistakes(each(`A^i + 0 B^j`, `A^i + 0`, `A^i + B^j - B^j`, `A^{ii} - A^{ii}`)).size == 1
}

test "mistakes of all kinds are listed in order" {
  expect mistake_places("A^i + x\n?\nA_ii") == ["1:7", "2:1", "3:1"]
}
