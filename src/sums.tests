import ./helpers { mistake_places, mistakes }

test "the sum in a bracket follows the index rules, even if it cancels" {
  expect mistakes(`C (A^i + B_i - B_i)`)
    == ["1:10: this term has the free index _i, but the first term has the free index ^i"]
  expect mistake_places(`0 (x + (u^i u^i))`) == ["1:9"]
}

test "from outside, a bracket counts as just its free indices" {
  found = mistakes(each(`(u^i - u^i) v^i`, `(u^i)(v^i)`, `(u^i) T^i_i`))
  expect found.size == 1 and found[0].starts_with("1:1: this term has i up")
  expect mistakes(each(`u^i + (0)`, `u^i + (T^i_i)`))
    == ["1:7: this term has no free indices, but the first term has the free index ^i"]
}
