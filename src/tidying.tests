import ./helpers { answer }

test "matching terms are combined exactly" {
  expect answer(`1/2 v^i + 1/3 v^i - 0.1 v^i`) == `11/15 v^i`
  expect answer(`9223372036854775807 x + 9223372036854775807 x`) == `18446744073709551614 x`
  expect answer(`9223372036854775807 x + 9223372036854775807 x + 0.1 y + 0.2 y`)
    == `18446744073709551614 x + 3/10 y`
  expect answer(`2 - 1/2`) == `3/2`
}

test "terms that cancel disappear" {
  expect answer(`A^i B_j - B_j A^i`) == `0`
  expect answer(`0 x + y - z + z`) == `y`
  expect answer(`antisymmetric F_ij; F_ab + F_ba`) == `0`
  expect answer(`antisymmetric F_ij; F_ab - F_ba`) == `2 F_{ab}`
}

test "terms that differ are kept apart, and sorted" {
  expect answer(`A_ba - A_ab`) == `-A_{ab} + A_{ba}`
  expect answer(`y x + x x + x + 1`) == `1 + x + x x + x y`
}
