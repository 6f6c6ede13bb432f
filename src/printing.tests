import ./fractions { Fraction }
import ./terms { Height }

fn named(height: Height, base: Char, primes: Size = 0) -> Index {
  Index { height, label: :letter(Letter { base, primes }) }
}

fn numbered(height: Height, number: Size) -> Index { Index { height, label: :component(number) } }

fn tensor_text(indices: [Index]) -> Text { factor_text(Factor { name: "T", indices }) }

test "indices of one height share braces" {
  expect tensor_text([]) == "T"
  expect tensor_text([named(:up, 'i'), named(:down, 'j', 2)]) == "T^i_j''"
  expect tensor_text([named(:down, 'μ'), named(:down, 'ν'), named(:up, 'i')]) == "T_\{μν}^i"
}

test "indices that would run together are kept apart" {
  expect tensor_text([numbered(:up, 1), numbered(:up, 2), numbered(:up, 12)]) == "T^\{12(12)}"
  expect tensor_text([named(:up, 'p'), named(:up, 'i')]) == "T^\{p i}"
}

test "a sum shows its signs, and leaves out a coefficient of 1" {
  x = Factor { name: "x", indices: [] }
  terms = [-1, 2, -3, 1].map(number => Term { coefficient: Fraction.whole(number), factors: [x] })
  expect sum_text(terms) == "-x + 2 x - 3 x + x"
  expect sum_text([Term { coefficient: Fraction.whole(-1), factors: [] }]) == "-1"
  expect sum_text([]) == "0"
}
