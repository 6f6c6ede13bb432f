import random { Rng }
import ./fractions { Fraction }
import ./helpers { answers }
import ./parser
import ./terms { Height }

fn named(height: Height, base: Char, primes: Size = 0) -> Index {
  Index { height, label: :letter(Letter { base, primes }) }
}

fn numbered(height: Height, number: Size) -> Index { Index { height, label: :component(number) } }

fn tensor_text(indices: [Index]) -> Text { factor_text(Factor { name: "T", indices }) }

test "indices of one height share braces" {
  expect tensor_text([]) == "T"
  expect tensor_text([named(:up, 'i'), named(:down, 'j', 2)]) == "T^i_j''"
  expect tensor_text([named(:down, 'μ'), named(:down, 'ν'), named(:up, 'i')]) == "T_\{μν}^i"
}

test "indices that would run together are kept apart" {
  expect tensor_text([numbered(:up, 1), numbered(:up, 2), numbered(:up, 12)]) == "T^\{12(12)}"
  expect tensor_text([named(:up, 'p'), named(:up, 'i')]) == "T^\{p i}"
}

test "a sum shows its signs, and leaves out a coefficient of 1" {
  x = Factor { name: "x", indices: [] }
  terms = [-1, 2, -3, 1].map(number => Term { coefficient: Fraction.whole(number), factors: [x] })
  expect sum_text(terms) == "-x + 2 x - 3 x + x"
  expect sum_text([Term { coefficient: Fraction.whole(-1), factors: [] }]) == "-1"
  expect sum_text([]) == "0"
}

test "Latin letters that spell a Greek one are kept apart beside Greek letters too" {
  expect tensor_text([named(:up, 'α'), named(:up, 'p'), named(:up, 'i')]) == "T^\{α p i}"
  expect tensor_text([named(:up, 'm'), named(:up, 'u'), named(:up, 'ν')]) == "T^\{m u ν}"
  expect tensor_text([named(:up, 'α'), named(:up, 'i'), named(:up, 'p')]) == "T^\{αip}"
}

test "Latin indices that would spell several Greek names are printed with spaces" {
  expect answers(`T_{m u r h o}; T^{α n u p i'}`) == [`T_{m u r h o}`, `T^{α n u p i'}`]
}

// Each word stands for one index for each of its letters. Most of them spell a Greek letter.
const words: List<Text> = ["pi", "mu", "eta", "Xi", "th", "a", "B", "α", "ς", "Ω"]

const tensor_names: List<Text> = [
  "T", "Ric", "Γ", "μ2", "x2'", "e", "E3", "in", "symmetric2", "symmetric'",
]

// Returns indices of both alphabets, with primes and components of any length.
fn random_indices(edit rng: Rng) -> List<Index> {
  var indices = List<Index>(), height = Height.up
  for _ in 0..rng.below(6) {
    if rng.chance(0.3) { height = Height.all[rng.below(2)] }
    if rng.chance(0.2) {
      indices.push(numbered(height, Size(rng.below(10.pow(rng.between(1, 16))))))
      continue
    }

    for base in words[rng.below(words.size)].chars {
      indices.push(named(height, base, if rng.chance(0.2) { Size(rng.between(1, 3)) } else { 0 }))
    }
  }

  indices
}

test "a sum is read back as it was printed" (seed: u64) {
  var rng = random.new(seed)
  sum = List.filled_by(rng.between(1, 4), _ => Term {
    coefficient: Fraction.whole(rng.between(-12, 12)).divided_by(Fraction.whole(rng.between(1, 12)))
      else panic("the divisor is above zero"),
    factors: List.filled_by(rng.below(4), _ => Factor {
      name: tensor_names[rng.below(tensor_names.size)],
      indices: random_indices(edit rng),
    }),
  })

  document = parser.parse(sum_text(sum))
  expect document.mistakes == [] and document.sums.size == 1
  expect document.sums[0].map(written => written.term) == sum
}
