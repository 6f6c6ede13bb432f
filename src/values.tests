// Gives each component of each tensor a number, and checks that no answer changes a sum's value.
import random { Rng }
import ./helpers
import ./parser
import ./samples { Mark, Supply, Tensor }
import ./spaces { Space }
import ./terms { Label }

// A coefficient is a whole number of sixths, so that the model needs no fractions.
data Summand { sixths: Int, product: List<Tensor> }

// The numbers obey the declared symmetries, and are otherwise arbitrary. Long products of them are
// worked out modulo 2^64, so they're odd, or such a product would always come to 0.
fn component_value(take tensor: Tensor) -> Int {
  if samples.is_delta(tensor) {
    return if tensor.marks[0].name == tensor.marks[1].name { 1 } else { 0 }
  }

  sign = samples.sort_marks(edit tensor)
  var hash = 0
  for byte in "{tensor}".bytes { hash = (hash * 131 + byte) % 1_000_003 }
  sign * (2 * hash + 1)
}

// Each summed index runs over `range`.
fn product_value(product: [Tensor], range: [Int]) -> Int {
  if samples.summed_names(product).first() is some(name) {
    var total = 0
    for number in range {
      total = total +% product_value(samples.renamed(product, [name], ["{number}"]), range)
    }

    return total
  }

  var value = 1
  for tensor in product { value = value *% component_value(tensor) }
  value
}

fn sum_value(sum: [Summand], free: [Text], numbers: [Text], range: [Int]) -> Int {
  var total = 0
  for Summand { sixths, product } in sum {
    total = total +% sixths *% product_value(samples.renamed(product, free, numbers), range)
  }

  total
}

fn mark_name(label: Label) -> Text {
  match label {
    :component(number) => "{number}"
    :letter(letter) => "{letter.base}" + "'".repeat(letter.primes)
  }
}

fn read_answer(text: Str) -> List<Summand> {
  document = parser.parse(text)
  expect document.mistakes == [] and document.sums.size == 1
  document.sums[0].map(written => {
    coefficient = written.term.coefficient
    numerator = coefficient.numerator.to_int() else panic("a small numerator")
    denominator = coefficient.denominator.to_int() else panic("a small denominator")
    expect 6 % denominator == 0
    product = written.term.factors.map(factor => Tensor {
      name: factor.name,
      marks: factor.indices.map(index => Mark {
        is_up: index.height == :up,
        name: mark_name(index.label),
      }),
    })

    Summand { sixths: numerator * 6 / denominator, product }
  })
}

fn random_sum(edit rng: Rng, supply: Supply, free: [Mark], max_summed: Size) -> List<Summand> {
  List.filled_by(rng.between(1, 4), _ => Summand {
    sixths: rng.between(-6, 6),
    product: supply.random_product(edit rng, free, max_summed),
  })
}

fn sum_text(edit rng: Rng, sum: [Summand]) -> Text {
  var text = ""
  for Summand { sixths, product } in sum {
    size = sixths.abs()
    number = if rng.chance(0.5) { "{size}/6" } else { "{size / 2}.{size % 2 * 5}/3" }
    text.add(
      " {if sixths < 0 { "-" } else { "+" }} {number}{samples.product_text(edit rng, product)}"
    )
  }

  text
}

// Lists every choice of `count` numbers. The last one changes fastest.
fn choices(range: [Int], count: Int) -> List<List<Text>> {
  if count == 0 { return [[]] }
  choices(range, count - 1).flat_map(start => range.map(number => start + ["{number}"]))
}

test "an answer has the value of what was written" (seed: u64) {
  var rng = random.new(seed)
  range = samples.random_components(edit rng)
  supply = samples.random_supply(edit rng, range, has_deltas: each(false, true))
  declarations = samples.declarations_for(supply.has_deltas)
  free = supply.random_free(edit rng, max_count: 4)
  sum = random_sum(edit rng, supply, free, max_summed: 4)
  answer = helpers.answer(declarations + sum_text(edit rng, sum))

  names = free.map(mark => mark.name)
  for _ in 0..2 {
    numbers = names.map(_ => "{range[rng.below(range.size)]}")
    expect sum_value(read_answer(answer), names, numbers, range)
      == sum_value(sum, names, numbers, range)
  }

  // An answer is valid input, and has nothing left to tidy.
  expect helpers.answer(declarations + answer) == answer
}

// A larger dimension gets fewer letters, since each multiplies the work.
data Scale { dimension: Int, max_free: Size, max_summed: Size }

const scales: List<Scale> = [
  Scale { dimension: 1, max_free: 3, max_summed: 6 },
  Scale { dimension: 2, max_free: 3, max_summed: 3 },
  Scale { dimension: 2, max_free: 1, max_summed: 6 },
  Scale { dimension: 3, max_free: 2, max_summed: 3 },
  Scale { dimension: 4, max_free: 2, max_summed: 2 },
  Scale { dimension: 12, max_free: 1, max_summed: 1 },
]

test "an answer and its components have the value of what was written" (seed: u64) {
  var rng = random.new(seed)
  Scale { dimension, max_free, max_summed } = scales[rng.below(scales.size)]
  from_zero = rng.chance(0.5)
  range = List.filled_by(dimension, at => if from_zero { at } else { at + 1 })
  supply = samples.random_supply(edit rng, range, has_deltas: each(false, true))
  declarations = samples.declarations_for(supply.has_deltas)
  free = supply.random_free(edit rng, max_free)
  sum = random_sum(edit rng, supply, free, max_summed)

  lines = helpers.answers(declarations + sum_text(edit rng, sum), Space.new(dimension, from_zero))
  tidied = read_answer(lines[0])
  names = free.map(mark => mark.name).sorted_by(name => (name.count("'"), name[..]))
  components = choices(range, names.size)
  expect lines.size == if lines[0] == "0" { 1 } else { 1 + components.size }

  for component, numbers in components {
    expected = sum_value(sum, names, numbers, range)
    expect sum_value(tidied, names, numbers, range) == expected
    if lines[0] == "0" { continue }

    chosen = List.filled_by(names.size, at => "{names[at]}={numbers[at]}").join(" ")
    heading: Text = if names.is_empty() { "  = " } else { "  {chosen}: " }
    spelled_out = read_answer(lines[1 + component].strip_prefix(heading) else panic("no heading"))
    expect spelled_out.all(each => samples.summed_names(each.product).is_empty())
    expect not spelled_out.any(each => each.product.any(samples.is_delta))
    expect sum_value(spelled_out, [], [], range) == expected
  }

  expect helpers.answer(declarations + lines[0]) == lines[0]
}
