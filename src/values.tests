// Gives each component of each tensor a number, and checks that no answer changes a sum's value.
import random
import ./expansion { Space }
import ./helpers
import ./parser
import ./printing
import ./samples { Mark, Tensor }

// A coefficient is a whole number of sixths, so that the model needs no fractions.
data Summand { sixths: Int, product: List<Tensor> }

// The numbers obey the declared symmetries, and are otherwise arbitrary.
fn component_value(take tensor: Tensor) -> Int {
  sign = samples.sort_marks(edit tensor)
  var hash = 0
  for byte in samples.product_text([tensor]).bytes { hash = (hash * 131 + byte) % 1_000_003 }
  sign * (hash % 23 + 1)
}

fn product_value(product: [Tensor], dimension: Int) -> Int {
  if samples.summed_names(product).first() is some(name) {
    var total = 0
    for number in 1..=dimension {
      total += product_value(samples.renamed(product, [name], ["{number}"]), dimension)
    }

    return total
  }

  var value = 1
  for tensor in product { value *= component_value(tensor) }
  value
}

fn sum_value(sum: [Summand], free: [Text], numbers: [Text], dimension: Int) -> Int {
  sum.sum(
    each => each.sixths * product_value(samples.renamed(each.product, free, numbers), dimension)
  )
}

fn read_answer(text: Str) -> List<Summand> {
  document = parser.parse(text)
  expect document.mistakes == [] and document.sums.size == 1
  document.sums[0].map(written => {
    coefficient = written.term.coefficient
    numerator = coefficient.numerator.to_int() else panic("a small numerator")
    denominator = coefficient.denominator.to_int() else panic("a small denominator")
    expect 6 % denominator == 0
    product = written.term.factors.map(factor => Tensor {
      name: factor.name,
      marks: factor.indices.map(index => Mark {
        is_up: index.height == :up,
        name: printing.label_text(index.label),
      }),
    })

    Summand { sixths: numerator * 6 / denominator, product }
  })
}

test "an answer and its components have the value of what was written" (seed: u64) {
  var rng = random.new(seed)
  free = samples.random_free(edit rng)
  sum = List.filled_by(rng.between(1, 4), _ => Summand {
    sixths: rng.between(-6, 6),
    product: samples.random_product(edit rng, free, max_summed: 3),
  })

  input = samples.declarations
    + sum
      .map(each => {
        sign = if each.sixths < 0 { "-" } else { "+" }
        "{sign} {each.sixths.abs()}/6 {samples.product_text(each.product)}"
      })
      .join(" ")

  dimension = rng.between(2, 3)
  lines = helpers.answers(input, Space.new(dimension, false))
  tidied = read_answer(lines[0])
  names = free.map(mark => mark.name).sorted()
  component_count = dimension.pow(names.size)
  expect lines.size == if lines[0] == "0" { 1 } else { 1 + component_count }

  for component in 0..component_count {
    numbers = List.filled_by(names.size, at => {
      "{component / dimension.pow(names.size - 1 - at) % dimension + 1}"
    })

    expected = sum_value(sum, names, numbers, dimension)
    expect sum_value(tidied, names, numbers, dimension) == expected
    if lines[0] == "0" { continue }

    choices = List.filled_by(names.size, at => "{names[at]}={numbers[at]}").join(" ")
    heading: Text = if names.is_empty() { "  = " } else { "  {choices}: " }
    spelled_out = read_answer(lines[1 + component].strip_prefix(heading) else panic("no heading"))
    expect spelled_out.all(each => samples.summed_names(each.product).is_empty())
    expect sum_value(spelled_out, [], [], dimension) == expected
  }

  // An answer is valid input, and has nothing left to tidy.
  expect helpers.answer(samples.declarations + lines[0]) == lines[0]
}
