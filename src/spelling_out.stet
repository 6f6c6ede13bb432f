// Spells out a sum's components for one dimension.
import ./forms
import ./fractions { Fraction }
import ./multiplying
import ./ordering
import ./renaming { Names }
import ./rivals { Rivals }
import ./spaces { Space, Values }
import ./symmetries { Symmetries }
import ./terms { Factor, Letter, Term }
import ./tidying
import ./totals { Total }

// A term with no more choices of numbers than this is quicker to spell out whole than in parts.
const few_choices = 16

// Returns one component of a sum, given a value for each of its free indices.
pub fn component(sum: [Term], free: Values, space: Space, symmetries: Symmetries) -> List<Term> {
  var total = Total.new()
  for term in sum {
    fixed = Term { coefficient: term.coefficient, factors: substitute(term.factors, free) }
    add_term(edit total, fixed, space, symmetries)
  }

  total.into_terms()
}

// Adds a term whose letters are all summed. Parts that share no letter are spelled out one by one,
// so that their numbers of choices add up, where they would otherwise multiply.
fn add_term(edit total: Total, term: Term, space: Space, symmetries: Symmetries) {
  summed = summed_letters(term, symmetries)
  has_few = space.size().checked_pow(summed.size) is some(choices) and choices <= few_choices
  if not has_few and split_into_parts(term, symmetries) is some(parts) {
    add_parts(edit total, parts, space, symmetries)
  } else {
    add_choices(edit total, term, summed, space, symmetries)
  }
}

fn summed_letters(term: Term, symmetries: Symmetries) -> List<Letter> {
  forms.contractions(term.factors, symmetries).map(contraction => contraction.letter)
}

// The first part has the coefficient and the factors with no letters, and the rest follow from
// small to large. Returns none if all the letters are in one part.
fn split_into_parts(term: Term, symmetries: Symmetries) -> List<Term>? {
  var parts: List<Term> = [Term { coefficient: term.coefficient, factors: [] }]
  for factors in ordering.split_into_pieces(term.factors, symmetries) {
    if factors[0].letters().is_empty() {
      parts[0].factors.extend(factors)
    } else {
      parts.push(Term { coefficient: Fraction.whole(1), factors })
    }
  }

  parts[1..].sort_by(part => part.indices().size)
  if parts.size > 2 { parts } else { none }
}

fn add_parts(edit total: Total, parts: [Term], space: Space, symmetries: Symmetries) {
  // If one part is zero, that's found before any of them are multiplied.
  var sums = List<List<Term>>()
  for part in parts {
    var part_total = Total.new()
    add_choices(edit part_total, part, summed_letters(part, symmetries), space, symmetries)
    sum = part_total.into_terms()
    if sum.is_empty() { return }
    sums.push(sum)
  }

  var products = sums[0]
  for sum in sums[1..sums.size - 1] {
    var so_far = Total.new()
    add_products(edit so_far, products, sum)
    products = so_far.into_terms()
  }

  add_products(edit total, products, sums[sums.size - 1])
}

// These terms are tidied and have no letters, so a product of two only has to be sorted.
fn add_products(edit total: Total, take left: List<Term>, right: [Term]) {
  for first in take left {
    for second in right {
      var product = copy first
      multiplying.multiply_term(edit product, second)
      product.factors.sort_by(factor => factor.order())
      total.add(product)
    }
  }
}

// Adds a product for each choice of numbers for the term's letters.
fn add_choices(
  edit total: Total,
  term: Term,
  summed: [Letter],
  space: Space,
  symmetries: Symmetries,
) {
  no_names = Names { free: Set(), is_greek: false }
  rivals = Rivals.among(term.factors, symmetries)
  others = summed.filter(letter => not rivals.has(letter))
  var product = Term { coefficient: term.coefficient, factors: [] }
  rivals.each_choice(space, rival_values => {
    space.each_choice(others, values => {
      product.factors = substitute(substitute(term.factors, rival_values), values)
      if tidying.simplify(product, symmetries, no_names) is some(standard) { total.add(standard) }
    })
  })
}

fn substitute(take factors: List<Factor>, values: Values) -> List<Factor> {
  for edit factor in factors {
    for edit index in factor.indices {
      if index.letter() is some(letter) and values.get(letter) is some(number) {
        index.label = :component(number)
      }
    }
  }

  factors
}
