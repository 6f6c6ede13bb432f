// Spells out a sum's components, by giving each summed index every number of a space.
import ./forms
import ./fractions { Fraction }
import ./multiplying
import ./ordering
import ./renaming { Names, working_alphabet }
import ./rivals { Rivals }
import ./spaces { Space, Values }
import ./symmetries { Symmetries }
import ./terms { Factor, Letter, Term }
import ./tidying
import ./totals { Total }

// A term with no more choices of numbers than this is quicker to spell out whole than in pieces.
const few_choices = 16

// A piece is some factors that are summed with each other, and with nothing else. `constant` has
// the rest of the term, which is its coefficient and the factors with no letters.
data SplitTerm { constant: Term, pieces: List<Term> }

// Returns one component of a sum, given a value for each of its free indices.
pub fn component(sum: [Term], free: Values, space: Space, symmetries: Symmetries) -> List<Term> {
  var total = Total.new()
  for term in sum {
    fixed = Term { coefficient: term.coefficient, factors: substitute(term.factors, free) }
    add_term(edit total, fixed, space, symmetries)
  }

  total.into_terms()
}

// Adds a term whose letters are all summed. Its pieces are spelled out one by one, so that their
// numbers of choices add up, where they would otherwise multiply.
fn add_term(edit total: Total, term: Term, space: Space, symmetries: Symmetries) {
  summed = summed_letters(term, symmetries)
  has_few = space.size().checked_pow(summed.size) is some(choices) and choices <= few_choices
  if not has_few {
    split = split_term(term, symmetries)
    if split.pieces.size > 1 {
      return add_piece_by_piece(edit total, split, space, symmetries)
    }
  }

  add_choices(edit total, term, summed, space, symmetries)
}

fn summed_letters(term: Term, symmetries: Symmetries) -> List<Letter> {
  forms.contractions(term.factors, symmetries).map(contraction => contraction.letter)
}

// Lists the pieces from small to large.
fn split_term(term: Term, symmetries: Symmetries) -> SplitTerm {
  var constant = Term { coefficient: term.coefficient, factors: [] }, pieces = List<Term>()
  for factors in ordering.split_into_pieces(term.factors, symmetries) {
    if factors[0].letters().is_empty() {
      constant.factors.extend(factors)
    } else {
      pieces.push(Term { coefficient: Fraction.whole(1), factors })
    }
  }

  pieces.sort_by(piece => piece.indices().size)
  SplitTerm { constant, pieces }
}

fn add_piece_by_piece(edit total: Total, split: SplitTerm, space: Space, symmetries: Symmetries) {
  require split.pieces.size > 0

  // If the constant or a piece is zero, that's found before anything is multiplied.
  var products = sum_of_choices(split.constant, space, symmetries), sums = List<List<Term>>()
  if products.is_empty() { return }
  for piece in split.pieces {
    sum = sum_of_choices(piece, space, symmetries)
    if sum.is_empty() { return }
    sums.push(sum)
  }

  // The last products go straight into `total`, or they'd be combined twice.
  for sum in sums[..sums.size - 1] {
    var so_far = Total.new()
    add_products(edit so_far, products, sum)
    products = so_far.into_terms()
  }

  add_products(edit total, products, sums[sums.size - 1])
}

fn sum_of_choices(term: Term, space: Space, symmetries: Symmetries) -> List<Term> {
  var total = Total.new()
  add_choices(edit total, term, summed_letters(term, symmetries), space, symmetries)
  total.into_terms()
}

// These terms are tidied and have no letters, so a product of two only has to be sorted.
fn add_products(edit total: Total, take left: List<Term>, right: [Term]) {
  for first in take left {
    for second in right {
      var product = copy first
      multiplying.multiply_term(edit product, second)
      product.factors.sort_by(factor => factor.order())
      total.add(product)
    }
  }
}

// Adds a product for each choice of numbers for the term's letters.
fn add_choices(
  edit total: Total,
  term: Term,
  summed: [Letter],
  space: Space,
  symmetries: Symmetries,
) {
  no_names = Names { free: Set(), alphabet: working_alphabet }
  rivals = Rivals.among(term.factors, symmetries)
  others = summed.filter(letter => not rivals.has(letter))
  var product = Term { coefficient: term.coefficient, factors: [] }
  rivals.each_choice(space, rival_values => {
    space.each_choice(others, values => {
      product.factors = substitute(substitute(term.factors, rival_values), values)
      if tidying.simplify(product, symmetries, no_names) is some(standard) { total.add(standard) }
    })
  })
}

fn substitute(take factors: List<Factor>, values: Values) -> List<Factor> {
  for edit factor in factors {
    for edit index in factor.indices {
      if index.letter() is some(letter) and values.get(letter) is some(number) {
        index.label = :component(number)
      }
    }
  }

  factors
}
