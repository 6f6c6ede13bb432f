// Spells out a sum's components for one dimension.
import ./checking
import ./forms
import ./fractions { Fraction }
import ./multiplying
import ./ordering
import ./renaming { Names }
import ./rivals { Rivals }
import ./symmetries { Symmetries }
import ./terms { Component, Factor, Letter, Term }
import ./tidying
import ./totals { Total }

// A term with no more choices of numbers than this is quicker to spell out whole than in parts.
const few_choices = 16

pub type Dimension = Int where 1 <= it

// The numbers that every index runs over.
pub data Space { first: Component, last: Component } where first <= last

pub fn Space.new(dimension: Dimension, from_zero: Bool) -> Space {
  claim result.first == if from_zero { 0 } else { 1 }
  claim result.last - result.first + 1 == dimension

  if from_zero {
    Space { first: 0, last: dimension - 1 }
  } else {
    Space { first: 1, last: dimension }
  }
}

pub fn Space.size(self) -> Int { @last - @first + 1 }

// Returns a component that the term names and this space doesn't have.
pub fn Space.missing_component(self, term: Term) -> Component? {
  claim (result is none) == every index in checking.written_indices(term) {
    index.label is not :component(number) or @first <= number <= @last
  }

  for index in term.indices() {
    if index.label is :component(number) and not (@first <= number <= @last) { return number }
  }

  none
}

// A number for each of some letters.
pub type Values = Map<Letter, Component>

// Visits every way to give the letters numbers. The last letter changes fastest.
pub fn Space.each_choice<E>(self, letters: [Letter], visit: fn(Values) fails E) {
  var values: Values = Map.of(letters, letter => (letter, @first))
  loop {
    visit(values)
    rising = letters.find_last_where(letter => values[letter] < @last) else return
    values[letters[rising]] += 1
    for letter in letters[rising + 1..] { values[letter] = @first }
  }
}

// Returns one component of a sum, given a value for each of its free indices.
pub fn Space.spell_out(self, sum: [Term], free: Values, symmetries: Symmetries) -> List<Term> {
  var total = Total.new()
  for term in sum {
    fixed = Term { coefficient: term.coefficient, factors: substitute(term.factors, free) }
    @add_term(edit total, fixed, symmetries)
  }

  total.into_terms()
}

// Adds a term whose letters are all summed. Parts that share no letter are spelled out one by one,
// so that their numbers of choices add up, where they would otherwise multiply.
fn Space.add_term(self, edit total: Total, term: Term, symmetries: Symmetries) {
  summed = summed_letters(term, symmetries)
  has_few = @size().checked_pow(summed.size) is some(choices) and choices <= few_choices
  if not has_few and split_into_parts(term, symmetries) is some(parts) {
    @add_parts(edit total, parts, symmetries)
  } else {
    @add_choices(edit total, term, summed, symmetries)
  }
}

fn summed_letters(term: Term, symmetries: Symmetries) -> List<Letter> {
  forms.contractions(term.factors, symmetries).map(contraction => contraction.letter)
}

// The first part has the coefficient and the factors with no letters, and the rest follow from
// small to large. Returns none if all the letters are in one part.
fn split_into_parts(term: Term, symmetries: Symmetries) -> List<Term>? {
  var parts: List<Term> = [Term { coefficient: term.coefficient, factors: [] }]
  for factors in ordering.split_into_pieces(term.factors, symmetries) {
    if factors[0].letters().is_empty() {
      parts[0].factors.extend(factors)
    } else {
      parts.push(Term { coefficient: Fraction.whole(1), factors })
    }
  }

  parts[1..].sort_by(part => part.indices().size)
  if parts.size > 2 { parts } else { none }
}

fn Space.add_parts(self, edit total: Total, parts: [Term], symmetries: Symmetries) {
  // If one part is zero, that's found before any of them are multiplied.
  var sums = List<List<Term>>()
  for part in parts {
    var part_total = Total.new()
    @add_choices(edit part_total, part, summed_letters(part, symmetries), symmetries)
    sum = part_total.into_terms()
    if sum.is_empty() { return }
    sums.push(sum)
  }

  var products = sums[0]
  for sum in sums[1..sums.size - 1] {
    var so_far = Total.new()
    add_products(edit so_far, products, sum)
    products = so_far.into_terms()
  }

  add_products(edit total, products, sums[sums.size - 1])
}

// These terms are tidied and have no letters, so a product of two only has to be sorted.
fn add_products(edit total: Total, take left: List<Term>, right: [Term]) {
  for first in take left {
    for second in right {
      var product = copy first
      multiplying.multiply_term(edit product, second)
      product.factors.sort_by(factor => factor.order())
      total.add(product)
    }
  }
}

// Adds a product for each choice of numbers for the term's letters.
fn Space.add_choices(
  self,
  edit total: Total,
  term: Term,
  summed: [Letter],
  symmetries: Symmetries,
) {
  no_names = Names { free: Set(), is_greek: false }
  rivals = Rivals.among(term.factors, symmetries)
  others = summed.filter(letter => not rivals.has(letter))
  var product = Term { coefficient: term.coefficient, factors: [] }
  rivals.each_choice(self, rival_values => {
    @each_choice(others, values => {
      product.factors = substitute(substitute(term.factors, rival_values), values)
      if tidying.simplify(product, symmetries, no_names) is some(standard) { total.add(standard) }
    })
  })
}

fn substitute(take factors: List<Factor>, values: Values) -> List<Factor> {
  for edit factor in factors {
    for edit index in factor.indices {
      if index.letter() is some(letter) and values.get(letter) is some(number) {
        index.label = :component(number)
      }
    }
  }

  factors
}
