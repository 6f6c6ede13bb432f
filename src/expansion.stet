// Spells out a sum's components for one dimension.
import ./checking
import ./forms
import ./renaming { Names }
import ./rivals { Rivals }
import ./symmetries { Symmetries }
import ./terms { Component, Factor, Letter, Term }
import ./tidying
import ./totals { Total }

pub type Dimension = Int where 1 <= it

// The numbers that every index runs over.
pub data Space { first: Component, last: Component } where first <= last

pub fn Space.new(dimension: Dimension, from_zero: Bool) -> Space {
  claim result.first == if from_zero { 0 } else { 1 }
  claim result.last - result.first + 1 == dimension

  if from_zero {
    Space { first: 0, last: dimension - 1 }
  } else {
    Space { first: 1, last: dimension }
  }
}

// Returns a component that the term names and this space doesn't have.
pub fn Space.missing_component(self, term: Term) -> Component? {
  claim (result is none) == every index in checking.written_indices(term) {
    index.label is not :component(number) or @first <= number <= @last
  }

  for index in term.indices() {
    if index.label is :component(number) and not (@first <= number <= @last) { return number }
  }

  none
}

// A number for each of some letters.
pub type Values = Map<Letter, Component>

// Visits every way to give the letters numbers. The last letter changes fastest.
pub fn Space.each_choice<E>(self, letters: [Letter], visit: fn(Values) fails E) {
  var values: Values = Map.of(letters, letter => (letter, @first))
  loop {
    visit(values)
    rising = letters.find_last_where(letter => values[letter] < @last) else return
    values[letters[rising]] += 1
    for letter in letters[rising + 1..] { values[letter] = @first }
  }
}

// Returns one component of a sum, given a value for each of its free indices.
pub fn Space.spell_out(self, sum: [Term], free: Values, symmetries: Symmetries) -> List<Term> {
  var total = Total.new()
  for term in sum {
    fixed = Term { coefficient: term.coefficient, factors: substitute(term.factors, free) }
    @add_choices(edit total, fixed, symmetries)
  }

  total.into_terms()
}

// Adds a product for each choice of numbers for the term's letters, which are all summed.
fn Space.add_choices(self, edit total: Total, term: Term, symmetries: Symmetries) {
  rivals = Rivals.among(term.factors, symmetries)
  summed = forms.contractions(term.factors, symmetries).map(contraction => contraction.letter)
  others = summed.filter(letter => not rivals.has(letter))
  var product = Term { coefficient: term.coefficient, factors: [] }
  rivals.each_choice(self, rival_values => {
    @each_choice(others, values => {
      product.factors = substitute(substitute(term.factors, rival_values), values)
      add_tidied(edit total, product, symmetries)
    })
  })
}

// The product has no letters.
fn add_tidied(edit total: Total, product: Term, symmetries: Symmetries) {
  no_names = Names { free: Set(), is_greek: false }
  if tidying.simplify(product, symmetries, no_names) is some(standard) { total.add(standard) }
}

fn substitute(take factors: List<Factor>, values: Values) -> List<Factor> {
  for edit factor in factors {
    for edit index in factor.indices {
      if index.letter() is some(letter) and values.get(letter) is some(number) {
        index.label = :component(number)
      }
    }
  }

  factors
}
