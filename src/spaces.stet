// The numbers that indices run over when a dimension is chosen.
import ./checking
import ./terms { Component, Letter, Term }

pub type Dimension = Int where 1 <= it

// The numbers that every index runs over.
pub data Space { first: Component, last: Component } where first <= last

pub fn Space.new(dimension: Dimension, from_zero: Bool) -> Space {
  claim result.first == if from_zero { 0 } else { 1 }
  claim result.last - result.first + 1 == dimension

  if from_zero {
    Space { first: 0, last: dimension - 1 }
  } else {
    Space { first: 1, last: dimension }
  }
}

pub fn Space.size(self) -> Int { @last - @first + 1 }

// Returns a component that the term names and this space doesn't have.
pub fn Space.missing_component(self, term: Term) -> Component? {
  claim (result is none) == every index in checking.written_indices(term) {
    index.label is not :component(number) or @first <= number <= @last
  }

  for index in term.indices() {
    if index.label is :component(number) and not (@first <= number <= @last) { return number }
  }

  none
}

// A number for each of some letters.
pub type Values = Map<Letter, Component>

// Visits every way to give the letters numbers. The last letter changes fastest.
pub fn Space.each_choice<E>(self, letters: [Letter], visit: fn(Values) fails E) {
  var values: Values = Map.of(letters, letter => (letter, @first))
  loop {
    visit(values)
    rising = letters.find_last_where(letter => values[letter] < @last) else return
    values[letters[rising]] += 1
    for letter in letters[rising + 1..] { values[letter] = @first }
  }
}
