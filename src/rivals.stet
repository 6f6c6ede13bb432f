// Gives numbers to the letters of antisymmetric tensors, and skips the choices that make one zero.
import ./spaces { Space, Values }
import ./symmetries { Symmetries }
import ./terms { Component, Factor, Height, Label, Letter }

// Rivals are indices at one height that swap antisymmetrically. If two of them have one number,
// their tensor is zero. `sets_of` says which of the sets each letter is in.
pub type Rivals { sets: List<List<Label>>, sets_of: Map<Letter, List<Size>> }

pub fn Rivals.among(factors: [Factor], symmetries: Symmetries) -> Rivals {
  var sets = List<List<Label>>()
  for factor in factors {
    for group in symmetries.groups_of(factor) {
      if group.symmetry != :antisymmetric { continue }

      indices = group.slots.map(slot => factor.indices[slot])
      for height in Height.all {
        labels = indices.filter(index => index.height == height).map(index => index.label)
        if labels.size > 1 { sets.push(labels) }
      }
    }
  }

  var sets_of = Map<Letter, List<Size>>()
  for position, labels in sets {
    for label in labels {
      if label is :letter(letter) { sets_of.get_or_insert(letter, []).push(position) }
    }
  }

  Rivals { sets, sets_of }
}

pub fn Rivals.has(self, letter: Letter) -> Bool { @sets_of.has(letter) }

// Visits every way to give the letters numbers in which none has the number of a rival.
pub fn Rivals.each_choice(self, space: Space, visit: fn(Values)) {
  // More rivals than numbers would take factorial time to run out.
  if @sets.any(labels => labels.size > space.size()) { return }

  var values: Values = Map()
  @choose(@sets_of.keys(), space, edit values, visit)
}

// `values` has the numbers of the letters that come before these.
fn Rivals.choose(self, letters: [Letter], space: Space, edit values: Values, visit: fn(Values)) {
  letter = letters.first() else return visit(values)
  taken = @numbers_taken(letter, values)
  for number in space.first..=space.last {
    if taken.has(number) { continue }

    values[letter] = number
    @choose(letters[1..], space, edit values, visit)
  }

  _ = values.swap_remove(letter)
}

fn Rivals.numbers_taken(self, letter: Letter, values: Values) -> List<Component> {
  var taken = List<Component>()
  for position in @sets_of[letter] {
    for label in @sets[position] {
      match label {
        :component(number) => taken.push(number)
        :letter(rival) => if values.get(rival) is some(number) { taken.push(number) }
      }
    }
  }

  taken
}
