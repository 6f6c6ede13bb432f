// What an expression is made of: indices, factors and terms.
import ./fractions { Fraction }

// The name of an index, such as i, μ or j''.
pub data Letter { primes: Size = 0, base: Char }

// Every plain letter comes before any primed one.
Letter is Ordered

pub table Height | mark: Str {
  up             | "^"
  down           | "_"
}

// A number picks one component, as in v^1. It's never free or summed.
pub type Component = Int where 0 <= it

pub type Label = component(Component) | letter(Letter)

pub data Index { height: Height, label: Label }

// One tensor with its indices, such as A^i_j. A scalar has none.
pub data Factor { name: Text, indices: List<Index> }

pub data Term { coefficient: Fraction, factors: List<Factor> }

pub fn Index.letter(self) -> Letter? {
  if @label is :letter(letter) { letter } else { none }
}

// Returns the index that this one would be summed with.
pub fn Index.partner(self) -> Index {
  claim result.label == @label and result.height != @height

  Index { height: if @height == :up { :down } else { :up }, label: @label }
}

pub fn Factor.labels(self) -> List<Label> { @indices.map(index => index.label) }

pub fn Factor.letters(self) -> List<Letter> { @indices.filter_map(index => index.letter()) }

pub fn Factor.is_one_up_one_down(self) -> Bool {
  @indices.size == 2 and @indices[0].height != @indices[1].height
}

pub fn Term.indices(self) -> List<Index> { @factors.flat_map(factor => factor.indices) }

// The standard order of indices: up before down, and then numbers before letters.
pub type IndexOrder = (Int, Int, Int, Char)

pub fn Index.order(self) -> IndexOrder {
  match @label {
    :component(number) => (Int(@height), 0, number, ' ')
    :letter(letter) => (Int(@height), 1, letter.primes, letter.base)
  }
}

pub type FactorOrder = (Text, List<IndexOrder>)

pub fn Factor.order(self) -> FactorOrder { (@name, @indices.map(index => index.order())) }

pub fn product_order(factors: [Factor]) -> List<FactorOrder> { factors.map(each => each.order()) }
