// Which definition covers a use of a tensor, and what replaces that use.
import ./multiplying { Operand }
import ./renaming { Alphabet }
import ./signs { Sign }
import ./sums { Sum }
import ./symmetries { Symmetries }
import ./terms { Factor, Height, Label, Letter, Term }

// A definition that's multiplied out and tidied. Its terms have working names, and `alphabet` is
// its say in the names of an answer that draws on it.
pub data Definition { tensor: Factor, terms: List<Term>, alphabet: Alphabet }

// A name, and the heights of its indices once those that may swap are sorted. A definition covers
// the uses that have the same shape as its tensor.
data Shape { name: Text, heights: List<Height> }

// Definitions are numbered in the order that they're written. Only those that are needed get worked
// out, since a few short ones can stand for more terms than there's memory for.
pub type Definitions { numbers: Map<Shape, Size>, worked_out: Map<Size, Definition> }

pub fn Definitions.new() -> Definitions { Definitions { numbers: Map(), worked_out: Map() } }

// Gives this tensor's uses to a definition, and takes them from any that had them.
pub fn Definitions.cover(edit self, tensor: Factor, number: Size, symmetries: Symmetries) {
  @numbers[shape_of(tensor, symmetries)] = number
}

pub fn Definitions.covering(self, tensor: Factor, symmetries: Symmetries) -> Size? {
  @numbers.get(shape_of(tensor, symmetries))
}

pub fn Definitions.add(edit self, number: Size, take definition: Definition) {
  @worked_out[number] = definition
}

pub fn Definitions.is_worked_out(self, number: Size) -> Bool { @worked_out.has(number) }

// Lists the definitions that cover a sum's own tensors.
pub fn Definitions.used_by(self, sum: Sum, symmetries: Symmetries) -> List<Size> {
  if @numbers.is_empty() { return [] }

  var used = Set<Size>()
  sum.each_tensor(tensor => {
    if @covering(tensor, symmetries) is some(number) { used.add(number) }
  })

  used.keys()
}

// Returns none if no definition covers this use.
pub fn Definitions.replacement(self, used: Factor, symmetries: Symmetries) -> Operand? {
  definition = @numbered(try @covering(used, symmetries))

  // Once both are sorted, the two tensors have the same height in each slot.
  var defined = copy definition.tensor, given = copy used
  sign = symmetries.sort_indices(edit defined).times(symmetries.sort_indices(edit given))
  var labels = Map<Letter, Label>()
  for slot, letter in defined.letters() { labels[letter] = given.indices[slot].label }
  Operand { terms: with_sign(definition.terms, sign), labels }
}

pub fn Definitions.numbered(self, number: Size) -> read Definition {
  @worked_out.get(number) else panic("a definition is used before it's worked out")
}

fn shape_of(take tensor: Factor, symmetries: Symmetries) -> Shape {
  _ = symmetries.sort_indices(edit tensor)
  Shape { name: tensor.name, heights: tensor.indices.map(index => index.height) }
}

pub fn with_sign(sum: [Term], sign: Sign) -> List<Term> {
  match sign {
    :plus => sum
    :minus => sum.map(term => Term { ..term, coefficient: term.coefficient.negated() })
    :zero => []
  }
}
