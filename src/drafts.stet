// Checks an input's definitions, and works out the ones that are needed.
import graph { Graph }
import ./alphabets
import ./definitions { Definition, Definitions }
import ./flattening
import ./mistakes { Mistake }
import ./parser { WrittenDefinition, WrittenTerm }
import ./printing
import ./renaming { working_alphabet }
import ./spaces { Space }
import ./sums { Sum }
import ./swaps { Swap }
import ./symmetries { Symmetries }
import ./terms { Factor }

// `sum` is none if the definition has a mistake, which has been reported.
data Draft { offset: Size, tensor: Factor, sum: Sum? }

// `uses` leads from each definition's number to those of the definitions that its sum uses.
pub type Drafts { all: List<Draft>, uses: Graph, definitions: Definitions }

pub fn Drafts.check(
  written: [WrittenDefinition],
  symmetries: Symmetries,
  space: Space?,
  edit mistakes: List<Mistake>,
) -> Drafts {
  var all = List<Draft>(), definitions = Definitions.new()
  for number, definition in written {
    WrittenDefinition { offset, tensor, .. } = definition
    is_repeat = definitions.covering(tensor, symmetries) is not none
    definitions.cover(tensor, number, symmetries)
    sum = check_definition(definition, is_repeat, symmetries, space) catch mistake {
      mistakes.push(mistake)
      none
    }

    all.push(Draft { offset, tensor, sum })
  }

  uses = Graph.of(all, (edit edges, draft) => {
    if draft.sum is some(sum) {
      for number in definitions.used_by(sum, symmetries) { edges.add(number) }
    }
  })

  var drafts = Drafts { all, uses, definitions }
  drafts.refuse_circles(edit mistakes)

  // A symmetry shows only once the sum is worked out, so that can't wait until it's used.
  mistakes.append(drafts.work_out(drafts.with_symmetries(symmetries), symmetries))
  drafts
}

// Returns none if the parser has already reported a mistake.
fn check_definition(
  written: WrittenDefinition,
  is_repeat: Bool,
  symmetries: Symmetries,
  space: Space?,
) -> Sum? {
  WrittenDefinition { offset, tensor, .. } = written
  terms = try written.sum
  if symmetries.is_delta(tensor) {
    fail Mistake {
      offset,
      message: "{tensor.name} is the kronecker delta, so it can't be defined with one index up and "
        + "one down",
    }
  }

  if is_repeat {
    fail Mistake {
      offset,
      message: "{tensor.name} is defined twice, since an earlier definition covers the same uses",
    }
  }

  sum = sums.check(terms, space)
  expected = Set.of(tensor.indices)
  if sum.outline.free == expected or is_just_zero(terms) { return sum }
  fail Mistake {
    offset,
    message: "this definition's sum has {sums.describe_free(sum.outline.free)}, but its tensor has "
      + sums.describe_free(expected),
  }
}

fn is_just_zero(sum: [WrittenTerm]) -> Bool {
  [WrittenTerm { term, brackets, .. }] = sum else return false
  term.coefficient.is_zero() and term.factors.is_empty() and brackets.is_empty()
}

fn Drafts.refuse_circles(edit self, edit mistakes: List<Mistake>) {
  components = @uses.strongly_connected_components()
  for number, edit draft in @all {
    if not @uses.is_on_cycle(components, number) { continue }

    draft.sum = none
    mistakes.push(Mistake {
      offset: draft.offset,
      message: "the definition of {draft.tensor.name} leads back to itself",
    })
  }
}

// Lists the definitions that have a symmetry to keep.
fn Drafts.with_symmetries(self, symmetries: Symmetries) -> List<Size> {
  var found = List<Size>()
  for number, draft in @all {
    if not swaps.at_one_height(draft.tensor, symmetries).is_empty() { found.push(number) }
  }

  found
}

// Works out every definition that these sums draw on. The input mustn't have any mistakes.
pub fn Drafts.into_definitions(take self, used_in: [Sum], symmetries: Symmetries) -> Definitions {
  needed = used_in.flat_map(sum => @definitions.used_by(sum, symmetries))
  if not @work_out(needed, symmetries).is_empty() { panic("a broken symmetry wasn't reported") }
  @definitions
}

// Works out these definitions, after those that they draw on, and returns a mistake for each that
// lacks its tensor's symmetry. One with any mistake is left out, and so is every one that draws on
// it.
fn Drafts.work_out(edit self, needed: [Size], symmetries: Symmetries) -> List<Mistake> {
  var broken = List<Mistake>()

  // allow(slow-guard): it looks at each starting number once, as the search does.
  for number in @uses.postorder(needed.map(number => Int(number))) {
    is_ready = @uses.successors(number).all(used => @definitions.is_worked_out(used))
    if @definitions.is_worked_out(number) or not is_ready { continue }

    Draft { offset, tensor, sum: some(sum) } = @all[number] else continue
    definition = Definition {
      tensor,
      terms: flattening.flatten(sum, @definitions, symmetries, working_alphabet),
      alphabet: alphabets.for_definition(tensor, sum, @definitions, symmetries),
    }

    match swaps.first_broken(definition, symmetries) {
      none => @definitions.add(number, definition)
      some(swap) => broken.push(Mistake { offset, message: describe_broken(swap) })
    }
  }

  broken
}

fn describe_broken(swap: Swap) -> Text {
  "this sum isn't {swap.symmetry.name} in {printing.letter_text(swap.first)} and "
    + "{printing.letter_text(swap.second)}, but a definition has to be symmetric or antisymmetric "
    + "wherever its tensor is"
}
