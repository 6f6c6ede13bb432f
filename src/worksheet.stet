// Takes an input from its text to the lines that are printed for it.
import ./checking { CheckedSum, Problem }
import ./expansion { Space, Values }
import ./mistakes { Mistake, Mistakes }
import ./parser { WrittenDeclaration, WrittenTerm }
import ./printing
import ./symmetries { Symmetries }
import ./terms { Index, Term }
import ./tidying

// An input that has no mistakes. If it has a space, its sums are spelled out in that.
pub type Worksheet { symmetries: Symmetries, sums: List<CheckedSum>, space: Space? }

pub fn Worksheet.read(text: Str, space: Space?) -> Worksheet {
  document = parser.parse(text)
  var mistakes = document.mistakes, symmetries = Symmetries.new(), sums = List<CheckedSum>()
  for written in document.declarations {
    declare(edit symmetries, written) catch mistake { mistakes.push(mistake) }
  }

  for sum in document.sums {
    sums.push(check_sum(sum, space)) catch mistake { mistakes.push(mistake) }
  }

  if not mistakes.is_empty() {
    fail Mistakes { all: mistakes.sorted_by(each => each.offset) }
  }

  Worksheet { symmetries, sums, space }
}

pub fn Worksheet.write_answers<E>(self, write_line: fn(Str) fails E) {
  for sum in @sums {
    tidied = tidying.tidy(sum, @symmetries)
    write_line(printing.sum_text(tidied))
    if @space is some(space) and not tidied.is_empty() {
      free = sum.free.filter_map(index => index.letter()).sorted()
      space.each_choice(free, values => {
        write_line(component_line(values, space.spell_out(tidied, values, @symmetries)))
      })
    }
  }
}

fn component_line(free: Values, component: [Term]) -> Text {
  choices = free.map((letter, number) => "{printing.letter_text(letter)}={number}")
  heading: Text = if choices.is_empty() { "=" } else { "{choices.join(" ")}:" }
  "  {heading} {printing.sum_text(component)}"
}

fn declare(edit symmetries: Symmetries, written: WrittenDeclaration) {
  symmetries.declare(written.declaration) catch _ {
    fail Mistake {
      offset: written.offset,
      message: "an index of {written.declaration.name} is now declared both symmetric and "
        + "antisymmetric, which only a zero tensor can be",
    }
  }
}

fn check_sum(sum: [WrittenTerm], space: Space?) -> CheckedSum {
  if space is some(chosen) {
    for written in sum { check_components(written, chosen) }
  }

  checking.check(sum.map(written => written.term)) catch bad {
    fail Mistake { offset: sum[bad.position].offset, message: describe(bad.problem) }
  }
}

fn check_components(written: WrittenTerm, space: Space) {
  number = space.missing_component(written.term) else return
  fail Mistake {
    offset: written.offset,
    message: "this term has component {number}, but indices run from {space.first} to {space.last}",
  }
}

fn describe(problem: Problem) -> Text {
  match problem {
    :repeated(index) => "this term has {printing.label_text(index.label)} {index.height.name} "
      + "more than once, but an index can appear only once up and once down"
    :different_free(found, expected) =>
      "this term has {describe_free(found)}, but the first term has {describe_free(expected)}"
  }
}

fn describe_free(free: Set<Index>) -> Text {
  if free.is_empty() { return "no free indices" }

  noun = if free.size == 1 { "index" } else { "indices" }
  "the free {noun} {free.map(printing.index_text).join(" ")}"
}
