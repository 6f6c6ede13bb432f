// Takes an input from its text to the lines that are printed for it.
import ./alphabets
import ./definitions { Definitions }
import ./drafts { Drafts }
import ./flattening
import ./mistakes { Mistake, Mistakes }
import ./parser { WrittenDeclaration }
import ./printing
import ./spaces { Space, Values }
import ./spelling_out
import ./sums { Sum }
import ./symmetries { Contradiction, SecondDelta, Symmetries }
import ./terms { Term }

// An input that has no mistakes. If it has a space, its sums are spelled out in that.
pub type Worksheet {
  symmetries: Symmetries,
  definitions: Definitions,
  sums: List<Sum>,
  space: Space?,
}

pub fn Worksheet.read(text: Str, space: Space?) -> Worksheet {
  document = parser.parse(text)
  var mistakes = document.mistakes, symmetries = Symmetries.new(), checked = List<Sum>()
  for written in document.declarations {
    declare(edit symmetries, written) catch mistake { mistakes.push(mistake) }
  }

  drafts = Drafts.check(document.definitions, symmetries, space, edit mistakes)
  for sum in take document.sums {
    checked.push(sums.check(sum, space)) catch mistake { mistakes.push(mistake) }
  }

  if not mistakes.is_empty() {
    fail Mistakes { all: mistakes.sorted_by(each => each.offset) }
  }

  definitions = drafts.into_definitions(checked, symmetries)
  Worksheet { symmetries, definitions, sums: checked, space }
}

pub fn Worksheet.write_answers<E>(self, write_line: fn(Str) fails E) {
  for sum in @sums {
    alphabet = alphabets.for_answer(sum, @definitions, @symmetries)
    tidied = flattening.flatten(sum, @definitions, @symmetries, alphabet)
    write_line(printing.sum_text(tidied))
    if @space is some(space) and not tidied.is_empty() {
      free = sum.outline.free.filter_map(index => index.letter()).sorted()
      space.each_choice(free, values => {
        component = spelling_out.component(tidied, values, space, @symmetries)
        write_line(component_line(values, component))
      })
    }
  }
}

fn component_line(free: Values, component: [Term]) -> Text {
  choices = free.map((letter, number) => "{printing.letter_text(letter)}={number}")
  heading: Text = if choices.is_empty() { "=" } else { "{choices.join(" ")}:" }
  "  {heading} {printing.sum_text(component)}"
}

fn declare(edit symmetries: Symmetries, written: WrittenDeclaration) {
  {
    match written.declared {
      :symmetry(declaration) => symmetries.declare(declaration)
      :delta(name) => symmetries.declare_delta(name)
    }
  } catch refusal {
    message = match refusal {
      SecondDelta { first } => "{first} is already the kronecker delta, and only one name can be"
      Contradiction { name } => "an index of {name} is now declared both symmetric and "
        + "antisymmetric, which only a zero tensor can be"
    }

    fail Mistake { offset: written.offset, message }
  }
}
