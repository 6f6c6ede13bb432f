// Takes an input from its text to the lines that are printed for it.
import ./checking { CheckedSum, Problem }
import ./mistakes { Mistake, Mistakes }
import ./parser { WrittenDeclaration, WrittenTerm }
import ./printing
import ./symmetries { Symmetries }
import ./terms { Index }
import ./tidying

// An input that has no mistakes.
pub type Worksheet { symmetries: Symmetries, sums: List<CheckedSum> }

pub fn Worksheet.read(text: Str) -> Worksheet {
  document = parser.parse(text)
  var mistakes = document.mistakes, symmetries = Symmetries.new(), sums = List<CheckedSum>()
  for written in document.declarations {
    declare(edit symmetries, written) catch mistake { mistakes.push(mistake) }
  }

  for sum in document.sums {
    sums.push(check_sum(sum)) catch mistake { mistakes.push(mistake) }
  }

  if not mistakes.is_empty() {
    fail Mistakes { all: mistakes.sorted_by(each => each.offset) }
  }

  Worksheet { symmetries, sums }
}

pub fn Worksheet.write_answers<E>(self, write_line: fn(Str) fails E) {
  for sum in @sums {
    write_line(printing.sum_text(tidying.tidy(sum, @symmetries)))
  }
}

fn declare(edit symmetries: Symmetries, written: WrittenDeclaration) {
  symmetries.declare(written.declaration) catch _ {
    fail Mistake {
      offset: written.offset,
      message: "an index of {written.declaration.name} is now declared both symmetric and "
        + "antisymmetric, which only a zero tensor can be",
    }
  }
}

fn check_sum(sum: [WrittenTerm]) -> CheckedSum {
  checking.check(sum.map(written => written.term)) catch bad {
    fail Mistake { offset: sum[bad.position].offset, message: describe(bad.problem) }
  }
}

fn describe(problem: Problem) -> Text {
  match problem {
    :repeated(index) => "this term has {printing.label_text(index.label)} {index.height.name} "
      + "more than once, but an index can appear only once up and once down"
    :different_free(found, expected) =>
      "this term has {describe_free(found)}, but the first term has {describe_free(expected)}"
  }
}

fn describe_free(free: Set<Index>) -> Text {
  if free.is_empty() { return "no free indices" }

  noun = if free.size == 1 { "index" } else { "indices" }
  "the free {noun} {free.map(printing.index_text).join(" ")}"
}
