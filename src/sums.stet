// Checks a sum as it was written, and says where its mistake is.
import ./checking { CheckedSum, Problem }
import ./expansion { Space }
import ./mistakes { Mistake }
import ./parser { WrittenTerm }
import ./printing
import ./terms { Index }

pub fn check(sum: [WrittenTerm], space: Space?) -> CheckedSum {
  if space is some(chosen) {
    for written in sum { check_components(written, chosen) }
  }

  checking.check(sum.map(written => written.term)) catch bad {
    fail Mistake { offset: sum[bad.position].offset, message: describe(bad.problem) }
  }
}

fn check_components(written: WrittenTerm, space: Space) {
  number = space.missing_component(written.term) else return
  fail Mistake {
    offset: written.offset,
    message: "this term has component {number}, but indices run from {space.first} to {space.last}",
  }
}

fn describe(problem: Problem) -> Text {
  match problem {
    :repeated(index) => "this term has {printing.label_text(index.label)} {index.height.name} "
      + "more than once, but an index can appear only once up and once down"
    :different_free(found, expected) =>
      "this term has {describe_free(found)}, but the first term has {describe_free(expected)}"
  }
}

fn describe_free(free: Set<Index>) -> Text {
  if free.is_empty() { return "no free indices" }

  noun = if free.size == 1 { "index" } else { "indices" }
  "the free {noun} {free.map(printing.index_text).join(" ")}"
}
