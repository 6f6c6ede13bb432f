// Checks a sum as it was written, and says where its mistake is.
import ./checking { CheckedSum, Problem }
import ./mistakes { Mistake }
import ./parser { WrittenTerm }
import ./printing
import ./spaces { Space }
import ./terms { Factor, Index, Term }

// A sum that follows the rules, as do the sums in its brackets.
//
// In the outline, a bracket counts as a tensor that has the bracket's free indices, and comes after
// the term's real tensors. `brackets` lists the sums that those stand for, term by term.
pub type Sum { pub readonly outline: CheckedSum, pub readonly brackets: List<List<Sum>> }

pub fn check(take sum: List<WrittenTerm>, space: Space?) -> Sum {
  if space is some(chosen) {
    for written in sum { check_components(written, chosen) }
  }

  offsets = sum.map(written => written.offset)
  var outlines = List<Term>(), brackets = List<List<Sum>>()
  for written in take sum {
    var inner = List<Sum>(), term = written.term
    for bracket in take written.brackets { inner.push(check(bracket, space)) }
    for bracket in inner { term.factors.push(bracket.stand_in()) }
    outlines.push(term)
    brackets.push(inner)
  }

  outline = checking.check(outlines) catch bad {
    fail Mistake { offset: offsets[bad.position], message: describe(bad.problem) }
  }

  Sum { outline, brackets }
}

fn Sum.stand_in(self) -> Factor { Factor { name: "()", indices: @outline.free.keys() } }

// Returns the real tensors of one term.
pub fn Sum.tensors_at(self, position: Size) -> [Factor] {
  from self

  factors = @outline.terms[position].factors
  factors[..factors.size - @brackets[position].size]
}

// Visits the tensors in the brackets too.
pub fn Sum.each_tensor(self, visit: fn(Factor)) {
  for position, inner in @brackets {
    for tensor in @tensors_at(position) { visit(tensor) }
    for bracket in inner { bracket.each_tensor(visit) }
  }
}

fn check_components(written: WrittenTerm, space: Space) {
  number = space.missing_component(written.term) else return
  fail Mistake {
    offset: written.offset,
    message: "this term has component {number}, but indices run from {space.first} to {space.last}",
  }
}

fn describe(problem: Problem) -> Text {
  match problem {
    :repeated(index) => "this term has {printing.label_text(index.label)} {index.height.name} "
      + "more than once, but an index can appear only once up and once down"
    :different_free(found, expected) =>
      "this term has {describe_free(found)}, but the first term has {describe_free(expected)}"
  }
}

pub fn describe_free(free: Set<Index>) -> Text {
  if free.is_empty() { return "no free indices" }

  noun = if free.size == 1 { "index" } else { "indices" }
  "the free {noun} {free.map(printing.index_text).join(" ")}"
}
