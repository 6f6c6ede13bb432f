// The grammar of statements: sums, declarations and definitions. layout.stet finds where each one
// starts, and tokens.stet reads its numbers and tensors.
import scan { Scanner }
import ./fractions { Fraction }
import ./keywords
import ./layout { Opening, continue_sum, is_at_statement_end, skip_blank_lines }
import ./mistakes { Mistake }
import ./symmetries { Declaration, Group, Symmetry }
import ./terms { Factor, Label, Term }
import ./tokens

const max_nesting = 100

// A term, and the offset in the input at which it starts. Factors commute, so `term` has just its
// number and its tensors, and the sums in its brackets are listed apart.
pub data WrittenTerm { offset: Size, term: Term, brackets: List<List<WrittenTerm>> }

// A declaration gives a tensor a symmetry, or names the Kronecker delta.
pub type Declared = symmetry(Declaration) | delta(name: Text)

pub data WrittenDeclaration { offset: Size, declared: Declared }

// `sum` is none if the statement has a mistake in its notation.
pub data WrittenDefinition { offset: Size, tensor: Factor, sum: List<WrittenTerm>? }

pub data Document {
  declarations: List<WrittenDeclaration> = [],
  definitions: List<WrittenDefinition> = [],
  sums: List<List<WrittenTerm>> = [],
  mistakes: List<Mistake> = [],
}

pub fn parse(text: Str) -> Document {
  var document = Document {}
  found = layout.each_statement(
    text,
    (edit input, opening) => read_statement(edit input, opening, edit document),
  )
  document.mistakes = found
  document
}

fn read_statement(edit input: Scanner, opening: Opening, edit document: Document) {
  Opening { offset, indent, keyword } = opening
  declared = match keyword {
    none => return document.sums.push(read_outer_sum(edit input, indent))
    some(:define) => return read_definition(edit input, edit document.definitions, offset, indent)
    some(:symmetric) => read_symmetry(edit input, :symmetric)
    some(:antisymmetric) => read_symmetry(edit input, :antisymmetric)
    some(:kronecker) => read_delta(edit input) catch mistake {
      fail Mistake { ..mistake, message: "in a kronecker declaration, {mistake.message}" }
    }
  }

  document.declarations.push(WrittenDeclaration { offset, declared })
}

// Reads what follows the keyword, such as "v_i = g_{ij} v^j". The definition is listed even if its
// sum can't be read, so that its uses aren't taken for ordinary tensors and blamed for that.
fn read_definition(
  edit input: Scanner,
  edit definitions: List<WrittenDefinition>,
  start: Size,
  indent: Size,
) {
  tokens.skip_spaces(edit input)
  offset = input.offset()
  tensor = read_tensor(edit input)
  definitions.push(WrittenDefinition { offset: start, tensor, sum: none })
  if not are_different_letters(tensor.labels()) {
    fail Mistake { offset, message: "a defined tensor's indices have to be different letters" }
  }

  tokens.skip_spaces(edit input)
  if not input.eat("=") { fail tokens.unexpected(input, "'='") }

  tokens.skip_spaces(edit input)
  sum = read_outer_sum(edit input, indent)
  if sum.is_empty() { fail tokens.unexpected(input, "a sum") }
  definitions[definitions.size - 1].sum = sum
}

// Reads what follows the keyword, such as "F_{ij}" or "R_{ijkl} in k l".
fn read_symmetry(edit input: Scanner, symmetry: Symmetry) -> Declared {
  tensor = read_declared_tensor(
    edit input,
    each => each.indices.size >= 2,
    "two or more indices, all different letters, as in F_\{ij}",
  )

  labels = tensor.labels()
  has_choice = not is_at_statement_end(input)
  slots = if has_choice { read_chosen_slots(edit input, labels) } else { every_slot(labels) }

  // allow(slow-guard): it looks at each slot once, as reading them did.
  :symmetry(Declaration { name: tensor.name, rank: labels.size, group: Group { symmetry, slots } })
}

// Reads what follows the keyword, such as "δ^i_j".
fn read_delta(edit input: Scanner) -> Declared {
  tensor = read_declared_tensor(
    edit input,
    each => each.is_one_up_one_down(),
    "two different letters, one up and one down, as in δ^i_j",
  )

  if not is_at_statement_end(input) { fail tokens.unexpected(input, "the end of the line") }
  :delta(tensor.name)
}

// Reads the tensor that a declaration is about, and the spaces around it. Its indices have to be
// different letters, and to suit the declaration. `wanted` says so in words.
fn read_declared_tensor(edit input: Scanner, suits: fn(Factor) -> Bool, wanted: Str) -> Factor {
  tokens.skip_spaces(edit input)
  offset = input.offset()
  tensor = read_tensor(edit input, in_declaration: true)
  if not suits(tensor) or not are_different_letters(tensor.labels()) {
    fail Mistake { offset, message: "write the tensor with {wanted}" }
  }

  tokens.skip_spaces(edit input)
  tensor
}

fn every_slot(labels: [Label]) -> List<Size> { List.filled_by(labels.size, slot => Size(slot)) }

// Reads "in k l", and returns where those indices are among `labels`.
fn read_chosen_slots(edit input: Scanner, labels: [Label]) -> List<Size> {
  offset = input.offset()
  if not input.eat_keyword("in", keywords.word_bytes) {
    fail tokens.unexpected(input, "'in' or the end of the line")
  }

  runs = tokens.read_label_runs(edit input)
  if not is_at_statement_end(input) { fail tokens.unexpected(input, "an index") }

  // "in ab cd" is more likely two pairs than one group of four.
  if runs.size > 1 and runs.any(run => run.size > 1) {
    fail Mistake {
      offset,
      message: "'in' takes one group of indices, so declare each group on its own",
    }
  }

  chosen = runs.flat_map(run => run)
  slots: List<Size> = chosen.filter_map(label => labels.find(label))
  if slots.size == chosen.size and chosen.size >= 2 and are_different_letters(chosen) {
    return slots
  }

  fail Mistake {
    offset,
    message: "after 'in', list two or more of the tensor's indices, once each",
  }
}

fn are_different_letters(labels: [Label]) -> Bool {
  labels.all(label => label is :letter(_)) and Set.of(labels).size == labels.size
}

// Reads the sum that makes up the rest of a statement.
fn read_outer_sum(edit input: Scanner, indent: Size) -> List<WrittenTerm> {
  sum = read_sum(edit input, indent, depth: 0)
  if input.peek() == ')' {
    fail Mistake { offset: input.offset(), message: "this bracket was never opened" }
  }

  sum
}

// Reads any terms that come before a ')' or the end of the statement. `depth` counts the brackets
// around them.
fn read_sum(edit input: Scanner, indent: Size, depth: Size) -> List<WrittenTerm> {
  var sum = List<WrittenTerm>()
  while input.peek() != ')'
      and (not is_at_statement_end(input) or continue_sum(edit input, indent)) {
    is_negative = input.eat("-")
    has_sign = is_negative or input.eat("+")
    if not has_sign and not sum.is_empty() { fail tokens.unexpected(input, "a tensor, '+' or '-'") }

    // A sum goes on after a line that ends with a sign.
    skip_blank_lines(edit input)
    var written = read_term(edit input, indent, depth)
    if is_negative {
      written.term.coefficient = written.term.coefficient.negated()
    }

    sum.push(written)
  }

  sum
}

fn read_term(edit input: Scanner, indent: Size, depth: Size) -> WrittenTerm {
  offset = input.offset()
  has_number = tokens.is_at_digit(input)
  if not has_number and not is_at_factor(input) {
    fail tokens.unexpected(input, "a number or a tensor")
  }

  coefficient = if has_number { tokens.read_coefficient(edit input) } else { Fraction.whole(1) }
  var written = WrittenTerm { offset, term: Term { coefficient, factors: [] }, brackets: [] }
  loop {
    tokens.skip_spaces(edit input)
    has_times = input.eat("*")
    if not has_times and not is_at_factor(input) { return written }

    tokens.skip_spaces(edit input)
    if input.peek() == '(' {
      written.brackets.push(read_bracket(edit input, indent, depth))
    } else {
      written.term.factors.push(read_tensor(edit input))
    }
  }
}

fn is_at_factor(input: Scanner) -> Bool { tokens.is_at_letter(input) or input.peek() == '(' }

fn read_bracket(edit input: Scanner, indent: Size, depth: Size) -> List<WrittenTerm> {
  offset = input.offset()
  if depth == max_nesting {
    fail Mistake { offset, message: "brackets can't be nested more than {max_nesting} deep" }
  }

  _ = input.eat("(")
  tokens.skip_spaces(edit input)
  sum = read_sum(edit input, indent, depth + 1)
  if not input.eat(")") {
    fail Mistake { offset, message: "this bracket is never closed" }
  }

  if sum.is_empty() { fail Mistake { offset, message: "this bracket is empty" } }
  if tokens.is_at_height(input) {
    fail Mistake { offset: input.offset(), message: "a bracket can't have an index or a power" }
  }

  sum
}

// Reads a tensor, and refuses it if its name is reserved.
fn read_tensor(edit input: Scanner, in_declaration: Bool = false) -> Factor {
  offset = input.offset()
  tensor = tokens.read_factor(edit input)
  keyword = keywords.named(tensor.name) else return tensor
  if in_declaration and keyword.is_declarable { return tensor }
  fail Mistake { offset, message: "'{tensor.name}' {keyword.refusal}" }
}
