// Turns a sum into a tidied one that has no brackets, and no tensors that a definition covers.
import ./agenda { Agenda }
import ./checking { CheckedSum }
import ./definitions { Definitions }
import ./multiplying { Operand }
import ./sums { Sum }
import ./symmetries { Symmetries }
import ./terms { Term }
import ./tidying

pub fn flatten(
  sum: Sum,
  definitions: Definitions,
  symmetries: Symmetries,
  is_greek: Bool = false,
) -> List<Term> {
  // The answer follows the index rules, and has the free indices of what was written.
  claim every term in result { sum.outline.admits(term.factors) }

  if sum.brackets.all(inner => inner.is_empty())
      and definitions.used_by(sum, symmetries).is_empty() {
    return tidying.tidy(sum.outline, symmetries, is_greek)
  }

  var products = List<Term>()
  for position in 0..sum.brackets.size {
    operands = operands_at(sum, position, definitions, symmetries)
    products.append(multiply_out(operands, symmetries))
  }

  if products.is_empty() { return [] }

  flat = check_products(products)
  if flat.free != sum.outline.free { panic("multiplying out has changed the free indices") }
  tidying.tidy(flat, symmetries, is_greek)
}

// Returns the sums whose product is one term.
fn operands_at(
  sum: Sum,
  position: Size,
  definitions: Definitions,
  symmetries: Symmetries,
) -> List<Operand> {
  var rest = Term { coefficient: sum.outline.terms[position].coefficient, factors: [] }
  var operands = List<Operand>()
  for tensor in sum.tensors_at(position) {
    if definitions.replacement(tensor, symmetries) is some(operand) {
      operands.push(operand)
    } else {
      rest.factors.push(tensor)
    }
  }

  operands.push(Operand.bracket([rest]))
  for bracket in sum.brackets[position] {
    operands.push(Operand.bracket(flatten(bracket, definitions, symmetries)))
  }

  operands
}

// Terms are combined between one operand and the next, or thirty copies of (a + b) would make 2^30
// of them. More of them combine if the single terms go in first, with their symmetries.
fn multiply_out(operands: [Operand], symmetries: Symmetries) -> List<Term> {
  var products = multiplying.multiply(operands.filter(operand => operand.terms.size <= 1))
  plain = products.first() else return []
  var agenda = Agenda.new(operands.filter(operand => operand.terms.size > 1), plain, symmetries)
  while not products.is_empty() and not agenda.is_done() {
    if products.size > 1 { products = tidy_products(products, symmetries) }

    so_far = Operand.bracket(products)
    products = multiplying.multiply([so_far, agenda.take_next(so_far)])
  }

  products
}

// Tidies what `multiply` has returned, with Latin names.
pub fn tidy_products(products: [Term], symmetries: Symmetries) -> List<Term> {
  if products.is_empty() { return [] }
  tidying.tidy(check_products(products), symmetries, is_greek: false)
}

fn check_products(products: [Term]) -> CheckedSum {
  checking.check(products) catch _ { panic("multiplying out has broken the index rules") }
}
