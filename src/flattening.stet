// Turns a sum into a tidied one that has no brackets, and no tensors that a definition covers.
import ./agenda { Agenda }
import ./checking { CheckedSum }
import ./definitions { Definitions }
import ./multiplying { Operand }
import ./sums { Sum }
import ./symmetries { Symmetries }
import ./terms { Term }
import ./tidying
import ./totals { Total }

// About this many products are made before they're combined.
const batch_size = 256

pub fn flatten(
  sum: Sum,
  definitions: Definitions,
  symmetries: Symmetries,
  is_greek: Bool = false,
) -> List<Term> {
  // The answer follows the index rules, and has the free indices of what was written.
  claim every term in result { sum.outline.admits(term.factors) }

  if sum.brackets.all(inner => inner.is_empty())
      and definitions.used_by(sum, symmetries).is_empty() {
    return tidying.tidy(sum.outline, symmetries, is_greek)
  }

  var total = Total.new()
  for position in 0..sum.brackets.size {
    invariant every added in total.added { sum.outline.admits(added.factors) }

    operands = operands_at(sum, position, definitions, symmetries)
    multiply_out(operands, symmetries, batch => {
      invariant every added in total.added { sum.outline.admits(added.factors) }

      if batch.free != sum.outline.free { panic("multiplying out has changed the free indices") }
      tidying.add_tidied(edit total, batch, symmetries, is_greek)
    })
  }

  total.into_terms()
}

// Returns the sums whose product is one term.
fn operands_at(
  sum: Sum,
  position: Size,
  definitions: Definitions,
  symmetries: Symmetries,
) -> List<Operand> {
  var rest = Term { coefficient: sum.outline.terms[position].coefficient, factors: [] }
  var operands = List<Operand>()
  for tensor in sum.tensors_at(position) {
    if definitions.replacement(tensor, symmetries) is some(operand) {
      operands.push(operand)
    } else {
      rest.factors.push(tensor)
    }
  }

  operands.push(Operand.bracket([rest]))
  for bracket in sum.brackets[position] {
    operands.push(Operand.bracket(flatten(bracket, definitions, symmetries)))
  }

  operands
}

// Visits the terms of a product in batches, which aren't tidied.
//
// Terms are combined between one operand and the next, or thirty copies of (a + b) would make 2^30
// of them. More of them combine if the single terms go in first, with their symmetries.
fn multiply_out(operands: [Operand], symmetries: Symmetries, visit: fn(CheckedSum)) {
  var products = multiplying.multiply(operands.filter(operand => operand.terms.size <= 1))
  plain = products.first() else return
  var agenda = Agenda.new(operands.filter(operand => operand.terms.size > 1), plain, symmetries)
  if agenda.is_done() { return visit(check_products(products)) }

  while not products.is_empty() {
    so_far = Operand.bracket(products)
    next = agenda.take_next(so_far)
    if agenda.is_done() { return each_batch(so_far, next, visit) }

    var total = Total.new()
    each_batch(
      so_far,
      next,
      batch => tidying.add_tidied(edit total, batch, symmetries, is_greek: false),
    )
    products = total.into_terms()
  }
}

// Multiplies a few terms of `left` at a time, since two long sums can have far more products than
// there's memory for, even if few are left once they're combined.
fn each_batch(take left: Operand, take right: Operand, visit: fn(CheckedSum)) {
  var terms = take left.terms
  rows = batch_size.ceil_div(right.terms.size)
  var pair = [Operand { terms: [], labels: left.labels }, right]
  while not terms.is_empty() {
    pair[0].terms = terms.split_off(max(terms.size - rows, 0))
    visit(check_products(multiplying.multiply(pair)))
  }
}

// Tidies what `multiply` has returned, with Latin names.
pub fn tidy_products(take products: List<Term>, symmetries: Symmetries) -> List<Term> {
  if products.is_empty() { return [] }
  tidying.tidy(check_products(products), symmetries, is_greek: false)
}

fn check_products(take products: List<Term>) -> CheckedSum {
  checking.check(products) catch _ { panic("multiplying out has broken the index rules") }
}
