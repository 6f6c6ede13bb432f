// Turns a sum into a tidied one that has no brackets, and no tensors that a definition covers.
import ./agenda { Agenda }
import ./checking { CheckedSum }
import ./definitions { Definitions }
import ./multiplying { Operand }
import ./renaming { Alphabet, working_alphabet }
import ./sums { Sum }
import ./symmetries { Symmetries }
import ./terms { Term }
import ./tidying
import ./totals { Total }

// About this many products are made before they're combined.
const batch_size = 256

pub fn flatten(
  sum: Sum,
  definitions: Definitions,
  symmetries: Symmetries,
  alphabet: Alphabet,
) -> List<Term> {
  // The answer follows the index rules, and has the free indices of what was written.
  claim every term in result { sum.outline.admits(term.factors) }

  if sum.brackets.all(inner => inner.is_empty())
      and definitions.used_by(sum, symmetries).is_empty() {
    return tidying.tidy(sum.outline, symmetries, alphabet)
  }

  var total = Total.new()
  for position in 0..sum.brackets.size {
    invariant every added in total.added { sum.outline.admits(added.factors) }

    operands = operands_at(sum, position, definitions, symmetries)
    multiply_out(operands, symmetries, batch => {
      invariant every added in total.added { sum.outline.admits(added.factors) }

      if batch.free != sum.outline.free { panic("multiplying out has changed the free indices") }
      tidying.add_tidied(edit total, batch, symmetries, alphabet)
    })
  }

  total.into_terms()
}

// Returns the sums whose product is one term.
fn operands_at(
  sum: Sum,
  position: Size,
  definitions: Definitions,
  symmetries: Symmetries,
) -> List<Operand> {
  var rest = Term { coefficient: sum.outline.terms[position].coefficient, factors: [] }
  var operands = List<Operand>()
  for tensor in sum.tensors_at(position) {
    if definitions.replacement(tensor, symmetries) is some(operand) {
      operands.push(operand)
    } else {
      rest.factors.push(tensor)
    }
  }

  operands.push(Operand.bracket([rest]))
  for bracket in sum.brackets[position] {
    operands.push(Operand.bracket(flatten(bracket, definitions, symmetries, working_alphabet)))
  }

  operands
}

// Visits the terms of a product in batches, which aren't tidied.
//
// The single terms go in first, since their symmetries let more of the later terms combine.
fn multiply_out(operands: [Operand], symmetries: Symmetries, visit: fn(CheckedSum)) {
  // An operand with no terms is zero, and then so is the product.
  plain =
    multiplying.multiply(operands.filter(operand => operand.terms.size <= 1)).pop() else return
  longer = operands.filter(operand => operand.terms.size > 1)
  if longer.is_empty() {
    visit(check_products([plain]))
  } else {
    multiply_by_sums(plain, longer, symmetries, visit)
  }
}

// Terms are combined between one sum and the next, or thirty copies of (a + b) would make 2^30 of
// them. The last products are only visited: the caller has to tidy them anyway, with its own names
// and into its own total, so combining them here would do the largest step twice.
fn multiply_by_sums(
  take plain: Term,
  take longer: List<Operand>,
  symmetries: Symmetries,
  visit: fn(CheckedSum),
) {
  var agenda = Agenda.new(longer, plain, symmetries), so_far = Operand.bracket([plain])

  // Once everything has canceled, the other sums make no difference.
  while agenda.size() > 1 and not so_far.terms.is_empty() {
    next = agenda.take_next(so_far)
    so_far = combined_product(so_far, next, symmetries)
  }

  last = agenda.take_next(so_far)
  each_batch(so_far, last, visit)
}

fn combined_product(take left: Operand, take right: Operand, symmetries: Symmetries) -> Operand {
  var total = Total.new()
  each_batch(
    left,
    right,
    batch => tidying.add_tidied(edit total, batch, symmetries, working_alphabet),
  )
  Operand.bracket(total.into_terms())
}

// Multiplies a few terms of `left` at a time, since two long sums can have far more products than
// there's memory for, even if few are left once they're combined.
fn each_batch(take left: Operand, take right: Operand, visit: fn(CheckedSum)) {
  var terms = take left.terms
  rows = batch_size.ceil_div(right.terms.size)

  // `multiply` takes a list of operands. This one is made once, and only its left terms are
  // replaced, since making a list for each batch would copy all of `right` each time.
  var pair = [Operand { terms: [], labels: left.labels }, right]
  while not terms.is_empty() {
    pair[0].terms = terms.split_off(max(terms.size - rows, 0))
    visit(check_products(multiplying.multiply(pair)))
  }
}

fn check_products(take products: List<Term>) -> CheckedSum {
  checking.check(products) catch _ { panic("multiplying out has broken the index rules") }
}
