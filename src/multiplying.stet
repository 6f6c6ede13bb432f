// Multiplies sums together, and keeps the pairs that are summed inside each of them private.
import ./checking
import ./fractions { Fraction }
import ./terms { Index, Label, Letter, Term }

// One of the sums in a product. `labels` says what each of its free letters stands for in that
// product, and every other letter is private.
pub data Operand { terms: List<Term>, labels: Map<Letter, Label> }

// The free letters of a bracket stand for themselves. Its terms all have the same ones.
pub fn Operand.bracket(take terms: List<Term>) -> Operand {
  var labels = Map<Letter, Label>()
  if terms.first() is some(first) {
    for index in checking.free_indices(first.indices()) {
      if index.label is :letter(letter) { labels[letter] = index.label }
    }
  }

  Operand { terms, labels }
}

// Returns a term for each way to choose one term from every operand. They aren't tidied.
pub fn multiply(operands: [Operand]) -> List<Term> {
  var products: List<Term> = [Term { coefficient: Fraction.whole(1), factors: [] }]
  for sum in separate(operands) { products = distribute(products, sum) }
  products
}

// Relabels each operand's terms. Its private letters are made fresh by adding primes, until they
// have more than any label, and any letter of the operands before it.
fn separate(operands: [Operand]) -> List<List<Term>> {
  var primes: Size = 0, sums = List<List<Term>>()
  for operand in operands {
    for _, label in operand.labels { primes = max(primes, primes_to_pass(label)) }
  }

  for operand in operands {
    sums.push(operand.terms.map(term => relabel(term, operand.labels, primes)))
    primes += primes_to_pass_all(operand.terms)
  }

  sums
}

// No letter with this many primes, or more, is the same as `label`.
fn primes_to_pass(label: Label) -> Size {
  if label is :letter(letter) { letter.primes + 1 } else { 0 }
}

fn primes_to_pass_all(sum: [Term]) -> Size {
  var primes: Size = 0
  for term in sum {
    for factor in term.factors {
      for index in factor.indices { primes = max(primes, primes_to_pass(index.label)) }
    }
  }

  primes
}

fn relabel(take term: Term, labels: Map<Letter, Label>, primes: Size) -> Term {
  for edit factor in term.factors {
    for edit index in factor.indices {
      letter = index.letter() else continue
      index.label =
        labels.get(letter) else :letter(Letter { ..letter, primes: letter.primes + primes })
    }
  }

  term
}

fn distribute(take left: List<Term>, right: [Term]) -> List<Term> {
  // This copies none of `left`, so a product of many single terms takes linear time.
  if right is [only] {
    for edit term in left { multiply_term(edit term, only) }
    return left
  }

  var products = List<Term>()
  for first in left {
    for second in right {
      var product = copy first
      multiply_term(edit product, second)
      products.push(product)
    }
  }

  products
}

fn multiply_term(edit term: Term, other: Term) {
  term.coefficient = term.coefficient.times(other.coefficient)
  term.factors.extend(other.factors)
}
