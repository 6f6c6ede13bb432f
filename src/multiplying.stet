// Multiplies sums together, and keeps the pairs that are summed inside each of them private.
import ./checking { is_free, written_indices }
import ./fractions { Fraction }
import ./terms { Factor, Index, Label, Letter, Term }

// One of the sums in a product. `labels` says what each of its free letters stands for in that
// product, and every other letter is private.
pub data Operand { terms: List<Term>, labels: Map<Letter, Label> }

// The free letters of a bracket stand for themselves. Its terms all have the same ones.
pub fn Operand.bracket(take terms: List<Term>) -> Operand {
  claim result.terms == old terms
  claim every letter, label in result.labels { label == :letter(letter) }
  claim if result.terms.first() is some(first) {
    every letter: Letter {
      result.labels.has(letter) == any index: Index {
        is_free(written_indices(first), index) and index.label == :letter(letter)
      }
    }
  }

  first = terms.first() else return Operand { terms, labels: Map() }
  letters = checking.free_indices(first.indices()).filter_map(index => index.letter())
  Operand { terms, labels: Map.of(letters, letter => (letter, Label.letter(letter))) }
}

// Where an index is, in a list of sums.
pub data Spot { sum: Size, term: Size, factor: Size, slot: Size }

pub spec fn index_at(sum: [Term], spot: Spot) -> Index? {
  term = sum.get(spot.term) else return none
  factor = term.factors.get(spot.factor) else return none
  factor.indices.get(spot.slot)
}

pub spec fn Operand.is_private(self, index: Index) -> Bool {
  index.label is :letter(letter) and not @labels.has(letter)
}

// An index keeps its height. A component stays, a free letter gets its label, and a private letter
// is still a letter.
pub spec fn Operand.puts_in(self, after: Index, before: Index) -> Bool {
  after.height == before.height and match before.label {
    :component(_) => after.label == before.label
    :letter(letter) => if @labels.get(letter) is some(label) {
      after.label == label
    } else {
      after.label is :letter(_)
    }
  }
}

// Two terms differ only in their indices.
pub spec fn have_same_tensors(a: Term, b: Term) -> Bool {
  a.coefficient == b.coefficient
    and a.factors.size == b.factors.size
    and every at, factor in a.factors {
      factor.name == b.factors[at].name and factor.indices.size == b.factors[at].indices.size
    }
}

// Each sum is its operand's, with the labels put in.
pub spec fn are_put_in(sums: [List<Term>], operands: [Operand]) -> Bool {
  sums.size == operands.size
    and (every at, operand in operands {
      sums[at].size == operand.terms.size
        and every position, term in operand.terms { have_same_tensors(sums[at][position], term) }
    })
    and every spot: Spot {
      if spot.sum < operands.size and index_at(operands[spot.sum].terms, spot) is some(before) {
        index_at(sums[spot.sum], spot) is some(after) and operands[spot.sum].puts_in(after, before)
      }
    }
}

// A private index shares its new letter with just those of its own operand that had its old one.
pub spec fn are_kept_apart(sums: [List<Term>], operands: [Operand]) -> Bool {
  sums.size == operands.size and every a: Spot {
    every b: Spot {
      if a.sum < operands.size
          and b.sum < operands.size
          and index_at(operands[a.sum].terms, a) is some(old_a)
          and index_at(operands[b.sum].terms, b) is some(old_b)
          and index_at(sums[a.sum], a) is some(new_a)
          and index_at(sums[b.sum], b) is some(new_b)
          and operands[a.sum].is_private(old_a) {
        (new_a.label == new_b.label) == (a.sum == b.sum and old_a.label == old_b.label)
      }
    }
  }
}

pub spec fn is_product(product: Term, a: Term, b: Term) -> Bool {
  product.factors == a.factors + b.factors
    and product.coefficient.is_ratio(
      a.coefficient.numerator.value() * b.coefficient.numerator.value(),
      a.coefficient.denominator.value() * b.coefficient.denominator.value(),
    )
}

// Each term of `left` is multiplied by each term of `right`, just once.
pub spec fn is_distributed(products: [Term], left: [Term], right: [Term]) -> Bool {
  products.size == left.size * right.size and every row, a in left {
    every column, b in right {
      products.get(row * right.size + column) is some(product) and is_product(product, a, b)
    }
  }
}

pub spec fn is_multiplied_out(products: [Term], sums: [List<Term>]) -> Bool {
  last = sums.last()
    else return products is [one] and one.factors.is_empty() and one.coefficient.is_ratio(1, 1)

  any earlier: List<Term> {
    is_multiplied_out(earlier, sums[..sums.size - 1]) and is_distributed(products, earlier, last)
  }
}

// Returns a term for each way to choose one term from every operand. They aren't tidied.
pub fn multiply(operands: [Operand]) -> List<Term> {
  claim any sums: List<List<Term>> {
    are_put_in(sums, operands)
      and are_kept_apart(sums, operands)
      and is_multiplied_out(result, sums)
  }

  var products: List<Term> = [Term { coefficient: Fraction.whole(1), factors: [] }]
  sums = separate(operands)
  for done, sum in sums {
    invariant is_multiplied_out(products, sums[..done])

    products = distribute(products, sum)
  }

  products
}

// Relabels each operand's terms, and makes its private letters fresh by adding primes.
fn separate(operands: [Operand]) -> List<List<Term>> {
  claim are_put_in(result, operands)
  claim are_kept_apart(result, operands)

  primes = primes_to_add(operands)
  List.filled_by(operands.size, at => relabel_sum(operands[at], primes[at]))
}

spec fn has_fewer_primes(label: Label, limit: Int) -> Bool {
  label is not :letter(letter) or letter.primes < limit
}

spec fn all_have_fewer_primes(sum: [Term], limit: Int) -> Bool {
  every term in sum {
    every factor in term.factors {
      every index in factor.indices { has_fewer_primes(index.label, limit) }
    }
  }
}

// Each operand gets more primes than any label has, or any letter of the operands before it.
fn primes_to_add(operands: [Operand]) -> List<Size> {
  claim result.size == operands.size
  claim every added in result {
    every operand in operands {
      every _, label in operand.labels { has_fewer_primes(label, added) }
    }
  }

  claim every later, added in result {
    every earlier in 0..later {
      all_have_fewer_primes(operands[earlier].terms, added - result[earlier])
    }
  }

  var primes: Size = 0, all = List<Size>()
  for operand in operands {
    for _, label in operand.labels { primes = max(primes, primes_to_pass(label)) }
  }

  for operand in operands {
    all.push(primes)
    primes += primes_to_pass_all(operand.terms)
  }

  all
}

// No letter with this many primes, or more, is the same as `label`.
fn primes_to_pass(label: Label) -> Size {
  if label is :letter(letter) { letter.primes + 1 } else { 0 }
}

fn primes_to_pass_all(sum: [Term]) -> Size {
  claim all_have_fewer_primes(sum, result)

  var primes: Size = 0
  for term in sum {
    for factor in term.factors {
      for index in factor.indices { primes = max(primes, primes_to_pass(index.label)) }
    }
  }

  primes
}

spec fn Operand.relabels(self, after: Index, before: Index, primes: Size) -> Bool {
  @puts_in(after, before)
    and if @is_private(before) and before.label is :letter(was) {
      after.label is :letter(now) and now.base == was.base and now.primes == was.primes + primes
    }
}

fn relabel_sum(operand: Operand, primes: Size) -> List<Term> {
  claim result.size == operand.terms.size
  claim every position, term in operand.terms { have_same_tensors(result[position], term) }
  claim every spot: Spot {
    if index_at(operand.terms, spot) is some(before) {
      index_at(result, spot) is some(after) and operand.relabels(after, before, primes)
    }
  }

  operand.terms.map(term => Term {
    coefficient: term.coefficient,
    factors: term.factors.map(factor => Factor {
      name: factor.name,
      indices: factor.indices.map(index => relabel(index, operand.labels, primes)),
    }),
  })
}

fn relabel(index: Index, labels: Map<Letter, Label>, primes: Size) -> Index {
  letter = index.letter() else return index
  label: Label =
    labels.get(letter) else :letter(Letter { ..letter, primes: letter.primes + primes })
  Index { ..index, label }
}

fn distribute(take left: List<Term>, right: [Term]) -> List<Term> {
  claim is_distributed(result, old left, right)

  // This copies none of `left`, so a product of many single terms takes linear time.
  if right is [only] {
    for edit term in left { multiply_term(edit term, only) }
    return left
  }

  var products = List<Term>()
  for first in left {
    for second in right {
      var product = copy first
      multiply_term(edit product, second)
      products.push(product)
    }
  }

  products
}

pub fn multiply_term(edit term: Term, other: Term) {
  claim is_product(term, old term, other)

  term.coefficient = term.coefficient.times(other.coefficient)
  term.factors.extend(other.factors)
}
