// Adds up the coefficients of terms that have the same factors.
import ./fractions { Fraction }
import ./terms { Factor, Term }

pub spec data Ratio { numerator: Int, denominator: Int }

// Adds up a product's coefficients in a sum, with no reducing.
pub spec fn coefficient_in(sum: [Term], product: [Factor]) -> Ratio {
  claim result.denominator > 0

  last = sum.last() else return Ratio { numerator: 0, denominator: 1 }
  before = coefficient_in(sum[..sum.size - 1], product)
  if last.factors != product { return before }

  (numerator, denominator) =
    (last.coefficient.numerator.value(), last.coefficient.denominator.value())
  Ratio {
    numerator: before.numerator * denominator + numerator * before.denominator,
    denominator: before.denominator * denominator,
  }
}

pub spec fn is_total(coefficient: Fraction, sum: [Term], product: [Factor]) -> Bool {
  exact = coefficient_in(sum, product)
  coefficient.is_ratio(exact.numerator, exact.denominator)
}

// `combined` has each product of `sum` once, with the exact total of its coefficients, and leaves
// out just those whose total is zero.
pub spec fn is_combined(combined: [Term], sum: [Term]) -> Bool {
  combined.all_distinct(term => term.factors)
    and (every term in combined {
      is_total(term.coefficient, sum, term.factors) and not term.coefficient.is_ratio(0, 1)
    })
    and every term in sum {
      coefficient_in(sum, term.factors).numerator == 0
        or any kept in combined { kept.factors == term.factors }
    }
}

// A running sum of terms that are in standard form.
pub type Total {
  coefficients: Map<List<Factor>, Fraction>,
  pub readonly added: ProofOnly<List<Term>>,
}
  claim every product, coefficient in @coefficients { is_total(coefficient, @added, product) }
  claim every term in @added { @coefficients.has(term.factors) }

pub fn Total.new() -> Total {
  claim result.added.is_empty()

  Total { coefficients: Map(), added: proof_only([]) }
}

pub fn Total.add(edit self, term: Term) {
  claim @added == old @added + [term]

  proof absent_product_has_no_coefficient(@added, term.factors)
  edit coefficient = @coefficients.get_or_insert(term.factors, Fraction.whole(0))
  spec before = coefficient
  coefficient = coefficient.plus(term.coefficient)
  proof adding_keeps_the_total(before, coefficient, @added, term)
  @added = proof_only(@added + [term])
}

// Returns the terms that didn't cancel. They're sorted, so that equal sums are printed alike.
pub fn Total.into_terms(take self) -> List<Term> {
  claim is_combined(result, (old self).added)
  claim every term in result {
    any added in (old self).added { added.factors == term.factors }
  }

  var remaining = List<Term>()
  spec entries = @coefficients.entry_list()
  spec var done = 0
  for factors, coefficient in take @coefficients {
    invariant remaining.all_distinct(term => term.factors)
    invariant every kept in remaining {
      every entry in entries[done..] { kept.factors != entry.key }
    }

    invariant every entry in entries[..done] {
      entry.value.is_ratio(0, 1) or any kept in remaining { kept.factors == entry.key }
    }

    if not coefficient.is_zero() { remaining.push(Term { coefficient, factors }) }
    spec done += 1
  }

  spec unsorted = remaining
  remaining.sort_by(term => terms.product_order(term.factors))
  proof permutation_has_same_items(remaining, unsorted)
  proof permutation_distinct(remaining, unsorted, term => term.factors)
  prove every term in remaining {
    any added in (old self).added { added.factors == term.factors }
  } by {
    absent_product_has_no_coefficient((old self).added, term.factors)
  }

  remaining
}

pub proof fn absent_product_has_no_coefficient(sum: [Term], product: [Factor]) {
  claim coefficient_in(sum, product).numerator == 0 or any term in sum { term.factors == product }
}

proof fn adding_keeps_the_total(before: Fraction, after: Fraction, sum: [Term], term: Term) {
  require is_total(before, sum, term.factors), after.is_sum(before, term.coefficient)
  claim is_total(after, sum + [term], term.factors)
}
