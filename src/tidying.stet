// Puts a sum's terms in standard form, and combines those that match.
import ./checking { CheckedSum }
import ./forms
import ./fractions { Fraction }
import ./ordering
import ./renaming { Names }
import ./symmetries { Symmetries }
import ./terms { Factor, Term }

pub fn tidy(sum: CheckedSum, symmetries: Symmetries) -> List<Term> {
  names = Names.for_sum(sum)
  var total = Total.new()
  for term in sum.terms {
    if standardize(term, symmetries, names) is some(standard) { total.add(standard) }
  }

  total.into_terms()
}

// Returns none if the term equals its own negative.
pub fn standardize(term: Term, symmetries: Symmetries, names: Names) -> Term? {
  ordered = try ordering.standard_order(term.factors, symmetries, names)
  forms.Form { sign, factors } = forms.standard_form(ordered, symmetries, names)
  match sign {
    :plus => Term { coefficient: term.coefficient, factors }
    :minus => Term { coefficient: term.coefficient.negated(), factors }
    :zero => none
  }
}

// A running sum of terms that are in standard form.
pub type Total { coefficients: Map<List<Factor>, Fraction> }

pub fn Total.new() -> Total { Total { coefficients: Map() } }

pub fn Total.add(edit self, term: Term) {
  edit coefficient = @coefficients.get_or_insert(term.factors, Fraction.whole(0))
  coefficient = coefficient.plus(term.coefficient)
}

// Returns the terms that didn't cancel. They're sorted, so that equal sums are printed alike.
pub fn Total.into_terms(take self) -> List<Term> {
  var remaining = List<Term>()
  for factors, coefficient in take @coefficients {
    if not coefficient.is_zero() { remaining.push(Term { coefficient, factors }) }
  }

  remaining.sort_by(term => terms.product_order(term.factors))
  remaining
}
