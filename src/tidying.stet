// Puts a sum's terms in standard form, and combines those that match.
import ./checking { CheckedSum }
import ./forms
import ./ordering
import ./renaming { Names }
import ./symmetries { Symmetries }
import ./terms { Term }
import ./totals { Total }

pub fn tidy(sum: CheckedSum, symmetries: Symmetries) -> List<Term> {
  names = Names.for_sum(sum)
  var total = Total.new()
  for term in sum.terms {
    if standardize(term, symmetries, names) is some(standard) { total.add(standard) }
  }

  total.into_terms()
}

// Returns none if the term equals its own negative.
pub fn standardize(term: Term, symmetries: Symmetries, names: Names) -> Term? {
  ordered = try ordering.standard_order(term.factors, symmetries, names)
  forms.Form { sign, factors } = forms.standard_form(ordered, symmetries, names)
  match sign {
    :plus => Term { coefficient: term.coefficient, factors }
    :minus => Term { coefficient: term.coefficient.negated(), factors }
    :zero => none
  }
}
