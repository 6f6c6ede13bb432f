// Puts a sum's terms in standard form.
import ./checking { CheckedSum }
import ./signs { Sign }
import ./symmetries { Symmetries }
import ./terms { Term }

pub fn tidy(sum: CheckedSum, symmetries: Symmetries) -> List<Term> {
  sum.terms.filter_map(term => standardize(term, symmetries))
}

// Returns none if the term equals its own negative.
fn standardize(term: Term, symmetries: Symmetries) -> Term? {
  var factors = term.factors, sign = Sign.plus
  for edit factor in factors { sign = sign.times(symmetries.sort_indices(edit factor)) }

  match sign {
    :plus => Term { coefficient: term.coefficient, factors }
    :minus => Term { coefficient: term.coefficient.negated(), factors }
    :zero => none
  }
}
