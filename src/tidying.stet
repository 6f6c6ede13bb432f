// Takes the deltas out of a sum's terms, puts them in standard form, and combines those that match.
import ./checking { CheckedSum, has_no_repeats, is_free, keeps_free_indices, written_indices }
import ./deltas
import ./forms { Form }
import ./lists
import ./ordering
import ./renaming { Alphabet, Names, Renaming }
import ./symmetries { Symmetries }
import ./terms { Factor, Index, Term }
import ./totals { Total, is_combined }

spec fn standard_terms(sum: [Term], symmetries: Symmetries, names: Names) -> [Term] {
  last = sum.last() else return []
  others = standard_terms(sum[..sum.size - 1], symmetries, names)
  if simplify(last, symmetries, names) is some(standard) { others + [standard] } else { others }
}

pub fn tidy(sum: CheckedSum, symmetries: Symmetries, alphabet: Alphabet) -> List<Term> {
  claim is_combined(result, standard_terms(sum.terms, symmetries, Names.for_sum(sum, alphabet)))

  // The answer follows the rules too, and has the free indices of what was written.
  claim every term in result { sum.admits(term.factors) }

  var total = Total.new()
  add_tidied(edit total, sum, symmetries, alphabet)
  total.into_terms()
}

// A long sum can be tidied a few terms at a time, by adding them all to one total.
pub fn add_tidied(edit total: Total, sum: CheckedSum, symmetries: Symmetries, alphabet: Alphabet) {
  spec before = old total.added
  claim total.added == before + standard_terms(sum.terms, symmetries, Names.for_sum(sum, alphabet))
  claim every added in total.added[before.size..] { sum.admits(added.factors) }

  names = Names.for_sum(sum, alphabet)
  for term in sum.terms {
    if simplify(term, symmetries, names) is some(standard) { total.add(standard) }
  }
}

// Returns none if the term is zero, by a delta or because it equals its own negative. It's inline,
// or spelling out many products that vanish takes a tenth longer.
pub inline fn simplify(term: Term, symmetries: Symmetries, names: Names) -> Term? {
  claim if result is none {
    deltas.comes_to_zero(term.factors, symmetries) or any rest: List<Factor> {
      deltas.comes_to(rest, term.factors, symmetries) and ordering.vanishes(rest, symmetries, names)
    }
  }

  claim if result is some(standard) {
    any rest: Term {
      rest.coefficient == term.coefficient
        and deltas.comes_to(rest.factors, term.factors, symmetries)
        and is_rewriting(standard, rest, symmetries, names)
    }
  }

  spec written = written_indices(term)
  claim if result is some(standard) and has_no_repeats(written) and names.protect(written) {
    keeps_free_indices(written_indices(standard), written)
  }

  // This saves copying a term that has no delta.
  if not deltas.has_any(term.factors, symmetries) { return standardize(term, symmetries, names) }

  factors = try deltas.take_out(term.factors, symmetries)

  // What's left has the same free indices, so the same names protect them.
  prove if has_no_repeats(written) and names.protect(written) {
    names.protect(checking.product_indices(factors))
  }

  standardize(Term { coefficient: term.coefficient, factors }, symmetries, names)
}

// `after` is `before` with its factors reordered, its summed indices renamed and declared swaps
// made. Its coefficient is the same, or negated if that's the sign of those swaps.
pub spec fn is_rewriting(after: Term, before: Term, symmetries: Symmetries, names: Names) -> Bool {
  numerator = before.coefficient.numerator.value()
  denominator = before.coefficient.denominator.value()
  any ordered: List<Factor> {
    is_permutation(ordered, before.factors) and any form: Form {
      form.factors == after.factors
        and form.is_reached_from(ordered, symmetries, names)
        and match form.sign {
          :plus => after.coefficient.is_ratio(numerator, denominator)
          :minus => after.coefficient.is_ratio(-numerator, denominator)
          :zero => false
        }
    }
  }
}

// Returns none if the term equals its own negative.
pub fn standardize(term: Term, symmetries: Symmetries, names: Names) -> Term? {
  claim if result is none { ordering.vanishes(term.factors, symmetries, names) }
  claim if result is some(standard) { is_rewriting(standard, term, symmetries, names) }
  claim if result is some(standard) and names.protect(written_indices(term)) {
    keeps_free_indices(written_indices(standard), written_indices(term))
  }

  ordered = try ordering.standard_order(term.factors, symmetries, names)
  proof lists.reordering_pieces_keeps_their_items(ordered, term.factors, factor => factor.indices)
  proof checking.reordering_keeps_free_indices(
    checking.product_indices(ordered),
    written_indices(term),
  )
  Form { sign, factors } = forms.standard_form(ordered, symmetries, names)
  match sign {
    :plus => Term { coefficient: term.coefficient, factors }
    :minus => Term { coefficient: term.coefficient.negated(), factors }
    :zero => none
  }
}
