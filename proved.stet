// The spec's promises, stated with just what a caller can see. This file is only here for its
// proofs.

import ./fraction { Fraction, at_most, is_in_lowest_terms, lowest_terms_are_unique }
import ./plan { plan_is_a_table }
import ./proofs/rivals { meeting_beats_a_higher_limit }
import ./smallweights { fit_budget }

pub proof fn entries_never_exceed_the_budget(groups: [List<Int>], budget: Int) {
  claim if fit_budget(groups, budget) returns fitted {
    fitted.entries <= budget and fitted.entries == fitted.blocks.sum(block => block.weights.sum())
  }
}

pub proof fn only_zero_weights_get_no_entries(
  groups: [List<Int>],
  budget: Int,
  group: Size,
  member: Size,
) {
  require group < groups.size, member < groups[group].size
  claim if fit_budget(groups, budget) returns fitted {
    if groups[group][member] == 0 {
      fitted.weights(group)[member] == 0
    } else {
      fitted.weights(group)[member] >= 1
    }
  }
}

pub proof fn a_larger_budget_is_never_worse(groups: [List<Int>], smaller: Int, larger: Int) {
  require smaller <= larger
  claim if fit_budget(groups, smaller) returns before and fit_budget(groups, larger) returns after {
    at_most(after.overload, before.overload)
  }

  if fit_budget(groups, smaller) returns before and fit_budget(groups, larger) returns after {
    plan_is_a_table(before, groups, larger)
    if not at_most(after.overload, before.overload) {
      meeting_beats_a_higher_limit(groups, before.overload, after.overload, larger)
    }
  }
}

// Every call that returns a fraction claims that it's in lowest terms.
pub proof fn equality_compares_values(a: Fraction, b: Fraction) {
  require is_in_lowest_terms(a), is_in_lowest_terms(b)
  claim (a == b) == (a.numerator * b.denominator == b.numerator * a.denominator)

  if at_most(a, b) and at_most(b, a) { lowest_terms_are_unique(a, b) }
}
