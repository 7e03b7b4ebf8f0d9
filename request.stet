// The checks that come before every search for a plan.

import ./fraction { Fraction, at_most, one }
import ./problem { Problem }
import ./proofs/rivals
import ./rules { is_flaw_in_request, is_valid_request }
import ./search_rules { all_fit }
import ./sharing { Sharing }

// Returns a valid request's distinct groups. If it has several problems, the order of these checks
// decides which is reported.
internal fn check_request(groups: [List<Int>], cap: Int, tolerance: Fraction? = none) -> Sharing
    fails Problem {
  spec is_too_strict = tolerance is some(limit) and not at_most(one, limit)

  claim succeeds == (not is_too_strict and is_valid_request(groups, cap))
  claim if fails refusal {
    if is_too_strict {
      refusal is :tolerance_below_one
    } else {
      is_flaw_in_request(groups, cap, refusal)
    }
  }

  claim if succeeds {
    all_fit(result.distinct, cap) and Sharing(groups) returns same and result == same
  }

  if tolerance is some(limit) and one.exceeds(limit) { fail :tolerance_below_one }
  if cap < 1 { fail :cap_below_one }
  sharing = Sharing(groups)
  proof rivals.same_caps_fit(groups, sharing)
  check_room_for_members(sharing, cap)
  sharing
}

// Every positive weight keeps an entry, so no budget or tolerance can make up for such a cap.
fn check_room_for_members(sharing: Sharing, cap: Int) fails Problem {
  claim succeeds == all_fit(sharing.distinct, cap)
  claim if fails refusal {
    refusal is :cap_too_small(least)
      and cap < least
      and all_fit(sharing.distinct, least)
      and not all_fit(sharing.distinct, least - 1)
  }

  widest = sharing.distinct.max_by(group => group.positive_count) else return
  if cap < widest.positive_count { fail :cap_too_small(widest.positive_count) }
}
