// Facts about whole tables.

import ../fraction { Fraction, at_most }
import ../group { Group }
import ../rules { is_capped, reaches, size_of }
import ../search_rules { can_meet, is_lowest, is_smallest, some_outgrow, table_is_within }
import ./overloads { limits_are_ordered }

// The first `count` groups take at least this many entries in any table that's within the
// tolerance.
pub spec fn first_groups_need(
  groups: [Group],
  tolerance: Fraction,
  count: Int,
  entries: Int,
) -> Bool {
  opaque
  0 <= count <= groups.size and every table: List<List<Int>> {
    if table_is_within(groups, table, tolerance) { size_of(table[..count]) >= entries }
  }
}

pub proof fn next_group_needs(
  groups: [Group],
  tolerance: Fraction,
  count: Int,
  entries: Int,
  more: Int,
  cap: Int,
) {
  require first_groups_need(groups, tolerance, count, entries), 0 <= count < groups.size
  require rules.needs(groups[count].weights, tolerance, more)
  claim first_groups_need(groups, tolerance, count + 1, entries + more)
  claim is_smallest(groups, tolerance, entries + more, cap)

  prove every table: List<List<Int>> {
    if table_is_within(groups, table, tolerance) {
      size_of(table[..count + 1]) >= entries + more and size_of(table) >= entries + more
    }
  }
}

pub proof fn smallest_for_a_lower_limit(
  groups: [Group],
  high: Fraction,
  low: Fraction,
  entries: Int,
  cap: Int,
) {
  require is_smallest(groups, high, entries, cap), at_most(low, high)
  claim is_smallest(groups, low, entries, cap)

  prove every table: List<List<Int>> {
    if table_is_within(groups, table, low) { table_is_within(groups, table, high) }
  } by {
    table_within_a_higher_limit(groups, table, low, high)
  }
}

pub proof fn table_within_a_higher_limit(
  groups: [Group],
  table: [List<Int>],
  low: Fraction,
  high: Fraction,
) {
  require table_is_within(groups, table, low), at_most(low, high)
  claim table_is_within(groups, table, high)

  fraction.at_most_is_transitive(fraction.one, low, high)
}

pub proof fn lowest_for_a_lower_limit(
  groups: [Group],
  high: Fraction,
  low: Fraction,
  entries: Int,
  cap: Int,
) {
  require is_lowest(groups, high, entries, cap), at_most(low, high)
  claim is_lowest(groups, low, entries, cap)
}

pub proof fn lowest_is_below_any_met(
  groups: [Group],
  lowest: Fraction,
  met: Fraction,
  entries: Int,
  cap: Int,
) {
  require is_lowest(groups, lowest, entries, cap), can_meet(groups, met, entries, cap)
  claim at_most(lowest, met)

  prove every table: List<List<Int>> {
    if table_is_within(groups, table, met) and size_of(table) <= entries and is_capped(table, cap) {
      at_most(lowest, met)
    }
  } by {
    prove every i in 0..groups.size {
      if reaches(groups[i].weights, table[i], lowest) { at_most(lowest, met) }
    } by {
      limits_are_ordered(groups[i].weights, table[i], lowest, met)
    }
  }
}

pub proof fn outgrown_cap_is_unmet(groups: [Group], limit: Fraction, entries: Int, cap: Int) {
  claim if some_outgrow(groups, limit, cap) { not can_meet(groups, limit, entries, cap) }
}
