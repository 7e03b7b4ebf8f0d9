// The terms that the searches' own claims are written in. A search sees only the distinct groups,
// once they've been reduced, so a table here is just a list of small weights for each of those.
// Where a term takes a cap, it's only about the tables that keep to it.

import ./fraction { Fraction, at_most, one }
import ./group { Group }
import ./rules { is_capped, is_within, keeps_members, needs, reaches, size_of }

internal spec fn is_table(groups: [Group], table: [List<Int>]) -> Bool {
  table.size == groups.size
    and every i in 0..groups.size { keeps_members(groups[i].weights, table[i]) }
}

internal spec fn table_reaches(groups: [Group], table: [List<Int>], limit: Fraction) -> Bool {
  table.size == groups.size
    and (at_most(limit, one)
      or any i in 0..groups.size { reaches(groups[i].weights, table[i], limit) })
}

internal spec fn table_is_within(groups: [Group], table: [List<Int>], limit: Fraction) -> Bool {
  table.size == groups.size
    and at_most(one, limit)
    and every i in 0..groups.size { is_within(groups[i].weights, table[i], limit) }
}

internal spec fn all_fit(groups: [Group], cap: Int) -> Bool {
  every group in groups { group.positive_count <= cap }
}

internal spec fn some_outgrow(groups: [Group], limit: Fraction, cap: Int) -> Bool {
  any group in groups { needs(group.weights, limit, cap + 1) }
}

// Some table of at most this many entries has no overload above the limit.
internal spec fn can_meet(groups: [Group], limit: Fraction, entries: Int, cap: Int) -> Bool {
  opaque
  any table: List<List<Int>> {
    table_is_within(groups, table, limit) and size_of(table) <= entries and is_capped(table, cap)
  }
}

// No table of fewer entries is within the limit.
internal spec fn is_smallest(groups: [Group], limit: Fraction, entries: Int, cap: Int) -> Bool {
  not can_meet(groups, limit, entries - 1, cap)
}

// No table of at most this many entries has a lower worst overload.
internal spec fn is_lowest(groups: [Group], overload: Fraction, entries: Int, cap: Int) -> Bool {
  opaque
  every table: List<List<Int>> {
    if is_table(groups, table) and size_of(table) <= entries and is_capped(table, cap) {
      table_reaches(groups, table, overload)
    }
  }
}
