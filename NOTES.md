# Notes

## Open questions about the spec
- **May a pooled plan be smaller than the least budget that gives it?** The ticket's trade-off is by
  budget, so it's taken that it may. Blocks that come out alike are merged after the search, and the
  room that this saves isn't spent. So [6, 8], [8, 7] and [8, 5] get 7/6 in 5 entries from a budget
  of 7, but 5/4 from a budget of 5. Closing the gap would take a search past the caller's budget,
  with no known place to stop.

## Rules that must always hold
1. My table never has more entries than my budget.
2. Every positive weight keeps at least one entry, and a zero weight gets none.
3. The overloads that I'm told are exactly those of the weights that I'm given. Each group's is
   measured against its own precise weights, a block's is the worst of its groups', and the plan's
   is the worst of all.
4. A larger budget never makes my worst overload greater. Without pooling, no other way to divide my
   budget among the groups has a lower one.
5. No member is overloaded by more than I tolerate. Without pooling, no smaller table would do.
6. Identical groups share their entries, and I pay for each block once.
7. Fractions that have the same value are `==`.
8. A valid request is never refused, and never panics. If mine is refused, the reason is true.
9. Pooling never costs me. With the same budget my worst overload is no greater than without it, and
   with the same tolerance my table is no larger.

## Other rules
- An overload is a ratio: the share of a block's entries that a member gets, divided by the share
  that its precise weight asks for. A group's is its most overloaded member's.
- Getting too little doesn't count. In 8 entries, [80, 20] gets [7, 1].
- A tiny weight counts in full. In 1,000 entries, [1, 1000000] takes 998 and leaves [10, 90] with
  [1, 1].
- Weights are whole numbers, and a group's must add up to an Int as they're given. So
  [5 * 10^18, 5 * 10^18] is refused.
- Spare entries aren't spent unless they lower the worst overload.
- Limiting a call's work is left to its caller.
- Groups are identical if they have the same proportions in the same positions, such as [1, 2] and
  [50, 100], but not [2, 1] or [1, 2, 0]. Without pooling, no others share.
- In a pooled plan, groups may share if they have the same length, and their positive weights are in
  the same positions. The package decides which do, and the same request always gives the same plan.
- Every block is used, and no two blocks of a pooled plan have the same proportions in the same
  positions.
- The smallest pooled table has one block for each pattern of positive positions, with one entry for
  each of those. A smaller budget is refused with that size, and any other is accepted.
- A pooled trade-off has a point for that table, and one for each larger budget at which the pooled
  worst overload falls. It ends with the first point that's as good as the plan.
- A pooled tolerance is refused as too large if the table that's found wouldn't fit in an Int before
  its blocks are merged. It's then refused without pooling too.
- For a tolerance, groups are left apart if 100,000 sizes per member don't give them a block. That
  takes a tolerance within about 0.001% of the lowest overload that one block could give them.
- When two members have an equal claim on an entry, the earlier one gets it.
- Blocks come in the order that their groups first appear.
- A group with no positive weight, such as one whose links are all down, is accepted. It gets no
  entries, and its overload is 1. A list of no groups is accepted too.
- If a call has several problems, a tolerance below 1 is reported first, then the first group with a
  flaw, and then a lack of room. In a group, the first negative weight comes before too large a
  total.
