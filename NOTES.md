# Notes

## Open questions about the spec
There are none.

## Rules that must always hold
1. My table never has more entries than my budget.
2. Every positive weight keeps at least one entry, and a zero weight gets none.
3. The overloads that I'm told are exactly those of the weights that I'm given. Each group's is
   measured against its own precise weights, a block's is the worst of its groups', and the plan's
   is the worst of all.
4. A larger budget never makes my worst overload greater. Without pooling, no other way to divide my
   budget among the groups, within my cap, has a lower one.
5. No member is overloaded by more than I tolerate. Without pooling, no smaller table would do.
6. Identical groups share their entries, and I pay for each block once.
7. Fractions that have the same value are `==`.
8. A valid request is never refused, and never panics. If mine is refused, the reason is true.
9. Pooling never costs me. With the same budget and cap my worst overload is no greater than without
   it, and with the same tolerance and cap my table is no larger.
10. No block in my plan has more entries than my cap.
11. With the same budget, a larger cap never makes my worst overload greater.
12. Where unrelated groups are pooled in seconds, as many that are nearly alike don't take minutes.

## Other rules
- An overload is a ratio: the share of a block's entries that a member gets, divided by the share
  that its precise weight asks for. A group's is its most overloaded member's.
- Getting too little doesn't count. In 8 entries, [80, 20] gets [7, 1].
- A tiny weight counts in full. In 1,000 entries, [1, 1000000] takes 998 and leaves [10, 90] with
  [1, 1].
- Weights are whole numbers, and a group's must add up to an Int as they're given. So
  [5 * 10^18, 5 * 10^18] is refused.
- Without pooling, spare entries aren't spent unless they lower the worst overload. With it, any budget
  below a plan's entries is refused or does worse, but a smaller table may be as good.
- Limiting a call's work is left to its caller. But a budget far larger than the cap can use takes no
  longer than one that's just enough, which means the number of groups times the cap.
- A request that nothing within the cap can serve is refused.
- New reasons for a refusal may be added, so `Problem` may gain cases.
- A cap below 1 is refused, even if no group needs an entry.
- A cap that's less than some group's count of positive weights is refused with the least cap that
  would do, which is the greatest such count.
- A tolerance is refused for the cap if some group has no block within both, pooled or not.
- A capped plan's trade-off is what smaller budgets would give with the same cap.
- Groups are identical if they have the same proportions in the same positions, such as [1, 2] and
  [50, 100], but not [2, 1] or [1, 2, 0]. Without pooling, no others share.
- In a pooled plan, groups may share if they have the same length, and their positive weights are in
  the same positions. The package decides which do, and the same request always gives the same plan.
- Every block is used, and no two blocks of a pooled plan have the same proportions in the same
  positions.
- The smallest pooled table has one block for each pattern of positive positions, with one entry for
  each of those. A smaller budget is refused with that size, and any other is accepted if the cap is.
- A pooled trade-off has a point for that table, and one for each larger budget at which the pooled
  worst overload falls. It ends with the first point that's as good as the plan.
- A pooled plan may be smaller than the least budget that gives it. Blocks that come out alike are
  merged after the search, and the room that this saves isn't spent. So [6, 8], [8, 7] and [8, 5] get
  7/6 in 5 entries from a budget of 7, but 5/4 from a budget of 5.
- A pooled tolerance is refused as too large if the table that's found wouldn't fit in an Int before
  its blocks are merged. It's then refused without pooling too.
- Shapes that differ only in their light members pool as well as others do.
- When two members have an equal claim on an entry, the earlier one gets it.
- Blocks come in the order that their groups first appear.
- A group with no positive weight, such as one whose links are all down, is accepted. It gets no
  entries, and its overload is 1. A list of no groups is accepted too.
- If a call has several problems, a tolerance below 1 is reported first, then a cap below 1, then the
  first group with a flaw, then a cap too small for a group's positive weights, and then any other
  lack of room. In a group, the first negative weight comes before too large a total.
