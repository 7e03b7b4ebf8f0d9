# Notes

## Open questions about the spec
There are none.

## Rules that must always hold
1. My table never has more entries than my budget, no block has more than my cap, and no member is
   overloaded by more than I tolerate.
2. Every positive weight keeps at least one entry, and a zero weight gets none.
3. The overloads that I'm told are exactly those of the weights that I'm given. Each group's is
   measured against its own precise weights, a block's is the worst of its groups', and the plan's
   is the worst of all.
4. Raising my budget, or my cap with the same budget, never makes my worst overload greater.
5. Without pooling, my plan is the best within my cap. No other way to divide my budget has a lower
   worst overload, and no smaller table is within my tolerance.
6. Pooling never costs me. With the same budget and cap my worst overload is no greater than without
   it, and with the same tolerance and cap my table is no larger.
7. Identical groups share their entries, and I pay for each block once.
8. Fractions that have the same value are `==`.
9. A valid request is never refused, and never panics. If mine is refused, the reason is true.
10. Where unrelated groups are pooled in seconds, as many that are nearly alike don't take minutes.

## Other rules
- Getting too little doesn't count. In 8 entries, [80, 20] gets [7, 1].
- A tiny weight counts in full. In 1,000 entries, [1, 1000000] takes 998 and leaves [10, 90] with
  [1, 1].
- A group's weights must add up to an Int as they're given, even if they have a common factor. So
  [5 * 10^18, 5 * 10^18] is refused.
- A group with no positive weight, such as one whose links are all down, is accepted. It gets no
  entries, and its overload is 1. A list of no groups is accepted too.
- The same request always gives the same plan, including which groups pool.
- Shapes that differ only in their light members pool as well as others do.
- Of two members that have an equal claim on an entry of a pooled block, the earlier one gets it.
- A pooled tolerance is refused as too large if the table that's found wouldn't fit in an Int before
  its blocks are merged.
- If a call has several problems, a tolerance below 1 is reported first, then a cap below 1, then the
  first group with a flaw, then a cap too small for a group's positive weights, and then any other
  lack of room. In a group, the first negative weight comes before too large a total.
