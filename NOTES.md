# Notes

## Open questions about the spec
- **Should a call's work be limited?** It isn't, since the spec gives no largest table. Time grows
  with the entries that are tried, at a second or two per hundred million at best. So a tolerance of
  1 + 1/10^12 can stall its caller. The trade-off of the exact plan for [1, 10^15] has 10^15 points,
  and runs out of memory. The alternative is a limit that the caller sets, with a `Problem` beyond
  it, or a trade-off that leaves out small gains.
- **What is an overload?** It's taken to be the share of a group's entries that a member gets,
  divided by the share that its precise weight asks for. So 1 is perfect, and 21/20 is 5% too much.
  A group's overload is its most overloaded member's. Getting too little isn't counted: in 8
  entries, [80, 20] gets [7, 1], which is 9% too much for one member and 37% too little for the other.
  A tiny weight counts as much as a large one, so in 1,000 entries, [1, 1000000] takes 998 and leaves
  [10, 90] with [1, 1].
- **What is a precise weight?** It's taken to be a whole number, and a group's weights must add up to
  an Int. A caller with decimals scales them first, so that nothing is rounded out of its sight.
  The sum is of the weights as given, so [5 * 10^18, 5 * 10^18] is refused. Dividing by their common
  factor first would accept that, but would still refuse it if one weight changed by 1.
- **Which groups are identical?** Those with the same proportions in the same positions, such as
  [1, 2] and [50, 100], but not [2, 1] or [1, 2, 0]. Groups that differ never share, even if they get
  the same small weights. So [49, 51] and [48, 52] are refused a budget of 2, though one block of
  [1, 1] would suit both. Sharing those would save much room when weights are measured, but it takes a
  different search, and rules 4 and 5 are only about tables that don't.
- **Should spare entries be spent?** They aren't, unless they lower the worst overload. They could
  improve the other groups, but then a plan wouldn't be the smallest for its overload.

## Rules that must always hold
1. My table never has more entries than my budget.
2. Every positive weight keeps at least one entry, and a zero weight gets none.
3. The overloads that I'm told are exactly those of the weights that I'm given.
4. No other way to divide my budget among the groups has a lower worst overload, so a larger budget
   never makes it greater.
5. No member is overloaded by more than I tolerate, and no smaller table would do.
6. Identical groups share their entries, and I pay for them once.
7. Fractions that have the same value are `==`.
8. A valid request is never refused, and never panics. If mine is refused, the reason is true.

## Other rules
- When two members have an equal claim on an entry, the earlier one gets it.
- Blocks come in the order that their groups first appear.
- A group with no positive weight, such as one whose links are all down, is accepted. It gets no
  entries, and its overload is 1. A list of no groups is accepted too.
- If a call has several problems, a tolerance below 1 is reported first, then the first group with a
  flaw, and then a lack of room. In a group, the first negative weight comes before too large a
  total.
