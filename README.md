# smallweights

A switch divides traffic among links by repeating each link in a table, and the table has room for
only so many. This Stet package turns precise proportions, such as 490 to 510, into small whole
weights that fit, such as 1 to 1. When many routes share one table, it divides the space among them so
that the most overloaded link is overloaded as little as possible. It suits any other pattern that
expresses proportions by repetition too.

## The words it uses
- A **group** is a list of precise weights, such as one route's [490, 510, 0]. They're Ints, so scale
  decimals first.
- A **member** is one position in a group, such as a link. Groups and members are numbered from 0.
- An **entry** is one slot of the table. A member's *small weight* is how many entries it gets.
- A **block** is the run of entries that a group uses. The block [1, 1, 0] has two entries.
- A member's **overload** is the share of its block that it gets, divided by the share that its precise
  weight asks for. So 1 is perfect, and 21/20 is 5% too much. A group's overload is that of its most
  overloaded member. Overloads are exact fractions.
- A **plan** is the package's answer. It has the blocks, and says which one each group uses.
- You give either a **budget**, which is the most entries that the table may have, or a **tolerance**,
  which is the greatest overload that you'll accept.
- Groups are **identical** if they have the same proportions in the same positions, as [1, 2] and
  [50, 100] do, but not [2, 1] or [1, 2, 0]. Identical groups always share one block.

## Fitting groups into a table
In your project, add the package with `stet add PATH_TO_THIS_FOLDER local/smallweights`. Then save this
as src/main.stet, and run it with `stet run src/main.stet`.

```stet
import local/smallweights { Fraction, fit_budget, fit_size, fit_tolerance }

fn main() {
  groups: List<List<Int>> = [[490, 510, 0], [100, 300, 590], [49, 51, 0]]

  // The first and last groups have the same proportions, so they share their entries.
  plan = fit_budget(groups, 10)
  Console.print("{plan.weights(0)} {plan.weights(1)}")  // [1, 1, 0] [1, 2, 5]
  Console.print("{plan.entries} entries, overload {plan.overload}")  // 10 entries, overload 99/80

  // From "5: 33/10" down to "10: 99/80".
  for point in plan.trade_off() { Console.print("{point.entries}: {point.overload}") }

  Console.print("{fit_tolerance(groups, Fraction(105, 100)).entries}")  // 12
  Console.print("{fit_size([2, 2, 3, 5], 7).weights}")  // [1, 1, 2, 3]
}
```

For a longer example, run `stet run demo/main.stet` in this folder. It fits a switch's routes into a
table, with and without pooling.

## The calls
The *pooled* calls also let groups that are nearly alike share a block. The first four calls take an
optional third argument, `cap`, which limits the entries in each block. Its default is `no_cap`.
Pooling and caps each have a section below.

| Call | What it returns |
|-|-|
| `fit_budget(groups, budget)` | The `Plan` with the lowest worst overload that has at most `budget` entries. Entries that wouldn't lower it are left unused. |
| `fit_tolerance(groups, tolerance)` | The smallest `Plan` that has no overload above `tolerance`. |
| `fit_budget_pooled(groups, budget)` | A pooled `Plan` that has at most `budget` entries. |
| `fit_tolerance_pooled(groups, tolerance)` | A pooled `Plan` that has no overload above `tolerance`. |
| `fit_size(weights, size)` | One group's best `Block` of exactly `size` entries. |
| `plan.entries`, `plan.overload` | The table's size, and its worst overload. |
| `plan.weights(group)` | The small weights of the group at that position. |
| `plan.overload_of(group)` | That group's overload, against its own precise weights. |
| `plan.blocks`, `plan.block_of(group)` | What to put in the table, and which block a group uses. A `Block` has `weights`, `entries` and `overload`, which is the worst of its groups'. |
| `plan.trade_off()` | A `Point` for each size at which the worst overload falls, up to this plan's. To see further, make a plan with a larger budget. |
| `Fraction(n, d)` | A fraction in lowest terms, with `numerator`, `denominator`, `compare`, `exceeds` and `to_float`. |

A call fails with a `Problem` if a weight is negative, a sum doesn't fit in an Int, there aren't
enough entries to give each positive weight one, the tolerance is below 1, or the cap can't be kept.
`fit_size` also fails if it has entries to give and no positive weight. New reasons may be added, so
give a `match` on a `Problem` an `else`.

## Pooling
Measured weights are never quite identical. In a pooled plan, groups that are nearly alike share a
block too. The package decides which, among those of the same *pattern*, which means that they have
the same length and their positive weights in the same positions. So the smallest pooled table has one
block for each pattern, with one entry for each positive weight.

```stet
import local/smallweights { Fraction, fit_budget_pooled, fit_tolerance, fit_tolerance_pooled }

fn main() {
  groups: List<List<Int>> = [[33, 67], [50, 50], [34, 66], [51, 49]]

  plan = fit_budget_pooled(groups, 7)
  Console.print("{plan.blocks.map(block => block.weights)}")  // [[1, 2], [1, 1]]
  Console.print("{plan.block_of(3)} {plan.overload_of(3)}")  // 1 50/49

  Console.print("{fit_tolerance_pooled(groups, Fraction(21, 20)).entries}")  // 5
  Console.print("{fit_tolerance(groups, Fraction(21, 20)).entries}")  // 10
}
```

A pooled plan is never worse than one that isn't, but **it needn't be the best of all possible
poolings.** The package halves the groups again and again by how alike they are, and chooses which
of those *clusters* get one block. That has these limits:
- Blocks that come out alike are merged afterward, and the room that this saves isn't spent. So a plan
  can have fewer entries than the budget that it takes to get it. [6, 8], [8, 7] and [8, 5] get 7/6 in
  5 entries from a budget of 7, but 5/4 from a budget of 5. The sizes in a pooled trade-off are those
  budgets, and its last point is the first that's as good as the plan.
- A plan may have entries that it could do without. [96, 99], [118, 107] and [117, 92], with a budget
  of 20, get three blocks in 20 entries, where two of those would do as well in 13. All that holds is
  that any budget below the plan's entries is refused or does worse.
- In a shared block, a group's heavier member may get fewer entries than a lighter one.
- A plan can get worse if you remove a group, or number the members differently.
- A tolerance's table can grow if you loosen the tolerance or raise the cap.
- For a tolerance, the package may give up on a shared block of more than 65,536 entries, and pool
  its groups in smaller clusters or not at all. It still finds a block that's only so large because
  its lightest member has to have one entry.

## Capping a block
A switch may limit each block as well as the whole table. Give a *cap* with a budget or a tolerance,
pooled or not, and no block will have more entries than that.

```stet
import local/smallweights { Fraction, fit_budget, fit_tolerance_pooled }

fn main() {
  plan = fit_budget([[10, 90]], 20, cap: 8)
  Console.print("{plan.weights(0)} {plan.overload}")  // [1, 7] 5/4

  // With a cap of 5, these would share [2, 1, 2].
  pooled = fit_tolerance_pooled([[1, 1, 1], [3, 2, 4]], Fraction(6, 5), cap: 4)
  Console.print("{pooled.blocks.map(block => block.weights)}")  // [[1, 1, 1], [1, 1, 2]]
}
```

A block may be smaller than the cap. Without pooling, entries that wouldn't lower the worst overload
are still left unused. The plan's trade-off is what smaller budgets would give with the same cap.

**One group that's held by the cap leaves the others coarse,** pooled or not, since a budget is only
spent on the worst overload. With a budget of 4,096 and a cap of 128, [1, 10000] can't get below 78.
So without pooling, it and [10, 90] use just 130 entries, and the second gets [1, 1], an overload of 5.
If a plan leaves much of your budget unused, `plan.overload_of` shows which group is the worst. You can:
- Fit that group in a call of its own, and give the others the rest of the budget. [10, 90] then gets
  [1, 9].
- Set its tiny weights to 0, if those members can go unused.
- Raise the cap, if your switch allows it.

A request that nothing within the cap can serve is refused, pooled or not.

| The `Problem` | When a cap causes it |
|-|-|
| `cap_below_one` | The cap is below 1, even if no group needs an entry. |
| `cap_too_small(least)` | Some group has more positive weights than the cap. It takes a cap of `least`. |
| `tolerance_beyond_cap` | Some group needs a larger block to be within the tolerance. A huge budget with the same cap gives the lowest overload that you can have. |

## How long it takes
`fit_budget` and `trade_off` add one entry at a time. A million entries for 1,000 groups of 64 take
about a quarter of a second (bench/main.stet). `fit_tolerance` adds at most
members / (tolerance - 1) entries to a group in that way, and answers a tolerance of exactly 1 at
once. The time for `fit_size` doesn't depend on the size. Nothing limits a budget or a tolerance, so
if they come from a stranger, limit them yourself. Look at `plan.entries` before you call
`trade_off` too, since very uneven weights can need a huge table even for a loose tolerance, and the
trade-off can have a point of 40 bytes for each entry.

Give `fit_budget` the room that you really have. Unless the exact weights fit, it tries the whole
budget, even if the plan that it returns is tiny. With a cap, it stops once the worst group's block
has reached that, so no budget takes longer than one of the number of groups times the cap. A
tolerance's search stops at the cap too.

That advice goes for the pooled calls too, and they take longer. They first sort the groups into
clusters, which takes about a microsecond for each weight. Then they search for a block for each
cluster whose groups are alike enough, and a group is usually in 10 to 20 clusters. A pooled budget's
trade-off takes about half as long as its plan.

| Groups | Pooled budget | Pooled tolerance |
|-|-|-|
| 1,000 routes of 20 or 30 shapes, with a cap of 128 | 15 ms for 4,096 | 10 ms for 5% |
| 1,000 unrelated groups of 64 | 0.5 s for a million | 0.2 s for 1%, as without pooling |
| The same, with weights of 56 bits | 2 s | 0.3 s |
| 1,000 groups of 64 that are nearly alike | 2 s | 0.5 s |
| The same, with weights of 56 bits | up to 15 s | 2 s |
| 128 to 512 routes that each stand out on a link of their own | 1 to 2 s | up to 1 s for a million entries |

Where `fit_tolerance` has a long search, a pooled tolerance takes up to about ten times as long. Where
it answers at once, the ratio can be far higher. The slowest case has a very light link, and routes
that differ by almost exactly the tolerance. Each shared block may then be grown through tens of
thousands of sizes, which comes to about 2 ms for each such route.

## What's proved
These promises hold for every input, with or without pooling and a cap, unless they say otherwise.
The names in parentheses are laws in proved.stet, which has them in this order. Where a promise
compares two calls, they have the same cap. Where it speaks of other tables, those keep to the cap too,
give each positive weight an entry and zero weights none, and without pooling let only identical groups
share.

### A plan keeps to its limits
- A plan's entries never exceed the budget (`entries_never_exceed_the_budget`).
- No overload exceeds the tolerance (`no_member_gets_more_than_is_tolerated`).
- No block has more entries than the cap, and giving no cap rules out no table
  (`no_block_is_above_the_cap`, `no_cap_rules_out_no_table`).
- Every positive weight keeps at least one entry, and zero weights get none
  (`only_zero_weights_get_no_entries`).

### A plan's numbers are exact
- Each block is used and paid for once, and the sizes that are reported are those of the weights
  (`each_block_is_used_and_paid_for_once`).
- A group's overload is exactly that of its block against its own weights
  (`a_groups_overload_is_exact`).
- A block's overload is the worst of its groups', and a plan's is the worst of all
  (`a_blocks_overload_is_its_worst_groups`, `a_plans_overload_is_its_worst_blocks`).
- Every fraction that the package returns is in lowest terms, as the call that returns it claims. So
  `==` compares values (`equality_compares_values`).

### Which groups share a block
- Identical groups share one block. Without pooling, no others do (`identical_groups_share_a_block`,
  `only_identical_groups_share_unpooled`).
- With pooling, no two blocks have the same proportions in the same positions
  (`no_two_pooled_blocks_are_alike`).
- Blocks come in the order that their groups first appear (`blocks_come_in_the_order_of_their_groups`).

### How good a plan is
- Without pooling, no table within the budget has a lower worst overload, and no smaller one is as good
  (`a_budget_gets_the_best_table`).
- With pooling, once a budget has given a plan, any budget below that plan's entries is refused or does
  worse (`a_budget_below_a_pooled_plan_does_worse`).
- Without pooling, no smaller table is within the tolerance, so a looser one never takes more entries
  (`a_tolerance_gets_the_smallest_table`, `a_tolerance_that_a_plan_meets_takes_no_more_entries`).
- A request that's accepted without pooling is accepted with it. Pooling never raises a budget's worst
  overload, or makes a tolerance's table larger (`pooling_never_costs_overload`,
  `pooling_never_costs_entries`).
- Without pooling, no weights of the same size have a lower overload than a block's
  (`a_block_is_the_best_of_its_size`).
- Without pooling, once every positive weight has an entry, each further one goes to the member that it
  overloads least, and of those to the earliest. So equal weights differ by one entry at most, and a
  heavier member never gets fewer entries than a lighter one (`the_earlier_member_wins_a_tie`,
  `no_member_is_more_than_an_entry_behind_another`).

### More room is never worse
- If a budget is accepted, so is every larger one, and its worst overload is no greater
  (`a_larger_budget_is_never_worse`).
- If a budget is accepted with one cap, it's accepted with every larger cap, and its worst overload is
  no greater (`a_larger_cap_is_never_worse`).

### The trade-off
- Without pooling, the trade-off runs from the smallest table to the plan's own size and overload
  (`the_trade_off_runs_from_the_smallest_table_to_the_plan`).
- With pooling, it starts at the least budget that's accepted, falls at each point, and ends with the
  first that's as good as the plan (`the_pooled_trade_off_runs_from_the_smallest_table_to_the_plan`).
- Without pooling, each point is the best for its size, and no size that helps is left out
  (`the_trade_off_has_just_the_sizes_that_help`).
- A point's size as the budget gives exactly its overload, and so does every budget until the next
  point (`each_point_is_what_its_budget_gives`, `each_pooled_point_is_what_its_budget_gives`).

### Refusals
- With valid weights and a cap of at least 1, a pooled budget is accepted if any table at all would fit
  (`a_pooled_budget_is_accepted_if_any_table_fits`).
- If a budget is too small, the refusal gives the least that would do
  (`the_budget_that_a_refusal_asks_for_is_the_least`).
- A cap below 1 is refused for that, unless the tolerance is below 1 too (`a_cap_below_one_is_refused`).
- Giving no cap never brings a refusal that's about the cap (`no_cap_is_never_refused`).

### Claims on the calls themselves
These are at the top of each call in smallweights.stet, and of `trade_off` in plan.stet.
- What a `Problem` says is true, such as which weight is negative or what cap it would take.
- Without pooling, a call is refused exactly when one of the reasons under "The calls" holds. A pooled
  tolerance's table is only called too large if it is without pooling too.
- The block from `fit_size` keeps its members, has exact numbers and is the best of its size, just as a
  block of a plan without pooling does.
- The five `fit_` calls and `trade_off` always end, and never panic, unless memory runs out.

The proofs don't limit time or memory. The claims' terms are in rules.stet and pool_rules.stet, and
proved.stet spells out the arithmetic of an overload a second time.

## What's only tested, or checked at run time
Tests cover how fractions print and convert to floats, how a problem is worded, and which of several
is reported. They also compare the three unpooled calls and their trade-off with two models. One
tries every small table. The other gives the exact blocks, ties and order included, for a budget of
up to 8,192 entries among 100 groups of up to 64 members. Both are tried with caps too. That a huge
budget is answered promptly with a cap is only tested. That no group is in a long chain of clusters
is only tested too, and so is which shared blocks a tolerance finds.

The times above are only measured, and test/pooled_speed.sh times the pooled calls in an optimized
build. It allows 0.4 seconds for the routes of 20 shapes, 2 for those of 30 shapes, 6 for unrelated
groups in a million entries, and from 2 to 5 for routes that stand out or are on the edge of a
tolerance. It allows a budget for groups that are nearly alike 30 times as long as for unrelated ones.

How much pooling saves is only tested. With a cap of 128, the 1,000 routes of 20 shapes are within 3%
in 4,096 entries, and take at most 1,200 for 5%. Routes of 30 shapes that differ only in their light
members are within 3% in 4,096 too. Routes that are drawn from known shapes, with 1% of noise, do as
well as those shapes are sure to. Tests also cover who wins a tie in a pooled block, and that a
pooled tolerance gives the same plan as its point on the trade-off, for tables of up to 50 entries.

Asking for a group that a plan doesn't have panics, as does a `Fraction` with a negative part or a
denominator of 0. Those are checked on every call, and tests show each panic.
