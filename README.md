# smallweights

Approximates precise proportions with small whole weights, for a routing table or a repeating pattern
that has room for only so many entries. It divides one table among many groups so that the worst
overload is as low as it can be.

A member's *overload* is the share that it gets, divided by the share that its precise weight asks
for. So 1 is perfect, and 21/20 is 5% too much. Overloads are exact fractions.

## Using it
Add the package with `stet add PATH_TO_THIS_FOLDER local/smallweights`.

```stet
import local/smallweights { Fraction, fit_budget, fit_size, fit_tolerance }

fn main() {
  groups: List<List<Int>> = [[490, 510, 0], [100, 300, 590], [49, 51, 0]]

  // The first and last groups have the same proportions, so they share their entries.
  plan = fit_budget(groups, 10)
  Console.print("{plan.weights(0)} {plan.weights(1)}")  // [1, 1, 0] [1, 2, 5]
  Console.print("{plan.entries} entries, overload {plan.overload}")  // 10 entries, overload 99/80

  // From "5: 33/10" down to "10: 99/80".
  for point in plan.trade_off() { Console.print("{point.entries}: {point.overload}") }

  Console.print("{fit_tolerance(groups, Fraction(105, 100)).entries}")  // 12
  Console.print("{fit_size([2, 2, 3, 5], 7).weights}")  // [1, 1, 2, 3]
}
```

### Pooling
Measured weights are never quite identical. In a *pooled* plan, groups that are nearly alike share a
block too. The package decides which, among those that have the same length and their positive
weights in the same positions.

```stet
import local/smallweights { Fraction, fit_budget_pooled, fit_tolerance, fit_tolerance_pooled }

fn main() {
  groups: List<List<Int>> = [[33, 67], [50, 50], [34, 66], [51, 49]]

  plan = fit_budget_pooled(groups, 7)
  Console.print("{plan.blocks.map(block => block.weights)}")  // [[1, 2], [1, 1]]
  Console.print("{plan.block_of(3)} {plan.overload_of(3)}")  // 1 50/49

  Console.print("{fit_tolerance_pooled(groups, Fraction(21, 20)).entries}")  // 5
  Console.print("{fit_tolerance(groups, Fraction(21, 20)).entries}")  // 10
}
```

A pooled plan is never worse than one that isn't, but **it needn't be the best of all possible
poolings.** The package halves the groups again and again by how alike they are, and chooses which
of those clusters get one block. Blocks that come out alike are then merged. So a plan can have
fewer entries than the budget that it takes to get it, and that budget is the size in its trade-off.

A pooled plan may have entries that it could do without. [96, 99], [118, 107] and [117, 92], with a
budget of 20, get three blocks in 20 entries, where two of those would do as well in 13. All that
holds is that any budget below the plan's entries is refused or does worse.

Pooling has these limits too:
- A plan can get worse if you remove a group, or number the members differently.
- A tolerance's table can grow if you loosen the tolerance or raise the cap.
- For a tolerance, the package may give up on a shared block of more than 65,536 entries, and pool
  its groups in smaller clusters or not at all. It still finds a block that's only so large because
  its lightest member has to have one entry.

### Capping a block
A switch may limit each block as well as the whole table. Give a *cap* with a budget or a tolerance,
pooled or not, and no block will have more entries than that.

```stet
import local/smallweights { Fraction, fit_budget, fit_tolerance_pooled }

fn main() {
  plan = fit_budget([[10, 90]], 20, cap: 8)
  Console.print("{plan.weights(0)} {plan.overload}")  // [1, 7] 5/4

  // With a cap of 5, these would share [2, 1, 2].
  pooled = fit_tolerance_pooled([[1, 1, 1], [3, 2, 4]], Fraction(6, 5), cap: 4)
  Console.print("{pooled.blocks.map(block => block.weights)}")  // [[1, 1, 1], [1, 1, 2]]
}
```

A block may be smaller than the cap. Without pooling, entries that wouldn't lower the worst overload
are still left unused. The plan's trade-off is what smaller budgets would give with the same cap.

**One group that's held by the cap leaves the others coarse,** pooled or not, since a budget is only
spent on the worst overload. With a budget of 4,096 and a cap of 128, [1, 10000] can't get below 78.
So without pooling, it and [10, 90] use just 130 entries, and the second gets [1, 1], an overload of 5.
If a plan leaves much of your budget unused, `plan.overload_of` shows which group is the worst. You can:
- Fit that group in a call of its own, and give the others the rest of the budget. [10, 90] then gets
  [1, 9].
- Set its tiny weights to 0, if those members can go unused.
- Raise the cap, if your switch allows it.

| The `Problem` | When a cap causes it |
|-|-|
| `cap_below_one` | The cap is below 1. |
| `cap_too_small(least)` | Some group has more positive weights than the cap. It takes a cap of `least`. |
| `tolerance_beyond_cap` | Some group needs a larger block to be within the tolerance. A huge budget with the same cap gives the lowest overload that you can have. |

### The calls
The first four take a `cap` as a third argument. Its default is `no_cap`.

| Call | What it returns |
|-|-|
| `fit_budget(groups, budget)` | The `Plan` with the lowest worst overload that has at most `budget` entries. Entries that wouldn't lower it are left unused. |
| `fit_tolerance(groups, tolerance)` | The smallest `Plan` that has no overload above `tolerance`. |
| `fit_budget_pooled(groups, budget)` | A pooled `Plan` that has at most `budget` entries. It needs just one entry for each positive position of each different pattern of those. |
| `fit_tolerance_pooled(groups, tolerance)` | A pooled `Plan` that has no overload above `tolerance`. |
| `fit_size(weights, size)` | One group's best `Block` of exactly `size` entries. |
| `plan.entries`, `plan.overload` | The table's size, and its worst overload. |
| `plan.weights(group)` | The small weights of the group at that position. |
| `plan.overload_of(group)` | That group's overload, against its own precise weights. |
| `plan.blocks`, `plan.block_of(group)` | What to put in the table, and which block a group uses. A `Block` has `weights`, `entries` and `overload`, which is the worst of its groups'. |
| `plan.trade_off()` | A `Point` for each size at which the worst overload falls, up to this plan's. To see further, make a plan with a larger budget. If the plan is pooled, the sizes are pooled budgets, and the last point is the first that's as good as the plan. |
| `Fraction(n, d)` | A fraction in lowest terms, with `numerator`, `denominator`, `compare`, `exceeds` and `to_float`. |

Precise weights are Ints, so scale decimals first. A call fails with a `Problem` if a weight is
negative, a sum doesn't fit in an Int, there aren't enough entries to give each positive weight one,
the tolerance is below 1, or the cap can't be kept. `fit_size` also fails if it has entries to give
and no positive weight. New reasons may be added, so give a `match` on a `Problem` an `else`.

demo/main.stet fits a switch's routes into a table, with and without pooling.

## How long it takes
`fit_budget` and `trade_off` add one entry at a time. A million entries for 1,000 groups of 64 take
about a quarter of a second (bench/main.stet). `fit_tolerance` adds at most
members / (tolerance - 1) entries to a group in that way, and answers a tolerance of exactly 1 at
once. The time for `fit_size` doesn't depend on the size. Nothing limits a budget or a tolerance, so
if they come from a stranger, limit them yourself. Look at `plan.entries` before you call
`trade_off` too, since very uneven weights can need a huge table even for a loose tolerance, and the
trade-off can have a point of 40 bytes for each entry.

Give `fit_budget` the room that you really have. Unless the exact weights fit, it tries the whole
budget, even if the plan that it returns is tiny. With a cap, it stops once the worst group's block
has reached that, so no budget takes longer than one of the number of groups times the cap. A
tolerance's search stops at the cap too.

That advice goes for the pooled calls too, and they take longer. They first sort the groups into
clusters, which takes about a microsecond for each weight. Then they search for a block for each
cluster whose groups are alike enough, and a group is usually in 10 to 20 clusters. A pooled budget's
trade-off takes about half as long as its plan.

| Groups | Pooled budget | Pooled tolerance |
|-|-|-|
| 1,000 routes of 20 or 30 shapes, with a cap of 128 | 15 ms for 4,096 | 10 ms for 5% |
| 1,000 unrelated groups of 64 | 0.5 s for a million | 0.2 s for 1%, as without pooling |
| The same, with weights of 56 bits | 2 s | 0.3 s |
| 1,000 groups of 64 that are nearly alike | 2 s | 0.5 s |
| The same, with weights of 56 bits | up to 15 s | 2 s |
| 128 to 512 routes that each stand out on a link of their own | 1 to 2 s | up to 1 s for a million entries |

Where `fit_tolerance` has a long search, a pooled tolerance takes up to about ten times as long. Where
it answers at once, the ratio can be far higher. The slowest case has a very light link, and routes
that differ by almost exactly the tolerance. Each shared block may then be grown through tens of
thousands of sizes, which comes to about 2 ms for each such route.

## What's proved
These hold for every input, with a cap or without. Where one compares two calls, they have the same
cap unless it says otherwise, and where it speaks of other tables, those keep to the cap too.

### Without pooling
A plan is compared with every table in which each positive weight has an entry, zero weights have
none, and only identical groups share entries.
- A plan's entries never exceed the budget, and its overloads never exceed the tolerance.
- Every positive weight keeps at least one entry, and zero weights get none.
- The sizes and overloads that are reported are exactly those of the weights.
- Every fraction that the package returns is in lowest terms, so `==` compares values.
- No table within the budget has a lower worst overload. If a budget is accepted, so is every larger
  one, and its worst overload is no greater.
- No smaller table is within the tolerance, or as good as the one that a budget gave.
- No weights of the same size have a lower overload than a block's, from `fit_size` or in a plan.
- Once every positive weight has an entry, each further one goes to the member that it overloads
  least, and of those to the earliest. So equal weights differ by one entry at most, and a heavier
  member never gets fewer entries than a lighter one.
- Groups with the same proportions in the same positions share one block, and no others do. Blocks
  come in the order that their groups first appear.
- The trade-off runs from the smallest table to the plan's own size and overload. Each point is the
  best for its size, and no size that helps is left out.
- A call is refused exactly when one of the reasons under "The calls" holds, and what its `Problem`
  says is true, such as which weight is negative or how many entries it would take.
- `fit_budget`, `fit_tolerance`, `fit_size` and `trade_off` always end, and never panic, unless
  memory runs out.

### With pooling
- A request that's accepted without pooling is accepted with it. Pooling never raises a budget's
  worst overload, or makes a tolerance's table larger.
- If a budget is accepted, so is every larger one, and its worst overload is no greater.
- Once a budget has given a plan, any budget below that plan's entries is refused or does worse.
- A plan's entries never exceed the budget, and its overloads never exceed the tolerance.
- Every positive weight keeps at least one entry, and zero weights get none.
- Each group's overload is exactly that of its block against its own weights, in lowest terms. A
  block's is the worst of its groups', and the plan's is the worst of all.
- Identical groups share. Each block is used and paid for once, no two have the same proportions in
  the same positions, and they come in the order that their groups first appear.
- The trade-off starts at the least budget that's accepted, falls at each point, and ends with the
  first that's as good as the plan. A point's size as the budget gives exactly its overload, and so
  does every budget until the next point.
- With valid weights and a cap of at least 1, a budget is accepted if any table at all would fit. If
  it's too small, the refusal gives the least budget that would do.
- What a refusal says of a weight or a tolerance is true. A tolerance's table is only called too
  large if it is without pooling too.
- Both calls and `trade_off` always end, and never panic, unless memory runs out.

A pooled plan needn't be the smallest table for its overload, and "Pooling" above has its other limits.
In a shared block, a group's heavier member may get fewer entries than a lighter one.

### With a cap, pooled or not
- No block has more entries than the cap.
- If a budget is accepted with one cap, it's accepted with every larger one, and its worst overload
  is no greater.
- Each point of the trade-off has just the overload that its size gives as a budget with that cap.
- A cap below 1 is refused for that, unless the tolerance is below 1 too. What any other refusal
  says of the cap is true.
- Giving no cap rules out no table, and never brings a refusal that's about the cap.

The proofs don't limit time or memory.

The claims are on the calls in smallweights.stet and plan.stet, and their terms are in rules.stet,
pool_rules.stet and clustering.stet. proved.stet states the promises as a caller sees them, and
spells out the arithmetic of an overload a second time.

## What's only tested, or checked at run time
Tests cover how fractions print and convert to floats, how a problem is worded, and which of several
is reported. They also compare the three unpooled calls and their trade-off with two models. One
tries every small table. The other gives the exact blocks, ties and order included, for a budget of
up to 8,192 entries among 100 groups of up to 64 members. Both are tried with caps too. That a huge
budget is answered promptly with a cap is only tested. The times above are only measured, and
test/pooled_speed.sh times the pooled calls. It allows the 1,000 routes 2 seconds, the million entries
for unrelated groups 30, and routes that stand out or are on the edge of a tolerance from 2 to 10. It
allows a budget for groups that are nearly alike 30 times as long as for unrelated ones. That no group
is in a long chain of clusters is only tested, and so is which shared blocks a tolerance finds.

How much pooling saves is only tested. With a cap of 128, the 1,000 routes of 20 shapes are within 3%
in 4,096 entries, and take at most 1,200 for 5%. Routes of 30 shapes that differ only in their light
members are within 3% in 4,096 too. Routes that are drawn from known shapes, with 1% of noise, do as
well as those shapes are sure to. Tests also cover who wins a tie in a pooled block, and that a
pooled tolerance gives the same plan as its point on the trade-off, for tables of up to 50 entries.

Asking for a group that a plan doesn't have panics, as does a `Fraction` with a negative part or a
denominator of 0. Those are checked on every call, and tests show each panic.
