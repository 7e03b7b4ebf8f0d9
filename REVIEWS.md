# Reviews
Each review describes the commit that it names. The bugs in the two below have since been mended, and
README.md and NOTES.md say what holds today.

## 2027-01-08, at ecf734f
Two bugs were found, and both are about time. No call panicked, or gave an answer that the spec,
README.md or NOTES.md rules out.

### What was tried
A separate program added the package with `stet add`, and was built with `stet build`.
- 55,000 random capped requests to the budget and tolerance calls, checked in exact fractions by a
  separate model. They had ties, zeros, empty groups, weights of 61 bits and tolerances of 125 bits.
  Unpooled plans and trade-offs had to match the model's, and pooled plans had to keep the rules.
- README.md's examples, the demo, the order of refusals, and `fit_size` at the ends of an Int.
- 2,000 groups made by adding noise to 20, 50 or 100 known shapes. Pooling did at least as well as
  those shapes each time.
- Times for up to 100,000 groups and up to 512 members, changing one argument at a time.

### Bugs, worst first
**1. A pooled budget takes minutes if each group stands out in a different member.** Here n routes
use the same n links, and each has 1% more on a link of its own:

```stet
groups = List.filled_by(n, r => List.filled_by(n, m => if m == r { 101 } else { 100 }))
plan = fit_budget_pooled(groups, 1_000_000)
```

This should take seconds. README.md gives one to four for the same budget and 1,000 unrelated groups
of 64, which have about as many weights as n = 256, and pooling is meant for groups that are nearly
alike. The plan, one block of n ones, is right. These are the times:

| n | `fit_budget_pooled` | `fit_budget` | `fit_budget_pooled`, for n unrelated groups of n |
|-|-|-|-|
| 128 | 66 s | 0.1 s | 0.5 s |
| 256 | 472 s | 0.1 s | 0.8 s |

- With 1001 and 1000 as the weights, n = 64 takes 26 s.
- With a budget of only 65,536, n = 128 takes 7.5 s.
- The plan needn't be tiny. With 999 in place of 101 and 1000 in place of 100, n = 128 takes 32 s for
  a plan of 999,296 entries, against 0.2 s without pooling.

**2. A pooled tolerance can take 85 times as long as one that isn't pooled.**

```stet
groups = List.filled_by(512, r => List.filled_by(512, m => if m == r { 999 } else { 1000 }))
plan = fit_tolerance_pooled(groups, Fraction(10005, 10000))
```

README.md says that this "takes a little longer than `fit_tolerance`", which takes 0.1 s here. It took
8.9 s. The plan keeps the rules. This matters much less than the first.

### For the owner to decide
These follow from gaps that README.md or NOTES.md names, so they aren't counted as bugs.
1. **A pooled plan can hold a block that it doesn't need.** [96, 99], [118, 107] and [117, 92], with a
   budget of 20 or a tolerance of 21/20, get [1, 1], [6, 5] and [4, 3], for 675/649 in 20 entries. If
   the last group used [6, 5] too, 13 entries would do as well. But a budget of 13 gives 225/214.
2. **Asking for less can make a pooled tolerance's table larger.**
   - [110, 92, 96, 114], [80, 82, 80, 112], [94, 106, 90, 111], [94, 80, 116, 83], [91, 117, 94, 82]
     and [111, 119, 82, 120], within 123/100, take 10 entries with a cap of 6, and 13 with a cap of 9.
   - [95, 177, 140, 146], [123, 163, 107, 126], [154, 103, 134, 94], [177, 130, 161, 120] and
     [138, 127, 116, 177], with no cap, take 9 entries within 137/100, and 11 within 139/100.
3. **One group that's held by the cap leaves the others coarse, in a table that's nearly empty.**
   Unpooled, [1, 10000] and [10, 90] use 130 of 4,096 entries with a cap of 128. The second gets
   [1, 1], an overload of 5, though 8 more entries would make it exact. The ticket asks for this.
4. **Does a budget that's "just enough" mean the least that gives the plan, or groups x cap?** The
   promise about a huge budget's time only holds for the second. Bug 1's groups, with n = 512 and a
   cap of 4,096, get the same plan in 0.6 s from a budget of 512, and in 6 to 7 s from 512 x 4,096 or
   from 10^12.

## 2027-01-08, a second review, at 0c45afa
One more bug was found, and it's about time too. No call panicked or gave a wrong answer. The code
hasn't changed since the review above, whose cases weren't run again.

### What was tried
Separate programs added the package with `stet add`.
- Times for 1,000 groups of 64, of 14 kinds, such as heavy tails, real link speeds, and drained or
  dead links. Also a million identical groups, 100,000 patterns of zeros, and 200,000 members.
- Tolerances at, just under and just over the lowest overload that a shared block could have.
- 750 requests built from known shapes, with rare shapes among common ones, and shapes that differ
  only in their light members. Only the last kind needed more entries than its shapes have.
- The ticket's 1,000 routes, shuffled or thinned in 100 ways. All met its figures.
- 40,000 small pooled budgets, each with its groups reversed, its members reversed and a group removed.
- The types as another package sees them, calls from several tasks, and callers written before the cap.

### The bug
**A pooled tolerance takes minutes if the routes differ by just that much, and one link is light.**
Here each route has 5% of the links' total added on a link of its own, and 5% is tolerated:

```stet
n = 128
light = 1_000
links = List.filled_by(n, m => {
  if m == 0 { light } else { 1_000_000_000 + m.pow(3) * 1_000_003 % 100_000_000 }
})
extra = links.sum() / 20
groups = List.filled_by(n - 1, r => {
  List.filled_by(n, m => links[m] + if m == r + 1 { extra } else { 0 })
})
plan = fit_tolerance_pooled(groups, Fraction(105, 100))
```

This should take seconds at most. README.md says that it "takes a little longer than
`fit_tolerance`", which takes under 3 ms for the same request. It took 152 s, and returned the same
blocks as `fit_tolerance`. These are the pooled times:

| n | `light` | Within 4.99% | Within 5% | Within 5.01% |
|-|-|-|-|-|
| 64 | 1,000 | 1 ms | 31 s | 2 ms |
| 128 | 1,000 | 8 ms | 152 s | 8 ms |
| 128 | 1,000,000 | 13 ms | 96 s | 5 s |
| 128 | 1,000,000,000 | 4 ms | 0.1 s | 0.1 s |

It breaks the same sentence as bug 2 above, but with a sixteenth of the weights and an everyday
tolerance. NOTES.md says that such groups may be left apart, but not that it takes minutes. The plans
that took minutes have millions of entries or more, so they wouldn't fit a switch.

### For the owner to decide
These follow from gaps that README.md or NOTES.md names, so they aren't counted as bugs.
1. **Pooling can miss a table that fits, if the shapes differ only in their light members.** Take
   1,000 routes of 16 members, with the noise of the ticket's case 7. Before the noise, members 0 and
   1 have 40, and member m of route r otherwise has 1 + (((r mod 30 + 1) x (m + 1)) mod 31) mod 3.
   Those 30 shapes as blocks are within 1.7%, in 3,240 entries and at most 114 each. But with a cap of
   128, a budget of 4,096 gives 7.0%, and a tolerance of 5% takes 4,986 entries.
2. **Removing a route, or numbering the links differently, can make a pooled plan worse.**
   - [11, 2], [2, 5], [10, 2], [7, 4] and [12, 3] get 13/10 from a budget of 8. Without the last, they
     get 7/4.
   - [5, 11, 3], [4, 4, 12], [1, 11, 7], [3, 11, 1] and [6, 10, 10] get 19/9 from a budget of 12. With
     each group's members reversed, they get 3.
3. **A caller who gives no cap may stop compiling,** though the ticket says that they "needn't change
   anything". A `match` on the six older cases of `Problem` compiles at ed672d5, and now fails with
   `match-gap`. This is the second open question in NOTES.md.
4. **A group's fastest link can be mostly idle in a plan that looks good,** since getting too little
   doesn't count. Within 5%, 63 weights of 100 and one of 400 get one entry each.
