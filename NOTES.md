# Notes

## Open questions about the spec
None.

## Rules that must always hold
1. Rounding never makes my loss look smaller than its formulas give, for one record, a sample or a group.
2. Adding a release, inside a sample or beside it, never lowers my ε or δ, or my group's.
3. Plain losses that I give as fractions add up exactly.
4. The guarantee that I'm given is the tightest of the valid bounds held, and names the method that produced it.
5. If I'm told that n more releases fit my budget, then n do, and n + 1 don't.
6. A group never loses less than one of its members, and disjoint data never loses less than its worst part.
7. A sampled loss never reports more than the same releases would on all the data.
8. A δ that needs three significant digits or fewer is shown with exactly its value, however small it is.
9. Text for a number stands for 5,000 digits at most on each side of a slash, unless I allow more. They're counted as if it were written out, so 1e-3 is 0.001 and has four. The one exception is a side that has no exponent, in the binary format or in an SQL row, which may be of any length.
10. If I'm told that no bound holds at some δ, then none does.

## Other rules
- A guarantee's δ is the one that was asked for, even if the plain total needs less.
- When bounds tie, the plain total is named first, then the concentrated bound, and then the lowest Rényi order.
- A guarantee's `epsilon` is exact for the plain total, and otherwise has 18 decimal places.
- A shortened δ has no zeros at the end of its decimals, so 0.9999 is shown as 1, and 1234 as 1240. If it's below 0.001 and isn't 0, it has an exponent, as in 2.5e-10.
- A refusal at just the δ that was spent says that a loss with no plain ε needs more δ than it has spent.
- Noise of 0 is refused, even with a sensitivity of 0. So is a δ of 1 or more, in a release, a question or a budget.
- Combining losses never fails. If their δ reaches 1, the result has no guarantee and fits no budget, though sampling it can bring δ below 1 again.
- A group's δ that would be above 1 is reported as just 1, which promises nothing either way. If one member's is above 1 already, the group's is the same.
- At a fractional order, a sampled curve follows the line between the sums of the whole orders on either side, before those are lowered to any other bound.
