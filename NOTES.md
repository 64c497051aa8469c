# Notes

## Open questions about the spec
None.

## Rules that must always hold
1. Rounding never makes my loss look smaller than it is, or a sampled loss smaller than its formulas give.
2. Adding a release, inside a sample or beside it, never lowers my loss, or my group's.
3. Plain losses that I give as fractions add up exactly.
4. The guarantee that I'm given is the tightest of the valid bounds held, and names the method that produced it.
5. If I'm told that n more releases fit my budget, then n do, and n + 1 don't.
6. A group never loses less than one of its members, and disjoint data never loses less than its worst part.
7. A sampled loss never reports more than the same releases would on all the data.
8. A δ that needs three significant digits or fewer is shown with exactly its value, however small it is.
9. In any format, a number with an exponent stands for 5,000 digits at most, unless I allow more.
10. A group's δ never understates, and adding a release never lowers it.
11. If I'm told that no bound holds at some δ, then none does.

## Other rules
- A group is several records that are protected together, such as a household's.
- A final guarantee is an (ε, δ) pair, where the caller chooses δ. A budget is such a pair too.
- Neighbors differ by adding or removing one record. If a record may be replaced instead, the credit for sampling doesn't hold, and data only counts as disjoint when a replacement can't move a record from one part to another.
- The tightest bound is the lowest of the three conversions in METHODS.md, each of its own bound.
- A guarantee's δ is the one that was asked for, even if the plain total needs less.
- When bounds tie, the plain total is named first, then the concentrated bound, and then the lowest Rényi order.
- A guarantee's `epsilon` is exact for the plain total, and otherwise has 18 decimal places. Its text is rounded up to 6.
- In a guarantee's text, and in the refusal that no bound holds, δ is rounded up to three significant digits, with no zeros at the end of its decimals. So 0.9999 is shown as 1, and 1234 as 1240. If the result is below 0.001 and isn't 0, it has an exponent, as in 2.5e-10.
- If that refusal's two δs differ but would look the same, both are shown exactly. If they're equal, it says that a loss with no plain ε needs more δ than it has spent, and shows that δ as a fraction's own text does if shortening would change its value.
- Noise of 0 is refused, even with a sensitivity of 0. So is a δ of 1 or more, in a release, a question or a budget.
- Combining losses never fails. If their δ reaches 1, the result has no guarantee and fits no budget.
- For a group, the δ of a sum or a repeat is the sum of its parts' δs for that group. If two disjoint parts both have a δ, the larger grows at the rate of the steepest release in either that has one, even if the parts are the same.
- A group's δ that would be above 1 is reported as just 1, which promises nothing either way. If one member's is above 1 already, the group's is the same.
- Sampling at rate 1 gives the same loss, and at rate 0 the loss of releasing nothing, for a group too. A rate above 1 is refused, and the message gives it.
- Sampling at rate q gives exactly qδ, even if δ had reached 1, so such a loss can have a guarantee again.
- At a fractional order, a sampled curve follows the line between the sums of the whole orders on either side, before those are lowered to any other bound.
- In a group of two or more, a part that had a δ when it was sampled counts as if that sample hadn't been taken. Other parts keep their credit, including that of an earlier sample inside this one.
- Text for a number may stand for 5,000 digits at most, unless the caller of `Fraction.parse` allows more. They're counted as if it were written out, so 1e-3 is 0.001 and has four. Each side of a slash is counted separately. In the binary format and in SQL rows, a side that has no exponent may be of any length.
