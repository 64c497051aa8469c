# Notes

## Open questions about the spec
- **What is a "group"?** Taken to mean group privacy: what the releases reveal about several records together, such as a household's.
- **What is a "final guarantee"?** Taken to be an (ε, δ) pair, where the caller chooses δ and the package finds the smallest ε. A budget is such a pair too.
- **What makes two data sets neighbors?** Taken to be adding or removing one record. If a record may be replaced instead, everything still holds, but data only counts as disjoint when a replacement can't move a record from one part to another.
- **May a team choose its next release's noise from earlier answers?** Taken to be no, as README.md says. Allowing it needs the theorems for privacy filters, and a budget would have to fix its Rényi order in advance or pay for the choice.
- **How tight is "the tightest of the valid bounds held"?** Taken to be the lowest of the three conversions in METHODS.md, each of its own bound. Two cases report more than they need to:
  - A group of over 4,055 has no order to take its curve from, so with any Gaussian noise it's left with only ρ. Laplace noise with ε = 1 and a ρ of 10^-9 give ε = 12,526,283 for a group of 5,000, at δ = 10^-6. Multiplying the sensitivities gives 5,001. Keeping a plain ε beside the Gaussian part would close that.
  - Rounding piles up in the curve of very many tiny releases. 10^18 Gaussian releases that total ρ = 1/2 give ε = 4.76 at δ = 10^-5, where one with that ρ gives 4.73. Converting the line αρ at each order too would close that.

## Rules that must always hold
1. Rounding never makes my loss look smaller than it is.
2. Adding a release never lowers my loss, or my group's.
3. Plain losses that I give as fractions add up exactly.
4. The guarantee that I'm given is the tightest of the valid bounds held, and names the method that produced it.
5. If I'm told that n more releases fit my budget, then n do, and n + 1 don't.
6. A group never loses less than one of its members, and disjoint data never loses less than its worst part.

## Other rules
- A guarantee's δ is the one that was asked for, even if the plain total needs less.
- When bounds tie, the plain total is named first, then the concentrated bound, and then the lowest Rényi order.
- A guarantee's `epsilon` is exact for the plain total, and otherwise has 18 decimal places. Its text is rounded up to 6.
- Noise of 0 is refused, even with a sensitivity of 0. So is a δ of 1 or more, in a release, a question or a budget.
- Combining losses never fails. If their δ reaches 1, the result has no guarantee and fits no budget.
- A group's δ that would be above 1 is reported as just 1, which promises nothing either way. If one member's is above 1 already, the group's is the same.
- Text for a number may stand for 5,000 digits at most, unless the caller of `Fraction.parse` allows more. They're counted as if it were written out, so 1e-3 is 0.001 and has four.
