# Notes

## Open questions about the spec
- **What is a "group"?** Taken to mean group privacy: what the releases reveal about several records together, such as a household's.
- **What is a "final guarantee"?** Taken to be an (ε, δ) pair, where the caller chooses δ and the package finds the smallest ε. A budget is such a pair too.
- **What makes two data sets neighbors?** Taken to be adding or removing one record. If a record may be replaced instead, everything still holds, but data only counts as disjoint when a replacement can't move a record from one part to another.

## Rules that must always hold
1. Rounding never makes my loss look smaller than it is.
2. Adding a release never lowers my loss.
3. Plain losses that I give as fractions add up exactly.
4. The guarantee that I'm given is the tightest of the valid bounds held, and names the method that produced it.
5. If I'm told that n more releases fit my budget, then n do, and n + 1 don't.
6. A group never loses less than one of its members, and disjoint data never loses less than its worst part.
