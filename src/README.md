# Reading the code
Start with [privacyloss.stet](../privacyloss.stet), which defines a Loss and how two of them combine. [METHODS.md](../METHODS.md) has the formulas, and [NOTES.md](../NOTES.md) has the rules.

Each file here has its code first, with its claims. The `spec fn`s that those claims use follow the code that they describe. The lemmas for NAME.stet are in lemmas/NAME.stet, which you only need when a proof fails. `stet doc FILE --code` prints a file without its claims and proofs.

Read the rest in this order, and stop when you've found what you came for.

## The calls
These are parts of privacyloss.stet.

| File | What it does |
|-|-|
| releases.stet | It describes one release as a Loss. |
| guarantee.stet | It turns a Loss into its tightest (ε, δ), and writes that as text. |
| budget.stet | It says whether a Loss fits a budget, and searches for the room that's left. |
| sampling.stet | It gives credit for a random sample. |
| group.stet | It takes a Loss for a group. |

[proved.stet](../proved.stet) has the laws that compare several of those calls.

## The bounds

| File | What it does |
|-|-|
| share.stet | It keeps δ split by ε, and grows it for a group. |
| curve.stet, order.stet | They hold a Rényi curve, and the orders at which it's kept. |
| conversion.stet | It turns ρ or a curve into an ε. |
| amplification.stet, curve_sampling.stet | They lower a plain ε and a curve for a sample. |
| binomial.stet | It has the sum that those two use. |

## The numbers

| File | What it does |
|-|-|
| fraction.stet, notation.stet | They have the exact fractions that users see, and their text. |
| significant.stet | It shortens a δ to three digits. |
| ratio.stet, progression.stet | They have quotients that skip lowest terms, for the search for room. |
| fixed.stet | It has numbers with 18 decimal places, whose last place is called a *unit*. |
| elementary.stet | It bounds logarithms, exponentials and square roots. |
| wide.stet | It bounds numbers that are too long to write out. |
| whole.stet | It has helpers for whole numbers of any size. |

## What the claims compare the code with
Nothing here runs. Keep it apart from the code that it judges, however alike they look.

| File | What it does |
|-|-|
| formulas.stet | It states the formulas of METHODS.md with no rounding. |
| ideal.stet | It defines the true ln and e^x, as series. |
| rational.stet | It has the exact numbers that those are written in. |

## The tests
A module's tests are beside it, and precise.tests has their slow, precise arithmetic. The tests of the public calls are in tests/, by subject. The scripts in test/ run built programs, and slow/ has one that takes too long for the gate.
