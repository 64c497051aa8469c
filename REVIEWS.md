# Reviews

## 2027-01-08, at 96033f5
I found no wrong number and no panic. One call is slow.

### Bug: a group of a long Laplace total takes minutes
- **Input.** For each i in `0..30_000`, add `Loss.laplace(Fraction(1), Fraction.from_float(100.0 + F64(i).sqrt()))` to a total. Then call `total.for_group(4)`.
- **Right answer.** ε = 22.932647 at δ = 10^-6, within a second or so. With `Loss.concentrated` of ρ = 10^-30 added to the same total, the same call takes 0.11 s and gives the same text.
- **What it did.** It gave that ε, but `for_group` alone took 125 s, against 48 s for describing and adding all the releases. It takes 15 s for 10,000 releases, and 0.18 s for 1,000. With 10,000 whole-number scales it takes 0.04 s.

`releases_left` is slow in the same way when the release is itself such a total: 11 s for 10,000 random float scales, and 59 s for 30,000.

### For the owner to decide
Each of these follows a rule or a gap in README.md, NOTES.md or METHODS.md, and none understates a loss. Sensitivity is 1, and δ is 10^-6 unless another is given.
1. **A refusal can say something false.** Gaussian noise of σ = 1 plus a release of (1, 1/60000), asked at δ = 1/60000, gets "no bound holds at δ = 1.67e-5". At 1.67e-5 the guarantee is ε = 6.815974. This is the open question in NOTES.md.
2. **A δ that came from a float can look 1% larger in a report.** `Fraction.from_float(1e-5)` is shown as 1.01e-5, and 0.001 as 0.00101, since those floats are a hair above the decimals.
3. **Sampled Gaussian noise stops improving at about ε = 0.0285,** since orders above 256 get no credit. σ = 20 gives 0.028519 at a rate of 10^-9, where the true ε is 0, so a budget of ε = 0.02 has room for none. README.md doesn't list this among its loose cases.
4. **Any δ inside a sample costs a group all of that sample's credit.** σ = 2, sampled at 1% and repeated 100 times, gives a group of 2 ε = 0.707044. With a release of (0, 10^-30) inside the sample, it gives 100.721479.
5. **One large ε with a tiny δ can leave a group with no guarantee.** The sum of (10, 10^-30) and (0.1, 10^-9), for a group of 4, is refused as having spent δ = 1. Taking each for the group first, and then adding, gives ε = 40.4.
6. **Large groups are loose well below the 4,055 that README.md names.** Laplace noise with ε = 1 plus a ρ of 10^-9 gives ε = 1,337 for a group of 1,000, 13,039 for 3,000 and 410,764 for 4,055. Multiplying the sensitivities gives 1,001 and 3,001 for the first two.
7. **A total's own text may not read back from JSON.** The plain ε of 400 Laplace releases with random float scales has a denominator of about 5,500 digits, which is over the limit for reading.

### What I tried
All of it went through callers that aren't committed.
- 1,500 random combinations of every kind of release, sum, repeat, disjoint part, sample and group, against METHODS.md worked out to 120 digits. No bound was too low, and each guarantee was within 10^-7 × (1 + ε) of the model's.
- 1,500 random mechanisms with two or three outcomes, sampled, repeated and grouped in either order. All 888 that got a guarantee met it, by their exact loss.
- 26,000 fractions through text, JSON and `to_float_up`, 17,000 through a guarantee's text and 5,000 through a refusal's, against Python's exact arithmetic. Also odd number text, and exponents that overflow.
- 232 extremes: losses from 10^-4999 to 10^4999, δs and rates next to 0 and 1, and the largest Int as a count and as a group. Each took under a second.
- Ties, budgets that fit exactly, and the figures in README.md.
