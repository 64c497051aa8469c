# Reviews

## 2027-01-08, at 96033f5
I found no wrong number and no panic. One call is slow.

### Bug: a group of a long Laplace total takes minutes
- **Input.** For each i in `0..30_000`, add `Loss.laplace(Fraction(1), Fraction.from_float(100.0 + F64(i).sqrt()))` to a total. Then call `total.for_group(4)`.
- **Right answer.** ε = 22.932647 at δ = 10^-6, within a second or so. With `Loss.concentrated` of ρ = 10^-30 added to the same total, the same call takes 0.11 s and gives the same text.
- **What it did.** It gave that ε, but `for_group` alone took 125 s, against 48 s for describing and adding all the releases. It takes 15 s for 10,000 releases, and 0.18 s for 1,000. With 10,000 whole-number scales it takes 0.04 s.

`releases_left` is slow in the same way when the release is itself such a total: 11 s for 10,000 random float scales, and 59 s for 30,000.

### For the owner to decide
Each of these follows a rule or a gap in README.md, NOTES.md or METHODS.md, and none understates a loss. Sensitivity is 1, and δ is 10^-6 unless another is given.
1. **A refusal can say something false.** Gaussian noise of σ = 1 plus a release of (1, 1/60000), asked at δ = 1/60000, gets "no bound holds at δ = 1.67e-5". At 1.67e-5 the guarantee is ε = 6.815974. This is the open question in NOTES.md.
2. **A δ that came from a float can look 1% larger in a report.** `Fraction.from_float(1e-5)` is shown as 1.01e-5, and 0.001 as 0.00101, since those floats are a hair above the decimals.
3. **Sampled Gaussian noise stops improving at about ε = 0.0285,** since orders above 256 get no credit. σ = 20 gives 0.028519 at a rate of 10^-9, where the true ε is 0, so a budget of ε = 0.02 has room for none. README.md doesn't list this among its loose cases.
4. **Any δ inside a sample costs a group all of that sample's credit.** σ = 2, sampled at 1% and repeated 100 times, gives a group of 2 ε = 0.707044. With a release of (0, 10^-30) inside the sample, it gives 100.721479.
5. **One large ε with a tiny δ can leave a group with no guarantee.** The sum of (10, 10^-30) and (0.1, 10^-9), for a group of 4, is refused as having spent δ = 1. Taking each for the group first, and then adding, gives ε = 40.4.
6. **Large groups are loose well below the 4,055 that README.md names.** Laplace noise with ε = 1 plus a ρ of 10^-9 gives ε = 1,337 for a group of 1,000, 13,039 for 3,000 and 410,764 for 4,055. Multiplying the sensitivities gives 1,001 and 3,001 for the first two.
7. **A total's own text may not read back from JSON.** The plain ε of 400 Laplace releases with random float scales has a denominator of about 5,500 digits, which is over the limit for reading.

### What I tried
All of it went through callers that aren't committed.
- 1,500 random combinations of every kind of release, sum, repeat, disjoint part, sample and group, against METHODS.md worked out to 120 digits. No bound was too low, and each guarantee was within 10^-7 × (1 + ε) of the model's.
- 1,500 random mechanisms with two or three outcomes, sampled, repeated and grouped in either order. All 888 that got a guarantee met it, by their exact loss.
- 26,000 fractions through text, JSON and `to_float_up`, 17,000 through a guarantee's text and 5,000 through a refusal's, against Python's exact arithmetic. Also odd number text, and exponents that overflow.
- 232 extremes: losses from 10^-4999 to 10^4999, δs and rates next to 0 and 1, and the largest Int as a count and as a group. Each took under a second.
- Ties, budgets that fit exactly, and the figures in README.md.

## 2027-01-08, second review, at 56a1645
I found one bug, in reading a fraction from bytes, and no understated loss. The code hasn't changed since the review above, so its bug is still open.

### Bug: 23 bytes can tie up a reader for minutes, and take gigabytes
- **Input.** Read a record of fractions from Stet's binary format, where one has a large exponent. A damaged or hostile file or message can hold these bytes:
  ```stet
  data Entry is Bytes { epsilon: Fraction, delta: Fraction }
  data Raw is Bytes { epsilon: Text, delta: Text }

  bytes.try_decode<Entry>(bytes.encode(Raw { epsilon: "1", delta: "1e-999999999999" }))
  ```
- **Right answer.** `none`, at once. NOTES.md says that text for a number may stand for 5,000 digits at most, unless the caller of `Fraction.parse` allows more, and no caller did. The same record is refused at once in JSON. A long fraction that was saved should still read back, but the package never writes one with an exponent.
- **What it did.** It hadn't returned after 203 s, when I stopped it at 2 GB. With `1e-10000000`, it accepts a number of ten million digits.

One damaged byte is enough. Save an Entry of ε = 1 and δ = 1/330000000, and change its `/` to `e`. Reading those 19 bytes takes 22 s and 490 MB, and succeeds.

### For the owner to decide
None of these understates a loss. Sensitivity is 1, and δ is 10^-6.
1. **Sampled Gaussian noise can lose all its credit for a group as small as 16.** σ = 1.1, sampled at 256/60000 and repeated 14,062 times, gives ε = 6.8 for a group of 2, 187 for 10 and 1,496,617 for 16. The mechanism's own divergence, integrated numerically, gives at most 6.4, 47 and 91. Multiplying the sensitivity, as README.md suggests, is no better here. README.md warns only of groups of thousands.
2. **There's no sure way to ask how many more releases fit a group's budget.** Take a spent (1, 10^-9), a release of (0.01, 10^-9) and a budget of ε = 10. With `for_group(4)` on each, `releases_left` says 238. After adding only 32 to the total, its `for_group(4)` is refused as having spent δ = 1.03e-6. Both answers are valid, as in gap 5 above, but a team that plans by the first can't report by the second.
3. **Adding releases with different float noise takes quadratic time,** as the exact totals grow. Adding 100,000 Gaussian releases, with σ = 100 + √i as a float, takes 251 s. It takes 33 s if they're added in pairs, and 6 s with each σ written to two decimal places. README.md gives only the time for 10,000 whole-number scales.

### What I tried
All of it went through callers that aren't committed. All but the demo and the benchmark were in a separate project, which took the package by `stet add`.
- 9,000 pairs of random chains, of up to eight steps after the first release, that differ in one thing: an added release or a sliver of one, a group's size, a rate, the noise, or whether a sample was taken. The riskier one never reported less. That includes the longer chains and `for_group(k).sampled(q)`, which README.md says aren't proved.
- 300 sampled mechanisms with continuous or discrete Gaussian or Laplace noise, with members drawn together or separately. At ten orders each, no bound was below what the true divergence gives, in either direction.
- METHODS.md's rules for groups, and for a sample that has a δ, worked through by hand. I found no slip.
- Fractions in CSV with either decimal mark, in parsed JSON documents, and in bytes. This toolchain has no TOML or YAML to try.
- Times for 30,000 different δs or disjoint parts, 300,000 equal releases, 500 nested samples and 900 nested groups. None took over 20 s.
- The ticket's eight cases, the demo and the benchmark.
