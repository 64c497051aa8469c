# The methods
These are the theorems that the package takes as given, for a reader who wants to check them. src/formulas.stet states them for the proofs, so change the two together.

## What a Loss says
A Loss holds a δ and three bounds. For any two neighboring data sets, each of the two output distributions is a mixture that gives weight 1 − δ to a main part. Between the main parts, in both directions:
- the log of the ratio of probabilities is at most ε, if the Loss has one;
- the Rényi divergence of every order α is at most αρ;
- at each of 105 orders from 1.01 to 4096, it's at most the curve's value D(α).

These are (ε, δ)-privacy, δ-approximate zero-concentrated privacy [1] and δ-approximate Rényi privacy [4]. The δ and the bounds all add across releases. Over disjoint data each takes its maximum.

## Single releases
With sensitivity Δ:

| Release | ε | ρ | (α − 1) D(α) |
|-|-|-|-|
| Gaussian [2, 3] | none | Δ² / 2σ² | (α − 1) αρ |
| Laplace of scale b [2] | Δ / b | ε² / 2 | ln((α e^((α − 1)ε) + (α − 1) e^(−αε)) / (2α − 1)) |
| Any other (ε, δ) [1] | ε | ε² / 2 | ln((e^(αε) + e^(−(α − 1)ε)) / (e^ε + 1)) |

A release's divergence is also never above its ε.

## The final guarantee
Let δ′ be the δ that's asked for, less the δ that the releases spent.

| Method | Valid when | ε |
|-|-|-|
| Plain total | δ′ ≥ 0, and there is one | the total ε |
| Concentrated [1] | δ′ > 0 | ρ + 2 √(ρ ln(1/δ′)) |
| Rényi order α [3] | δ′ > 0 | D(α) + ln(1 − 1/α) − ln(αδ′) / (α − 1), or 0 if that's negative |

## Sampling
A sample includes each record independently with probability q, and neighbors differ by adding or removing a record. For q strictly between 0 and 1 [5]:
- δ becomes qδ.
- A plain ε becomes ε′ = ln(1 + q (e^ε − 1)), and ρ becomes the lower of ρ and ε′² / 2. With no plain ε, ρ stays as it is.
- Write K(α) = (α − 1) D(α), with K(0) = K(1) = 0. At a whole order α up to 256, K′(α) = ln Σ C(α, j) q^j (1 − q)^(α − j) e^K(j), for j from 0 to α.

Where order j isn't held, K(j) is on the straight line between the held orders on either side. At a fractional order, K′ is on the straight line between the whole orders on either side. Both overstate, since the true K is convex. Each order then keeps the lowest that applies of K′(α) / (α − 1), its old value, and the curve of a pure release of ε′.

## Groups
For a group of k records, a single release has kε, k²ρ and δ (1 + e^ε + … + e^((k − 1)ε)).

A total's δ for the group is the sum of its releases', each with its own ε. The releases are still independent when the whole group changes, so their δs add as they do for one record. So a Loss keeps its δ split by the ε of the releases that spent it:
- A sum has the shares of both its parts, and a repeat multiplies each share.
- A group turns each share into that of a release of kε, with the group's δ. A group of m such groups then gets what a group of mk does, apart from rounding.
- If two disjoint parts both have a δ, they become one share, with the larger δ and the largest ε in either. That's at least either part's δ for a group of any size, since the formula rises with ε. If only one has a δ, its shares are kept.

The terms e^(iε) rise with i, so j of the records get at most j/k of the group's δ, from each share and so from their sum. A group that's spread over disjoint parts therefore has no more δ than its worst part gives all k.

The group's curve is at most (kα − 1) / (α − 1) · D(kα). This rule is derived here, and not quoted:
- Where D bounds the release's own divergence, apply the triangle-like inequality of [1] along a chain of k neighbors. That gives the sum of kα / (kα − i) · D(kα − i), for i from 0 to k − 1. Divergence rises with its order, so each term is at most (kα − 1) / (kα − k) · D(kα).
- Where D is the curve in the first table's last row, (α − 1) D(α) is the integral of tanh from ε/2 to αε − ε/2. For the group the range is kε/2 to kαε − kε/2, which lies inside the range of (kα − 1) D(kα). So the rule also holds for a release that has a δ.

The package keeps the lowest of this curve, the line αk²ρ and the curve for the total kε.

Each rule is kept by sums. Each also gives j of the records at most j/k of what it gives k, so a group that's spread over disjoint parts loses no more than the maximum says.

These rules apply to a sample's bounds if it had no δ, since D then bounds its own divergence. Neither case above covers a sample that had a δ. So a Loss with such a part also keeps its total as if those samples hadn't been taken, and a group of two or more starts from that.

## Sources
1. Bun and Steinke, "Concentrated Differential Privacy: Simplifications, Extensions, and Lower Bounds", 2016.
2. Mironov, "Rényi Differential Privacy", 2017.
3. Canonne, Kamath and Steinke, "The Discrete Gaussian for Differential Privacy", 2020.
4. Papernot and Steinke, "Hyperparameter Tuning with Renyi Differential Privacy", 2022.
5. Steinke, "Composition of Differential Privacy & Privacy Amplification by Subsampling", 2022.
