# privacyloss
A Stet package that adds up how much noisy statistics could reveal about one person. You describe each release by its noise and its *sensitivity*, which is how far one record can move the answer. The package keeps several valid bounds on the total, reports the tightest as an (ε, δ) guarantee of differential privacy, and says how many more releases fit a budget. It doesn't add the noise, and it uses no ports.

Add it with `stet add DIR local/privacyloss`, where DIR is this folder.

```stet
import local/privacyloss { Budget, Fraction, Loss }

fn main() {
  count = Loss.laplace(sensitivity: Fraction(1), scale: Fraction(30))
  income = Loss.gaussian(sensitivity: Fraction(200_000), sigma: Fraction(1_000_000))
  spent = count.times(52).plus(income)

  delta = Fraction.parse("1e-6")
  Console.print("{spent.guarantee(delta)}")  // ε = 1.430082, δ = 1e-6 (Rényi order 16)

  budget = Budget(Fraction(2), delta)
  Console.print("{spent.releases_left(count, budget)}")  // 75
}
```

demo/main.stet goes on to regions and households. Build it with `stet build demo/main.stet -o tmp/demo`.

## The calls
| To describe a release | When |
|-|-|
| `Loss.laplace(sensitivity, scale)` | It has continuous Laplace noise. For several numbers, give the L1 sensitivity. |
| `Loss.discrete_laplace(sensitivity, scale)` | It has whole-number (geometric) noise, which `laplace` would understate. |
| `Loss.gaussian(sensitivity, sigma)` | It has continuous or discrete Gaussian noise. For several numbers, give the L2 sensitivity. |
| `Loss.pure(epsilon)`, `Loss.approximate(epsilon, delta)`, `Loss.concentrated(rho)` | You know its guarantee already. |
| `Loss.zero()` | Nothing has been released yet. |

| To combine losses | When |
|-|-|
| `a.plus(b)`, `a.times(n)` | A record may be in every release. |
| `a.disjoint(b)` | No record is in both, and changing a record can't move it from one to the other. |
| `a.sampled(rate)` | The releases saw only a random sample. See [Sampling](#sampling). |
| `a.for_group(k)` | You want to protect k records together. Multiplying each sensitivity by k can be tighter, and by far for a group of thousands that has both Gaussian and other noise. |

| To ask | You get |
|-|-|
| `a.guarantee(delta)` | The tightest bound, with its `epsilon`, `delta` and `method`. It fails with `DeltaUsedUp` if no bound holds at that δ. |
| `a.bounds(delta)` | Every bound that holds. |
| `a.epsilon`, `a.delta`, `a.rho` | The plain totals. There's no plain ε once there's Gaussian noise. |
| `a.fits(budget)` | Whether the guarantee is within the budget. |
| `a.releases_left(release, budget)` | `:exactly(n)`, `:over_budget`, or `:countless` if even the largest Int fits. |

Numbers are exact fractions, and none is negative. Make one with `Fraction(1, 3)`, `Fraction.parse("1e-6")` or `Fraction.from_float(x)`, or read it from JSON. `to_float_up()` and `rounded_up(places)` convert one back without understating it. Bad text or a bad float is a failure, but a negative Int or a zero divisor is the caller's bug, and panics.

Text for a number may stand for 5,000 digits at most, on each side of a slash. An exact total can outgrow that, as the plain ε of 400 releases with float scales does, and JSON and CSV then refuse to read it. To keep a longer fraction exactly, save it as text, and allow as many digits as that text has:

```stet
saved = json.encode("{epsilon}")
text = json.decode<Text>(saved)
restored = Fraction.parse(text, max_digits: text.size)
```

Stet's binary format (`is Bytes`) reads back whatever it saved, however long. There the limit only applies to a number with an exponent, which the package never writes.

A guarantee's text rounds ε up to six places, and δ up to three significant digits, as in 0.334 or 3.72e-6. `DeltaUsedUp` shows its two δs in the same way. It shows them exactly if they differ but would look the same, or if they're equal and rounding would change them, so no bound holds at the δ that it names. The fields keep their exact values, and a fraction's own text is always exact.

A Loss has no saved form. To keep an account between runs, save each release's fractions, and add them up again. bench/main.stet adds 10,000 different Laplace releases in about 3 seconds, and then answers a budget question in a few milliseconds. Noise that's given as floats makes the exact totals long, and 30,000 such releases take most of a minute to add. Taking that total for a group, or asking how many more like it fit, then takes about half a second.

For a group, each release's δ grows at the rate of its own ε. So a sum has the same δ whether you take its parts for the group before or after adding them.

The bounds suppose that each release has fresh noise, and that the amounts of noise don't depend on earlier answers. [METHODS.md](METHODS.md) has the formulas.

Three cases get a bound that's valid but loose.
- If two disjoint parts both have a δ, a group's δ grows as if all of the larger one came from the release with the largest ε, among those that have a δ. Taking each part for the group first can be much tighter.
- A group of over 4,055 has no order to take its curve from, so with any Gaussian noise it's left with only ρ. Laplace noise with ε = 1 and a ρ of 10^-9 give ε = 12,526,283 for a group of 5,000, at δ = 10^-6. Multiplying the sensitivities gives 5,001.
- Rounding piles up in the curve of very many tiny releases. 10^18 Gaussian releases that total ρ = 1/2 give ε = 4.76 at δ = 10^-5, where one with that ρ gives 4.73.

## Sampling
`a.sampled(q)` is the loss of the same releases on one sample, which includes each record independently with probability q (Poisson sampling). Who was included has to stay secret. The result is a loss like any other. Releases that are combined first share one sample, and repeating or adding sampled losses means a fresh sample each time.

```stet
survey = Loss.gaussian(sensitivity: Fraction(1), sigma: Fraction(2))
(rate, delta) = (Fraction(1, 100), Fraction.parse("1e-6"))

fresh = survey.sampled(rate).times(12)  // A new sample each month
panel = survey.times(12).sampled(rate)  // One sample all year
Console.print("{fresh.guarantee(delta)}")  // ε = 0.271257, δ = 1e-6 (Rényi order 36)
Console.print("{panel.guarantee(delta)}")  // ε = 4.032248, δ = 1e-6 (Rényi order 4)
```

**The credit doesn't cover these, and using it for them can understate your loss:**
- fixed-size samples;
- shuffled batches, which most training loops use by default;
- a reused sample that's counted as fresh;
- neighbors that differ by replacing a record, rather than by adding or removing one.

Rate 1 gives back the same loss, and rate 0 gives `Loss.zero()`. A rate above 1 fails with `RateTooLarge`, so write 5% as `Fraction(5, 100)`. A call takes about 5 ms, or 25 ms if the loss and the rate have 5,000 digits. A sampled ε is rounded up in its 18th decimal place, so the credit for a tiny rate stops at about 10^-17.

For groups, the order of the calls matters.
- `a.for_group(k).sampled(q)` means that whole groups are drawn together, as in a household survey.
- `a.sampled(q).for_group(k)` means that each member is drawn separately. If k is 2 or more, a part that had a δ above 0 when it was sampled counts as if that sample hadn't been taken, unless its rate was 0. Other parts of the same total keep their credit.

## What's proved
These hold for every call that returns. Beside its plain ε and δ, a loss holds a *curve*, which bounds the Rényi divergence at each of 105 orders, and ρ, its total under zero-concentrated privacy.

- **Rounding never understates.** Each of these is at least what METHODS.md gives with no rounding, starting from the numbers that the call was given:
  - the curve of a release, a sample or a group;
  - a sample's plain ε;
  - a group's δ, from a member's δ as it's split by ε. It's also at least one member's times the group's size. The exception is a δ that's reported as 1 or more, which promises nothing;
  - every ε that `guarantee` and `bounds` return;
  - the result of `rounded_up`.
- **Plain totals are exact.** A release's ε, δ and ρ are the exact fractions that its noise and sensitivity give. They add and repeat exactly, and so do curves. A group of k has k times a member's ε and k² times its ρ, where a sample that had a δ counts as not taken.
- **A group's δ adds up.** For a sum or a repeat, it's exactly the sum of the δs that the parts have for that group, unless both are 1 or more.
- **A sample at rate q has exactly qδ.** It keeps its old ρ, unless it has a plain ε whose ε²/2 is lower. Rates of 0, 1 and above 1 do as [Sampling](#sampling) says, and a group loses the credit of only those samples that had a δ.
- **Sampling never raises the reported ε,** for one record or for a group.
- **Adding a release never lowers the reported ε,** and never gives a guarantee where there was none. That's also proved if the total is then sampled, taken for a group, or both in that order, and of the δ that's spent too. It isn't proved for longer chains, or for a household survey's `for_group(k).sampled(q)`.
- **A group never reports less than one member,** and disjoint data never reports less than either part. For a group, disjoint data has at least either part's ε and δ.
- **The guarantee is the tightest of the bounds held,** as the package has rounded them, and the method that it names gives its ε. If any method applies at a δ below 1, there is a guarantee. That the rounded bounds are close to the exact ones is only tested.
- **Budget answers are exact.** A loss fits a budget just when its guarantee does. Every number of releases up to the reported count fits, and no larger number does.
- **Shortening δ to three digits never understates it,** and adds less than one in the third digit. A δ that needs three digits or fewer keeps exactly its value, however small it is. Writing those digits into the text is only tested.

The proofs stop in three places.
- They take the theorems in METHODS.md as given, so they say nothing about noise or probability. The rules for a group's curve and for a total's δ in a group are derived there by hand. The proofs use the formulas as src/formulas.stet writes them, where a release's curve and a sample's ε are rearranged by hand.
- By ln and e^x they mean the series in src/ideal.stet, summed exactly to any number of terms from 2,000 to the largest Int. That those series converge to the real functions is taken as given.
- The `big` library's common divisors and square roots aren't proved, so their answers are checked on every call.

## What's only tested
- That the formulas bound the true loss. Guarantees are compared with the true loss of Gaussian noise, Laplace noise and randomized response, which is also tried on samples. For releases that have a δ, the bounds for groups, groups of groups and groups that are spread over disjoint data are compared with the true loss of truncated geometric noise.
- That δ also adds up for a group of groups, and that disjoint data gives a group no more δ than METHODS.md says. Chains of sums, repeats, samples and groups are compared with a model that takes one release at a time.
- That a sample gets all the credit that its formulas give. Its ε and some orders of its curve are compared with values worked out to 30 digits or more, and each order up to 256 with a model in floats.
- That rounding doesn't overstate by much. The logarithms, exponentials, Laplace and pure curves, conversions and a group's δ are compared with values worked out to 25 digits or more, most of them to 60. A curve is rounded once for each release, usually by less than 10^-16, so after some 10^10 releases the excess can reach the six places that are printed.
- That a call on a long total takes a small part of the time that adding it up did. test/long_totals.sh checks 10,000 releases, and slow/long_totals.sh 30,000. Adding two long totals together is slower, and isn't checked.
- The range of the orders, and the order in which methods win a tie.
- Reading and printing numbers, guarantees and refusals, the limit on digits, converting floats, and keeping fractions in lowest terms. So it's only tested that `to_float_up` and the text of a guarantee or a refusal round up, and that no bound holds at the δ in a refusal's text.
