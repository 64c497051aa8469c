# privacyloss
This Stet package is for teams that publish noisy statistics, and have to add up how much those could reveal about one person. You describe each release, and combine the descriptions. The package then gives you a guarantee of differential privacy, and says how many more releases fit your budget. It doesn't add the noise, and it uses no ports.

A guarantee is a pair of numbers, ε and δ. It says that adding or removing one person's record makes no outcome more than e^ε times as likely, give or take a probability of δ. You choose δ, and the package finds the lowest ε that it can. A budget is such a pair too.

## Adding up your releases
Add the package with `stet add DIR local/privacyloss`, where DIR is this folder. Describe each release by its noise and its *sensitivity*, which is how far one record can move the answer. This program adds up 52 weekly counts and one sum of incomes, and asks how many more counts fit. Each comment shows what its line prints.

```stet
import local/privacyloss { Budget, Fraction, Loss }

fn main() {
  count = Loss.laplace(sensitivity: Fraction(1), scale: Fraction(30))
  income = Loss.gaussian(sensitivity: Fraction(200_000), sigma: Fraction(1_000_000))
  spent = count.times(52).plus(income)

  delta = Fraction.parse("1e-6")
  Console.print("{spent.guarantee(delta)}")  // ε = 1.430082, δ = 1e-6 (Rényi order 16)

  budget = Budget(Fraction(2), delta)
  Console.print("{spent.releases_left(count, budget)}")  // 75
}
```

A Loss keeps three kinds of bound: the plain total of ε, the total ρ of zero-concentrated privacy, and a *curve*, which bounds the Rényi divergence at 105 orders. The guarantee is the tightest that any of them gives, and it names the method. [METHODS.md](METHODS.md) has the formulas. They suppose that each release has fresh noise, and that the amounts of noise don't depend on earlier answers.

demo/main.stet goes on to regions and households. Run it with `stet run demo/main.stet`.

## The calls
| To describe a release | When |
|-|-|
| `Loss.laplace(sensitivity, scale)` | It has continuous Laplace noise. For several numbers, give the L1 sensitivity. |
| `Loss.discrete_laplace(sensitivity, scale)` | It has whole-number (geometric) noise, which `laplace` would understate. |
| `Loss.gaussian(sensitivity, sigma)` | It has continuous or discrete Gaussian noise. For several numbers, give the L2 sensitivity. |
| `Loss.pure(epsilon)`, `Loss.approximate(epsilon, delta)`, `Loss.concentrated(rho)` | You know its guarantee already. |
| `Loss.zero()` | Nothing has been released yet. |

| To combine losses | When |
|-|-|
| `a.plus(b)`, `a.times(n)` | A record may be in every release. |
| `a.disjoint(b)` | No record is in both, and changing or replacing a record can't move it from one to the other. |
| `a.sampled(rate)` | The releases saw only a random sample. See [Sampling](#sampling). |
| `a.for_group(k)` | You want to protect k records together, such as a household's. See [Groups](#groups). |

| To ask | You get |
|-|-|
| `a.guarantee(delta)` | The tightest bound, with its `epsilon`, `delta` and `method`. It fails with `DeltaUsedUp` if no bound holds at that δ. |
| `a.bounds(delta)` | Every bound that holds. |
| `a.epsilon`, `a.delta`, `a.rho` | The plain totals. There's no plain ε once there's Gaussian noise. |
| `a.fits(budget)` | Whether the guarantee is within the budget. |
| `a.releases_left(release, budget)` | `:exactly(n)`, `:over_budget`, or `:countless` if even the largest Int fits. |

## Sampling
`a.sampled(q)` is the loss of the same releases on one sample, which includes each record independently with probability q (Poisson sampling). Who was included has to stay secret. The result is a loss like any other. Releases that are combined first share one sample, and repeating or adding sampled losses means a fresh sample each time. This program compares a new sample each month with one that's kept all year.

```stet
import local/privacyloss { Fraction, Loss }

fn main() {
  survey = Loss.gaussian(sensitivity: Fraction(1), sigma: Fraction(2))
  (rate, delta) = (Fraction(1, 100), Fraction.parse("1e-6"))

  fresh = survey.sampled(rate).times(12)
  panel = survey.times(12).sampled(rate)
  Console.print("{fresh.guarantee(delta)}")  // ε = 0.271257, δ = 1e-6 (Rényi order 36)
  Console.print("{panel.guarantee(delta)}")  // ε = 4.032248, δ = 1e-6 (Rényi order 4)
}
```

**The credit doesn't cover these, and using it for them can understate your loss:**
- fixed-size samples;
- shuffled batches, which most training loops use by default;
- a reused sample that's counted as fresh;
- data sets that differ by replacing a record, rather than by adding or removing one.

Rate 1 gives back the same loss, and rate 0 gives `Loss.zero()`. A rate above 1 fails with `RateTooLarge`, whose message gives the rate, so write 5% as `Fraction(5, 100)`.

## Groups
`a.for_group(k)` is what the same releases could reveal about k records together. Each release's δ grows at a rate that its own ε sets. So a sum or a repeat has the same δ whether you take its parts for the group before or after combining them.

With sampling, the order of the calls matters.
- `a.for_group(k).sampled(q)` means that whole groups are drawn together, as in a household survey.
- `a.sampled(q).for_group(k)` means that each member is drawn separately. If k is 2 or more, a part that had a δ above 0 when it was sampled counts as if that sample hadn't been taken, unless its rate was 0. Other parts keep their credit, including that of an earlier sample inside this one.

## Numbers and their text
Numbers are exact fractions, and none is negative. Make one with `Fraction(1, 3)`, `Fraction.parse("1e-6")` or `Fraction.from_float(x)`, or read it from JSON. `to_float_up()` and `rounded_up(places)` convert one back without understating it. Bad text or a bad float is a failure, but a negative Int or a zero divisor is the caller's bug, and panics.

A guarantee's text rounds ε up to six places, and δ up to three significant digits, as in 0.334 or 3.72e-6. `DeltaUsedUp` shows its two δs in the same way. It shows them exactly if they differ but would look the same, or if they're equal and rounding would change them. The fields keep their exact values, and a fraction's own text is always exact.

## Saving an account
A Loss has no saved form. To keep an account between runs, save each release's fractions, and add them up again.

Stet's binary format (`is Bytes`) reads back any fraction that it saved. JSON and CSV refuse to read one that has more than 5,000 digits on either side of its slash. To keep a longer one there, save it as text, and allow as many digits as that text has.

```stet
import json
import local/privacyloss { Fraction }

fn main() {
  long = Fraction.parse("1e-6000", max_digits: 6001)
  saved = json.encode("{long}")

  text = json.decode<Text>(saved)
  restored = Fraction.parse(text, max_digits: text.size)
  Console.print("{restored == long}")  // true
}
```

## Limits
### Bounds that are valid but loose
These are the cases that we know of, and none of them understates your loss. In the figures, the sensitivity is 1, and δ is 10^-6 unless another is given.

- **Disjoint parts can report more than either does alone,** because each kind of bound takes its own worst part. A release of (0.1, 10^-6) gives ε = 0.1, and 1,000 Laplace releases of scale 100 give 1.47, but as disjoint parts they give 10. A release of (1, 10^-6) and Gaussian noise of σ = 10 each have a guarantee, and as disjoint parts they have none.
- **Disjoint parts that both have a δ cost a group more.** The larger δ grows as if it all came from the release with the largest ε, among those in either part that have a δ. That's so even if the parts are the same. Two parts that each have (1, 10^-9) and 32 of (0.01, 10^-9) leave a group of 4 with no guarantee. Taking each part for the group first gives ε = 5.08.
- **Sampling stops helping at a tiny rate.** Orders above 256 get no credit, so Gaussian noise of σ = 20 still gives ε = 0.028519 at a rate of 10^-9, and a budget of ε = 0.02 has room for none of it. A plain ε is rounded up in its 18th decimal place when it's sampled, so its credit stops at about 10^-17.
- **Sampled Gaussian noise can lose all its credit for a small group.** Take σ = 1.1, sampled at 256/60000 and repeated 14,062 times. It gives ε = 6.8 for a group of 2, 187 for 10, and about 1.5 million for 16.
- **Any δ inside a sample costs a group all of that sample's credit.** Take σ = 2, sampled at 1% and repeated 100 times. A group of 2 gets ε = 0.71, or 101 if the sample also has a release of (0, 10^-30).
- **A large group is loose if it has both Gaussian and other noise.** Laplace noise of scale 1 plus a ρ of 10^-9 gives ε = 1,337 for a group of 1,000, and 13,039 for 3,000. A group of over 4,055 gets no help from its member's curve, so 5,000 gives 12,526,283. Multiply each sensitivity by the group's size instead, which gives 3,001 for 3,000.
- **Rounding piles up in the curve of very many tiny releases.** Each usually adds less than 10^-16, so it can reach the printed places after some 10^10 of them. At δ = 10^-5, 10^18 Gaussian releases that total ρ = 1/2 give ε = 4.77, where one with that ρ gives 4.73.

### Floats
A float is taken at its exact value, and the float 1e-5 is a little above 10^-5. A δ that's made from it is shown as 1.01e-5, and a release with that δ doesn't fit a budget whose δ was read from the text "1e-5". Use `Fraction.parse` for a number that a person wrote.

Noise that's given as floats also makes the exact totals long. The plain ε of 400 such releases is over the 5,000 digits that JSON and CSV will read.

### Time
The time to add releases with float noise grows faster than their number, since each one lengthens the totals. On one machine, 10,000 such Laplace releases take about 12 seconds, and 30,000 take a minute. With whole-number scales, 10,000 different ones take about 6 seconds, as bench/main.stet shows.

Questions are much quicker. Taking the total of those 30,000 for a group takes about half a second, and asking how many more like it fit takes under a tenth. Adding two such totals together is slow, though. Sampling takes about 5 ms, or 25 ms if the loss and the rate have 5,000 digits.

## What's proved
The compiler proves these for every call that returns.

- **Rounding never understates your loss.** Each step gives at least what its formula in METHODS.md would with no rounding, starting from the numbers that it was given. That covers the curves of releases, samples and groups, a sample's ε, a group's δ, and every ε that's reported. It leaves out a group's δ of 1 or more, which promises nothing. `rounded_up` never rounds down either.
- **Plain totals are exact.** A release has just the ε, δ and ρ that its noise and sensitivity give, and adding or repeating releases rounds nothing.
- **Adding a release never lowers your reported ε or the δ that you've spent,** and never gives you a guarantee where you had none. That's still so if the total is then sampled, taken for a group, or both in that order. It isn't proved for longer chains, or for a household survey's `for_group(k).sampled(q)`.
- **You get the tightest of the bounds that are held,** as the package has rounded them, and the method that's named gives that ε. If any method applies at a δ below 1, you get a guarantee.
- **Budget answers are exact.** A loss fits a budget just when its guarantee does. If you're told that n more releases fit, then any number up to n does, and no larger number does.
- **Sampling never raises your reported ε,** for one record or for a group. A sample at rate q has exactly q times the δ, and its ρ is the lower of the old one and half the square of any plain ε that it has. Rates of 0, 1 and above 1 do as [Sampling](#sampling) says, and a group loses the credit of only those samples that had a δ.
- **A group never reports less than one member.** A group of k has k times a member's ε and k² times its ρ, where a sample that had a δ counts as not taken. It has at least k times a member's δ, unless its own is 1 or more.
- **A group's δ adds up.** For a sum or a repeat, it's exactly the sum of the δs that the parts have for that group, unless both are 1 or more.
- **Disjoint data never reports less than either part,** in ε or in δ, for one record or for a group.
- **Shortening δ to three digits never understates it,** and adds less than one in the third digit. A δ that needs three digits or fewer keeps exactly its value, however small it is.

The proofs take three things on trust.
- They assume the theorems in METHODS.md, so they say nothing about noise or probability. Two rules for groups are derived there by hand, and src/formulas.stet rearranges the formulas for a release's curve and a sample's ε by hand.
- They define ln and e^x by the series in src/ideal.stet, summed exactly to any number of terms from 2,000 to the largest Int. They assume that those series converge to the real functions.
- They don't cover the `big` library's common divisors and square roots, so those answers are checked on every call.

## What's only tested
- **The formulas bound the true loss.** Tests compare guarantees with the true loss of Gaussian noise, Laplace noise and randomized response, and try that last one on samples too. For groups whose releases have a δ, they use the true loss of truncated geometric noise.
- **Rounding doesn't overstate by much, and a sample gets all the credit that its formulas give.** Tests compare the results with values that were worked out to 25 digits or more, and each order of a sampled curve with a model in floats.
- **δ adds up for a group of groups,** and disjoint data gives a group no more δ than METHODS.md says. Tests compare chains of calls with a model that takes one release at a time.
- **Numbers are read, converted and printed correctly.** That includes the limit on digits, keeping fractions in lowest terms, and that `to_float_up` and the text of a guarantee or a refusal round up. It also includes that no bound holds at the δ in a refusal's text.
- **The orders run from 1.01 to 4096,** and a tie between methods is settled as NOTES.md says.
- **A question about a long total takes a small part of the time that adding it up did.** test/long_totals.sh checks 10,000 releases, and slow/long_totals.sh checks 30,000.
- **The examples here print what they say.** test/readme.sh runs them.

## Changing the package
[src/README.md](src/README.md) says where to start reading, and [NOTES.md](NOTES.md) has the rules that a change has to keep.
