// The sums that sampling's formulas share, which weigh each count of draws by its chance.

import ./fixed { Fixed }
import ./fraction { Fraction }
import ./whole { divide, nat }
import ./wide { Large, Weight }

// Bounds ln Σ C(n, j) q^j (1 - q)^(n - j) values[j], for j from 0 to n. The rate q is strictly
// between 0 and 1, and each value is 1 or more. A larger value never gives less.
pub fn ln_mean(values: [Large], rate: Fraction, n: Size) -> Fixed {
  require n < values.size

  rest = rate.denominator.checked_sub(rate.numerator) else panic("a rate is above 1")
  drawn = powers(Weight(rate.numerator, rate.denominator), n)
  missed = powers(Weight(rest, rate.denominator), n)

  var sum = Large.zero(), ways = nat(1)
  for j in 0..n + 1 {
    weight = Weight.whole(ways).times(drawn[j]).times(missed[n - j])
    sum = sum.plus(values[j].times(weight))
    ways = divide(ways.mul(nat(n - j)), nat(j + 1), :up)
  }

  sum.ln()
}

// Bounds each power of a chance, from the 0th to the `last`.
fn powers(chance: Weight, last: Size) -> List<Weight> {
  var all: List<Weight> = [Weight.whole(nat(1))]
  for i in 0..last { all.push(all[i].times(chance)) }
  all
}
