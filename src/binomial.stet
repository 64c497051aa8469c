// The sums that sampling's formulas share, which weigh each count of draws by its chance.

part lemmas/binomial

import ./fixed { Fixed, from_units }
import ./formulas { choose }
import ./fraction { Fraction }
import ./ideal { Length }
import ./rational { Rational, exactly, ratio_of }
import ./whole { divide, nat }
import ./wide { Large, LargeParts, Weight, WeightParts, chance_parts, whole_parts }

// Bounds ln Σ C(n, j) q^j (1 - q)^(n - j) values[j], for j from 0 to n. The rate q is strictly
// between 0 and 1, and each value is 1 or more. A larger value never gives less.
pub fn ln_mean(values: [Large], rate: Fraction, n: Size) -> Fixed {
  require n < values.size

  claim result.value() == ln_mean_units(parts_of(values), rate, n)

  rest = rate.denominator.checked_sub(rate.numerator) else panic("a rate is above 1")
  drawn = powers(Weight(rate.numerator, rate.denominator), n)
  missed = powers(Weight(rest, rate.denominator), n)

  var sum = Large.zero(), ways = nat(1)
  for j in 0..n + 1 {
    invariant sum.parts() == sum_parts(parts_of(values), rate, n, j)
    invariant ways.value() == choose(n, j)

    weight = Weight.whole(ways).times(drawn[j]).times(missed[n - j])
    sum = sum.plus(values[j].times(weight))
    proof ways_follow_the_last(n, j)
    ways = divide(ways.mul(nat(n - j)), nat(j + 1), :up)
  }

  sum.ln()
}

// Bounds each power of a chance, from the 0th to the `last`.
fn powers(chance: Weight, last: Size) -> List<Weight> {
  claim result.size == last + 1
  claim every i in 0..result.size { result[i].parts() == power_parts(chance.parts(), i) }

  var all: List<Weight> = [Weight.whole(nat(1))]
  for i in 0..last { all.push(all[i].times(chance)) }

  all
}

// What those functions work out, for claims.

pub spec fn ln_mean_units(values: [LargeParts], rate: Fraction, n: Int) -> Int {
  sum_parts(values, rate, n, n + 1).ln()
}

pub spec fn parts_of(values: [Large]) -> [LargeParts] { values.map(value => value.parts()) }

spec fn sum_parts(values: [LargeParts], rate: Fraction, n: Int, count: Int) -> LargeParts {
  decreases count

  j = count - 1
  if not 0 <= j < values.size { return LargeParts {} }
  sum_parts(values, rate, n, j).plus(values[j].times(weight_parts(rate, n, j)))
}

spec fn weight_parts(rate: Fraction, n: Int, j: Int) -> WeightParts {
  drawn = power_parts(chance_parts(rate.top(), rate.bottom()), j)
  missed = power_parts(chance_parts(rate.bottom() - rate.top(), rate.bottom()), n - j)
  whole_parts(choose(n, j)).times(drawn).times(missed)
}

spec fn power_parts(chance: WeightParts, exponent: Int) -> WeightParts {
  if exponent <= 0 { whole_parts(1) } else { power_parts(chance, exponent - 1).times(chance) }
}
