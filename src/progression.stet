// Sums that a search can try many of, however long their terms are.
part of fraction

// The numbers start + count × step. Putting a sum of two long fractions in lowest terms takes far
// longer than adding them, so this keeps both over one denominator, and never cancels.
pub type Progression { start: Nat, step: Nat, denominator: Nat }
  claim @denominator.value() > 0

pub fn Progression.new(start: Fraction, step: Fraction) -> Progression {
  claim result.is_from(start, step)

  Progression {
    start: start.numerator.mul(step.denominator),
    step: step.numerator.mul(start.denominator),
    denominator: start.denominator.mul(step.denominator),
  }
}

// The result isn't in lowest terms, so `==` and its text don't go by its value. Don't let it reach
// a user of the package.
pub fn Progression.unreduced(self, count: Count) -> Fraction {
  claim @has_term(result, count)

  Fraction { numerator: @start.add(@step.mul(nat(count))), denominator: @denominator }
}

pub spec fn Progression.has_term(self, term: Fraction, count: Int) -> Bool {
  opaque

  term.top() == @start.value() + count * @step.value() and term.bottom() == @denominator.value()
}

pub spec fn Progression.is_from(self, start: Fraction, step: Fraction) -> Bool {
  opaque

  @start.value() == start.top() * step.bottom()
    and @step.value() == step.top() * start.bottom()
    and @denominator.value() == start.bottom() * step.bottom()
}

pub proof fn term_is_the_sum(
  terms: Progression,
  term: Fraction,
  start: Fraction,
  step: Fraction,
  count: Int,
  steps: Fraction,
  sum: Fraction,
) {
  require terms.is_from(start, step), terms.has_term(term, count), count >= 0
  require steps.is_multiple(step, count), sum.is_sum(start, steps)

  claim term.at_most(sum) and sum.at_most(term)

  sum_is_exact(sum, start, steps)
  exact_goes_by_value(steps, step.top() * count, step.bottom())
  rational.sum_rule(start.top(), start.bottom(), step.top() * count, step.bottom())
  prove term.exact() == sum.exact()
  order_is_exact(term, sum)
}
