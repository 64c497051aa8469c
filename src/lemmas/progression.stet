// The proof that a progression's term has the value of the sum that it stands for.
part of ratio

pub proof fn term_is_the_sum(
  terms: Progression,
  start: Fraction,
  step: Fraction,
  count: Int,
  steps: Fraction,
  sum: Fraction,
) {
  require terms.is_from(start, step), count >= 0
  require steps.is_multiple(step, count), sum.is_sum(start, steps)

  claim terms.exact_term(count) == sum.exact()

  fraction.sum_is_exact(sum, start, steps)
  fraction.exact_goes_by_value(steps, step.top() * count, step.bottom())
  rational.sum_rule(start.top(), start.bottom(), step.top() * count, step.bottom())
}
