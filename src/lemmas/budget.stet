// The proofs that a trial has the bounds of the real total, and so fits just when that does.
part of privacyloss

proof fn trial_is_the_total(plan: Plan, trial: Trial, count: Count, many: Loss, total: Loss) {
  spec (spent, release) = (plan.spent, plan.release)

  require plan.has_trial(trial, count), many.is_multiple(release, count), total.is_sum(spent, many)

  claim trial.has_bounds_of(total)

  epsilon_is_the_total(plan, trial, count, many, total)
  ratio.term_is_the_sum(plan.delta, spent.delta, release.delta, count, many.delta, total.delta)
  ratio.term_is_the_sum(plan.rho, spent.rho, release.rho, count, many.rho, total.rho)
}

proof fn epsilon_is_the_total(plan: Plan, trial: Trial, count: Count, many: Loss, total: Loss) {
  spec (spent, release) = (plan.spent, plan.release)

  require plan.has_trial(trial, count), many.is_multiple(release, count), total.is_sum(spent, many)

  claim trial.exact_epsilon() == total.epsilon.map(sum => exact(sum))

  start = spent.epsilon else return
  steps = many.epsilon else return
  sum = total.epsilon else return
  if count == 0 {
    if release.epsilon is some(step) { fraction.no_steps_are_zero(steps, step) }
    fraction.zero_adds_nothing(sum, start, steps)
  } else if plan.epsilon is some(terms) and release.epsilon is some(step) {
    ratio.term_is_the_sum(terms, start, step, count, steps, sum)
  }
}

proof fn trial_meets_as_its_total(trial: Trial, total: Loss, budget: Budget) {
  require trial.has_bounds_of(total)

  claim trial.meets(budget) == total.meets(budget)

  fraction.order_is_exact(total.delta, budget.delta)
  prove total.is_bounded_by(:plain_total, budget.epsilon, budget.delta)
    == trial.has_plain_bound(budget)
  prove every method: Method {
    method == :plain_total
      or total.is_bounded_by(method, budget.epsilon, budget.delta)
        == trial.converts_to(method, budget)
  }
}
