// The proof that the search's trial totals are the real ones.
part of privacyloss

proof fn trial_is_the_total(plan: Plan, trial: Loss, count: Count, many: Loss, total: Loss) {
  spec (spent, release) = (plan.spent, plan.release)

  require plan.has_trial(trial, count), many.is_multiple(release, count), total.is_sum(spent, many)

  claim trial.covers(total) and total.covers(trial)

  fraction.term_is_the_sum(
    plan.delta, trial.delta, spent.delta, release.delta, count, many.delta, total.delta,
  )
  if count == 0
      and spent.epsilon is some(start)
      and many.epsilon is some(steps)
      and total.epsilon is some(sum) {
    if release.epsilon is some(step) { fraction.no_steps_are_zero(steps, step) }
    fraction.zero_adds_nothing(sum, start, steps)
  }

  fraction.term_is_the_sum(plan.rho, trial.rho, spent.rho, release.rho, count, many.rho, total.rho)
  if count > 0
      and plan.epsilon is some(terms)
      and trial.epsilon is some(term)
      and spent.epsilon is some(start)
      and release.epsilon is some(step)
      and many.epsilon is some(steps)
      and total.epsilon is some(sum) {
    fraction.term_is_the_sum(terms, term, start, step, count, steps, sum)
  }
}
