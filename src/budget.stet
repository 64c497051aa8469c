// Says what fits a budget.
part of privacyloss

// The weakest guarantee that a team will accept.
pub type Budget { pub readonly epsilon: Fraction, pub readonly delta: Fraction }
  claim @delta.top() < @delta.bottom()

pub Budget is Equal

// How many more releases fit a budget. It's `over_budget` if what's been spent already doesn't fit,
// and `countless` if even the largest Int does, as it does for a release that loses nothing.
pub type Room = over_budget | exactly(Count) | countless

pub Room is Shown {
  fn text(self) -> Text {
    match self {
      :over_budget => "none (already over budget)"
      :exactly(count) => "{count}"
      :countless => "more than can be counted"
    }
  }
}

pub fn Budget.new(epsilon: Fraction, delta: Fraction) -> Budget fails DeltaTooLarge {
  claim fails == (delta.top() >= delta.bottom())
  claim if succeeds { result.epsilon == epsilon and result.delta == delta }

  check_delta(delta)
  Budget { epsilon, delta }
}

// Whether there's a guarantee at the budget's δ, with no more than its ε.
pub fn Loss.fits(self, budget: Budget) -> Bool {
  claim result == @meets(budget)

  best = tightest(@valid_bounds(budget.delta)) else return false
  prove if best.epsilon.at_most(budget.epsilon) {
    @is_bounded_by(best.method, budget.epsilon, budget.delta)
  }

  best.epsilon.is_at_most(budget.epsilon)
}

pub spec fn Loss.meets(self, budget: Budget) -> Bool {
  opaque

  any method: Method { @is_bounded_by(method, budget.epsilon, budget.delta) }
}

// Says how many times `release` can be added to this loss within the budget.
pub fn Loss.releases_left(self, release: Loss, budget: Budget) -> Room {
  claim match result {
    :over_budget => @overspends_with(release, 0, budget)
    :exactly(count) => count < Int.max_value()
      and @fits_with(release, count, budget)
      and @overspends_with(release, count + 1, budget)
    :countless => @fits_with(release, Int.max_value(), budget)
  }

  plan = Plan(self, release)
  var fitting: Count = 0, too_many: Count = Int.max_value()
  if not plan.fits(fitting, budget) { return :over_budget }
  if plan.fits(too_many, budget) { return :countless }

  // The steps double until one goes too far and then halve, so a small answer is found quickly.
  while too_many - fitting > 1 {
    invariant fitting < too_many  // The prover can find this, but only by a long search.
    invariant @fits_with(release, fitting, budget)
    invariant @overspends_with(release, too_many, budget)
    decreases too_many - fitting

    count = fitting + min(fitting + 1, (too_many - fitting) / 2)
    if plan.fits(count, budget) { fitting = count } else { too_many = count }
  }

  :exactly(fitting)
}

// Whether this loss fits once `count` such releases are added to it.
pub spec fn Loss.fits_with(self, release: Loss, count: Int, budget: Budget) -> Bool {
  every many: Loss {
    every total: Loss {
      if many.is_multiple(release, count) and total.is_sum(self, many) { total.meets(budget) }
    }
  }
}

// Whether it doesn't. Like `fits_with`, this speaks of every such total, as the search builds none.
pub spec fn Loss.overspends_with(self, release: Loss, count: Int, budget: Budget) -> Bool {
  every many: Loss {
    every total: Loss {
      if many.is_multiple(release, count) and total.is_sum(self, many) { not total.meets(budget) }
    }
  }
}

// The totals of what's been spent and any number of one release.
type Plan {
  spent: read Loss,
  release: read Loss,
  epsilon: Progression?,
  delta: Progression,
  rho: Progression,
}
  claim @delta.is_from(@spent.delta, @release.delta) and @rho.is_from(@spent.rho, @release.rho)
  claim if @spent.epsilon is some(start) and @release.epsilon is some(step) {
    @epsilon is some(totals) and totals.is_from(start, step)
  } else {
    @epsilon is none
  }

fn Plan.new(spent: Loss, release: Loss) -> Plan {
  Plan {
    spent,
    release,
    epsilon: if_both(spent.epsilon, release.epsilon, (start, step) => Progression(start, step)),
    delta: Progression(spent.delta, release.delta),
    rho: Progression(spent.rho, release.rho),
  }
}

fn Plan.fits(self, count: Count, budget: Budget) -> Bool {
  claim if result {
    @spent.fits_with(@release, count, budget)
  } else {
    @spent.overspends_with(@release, count, budget)
  }

  trial = @trial(count)
  prove every many: Loss {
    every total: Loss {
      if many.is_multiple(@release, count) and total.is_sum(@spent, many) {
        trial.meets(budget) == total.meets(budget)
      }
    }
  } by {
    trial_is_the_total(self, trial, count, many, total)
    trial_meets_as_its_total(trial, total, budget)
  }

  trial.fits(budget)
}

// The total with this many releases.
fn Plan.trial(self, count: Count) -> Trial {
  claim @has_trial(result, count)

  Trial {
    // A release that has no plain ε only ends the total's once it's made.
    epsilon: if count == 0 {
      @spent.epsilon.map(total => Ratio(total))
    } else {
      @epsilon.map(totals => totals.term(count))
    },
    delta: @delta.term(count),
    rho: @rho.term(count),
    curve: @spent.curve.plus(@release.curve.times(count)),
  }
}

spec fn Plan.has_trial(self, trial: Trial, count: Int) -> Bool {
  trial.exact_epsilon()
      == (if count == 0 {
        @spent.epsilon.map(total => exact(total))
      } else {
        @epsilon.map(totals => totals.exact_term(count))
      })
    and trial.delta.exact() == @delta.exact_term(count)
    and trial.rho.exact() == @rho.exact_term(count)
    and every i in 0..grid.size {
      trial.curve.at(i) == @spent.curve.at(i) + @release.curve.at(i) * count
    }
}

// Just enough of a total to say whether it fits. A Loss would need its sums in lowest terms, which
// is too slow to do at each step of a search.
type Trial { epsilon: Ratio?, delta: Ratio, rho: Ratio, curve: Curve }

fn Trial.fits(self, budget: Budget) -> Bool {
  claim result == @meets(budget)

  if @epsilon is some(total)
      and total.is_at_most(Ratio(budget.epsilon))
      and @delta.is_at_most(Ratio(budget.delta)) {
    return true
  }

  best = tightest(converted_bounds(@delta, @rho, @curve, budget.delta)) else return false
  prove if best.epsilon.at_most(budget.epsilon) { @converts_to(best.method, budget) }
  best.epsilon.is_at_most(budget.epsilon)
}

spec fn Trial.meets(self, budget: Budget) -> Bool {
  @has_plain_bound(budget) or any method: Method { @converts_to(method, budget) }
}

spec fn Trial.has_plain_bound(self, budget: Budget) -> Bool {
  @epsilon is some(total)
    and total.exact().at_most(exact(budget.epsilon))
    and @delta.exact().at_most(exact(budget.delta))
}

spec fn Trial.converts_to(self, method: Method, budget: Budget) -> Bool {
  converts_to(@delta.exact(), @rho.exact(), @curve, method, budget.epsilon, budget.delta)
}

// Whether each bound has the same value as the loss's.
spec fn Trial.has_bounds_of(self, loss: Loss) -> Bool {
  @exact_epsilon() == loss.epsilon.map(total => exact(total))
    and @delta.exact() == exact(loss.delta)
    and @rho.exact() == exact(loss.rho)
    and every i in 0..grid.size { @curve.at(i) == loss.curve.at(i) }
}

spec fn Trial.exact_epsilon(self) -> Rational? { @epsilon.map(total => total.exact()) }
