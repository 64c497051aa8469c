// Says what fits a budget.
part of privacyloss

// The weakest guarantee that a team will accept.
pub type Budget { pub readonly epsilon: Fraction, pub readonly delta: Fraction }
  claim @delta.top() < @delta.bottom()

pub Budget is Equal

// How many more releases fit a budget. It's `over_budget` if what's been spent already doesn't fit,
// and `countless` if even the largest Int does, as it does for a release that loses nothing.
pub type Room = over_budget | exactly(Count) | countless

pub fn Budget.new(epsilon: Fraction, delta: Fraction) -> Budget fails DeltaTooLarge {
  claim fails == (delta.top() >= delta.bottom())
  claim if succeeds { result.epsilon == epsilon and result.delta == delta }

  check_delta(delta)
  Budget { epsilon, delta }
}

// Whether there's a guarantee at the budget's δ, with no more than its ε.
pub fn Loss.fits(self, budget: Budget) -> Bool {
  claim result == @meets(budget)

  best = tightest(@valid_bounds(budget.delta)) else return false
  prove if best.epsilon.at_most(budget.epsilon) {
    @is_bounded_by(best.method, budget.epsilon, budget.delta)
  }

  best.epsilon.is_at_most(budget.epsilon)
}

pub spec fn Loss.meets(self, budget: Budget) -> Bool {
  opaque

  any method: Method { @is_bounded_by(method, budget.epsilon, budget.delta) }
}

// Says how many times `release` can be added to this loss within the budget.
pub fn Loss.releases_left(self, release: Loss, budget: Budget) -> Room {
  claim match result {
    :over_budget => @fits_with(release, 0, budget, answer: false)
    :exactly(count) => count < Int.max_value()
      and @fits_with(release, count, budget, answer: true)
      and @fits_with(release, count + 1, budget, answer: false)
    :countless => @fits_with(release, Int.max_value(), budget, answer: true)
  }

  plan = Plan(self, release)
  var fitting: Count = 0, too_many: Count = Int.max_value()
  if not plan.fits(fitting, budget) { return :over_budget }
  if plan.fits(too_many, budget) { return :countless }

  // The steps double until one goes too far and then halve, so a small answer is found quickly.
  while too_many - fitting > 1 {
    invariant fitting < too_many  // The prover can find this, but only by a long search.
    invariant @fits_with(release, fitting, budget, answer: true)
    invariant @fits_with(release, too_many, budget, answer: false)
    decreases too_many - fitting

    count = fitting + min(fitting + 1, (too_many - fitting) / 2)
    if plan.fits(count, budget) { fitting = count } else { too_many = count }
  }

  :exactly(fitting)
}

// Whether `answer` says if this loss fits, once `count` such releases are added to it.
pub spec fn Loss.fits_with(self, release: Loss, count: Int, budget: Budget, answer: Bool) -> Bool {
  every many: Loss {
    every total: Loss {
      if many.is_multiple(release, count) and total.is_sum(self, many) {
        total.meets(budget) == answer
      }
    }
  }
}

// The totals of what's been spent and any number of one release.
type Plan {
  spent: read Loss,
  release: read Loss,
  epsilon: Progression?,
  delta: Progression,
  rho: Progression,
}
  claim @delta.is_from(@spent.delta, @release.delta) and @rho.is_from(@spent.rho, @release.rho)
  claim if @spent.epsilon is some(start) and @release.epsilon is some(step) {
    @epsilon is some(totals) and totals.is_from(start, step)
  } else {
    @epsilon is none
  }

fn Plan.new(spent: Loss, release: Loss) -> Plan {
  Plan {
    spent,
    release,
    epsilon: if_both(spent.epsilon, release.epsilon, (start, step) => Progression(start, step)),
    delta: Progression(spent.delta, release.delta),
    rho: Progression(spent.rho, release.rho),
  }
}

fn Plan.fits(self, count: Count, budget: Budget) -> Bool {
  claim @spent.fits_with(@release, count, budget, result)

  trial = @trial(count)
  prove every many: Loss {
    every total: Loss {
      if many.is_multiple(@release, count) and total.is_sum(@spent, many) {
        trial.meets(budget) == total.meets(budget)
      }
    }
  } by {
    trial_is_the_total(self, trial, count, many, total)
    smaller_loss_keeps_bounds(total, trial, budget.delta)
    smaller_loss_keeps_bounds(trial, total, budget.delta)
  }

  trial.fits(budget)
}

// The total with this many releases. It's only good for asking whether it fits, since its fractions
// aren't in lowest terms, and its δ isn't split for groups.
fn Plan.trial(self, count: Count) -> Loss {
  claim @has_trial(result, count)

  delta = @delta.unreduced(count)
  Loss {
    // A release that has no plain ε only ends the total's once it's made.
    epsilon: if count == 0 {
      @spent.epsilon
    } else {
      @epsilon.map(totals => totals.unreduced(count))
    },
    delta,
    rho: @rho.unreduced(count),
    curve: @spent.curve.plus(@release.curve.times(count)),
    shares: Shares(Fraction(0), delta),
  }
}

spec fn Plan.has_trial(self, trial: Loss, count: Int) -> Bool {
  (if count == 0 {
    trial.epsilon == @spent.epsilon
  } else if @epsilon is some(totals) {
    trial.epsilon is some(total) and totals.has_term(total, count)
  } else {
    trial.epsilon is none
  })
    and @delta.has_term(trial.delta, count)
    and @rho.has_term(trial.rho, count)
    and every i in 0..grid.size {
      trial.curve.at(i) == @spent.curve.at(i) + @release.curve.at(i) * count
    }
}

pub Room is Shown {
  fn text(self) -> Text {
    match self {
      :over_budget => "none (already over budget)"
      :exactly(count) => "{count}"
      :countless => "more than can be counted"
    }
  }
}
