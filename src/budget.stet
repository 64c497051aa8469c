// Says what fits a budget.
part of privacyloss

// The weakest guarantee that a team will accept.
pub type Budget { pub readonly epsilon: Fraction, pub readonly delta: Fraction }
  claim @delta.top() < @delta.bottom()

pub Budget is Equal

// How many more releases fit a budget. It's `over_budget` if what's been spent already doesn't fit,
// and `countless` if even the largest Int does, as it does for a release that loses nothing.
pub type Room = over_budget | exactly(Count) | countless

pub fn Budget.new(epsilon: Fraction, delta: Fraction) -> Budget fails DeltaTooLarge {
  claim fails == (delta.top() >= delta.bottom())
  claim if succeeds { result.epsilon == epsilon and result.delta == delta }

  check_delta(delta)
  Budget { epsilon, delta }
}

// Whether there's a guarantee at the budget's δ, with no more than its ε.
pub fn Loss.fits(self, budget: Budget) -> Bool {
  claim result == any method: Method { @is_shown(method, budget.epsilon, budget.delta) }

  best = tightest(@valid_bounds(budget.delta)) else return false
  prove if best.epsilon.at_most(budget.epsilon) {
    @is_shown(best.method, budget.epsilon, budget.delta)
  }

  best.epsilon.is_at_most(budget.epsilon)
}

// Says how many times `release` can be added to this loss within the budget.
pub fn Loss.releases_left(self, release: Loss, budget: Budget) -> Room {
  claim match result {
    :over_budget => not @fits_with(release, 0, budget)
    :exactly(count) => count < Int.max_value()
      and @fits_with(release, count, budget)
      and not @fits_with(release, count + 1, budget)
    :countless => @fits_with(release, Int.max_value(), budget)
  }

  plan = Plan(self, release)
  var fitting: Count = 0, too_many: Count = Int.max_value()
  if not plan.fits(fitting, budget) { return :over_budget }
  if plan.fits(too_many, budget) { return :countless }

  // The steps double until one goes too far and then halve, so a small answer is found quickly.
  while too_many - fitting > 1 {
    invariant fitting < too_many  // The prover can find this, but only by a long search.
    invariant @fits_with(release, fitting, budget) and not @fits_with(release, too_many, budget)
    decreases too_many - fitting

    count = fitting + min(fitting + 1, (too_many - fitting) / 2)
    if plan.fits(count, budget) { fitting = count } else { too_many = count }
  }

  :exactly(fitting)
}

// What the claims mean by fitting. The search gets the same answer from a Plan.
fn Loss.fits_with(self, release: Loss, count: Count, budget: Budget) -> Bool {
  @plus(release.times(count)).fits(budget)
}

// The totals of what's been spent and any number of one release.
type Plan {
  spent: read Loss,
  release: read Loss,
  epsilon: Progression?,
  delta: Progression,
  rho: Progression,
}

fn Plan.new(spent: Loss, release: Loss) -> Plan {
  Plan {
    spent,
    release,
    epsilon: if_both(spent.epsilon, release.epsilon, (start, step) => Progression(start, step)),
    delta: Progression(spent.delta, release.delta),
    rho: Progression(spent.rho, release.rho),
  }
}

fn Plan.fits(self, count: Count, budget: Budget) -> Bool {
  claim result == @spent.fits_with(@release, count, budget)

  // A release with no plain ε leaves the total one until it's made.
  if count == 0 { return @spent.fits(budget) }
  total = Loss {
    epsilon: @epsilon.map(totals => totals.unreduced(count)),
    delta: @delta.unreduced(count),
    rho: @rho.unreduced(count),
    curve: @spent.curve.plus(@release.curve.times(count)),
  }

  total.fits(budget)
}

pub Room is Shown {
  fn text(self) -> Text {
    match self {
      :over_budget => "none (already over budget)"
      :exactly(count) => "{count}"
      :countless => "more than can be counted"
    }
  }
}
