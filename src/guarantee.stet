// Converts a loss into a final guarantee.
part of privacyloss

// The releases are (ε, δ)-differentially private, as `method` shows.
pub data Guarantee { epsilon: Fraction, delta: Fraction, method: Method }

pub type Method = plain_total | concentrated | renyi(Order)

// The releases' own δ leaves no bound that's valid at the δ that was asked for.
pub data DeltaUsedUp { asked: Fraction, spent: Fraction }

// Returns the tightest of `bounds(delta)`. A tie goes to the earlier one.
pub fn Loss.guarantee(self, delta: Fraction) -> Guarantee fails DeltaTooLarge | DeltaUsedUp {
  tightest(@bounds(delta)) else fail DeltaUsedUp { asked: delta, spent: @delta }
}

// Returns every bound that's valid at this δ: the plain total, the concentrated bound, and then one
// for each Rényi order.
pub fn Loss.bounds(self, delta: Fraction) -> List<Guarantee> fails DeltaTooLarge {
  check_delta(delta)
  @valid_bounds(delta)
}

fn Loss.valid_bounds(self, delta: Fraction) -> List<Guarantee> {
  require delta.is_below(Fraction(1))

  var bounds = List<Guarantee>()
  if @epsilon is some(epsilon) and @delta.is_at_most(delta) {
    bounds.push(Guarantee { epsilon, delta, method: :plain_total })
  }

  // The other methods need some δ that the releases haven't spent.
  if not @delta.is_below(delta) { return bounds }
  surprise = ln(delta.excess_over(@delta).reciprocal(), :up)

  concentrated = concentrated_epsilon(@rho, surprise).fraction()
  bounds.push(Guarantee { epsilon: concentrated, delta, method: :concentrated })
  for position, point in grid {
    renyi = renyi_epsilon(position, @curve.bounds[position], surprise).fraction()
    bounds.push(Guarantee { epsilon: renyi, delta, method: :renyi(point.order) })
  }

  bounds
}

fn tightest(bounds: [Guarantee]) -> Guarantee? {
  if bounds.is_empty() { return none }

  var best = 0
  for i, bound in bounds {
    if bound.epsilon.is_below(bounds[best].epsilon) { best = i }
  }

  bounds[best]
}

// In a guarantee's text, ε is rounded up to this many decimal places.
const shown_places = 6

pub Guarantee is Shown {
  fn text(self) -> Text {
    "ε = {@epsilon.rounded_up(shown_places)}, δ = {@delta} ({@method})"
  }
}

pub Method is Shown {
  fn text(self) -> Text {
    match self {
      :plain_total => "plain total"
      :concentrated => "zero-concentrated bound"
      :renyi(alpha) => "Rényi order {"{alpha}".without_trailing_zeros()}"
    }
  }
}

pub DeltaUsedUp is Shown {
  fn text(self) -> Text {
    "no bound holds at δ = {@asked}, since the releases have spent δ = {@spent}"
  }
}
