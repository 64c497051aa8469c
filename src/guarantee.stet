// Converts a loss into a final guarantee.
part of privacyloss

// The releases are (ε, δ)-differentially private, as `method` shows.
pub data Guarantee { epsilon: Fraction, delta: Fraction, method: Method }

pub type Method = plain_total | concentrated | renyi(Order)

// The releases' own δ leaves no bound that's valid at the δ that was asked for.
pub data DeltaUsedUp { asked: Fraction, spent: Fraction }

// Whether this method shows that the loss is within (ε, δ). The claims below are in terms of this.
pub spec fn Loss.is_bounded_by(self, method: Method, epsilon: Fraction, delta: Fraction) -> Bool {
  if method == :plain_total {
    @epsilon is some(total) and total.at_most(epsilon) and @delta.at_most(delta)
  } else {
    converts_to(exact(@delta), exact(@rho), @curve, method, epsilon, delta)
  }
}

// The same for the methods that convert ρ or the curve, given the δ that was spent.
spec fn converts_to(
  spent: Rational,
  rho: Rational,
  curve: Curve,
  method: Method,
  epsilon: Fraction,
  delta: Fraction,
) -> Bool {
  surprise = conversion.surprise_units(exact(delta), spent)
  not exact(delta).at_most(spent) and match method {
    :plain_total => false
    :concentrated => is_within(conversion.concentrated_units(rho, surprise), epsilon)
    :renyi(alpha) => any i in 0..grid.size {
      grid[i].order == alpha
        and is_within(conversion.renyi_units(i, curve.at(i), surprise), epsilon)
    }
  }
}

// Whether the bound's ε is at least what its method's exact formula gives for this loss.
spec fn Loss.is_overstated_by(self, bound: Guarantee) -> Bool {
  opaque

  every length: Length { @is_overstated_at(bound, length) }
}

spec fn Loss.is_overstated_at(self, bound: Guarantee, length: Int) -> Bool {
  has_spare_delta = not bound.delta.at_most(@delta)
  surprise = formulas.surprise(exact(bound.delta), exact(@delta), length)
  epsilon = exact(bound.epsilon)
  match bound.method {
    :plain_total =>
      @epsilon is some(total) and total.at_most(bound.epsilon) and @delta.at_most(bound.delta)
    :concentrated =>
      has_spare_delta and formulas.covers_concentrated(epsilon, exact(@rho), surprise)
    :renyi(alpha) => has_spare_delta and any i in 0..grid.size {
      grid[i].order == alpha
        and formulas.renyi_epsilon(exact(grid[i].alpha), from_units(@curve.at(i)), surprise, length)
          .at_most(epsilon)
    }
  }
}

// Returns the tightest of `bounds(delta)`. A tie goes to the earlier one.
pub fn Loss.guarantee(self, delta: Fraction) -> Guarantee fails DeltaTooLarge | DeltaUsedUp {
  // The named method shows the guarantee.
  claim if succeeds {
    result.delta == delta and @is_bounded_by(result.method, result.epsilon, delta)
  }

  claim if succeeds { @is_overstated_by(result) }

  // If any method shows any ε, there's a guarantee that's at least as tight.
  claim every method: Method {
    every epsilon: Fraction {
      if delta.top() < delta.bottom() and @is_bounded_by(method, epsilon, delta) {
        succeeds and result.epsilon.at_most(epsilon)
      }
    }
  }

  tightest(@bounds(delta)) else fail DeltaUsedUp { asked: delta, spent: @delta }
}

// Returns every bound that's valid at this δ: the plain total, the concentrated bound, and then one
// for each Rényi order.
pub fn Loss.bounds(self, delta: Fraction) -> List<Guarantee> fails DeltaTooLarge {
  claim fails == (delta.top() >= delta.bottom())
  claim if succeeds { @has_bounds(result, delta) }
  claim if succeeds {
    every bound in result { @is_overstated_by(bound) }
  } by {
    prove every i in 0..result.size { @is_overstated_by(result[i]) } by {
      valid_bound_overstates(self, result[i])
    }
  }

  check_delta(delta)
  @valid_bounds(delta)
}

// Whether each of these bounds is valid, and they leave out nothing that a method shows.
pub spec fn Loss.has_bounds(self, bounds: [Guarantee], delta: Fraction) -> Bool {
  (every bound in bounds {
    bound.delta == delta and @is_bounded_by(bound.method, bound.epsilon, delta)
  })
    and every method: Method {
      every epsilon: Fraction {
        if @is_bounded_by(method, epsilon, delta) {
          any bound in bounds { bound.epsilon.at_most(epsilon) }
        }
      }
    }
}

fn Loss.valid_bounds(self, delta: Fraction) -> List<Guarantee> {
  require delta.is_below(Fraction(1))

  claim @has_bounds(result, delta)

  var bounds = List<Guarantee>()
  if @epsilon is some(epsilon) and @delta.is_at_most(delta) {
    bounds.push(Guarantee { epsilon, delta, method: :plain_total })
  }

  bounds + converted_bounds(Ratio(@delta), Ratio(@rho), @curve, delta)
}

// Every bound but the plain total. These need some δ that the releases haven't spent.
fn converted_bounds(spent: Ratio, rho: Ratio, curve: Curve, delta: Fraction) -> List<Guarantee> {
  proved require delta.top() < delta.bottom()

  claim every bound in result {
    bound.delta == delta
      and converts_to(spent.exact(), rho.exact(), curve, bound.method, bound.epsilon, delta)
  }

  claim every method: Method {
    every epsilon: Fraction {
      if converts_to(spent.exact(), rho.exact(), curve, method, epsilon, delta) {
        any bound in result { bound.epsilon.at_most(epsilon) }
      }
    }
  }

  asked = Ratio(delta)
  if asked.is_at_most(spent) { return [] }
  surprise = conversion.surprise_at(asked, spent)

  concentrated = conversion.concentrated_epsilon(rho, surprise).fraction()
  var bounds: List<Guarantee> = [Guarantee { epsilon: concentrated, delta, method: :concentrated }]
  bounds + renyi_bounds(curve, delta, surprise)
}

fn renyi_bounds(curve: Curve, delta: Fraction, surprise: Fixed) -> List<Guarantee> {
  claim result.size == grid.size
  claim every i in 0..grid.size {
    result[i].delta == delta
      and result[i].method == :renyi(grid[i].order)
      and is_exactly(conversion.renyi_units(i, curve.at(i), surprise.value()), result[i].epsilon)
  }

  List.filled_by(grid.size, i => {
    epsilon = conversion.renyi_epsilon(i, curve.bounds[i], surprise).fraction()
    Guarantee { epsilon, delta, method: :renyi(grid[i].order) }
  })
}

fn tightest(bounds: [Guarantee]) -> Guarantee? {
  claim (result is none) == (bounds.size == 0)
  claim if result is some(chosen) {
    bounds.has(chosen) and every bound in bounds { chosen.epsilon.at_most(bound.epsilon) }
  }

  // A tie goes to the earlier one.
  claim if result is some(chosen) {
    any i in 0..bounds.size {
      bounds[i] == chosen
        and every earlier in 0..i { not bounds[earlier].epsilon.at_most(chosen.epsilon) }
    }
  }

  if bounds.is_empty() { return none }

  var best = 0
  for i, bound in bounds {
    if bound.epsilon.is_below(bounds[best].epsilon) { best = i }
  }

  bounds[best]
}

// In a guarantee's text, ε is rounded up to this many decimal places.
const shown_places = 6

pub Guarantee is Shown {
  fn text(self) -> Text {
    "ε = {@epsilon.rounded_up(shown_places)}, δ = {short_text(@delta)} ({@method})"
  }
}

pub Method is Shown {
  fn text(self) -> Text {
    match self {
      :plain_total => "plain total"
      :concentrated => "zero-concentrated bound"
      :renyi(alpha) => "Rényi order {"{alpha}".without_trailing_zeros()}"
    }
  }
}

pub DeltaUsedUp is Shown {
  fn text(self) -> Text {
    // A bound holds at any δ above what was spent, so that one can't be rounded up.
    if @asked == @spent { return nothing_spare_text(exact_text(@asked)) }

    (asked, spent) = (short_text(@asked), short_text(@spent))
    if asked == spent {
      overspent_text("{@asked}", "{@spent}")
    } else {
      overspent_text(asked, spent)
    }
  }
}

fn nothing_spare_text(delta: Str) -> Text {
  "no bound holds at δ = {delta}, since a loss with no plain ε needs more δ than it has spent"
}

fn overspent_text(asked: Str, spent: Str) -> Text {
  "no bound holds at δ = {asked}, since the releases have spent δ = {spent}"
}
