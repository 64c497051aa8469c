import privacyloss { Fraction, Loss }

pub type Small = Int where 1 <= it <= 50

// A release that a test can generate. The numbers are a sensitivity and a noise, or for the last
// case the top and bottom of ε, with a δ of 10^-9.
pub type Release =
  | laplace(Small, Small)
  | discrete(Small, Small)
  | gaussian(Small, Small)
  | approximate(Small, Small)

pub fn Release.loss(self) -> Loss {
  match self {
    :laplace(a, b) => Loss.laplace(Fraction(a), Fraction(b))
    :discrete(a, b) => Loss.discrete_laplace(Fraction(a), Fraction(b))
    :gaussian(a, b) => Loss.gaussian(Fraction(a), Fraction(b))
    :approximate(a, b) => Loss.approximate(Fraction(a, b), number("1e-9"))
  }
}

pub fn number(text: Str) -> Fraction { Fraction.parse(text) }

// Gaussian noise on a number that one record moves by 1.
pub fn gaussian(sigma: Str) -> Loss { Loss.gaussian(Fraction(1), number(sigma)) }

pub fn approximate(epsilon: Str, delta: Str) -> Loss {
  Loss.approximate(number(epsilon), number(delta))
}

// The text of the guarantee at this δ, or of its refusal.
pub fn answer(loss: Loss, delta: Str = "1e-6") -> Text {
  "{loss.guarantee(number(delta))}" catch e { "{e}" }
}

// Laplace releases whose scales are floats, so each adds some 14 digits to the plain ε.
pub fn laplace_total(releases: Int) -> Loss {
  var total = Loss.zero()
  for i in 0..releases {
    total = total.plus(Loss.laplace(Fraction(1), Fraction.from_float(100.0 + F64(i).sqrt())))
  }

  total
}

// The true δ at this ε, which may be negative, of a number with Gaussian noise that moves by
// `shift` deviations.
pub fn gaussian_delta(shift: F64, epsilon: F64) -> F64 {
  likelier = normal_below(shift / 2.0 - epsilon / shift)
  rarer = normal_below(-shift / 2.0 - epsilon / shift)

  // Where `rarer` is too small for a float, e^ε may be too large for one.
  if rarer == 0.0 { likelier } else { likelier - epsilon.exp() * rarer }
}

fn normal_below(x: F64) -> F64 { (-x / F64(2).sqrt()).erfc() / 2.0 }
