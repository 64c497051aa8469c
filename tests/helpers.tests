import privacyloss { Fraction, Loss }

pub type Small = Int where 1 <= it <= 50

// A release that a test can generate. The numbers are a sensitivity and a noise, or for the last
// case the top and bottom of ε, with a δ of 10^-9.
pub type Release =
  | laplace(Small, Small)
  | discrete(Small, Small)
  | gaussian(Small, Small)
  | approximate(Small, Small)

pub fn Release.loss(self) -> Loss {
  match self {
    :laplace(a, b) => Loss.laplace(Fraction(a), Fraction(b))
    :discrete(a, b) => Loss.discrete_laplace(Fraction(a), Fraction(b))
    :gaussian(a, b) => Loss.gaussian(Fraction(a), Fraction(b))
    :approximate(a, b) => Loss.approximate(Fraction(a, b), number("1e-9"))
  }
}

pub fn number(text: Str) -> Fraction { Fraction.parse(text) }
