import privacyloss { Fraction, Loss }
import ./helpers { number }

fn gaussian(sigma: Fraction) -> Loss { Loss.gaussian(Fraction(1), sigma) }

test "a guarantee's text shows a small δ with an exponent" {
  year = Loss.laplace(Fraction(1), Fraction(30)).times(52).plus(gaussian(Fraction(5)))
  expect "{year.guarantee(number("1e-6"))}" == "ε = 1.430082, δ = 1e-6 (Rényi order 16)"
  expect "{gaussian(Fraction(1)).guarantee(number("1e-20"))}"
    == "ε = 9.755653, δ = 1e-20 (Rényi order 10)"
}

test "only the text of a guarantee's δ is shortened" {
  guarantee = gaussian(Fraction(1)).guarantee(Fraction(1, 60_000))
  expect "{guarantee}" == "ε = 4.615408, δ = 1.67e-5 (Rényi order 5.5)"
  expect guarantee.delta == Fraction(1, 60_000) and "{guarantee.delta}" == "1/60000"
}

test "a guarantee's δ is rounded up to three significant digits" {
  (asked, shown) = each(
    ("0", "0"),
    ("2/3", "0.667"),
    ("1/3", "0.334"),
    ("0.25", "0.25"),
    ("0.001", "0.001"),
    ("0.0009999", "0.001"),
    ("0.00099", "9.9e-4"),
    ("2.5e-4000", "2.5e-4000"),
    ("0.9999", "1"),
  )
  expect "{Loss.zero().guarantee(number(asked))}" == "ε = 0, δ = {shown} (plain total)"
}
