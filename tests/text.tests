// The text of guarantees and refusals.
import privacyloss { DeltaTooLarge, DeltaUsedUp, Fraction, Guarantee, Loss, NoNoise }
import ./helpers { Release, Small, answer, approximate, gaussian, number }

test "the text rounds ε up, and names the method" {
  expect "{Loss.pure(Fraction(1, 3)).guarantee(Fraction(0))}" == "ε = 0.333334, δ = 0 (plain total)"
  tiny = Guarantee { epsilon: number("1e-9"), delta: number("1e-6"), method: :renyi(20) }
  expect "{tiny}" == "ε = 0.000001, δ = 1e-6 (Rényi order 20)"
}

test "the text never understates ε or δ" (release: Release, odds: Small) {
  guarantee = release.loss().guarantee(Fraction(1, 1000 * odds))
  [_, _, epsilon, _, _, delta, ..] = "{guarantee}".words().list() else panic("the text is short")
  shown = number(epsilon.trim_suffix(","))
  expect guarantee.epsilon.is_at_most(shown)
    and shown.is_below(guarantee.epsilon.plus(number("1e-6")))

  // Each δ here is from 2 × 10^-5 to 10^-3, so its third digit is in the sixth or seventh place.
  places = if guarantee.delta.is_below(number("1e-4")) { 7 } else { 6 }
  expect number(delta) == guarantee.delta.rounded_up(places)
}

test "a guarantee's text shows a small δ with an exponent" {
  year = Loss.laplace(Fraction(1), Fraction(30)).times(52).plus(gaussian("5"))
  expect answer(year) == "ε = 1.430082, δ = 1e-6 (Rényi order 16)"
  expect answer(gaussian("1"), "1e-20") == "ε = 9.755653, δ = 1e-20 (Rényi order 10)"
}

test "only the text of a guarantee's δ is shortened" {
  guarantee = gaussian("1").guarantee(Fraction(1, 60_000))
  expect "{guarantee}" == "ε = 4.615408, δ = 1.67e-5 (Rényi order 5.5)"
  expect guarantee.delta == Fraction(1, 60_000) and "{guarantee.delta}" == "1/60000"
}

test "a guarantee's δ is rounded up to three significant digits" {
  (asked, shown) = each(
    ("0", "0"),
    ("2/3", "0.667"),
    ("1/3", "0.334"),
    ("0.25", "0.25"),
    ("0.001", "0.001"),
    ("0.0009999", "0.001"),
    ("0.00099", "9.9e-4"),
    ("2.5e-4000", "2.5e-4000"),
    ("0.9999", "1"),
  )
  expect answer(Loss.zero(), asked) == "ε = 0, δ = {shown} (plain total)"
}

test "a refusal says what was wrong" {
  expect "{NoNoise {}}" == "the noise must be more than 0"
  expect "{DeltaTooLarge { delta: Fraction(2) }}" == "δ must be below 1, but is 2"
  used_up = DeltaUsedUp { asked: Fraction(1, 10), spent: Fraction(1, 5) }
  expect "{used_up}" == "no bound holds at δ = 0.1, since the releases have spent δ = 0.2"
}

test "a refusal shortens both δs" {
  expect answer(approximate("1", "1e-6").for_group(2), "1e-6")
    == "no bound holds at δ = 1e-6, since the releases have spent δ = 3.72e-6"
  expect answer(approximate("1", "1/2").times(3000), "0.1")
    == "no bound holds at δ = 0.1, since the releases have spent δ = 1500"
  expect answer(approximate("1", "1/3"), "1/7")
    == "no bound holds at δ = 0.143, since the releases have spent δ = 0.334"
  expect answer(approximate("1", "3.341e-5"), "1/30000")
    == "no bound holds at δ = 3.34e-5, since the releases have spent δ = 3.35e-5"
}

test "only the text of a refusal's δ is shortened" {
  loss = approximate("1", "1e-6").sampled(Fraction(256, 60_000)).times(100)
  expect answer(loss, "1e-7")
    == "no bound holds at δ = 1e-7, since the releases have spent δ = 4.27e-7"
  expect "{loss.delta}" == "1/2343750"
}

test "two δs that differ but would look the same are shown exactly" {
  expect answer(approximate("1", "1e-7").times(3), "1/3333334")
    == "no bound holds at δ = 1/3333334, since the releases have spent δ = 0.0000003"
  expect answer(approximate("1", "1/2").times(2), "0.9999")
    == "no bound holds at δ = 0.9999, since the releases have spent δ = 1"
}

test "a refusal at just the δ that was spent shows it exactly, and says that more is needed" {
  (delta, shown) = each(
    ("0", "0"),
    ("1e-6", "1e-6"),
    ("1e-20", "1e-20"),
    ("1/3", "1/3"),
    ("1/30000", "1/30000"),
    ("0.9999", "0.9999"),
    ("1.234e-6", "0.000001234"),
  )
  halves = Loss.approximate(Fraction(1), number(delta).over(Fraction(2))).times(2)
  spent = if delta == "0" { Loss.zero() } else { each(approximate("1", delta), halves) }
  expect answer(gaussian("1").plus(spent), delta)
    == "no bound holds at δ = {shown}, since a loss with no plain ε needs more δ than it has spent"
}

type Step = Int where 0 <= it <= 40

test "a refusal never understates what was spent, and shows it above what was asked" (
  start: Step,
  gap: Step,
) {
  // The steps are finer than the third digit, and cross 0.001.
  (asked, spent) = ("{6980 + start}/7000000", "{6981 + start + gap}/7000000")
  text = answer(approximate("1", spent), asked)
  ["no bound holds at ", first, second] =
    text.split_text("δ = ").list() else panic("it isn't a refusal with two δs: {text}")
  expect number(spent).is_at_most(number(second))
  expect number(first.cut(',').0).is_below(number(spent))
}

type Gap = Int where 0 <= it <= 12

test "no bound holds at the δ that a refusal names" (start: Step, gap: Gap) {
  // The steps are finer than the third digit, and cross a power of ten.
  unit = number(each("1/7", "1")).times(number(each("1e-5", "1e-8", "1e-30")))
  first = each(6980, 9980) + start
  (asked, spent) = (unit.times(Fraction(first)), unit.times(Fraction(first + gap)))
  release = Loss.approximate(Fraction(1), spent)
  for loss in [release, release.plus(gaussian("1"))] {
    if gap == 0 and loss.epsilon is not none { continue }  // Its plain total holds.
    text = answer(loss, "{asked}")
    rest = text.strip_prefix("no bound holds at δ = ") else panic("it wasn't refused: {text}")
    expect loss.bounds(number(rest.cut(',').0)).is_empty()
  }
}

test "a δ that's too large is still shown exactly" {
  expect answer(Loss.zero(), "4/3") == "δ must be below 1, but is 4/3"
}
