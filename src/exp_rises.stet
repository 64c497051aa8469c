// The proof that the upper bound on e^x never falls as x rises. It could where x takes one more
// halving, and then one more release might lower a group's loss.
part of elementary

pub proof fn exp_never_falls(low: Int, high: Int) {
  require 0 <= low <= high
  decreases high

  claim exp_units(low, :up) <= exp_units(high, :up)

  if high <= one {
    bracket_never_falls(low, high, 0)
    return
  }

  // Anything up to 1 is below e^1, and that's below the bound for the next unit up.
  start = max(low, one + 1)
  if low <= one {
    bracket_never_falls(low, one, 0)
    prove exp_units(one, :up) <= exp_units(one + 1, :up)
  }

  (low_half, high_half) = (quotient(start, 2, :up), quotient(high, 2, :up))
  (low_root, high_root) = (exp_units(low_half, :up), exp_units(high_half, :up))
  exp_never_falls(low_half, high_half)
  whole.rounded_product_grows(low_root, low_root, high_root, high_root, one, :up)
}

proof fn bracket_never_falls(low: Int, high: Int, k: Int) {
  require 0 <= low <= high, k >= 0
  decreases terms - k

  claim bracket(low, k, :up) <= bracket(high, k, :up)

  if k < terms {
    (inner, more) = (bracket(low, k + 1, :up), bracket(high, k + 1, :up))
    bracket_never_falls(low, high, k + 1)
    whole.rounded_product_grows(low, inner, high, more, one, :up)
  }
}
