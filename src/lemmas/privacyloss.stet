// The proofs that sums and repeats of larger losses are larger.
part of privacyloss

proof fn sums_cover(low: Loss, a: Loss, b: Loss, high: Loss, x: Loss, y: Loss) {
  require low.is_sum(a, b), high.is_sum(x, y), x.covers(a), y.covers(b)

  claim high.covers(low)
}

proof fn multiples_cover(low: Loss, a: Loss, high: Loss, x: Loss, count: Int) {
  require low.is_multiple(a, count), high.is_multiple(x, count), x.covers(a), count > 0

  claim high.covers(low)
}
