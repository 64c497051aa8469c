// How δ grows for a group. Each release's δ grows at the rate that its own ε sets, so a total keeps
// its δ split by ε.

part lemmas/share

import big
import ./elementary { exp }
import ./fixed { Fixed, from_units, one, units_above }
import ./formulas { later_terms }
import ./fraction { Fraction }
import ./ideal { Length }
import ./rational { Rational, agree_below_one, exactly }
import ./whole { Count, Positive, quotient }

// The δ of the releases that have this ε.
type Share { epsilon: Fraction, delta: Fraction }
  claim @delta.top() > 0

Share is Equal

// A δ, and how it's split. There's one share for each ε, in rising order, so `==` doesn't depend on
// the order of the releases. They're Frozen because each sum copies the list.
pub type Shares { pub readonly total: Fraction, items: List<Frozen<Share>> }
  claim @delta_for(1) == @total.exact()

pub Shares is Equal

pub fn Shares.empty() -> Shares {
  claim result.is_empty() and result.total.top() == 0

  Shares { total: Fraction(0), items: [] }
}

// The shares of one release.
pub fn Shares.new(epsilon: Fraction, delta: Fraction) -> Shares {
  claim result.is_release(epsilon, delta) and result.total == delta

  if delta.is_zero() { return Shares { total: delta, items: [] } }
  items: List<Frozen<Share>> = [Frozen.of(Share { epsilon, delta })]
  proof one_record_spends_delta(items[0].value)
  proof rational.sum_rule(0, 1, delta.top(), delta.bottom())
  Shares { total: delta, items }
}

pub fn Shares.plus(self, other: Shares) -> Shares {
  claim result.is_sum(self, other) and result.total.is_sum(@total, other.total)

  prove every size: Positive {
    @delta_for(size).plus(other.delta_for(size)) == other.delta_for(size).plus(@delta_for(size))
  }

  items = if @items.size < other.items.size { other.merged(self) } else { @merged(other) }
  Shares { total: @total.plus(other.total), items }
}

// Each share that's added costs a search, so `fewer` should be the shorter list.
fn Shares.merged(self, fewer: Shares) -> List<Frozen<Share>> {
  claim every size: Positive {
    spent(result, result.size, size) == @delta_for(size).plus(fewer.delta_for(size))
  }

  var sum = copy @items
  prove every size: Positive { @delta_for(size).plus(exactly(0)) == @delta_for(size) } by {
    nothing_more_is_spent(@items, @items.size, size)
  }

  for i, share in fewer.items {
    invariant every size: Positive {
      spent(sum, sum.size, size) == @delta_for(size).plus(spent(fewer.items, i, size))
    }

    add_share(edit sum, share)
    prove every size: Positive {
      spent(sum, sum.size, size) == @delta_for(size).plus(spent(fewer.items, i + 1, size))
    } by {
      rational.terms_regroup(@delta_for(size), spent(fewer.items, i, size), share.delta_for(size))
    }
  }

  sum
}

fn add_share(edit items: List<Frozen<Share>>, share: Frozen<Share>) {
  spec before = old items

  claim every size: Positive {
    spent(items, items.size, size) == spent(before, before.size, size).plus(share.delta_for(size))
  }

  at = items.partition_point(held => held.epsilon.is_below(share.epsilon))
  if at < items.size and items[at].epsilon == share.epsilon {
    items[at] =
      Frozen.of(Share { epsilon: share.epsilon, delta: items[at].delta.plus(share.delta) })
    prove every size: Positive {
      spent(items, items.size, size) == spent(before, before.size, size).plus(share.delta_for(size))
    } by {
      merging_adds(before, items, at, share.value, before.size, size)
    }
  } else {
    items.insert(at, share)
    prove every size: Positive {
      spent(items, items.size, size) == spent(before, before.size, size).plus(share.delta_for(size))
    } by {
      insertion_adds(before, items, at, before.size, size)
    }
  }
}

// Multiplies each δ.
pub fn Shares.times(self, factor: Fraction) -> Shares {
  proved require factor.top() > 0

  claim result.is_product(self, factor.exact())
  claim result.total.is_ratio(@total.top() * factor.top(), @total.bottom() * factor.bottom())

  items = @items.map(share => Frozen.of(share.times(factor)))
  prove every size: Positive {
    spent(items, items.size, size) == @delta_for(size).times(factor.exact())
  } by {
    scaling_multiplies(@items, items, factor.exact(), items.size, size)
  }

  Shares { total: @total.times(factor), items }
}

fn Share.times(self, factor: Fraction) -> Share {
  proved require factor.top() > 0

  claim result.epsilon == @epsilon and result.delta.exact() == @delta.exact().times(factor.exact())

  Share { epsilon: @epsilon, delta: @delta.times(factor) }
}

// The shares of disjoint data, which has the larger δ. Which part is worse can depend on the
// group's size, so if both have a δ, it all counts at the steepest ε of either.
pub fn Shares.worst(self, other: Shares) -> Shares {
  claim result.covers(self) and result.covers(other)
  claim @total.at_most(result.total) and other.total.at_most(result.total)
  claim result.total == @total or result.total == other.total

  if other.items.is_empty() { return self }
  if @items.is_empty() { return other }
  (steepest, larger) = (@steepest().max(other.steepest()), @total.max(other.total))
  whole = Shares(steepest, larger)
  proof steepest_release_covers(whole, steepest, self)
  proof steepest_release_covers(whole, steepest, other)
  whole
}

fn Shares.steepest(self) -> Fraction {
  claim every share in @items { share.epsilon.at_most(result) }

  var steepest = Fraction(0)
  for share in @items { steepest = steepest.max(share.epsilon) }

  steepest
}

// Returns a group's shares, given one member's. Their total stops at 1, or at the member's if
// that's more. It then promises nothing, so it no longer matters how it's split.
pub fn Shares.for_group(self, size: Positive) -> Shares {
  claim result.total.exact() == @capped_delta(size)
  claim result.total.top() >= result.total.bottom() or result.is_group_of(self, size)

  if not @total.is_below(Fraction(1)) { return Shares(Fraction(0), @total) }
  if @grown(size) is some(group) and group.total.is_below(Fraction(1)) { return group }
  Shares(Fraction(0), Fraction(1))
}

// Takes each share for a group. It's none if one of them alone is sure to reach 1.
fn Shares.grown(self, size: Positive) -> Shares? {
  claim if result is some(group) {
    group.is_group_of(self, size) and group.total.exact() == @delta_for(size)
  } else {
    exactly(1).at_most(@delta_for(size))
  }

  if @items.find_where(share => share.is_sure_to_reach_one(size)) is some(at) {
    proof share_is_within_total(@items, at, @items.size, size)
    return none
  }

  items = @items.map(share => Frozen.of(share.grown(size)))
  total = add_up(items, 0, items.size)
  proof grown_shares_add_up(@items, items, items.size, size)
  proof rational.sum_rule(0, 1, total.top(), total.bottom())
  Shares { total, items }
}

// Since e^x is above 2^x, the last term alone then outweighs δ's denominator. Asking this first
// keeps the exponentials from filling the memory.
fn Share.is_sure_to_reach_one(self, size: Positive) -> Bool {
  claim if result { exactly(1).at_most(@delta_for(size)) }

  bits = @delta.denominator.bit_length()
  proof large_exponent_reaches_one(self, bits, size)
  Fraction(bits).is_at_most(@epsilon.times(Fraction(size - 1)))
}

// Its δ bounds δ (1 + e^ε + … + e^((size - 1) ε)). A larger δ or ε never gives less.
fn Share.grown(self, size: Positive) -> Share {
  claim result.epsilon.is_multiple(@epsilon, size) and result.delta.exact() == @delta_for(size)

  factor = Fraction(1).plus(sum_of_powers(@epsilon, size - 1).fraction())
  prove factor.top() > 0
  Share { epsilon: @epsilon.times(Fraction(size)), delta: @delta.times(factor) }
}

// Adds up the δs from `start` to `end`. Going by halves passes over a long sum just a few times.
fn add_up(items: [Frozen<Share>], start: Size, end: Size) -> Fraction {
  require start <= end <= items.size
  decreases end - start

  claim spent(items, end, 1) == spent(items, start, 1).plus(result.exact())

  if start == end {
    proof nothing_more_is_spent(items, start, 1)
    return Fraction(0)
  }

  proof one_record_spends_delta(items[start].value)
  if start + 1 == end { return items[start].delta }
  middle = start + (end - start) / 2
  (first, second) = (add_up(items, start, middle), add_up(items, middle, end))
  proof rational.terms_regroup(spent(items, start, 1), first.exact(), second.exact())
  first.plus(second)
}

// Bounds e^ε + e^2ε + … + e^(count ε). The second half of the terms is the first half times
// e^(half ε). The usual closed form divides by e^ε - 1, and once rounded it can fall as ε rises.
fn sum_of_powers(epsilon: Fraction, count: Count) -> Fixed {
  decreases count
  claim result.value() == powers_units(epsilon.exact(), count)

  if count == 0 { return Fixed.zero() }
  half = count / 2
  first = sum_of_powers(epsilon, half)
  shift = power(epsilon, half)
  factor = shift.fraction()
  proof fixed.scaling_goes_by_value(first.value(), factor, shift.value(), one)
  sum = first.plus(first.scaled(factor, :up))
  if count % 2 == 0 { sum } else { sum.plus(power(epsilon, count)) }
}

// Bounds e^(count ε).
fn power(epsilon: Fraction, count: Count) -> Fixed {
  claim result.value() == power_units(epsilon.exact(), count)

  exponent = epsilon.times(Fraction(count))
  proof fixed.units_above_agree(exponent)
  exp(exponent, :up)
}

// The terms that claims use to speak of shares.

// What they come to for a group, as that's rounded, and with no stop at 1.
pub spec fn Shares.delta_for(self, size: Int) -> Rational { spent(@items, @items.size, size) }

// The same for the first `count` of these.
spec fn spent(items: [Frozen<Share>], count: Int, size: Int) -> Rational {
  opaque

  decreases count

  if not 0 < count <= items.size { return exactly(0) }
  spent(items, count - 1, size).plus(items[count - 1].delta_for(size))
}

spec fn Share.delta_for(self, size: Int) -> Rational {
  @delta.exact().times(growth(@epsilon.exact(), size))
}

// What `Share.grown` multiplies δ by.
spec fn growth(epsilon: Rational, size: Int) -> Rational {
  opaque

  exactly(1).plus(from_units(powers_units(epsilon, size - 1)))
}

// What `sum_of_powers` returns.
spec fn powers_units(epsilon: Rational, count: Int) -> Int {
  decreases count
  claim result >= 0

  if count <= 0 { return 0 }
  first = powers_units(epsilon, count / 2)
  sum = first + quotient(first * power_units(epsilon, count / 2), one, :up)
  if count % 2 == 0 { sum } else { sum + power_units(epsilon, count) }
}

spec fn power_units(epsilon: Rational, count: Int) -> Int {
  elementary.exp_units(units_above(epsilon.times(exactly(count))), :up)
}

// The total that `for_group` returns.
pub spec fn Shares.capped_delta(self, size: Int) -> Rational {
  opaque

  if exactly(1).at_most(@delta_for(1)) { @delta_for(1) } else { exactly(1).min(@delta_for(size)) }
}

pub spec fn Shares.is_empty(self) -> Bool { @items.size == 0 }

pub spec fn Shares.is_release(self, epsilon: Fraction, delta: Fraction) -> Bool {
  if delta.top() == 0 { return @is_empty() }
  @items.size == 1 and @items[0].epsilon == epsilon and @items[0].delta == delta
}

// These three compare what shares come to for a group of any size.

pub spec fn Shares.is_sum(self, a: Shares, b: Shares) -> Bool {
  opaque

  every size: Positive {
    @delta_for(size) == a.delta_for(size).plus(b.delta_for(size))
  }
}

pub spec fn Shares.is_product(self, single: Shares, factor: Rational) -> Bool {
  opaque

  every size: Positive { @delta_for(size) == single.delta_for(size).times(factor) }
}

pub spec fn Shares.covers(self, other: Shares) -> Bool {
  opaque

  every size: Positive { other.delta_for(size).at_most(@delta_for(size)) }
}

// Whether each share is one of the member's, taken for the group.
pub spec fn Shares.is_group_of(self, member: Shares, size: Int) -> Bool {
  opaque

  @items.size == member.items.size and every i in 0..@items.size {
    @items[i].epsilon.is_multiple(member.items[i].epsilon, size)
      and @items[i].delta.exact() == member.items[i].delta_for(size)
  }
}

// Whether `total` is at least a group's exact δ, or else is 1 or more.
pub spec fn covers_group_delta(total: Fraction, shares: Shares, size: Int) -> Bool {
  opaque

  total.top() >= total.bottom() or every length: Length {
    unrounded(shares.items, shares.items.size, size, length).at_most(total.exact())
  }
}

// What METHODS.md gives a group for the first `count` of these.
spec fn unrounded(items: [Frozen<Share>], count: Int, size: Int, length: Int) -> Rational {
  decreases count

  if not 0 < count <= items.size { return exactly(0) }
  last = items[count - 1]
  unrounded(items, count - 1, size, length)
    .plus(formulas.group_delta(last.delta.exact(), last.epsilon.exact(), size, length))
}
