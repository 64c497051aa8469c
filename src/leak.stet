// How δ grows for a group. Each release's δ grows at the rate that its own ε sets, so a total keeps
// its δ split by ε.

part leak_bounds, leak_rises

import ./elementary { exp }
import ./fixed { Fixed, from_units, one, units_above }
import ./formulas { later_terms }
import ./fraction { Fraction }
import ./ideal { Length }
import ./rational { Rational, exactly }
import ./whole { Count, Positive, quotient }

// The δ of the releases that have this ε.
type Leak { epsilon: Fraction, delta: Fraction }
  claim @delta.top() > 0

Leak is Equal

// There's one leak for each ε, in rising order, so `==` doesn't depend on the order of the
// releases. They're Frozen because each sum copies the list.
pub type Leaks { items: List<Frozen<Leak>> }

pub Leaks is Equal

pub fn Leaks.empty() -> Leaks { Leaks { items: [] } }

// Those of one release.
pub fn Leaks.new(epsilon: Fraction, delta: Fraction) -> Leaks {
  if delta.is_zero() { return Leaks.empty() }
  Leaks { items: [Frozen.of(Leak { epsilon, delta })] }
}

pub fn Leaks.plus(self, other: Leaks) -> Leaks {
  if @items.size < other.items.size { other.with_all(self) } else { @with_all(other) }
}

// Each of `fewer` costs a search, so it should be the shorter list.
fn Leaks.with_all(self, fewer: Leaks) -> Leaks {
  var sum = copy self
  for leak in fewer.items { sum.add(leak) }
  sum
}

fn Leaks.add(edit self, leak: Frozen<Leak>) {
  at = @items.partition_point(held => held.epsilon.is_below(leak.epsilon))
  if at < @items.size and @items[at].epsilon == leak.epsilon {
    @items[at] = Frozen.of(Leak { epsilon: leak.epsilon, delta: @items[at].delta.plus(leak.delta) })
  } else {
    @items.insert(at, leak)
  }
}

// Multiplies each δ.
pub fn Leaks.times(self, factor: Fraction) -> Leaks {
  proved require factor.top() > 0

  Leaks {
    items: @items.map(leak => Frozen.of(Leak {
      epsilon: leak.epsilon,
      delta: leak.delta.times(factor),
    })),
  }
}

// Those of disjoint data, whose δ is `larger`. Which part is worse can depend on the group's size,
// so if both have a δ, it all counts at the steepest ε of either.
pub fn Leaks.worst(self, other: Leaks, larger: Fraction) -> Leaks {
  if other.items.is_empty() { return self }
  if @items.is_empty() { return other }
  Leaks(@steepest().max(other.steepest()), larger)
}

fn Leaks.steepest(self) -> Fraction {
  var steepest = Fraction(0)
  for leak in @items { steepest = steepest.max(leak.epsilon) }
  steepest
}

// Returns a group's δ and its leaks, given one member's. That δ stops at 1, or at the member's if
// that's more. It then promises nothing, so it no longer matters how it's split.
pub fn for_group(delta: Fraction, leaks: Leaks, size: Positive) -> (Fraction, Leaks) {
  if delta.is_below(Fraction(1)) and leaks.grown(size) is some(grown) {
    total = grown.total(0, grown.items.size)
    if total.is_below(Fraction(1)) { return (total, grown) }
  }

  limit = delta.max(Fraction(1))
  (limit, Leaks(Fraction(0), limit))
}

// Takes each leak for a group. It's none if one of them alone is sure to reach 1.
fn Leaks.grown(self, size: Positive) -> Leaks? {
  if @items.any(leak => leak.is_sure_to_reach_one(size)) { return none }
  Leaks { items: @items.map(leak => Frozen.of(leak.grown(size))) }
}

// Since e^x is above 2^x, the last term alone then outweighs δ's denominator. Asking this first
// keeps the exponentials from filling the memory.
fn Leak.is_sure_to_reach_one(self, size: Positive) -> Bool {
  Fraction(@delta.denominator.bit_length()).is_at_most(@epsilon.times(Fraction(size - 1)))
}

// Its δ bounds δ (1 + e^ε + … + e^((size - 1) ε)). A larger δ or ε never gives less.
fn Leak.grown(self, size: Positive) -> Leak {
  growth = Fraction(1).plus(sum_of_powers(@epsilon, size - 1).fraction())
  Leak { epsilon: @epsilon.times(Fraction(size)), delta: @delta.times(growth) }
}

// Adds up the δs from `start` to `end`. Going by halves passes over a long sum just a few times.
fn Leaks.total(self, start: Size, end: Size) -> Fraction {
  proved require start <= end <= @items.size
  decreases end - start

  if start == end { return Fraction(0) }
  if start + 1 == end { return @items[start].delta }
  middle = start + (end - start) / 2
  @total(start, middle).plus(@total(middle, end))
}

// Bounds e^ε + e^2ε + … + e^(count ε). The second half of the terms is the first half times
// e^(half ε). The usual closed form divides by e^ε - 1, and once rounded it can fall as ε rises.
fn sum_of_powers(epsilon: Fraction, count: Count) -> Fixed {
  decreases count
  claim result.value() == powers_units(epsilon.exact(), count)

  if count == 0 { return Fixed.zero() }
  half = count / 2
  first = sum_of_powers(epsilon, half)
  shift = power(epsilon, half)
  factor = shift.fraction()
  proof fixed.scaling_goes_by_value(first.value(), factor, shift.value(), one)
  sum = first.plus(first.scaled(factor, :up))
  if count % 2 == 0 { sum } else { sum.plus(power(epsilon, count)) }
}

// Bounds e^(count ε).
fn power(epsilon: Fraction, count: Count) -> Fixed {
  claim result.value() == power_units(epsilon.exact(), count)

  exponent = epsilon.times(Fraction(count))
  proof fixed.units_above_agree(exponent)
  exp(exponent, :up)
}

// The terms that claims use to speak of leaks.

// What they come to for a group, as that's rounded, and with no stop at 1.
pub spec fn Leaks.delta_for(self, size: Int) -> Rational { spent(@items, @items.size, size) }

// The same for the first `count` of these.
spec fn spent(items: [Frozen<Leak>], count: Int, size: Int) -> Rational {
  opaque

  decreases count

  if not 0 < count <= items.size { return exactly(0) }
  spent(items, count - 1, size).plus(items[count - 1].delta_for(size))
}

spec fn Leak.delta_for(self, size: Int) -> Rational {
  @delta.exact().times(growth(@epsilon.exact(), size))
}

// The δ that `for_group` returns.
pub spec fn Leaks.capped_delta(self, size: Int) -> Rational {
  opaque

  if exactly(1).at_most(@delta_for(1)) { @delta_for(1) } else { exactly(1).min(@delta_for(size)) }
}

pub spec fn Leaks.is_empty(self) -> Bool { @items.size == 0 }

pub spec fn Leaks.is_release(self, epsilon: Fraction, delta: Fraction) -> Bool {
  if delta.top() == 0 { return @is_empty() }
  @items.size == 1 and @items[0].epsilon == epsilon and @items[0].delta == delta
}

// These three compare what leaks come to for a group of any size.

pub spec fn Leaks.is_sum(self, a: Leaks, b: Leaks) -> Bool {
  opaque

  every size: Positive {
    @delta_for(size) == a.delta_for(size).plus(b.delta_for(size))
  }
}

pub spec fn Leaks.is_product(self, single: Leaks, factor: Rational) -> Bool {
  opaque

  every size: Positive { @delta_for(size) == single.delta_for(size).times(factor) }
}

pub spec fn Leaks.covers(self, other: Leaks) -> Bool {
  opaque

  every size: Positive { other.delta_for(size).at_most(@delta_for(size)) }
}

// Whether each leak is one of the member's, taken for the group.
pub spec fn Leaks.is_group_of(self, member: Leaks, size: Int) -> Bool {
  opaque

  @items.size == member.items.size and every i in 0..@items.size {
    @items[i].epsilon.is_multiple(member.items[i].epsilon, size)
      and @items[i].delta.exact() == member.items[i].delta_for(size)
  }
}

// Whether `total` is at least a group's exact δ, or else is 1 or more.
pub spec fn covers_group_delta(total: Fraction, leaks: Leaks, size: Int) -> Bool {
  opaque

  total.top() >= total.bottom() or every length: Length {
    unrounded(leaks.items, leaks.items.size, size, length).at_most(total.exact())
  }
}

// What METHODS.md gives a group for the first `count` of these.
spec fn unrounded(items: [Frozen<Leak>], count: Int, size: Int, length: Int) -> Rational {
  decreases count

  if not 0 < count <= items.size { return exactly(0) }
  last = items[count - 1]
  unrounded(items, count - 1, size, length)
    .plus(formulas.group_delta(last.delta.exact(), last.epsilon.exact(), size, length))
}
