// Group privacy. Each rule here holds for every single release, and is kept by sums. Each also
// grows at least in proportion to the group's size, so a group that's spread over disjoint parts
// loses no more than if it were all in the worst one.
part of privacyloss

// How much the same releases could reveal about `size` records together, such as a household's. For
// two or more, a part that had a δ when it was sampled gets no credit for that sample.
pub fn Loss.for_group(self, size: Positive) -> Loss {
  claim result.is_group_of(self, size)
  claim result.covers(self)
  claim size == 1 or result.overstates_group(@as_member(), size)

  // Any member's record may be the one that's exposed, and none is if no member's can be.
  claim size == 1
    or result.delta.top() >= result.delta.bottom()
    or exact(@as_member().delta).times(rational.exactly(size)).at_most(exact(result.delta))
  claim if @as_member().delta.top() == 0 { result.delta.top() == 0 }

  if size == 1 { return self }
  member = @as_member()
  factor = Fraction(size)
  epsilon = member.epsilon.map(single => single.times(factor))
  square = factor.times(factor)
  rho = member.rho.times(square)
  proof fraction.product_is_multiple(square, factor, factor, size)
  proof fraction.product_is_multiple(rho, member.rho, square, size * size)

  shares = member.shares.for_group(size)
  proof share.group_delta_is_covered(shares.total, member.shares, size)
  curve = member.group_curve(size, epsilon, rho)
  Loss.from_bounds(epsilon, shares, rho, curve)
}

// `epsilon` and `rho` are the group's.
fn Loss.group_curve(self, size: Positive, epsilon: Fraction?, rho: Fraction) -> Curve {
  claim every i in 0..grid.size { @is_group_bound(result.at(i), size, epsilon, rho, grid[i]) }
  claim every i in 0..grid.size {
    result.at(i) == max(@lowest_group_bound(size, epsilon, rho, grid[i]), @curve.at(i))
  }

  var curve = @curve.for_group(size, Curve.line(rho))
  if epsilon is some(total) { curve = curve.min(Curve.pure(total)) }
  prove every i in 0..grid.size {
    @is_group_bound(max(curve.at(i), @curve.at(i)), size, epsilon, rho, grid[i])
  } by {
    more_is_a_group_bound(
      self,
      curve.at(i),
      max(curve.at(i), @curve.at(i)),
      size,
      epsilon,
      rho,
      grid[i],
    )
  }

  // A sum of tiny losses is rounded once for each, and could otherwise end up above its group's.
  curve.max(@curve)
}

// Whether δ and the curve are at least what their formulas give for the group, with no rounding.
spec fn Loss.overstates_group(self, member: Loss, size: Int) -> Bool {
  covers_group_delta(@delta, member.shares, size) and every i in 0..grid.size {
    member.is_group_bound(@curve.at(i), size, @epsilon, @rho, grid[i])
  }
}

// Whether this is what `for_group` returns. A group of 1 is the same loss.
pub spec fn Loss.is_group_of(self, single: Loss, size: Int) -> Bool {
  if size == 1 { self == single } else { @has_group_bounds(single.as_member(), size) }
}

// Whether these are exactly the bounds that a group of two or more gets.
spec fn Loss.has_group_bounds(self, member: Loss, size: Int) -> Bool {
  (if member.epsilon is some(single) {
    @epsilon is some(total) and total.is_multiple(single, size)
  } else {
    @epsilon is none
  })
    and exact(@delta) == member.shares.capped_delta(size)
    and (@delta.top() >= @delta.bottom() or @shares.is_group_of(member.shares, size))
    and @member is none
    and @rho.is_multiple(member.rho, size * size)
    and every i in 0..grid.size {
      @curve.at(i)
        == max(member.lowest_group_bound(size, @epsilon, @rho, grid[i]), member.curve.at(i))
    }
}

spec fn Loss.lowest_group_bound(
  self,
  size: Int,
  epsilon: Fraction?,
  rho: Fraction,
  point: GridPoint,
) -> Int {
  units = @curve.group_units(size, point, line_units(exact(rho), point))
  if epsilon is some(total) { min(units, pure_units(exact(total), point)) } else { units }
}

// Whether this many units are at least one of the three bounds on a group's divergence at this
// order. `epsilon` and `rho` are the group's.
spec fn Loss.is_group_bound(
  self,
  units: Int,
  size: Int,
  epsilon: Fraction?,
  rho: Fraction,
  point: GridPoint,
) -> Bool {
  covers_group(units, @curve, size, point)
    or covers_line(units, exact(rho), point)
    or (epsilon is some(total) and covers_release(units, :randomized_response, total, point))
}
