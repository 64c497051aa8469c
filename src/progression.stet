// Sums that a search can try many of, however long their terms are.
part of ratio

// The numbers start + count × step, which are kept over one denominator.
pub type Progression { start: Nat, step: Nat, denominator: Nat }
  claim @denominator.value() > 0

pub fn Progression.new(start: Fraction, step: Fraction) -> Progression {
  claim result.is_from(start, step)

  Progression {
    start: start.numerator.mul(step.denominator),
    step: step.numerator.mul(start.denominator),
    denominator: start.denominator.mul(step.denominator),
  }
}

pub fn Progression.term(self, count: Count) -> Ratio {
  claim result.exact() == @exact_term(count)

  Ratio { numerator: @start.add(@step.mul(nat(count))), denominator: @denominator }
}

pub spec fn Progression.exact_term(self, count: Int) -> Rational {
  opaque

  ratio_of(@start.value() + count * @step.value(), @denominator.value())
}

pub spec fn Progression.is_from(self, start: Fraction, step: Fraction) -> Bool {
  opaque

  @start.value() == start.top() * step.bottom()
    and @step.value() == step.top() * start.bottom()
    and @denominator.value() == start.bottom() * step.bottom()
}
