// Sums that a search can try many of, however long their terms are.
part of fraction

// The numbers start + count × step. Putting a sum of two long fractions in lowest terms takes far
// longer than adding them, so this keeps both over one denominator, and never cancels.
pub type Progression { start: Nat, step: Nat, denominator: Nat }
  claim @denominator.value() > 0

pub fn Progression.new(start: Fraction, step: Fraction) -> Progression {
  claim result.is_from(start, step)

  Progression {
    start: start.numerator.mul(step.denominator),
    step: step.numerator.mul(start.denominator),
    denominator: start.denominator.mul(step.denominator),
  }
}

// The result isn't in lowest terms, so `==` and its text don't go by its value. Don't let it reach
// a user of the package.
pub fn Progression.unreduced(self, count: Count) -> Fraction {
  claim result.top() == @start.value() + count * @step.value()
  claim result.bottom() == @denominator.value()

  Fraction { numerator: @start.add(@step.mul(nat(count))), denominator: @denominator }
}

pub spec fn Progression.is_from(self, start: Fraction, step: Fraction) -> Bool {
  @start.value() == start.top() * step.bottom()
    and @step.value() == step.top() * start.bottom()
    and @denominator.value() == start.bottom() * step.bottom()
}
