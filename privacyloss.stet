// Differential privacy guarantees as values.

pub module

import ./src/fraction
import ./src/whole

// An exact fraction that isn't negative, such as `Fraction(1, 3)` or `Fraction.parse("1e-6")`.
pub type Fraction = fraction.Fraction

// Why text or a float couldn't be made into a Fraction.
pub type BadNumber = fraction.BadNumber

// An Int that's 0 or more.
pub type Count = whole.Count

// An Int that's 1 or more.
pub type Positive = whole.Positive
