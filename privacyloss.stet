// Differential privacy guarantees as values.

pub module

import ./src/fraction
import ./src/whole

// An exact fraction that isn't negative, such as `Fraction(1, 3)`.
pub type Fraction = fraction.Fraction

// An Int that's 0 or more.
pub type Count = whole.Count

// An Int that's 1 or more.
pub type Positive = whole.Positive
