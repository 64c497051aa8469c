// Facts about fractions and rounding that the other modules' proofs use.
import ./fraction { Fraction }

pub proof fn product_is_multiple(
  product: Fraction,
  single: Fraction,
  factor: Fraction,
  count: Int,
) {
  require factor.is_ratio(count, 1)
  require product.is_ratio(single.top() * factor.top(), single.bottom() * factor.bottom())

  claim product.is_multiple(single, count)
}
