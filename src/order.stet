// The orders at which Rényi curves are kept.

part lemmas/order

import ./formulas
import ./fraction { Fraction }
import ./rational

pub type Order = Decimal(2)

// An order α, with the values that the formulas need.
pub data GridPoint {
  order: Order,
  alpha: Fraction,
  weight: Fraction,  // 1 / (α - 1)
}

// The orders rise from 1.01 to 4096. A large loss is tightest at a low order, and a small loss at a
// high one.
pub const grid: List<GridPoint> = hundredths_of_orders().map(grid_point)

// From 2 on there are eight orders to each doubling, so the best of them is within about 0.2% of
// the best order in between.
fn hundredths_of_orders() -> List<Int> {
  var all: List<Int> = [
    101, 102, 103, 105, 107, 110, 115, 120, 125, 130, 140, 150, 160, 170, 180, 190, 200,
  ]
  for doublings in 0..11 {
    for hundredths in 225..=400 by 25 { all.push(hundredths << doublings) }
  }

  all
}

fn grid_point(hundredths: Int) -> GridPoint {
  require hundredths > 100

  GridPoint {
    order: Order.units(hundredths),
    alpha: Fraction(hundredths, 100),
    weight: Fraction(100, hundredths - 100),
  }
}

// Whether α is the order that a guarantee names, and the weight is 1 / (α - 1).
pub spec fn GridPoint.is_sound(self) -> Bool {
  @alpha.is_ratio(@order.units, 100)
    and @alpha.top() > @alpha.bottom()
    and @weight.is_ratio(@alpha.bottom(), @alpha.top() - @alpha.bottom())
}
