// How many of some copies an agent is expected to sell, going by its demand.
import ./bell
import ./fit { Curve }

// How many of its first `copies` an agent should sell, less a constant. It's in two parts, so that
// a bundle that's sure to sell comes out as exactly its size, and a hopeless one as exactly 0.
type Sold { if_steady: F64, lost_to_chance: F64 }

fn sold_of(curve: Curve, copies: Int) -> Sold {
  distance = (F64(copies) - curve.mean).abs() / curve.spread
  Sold {
    if_steady: min(F64(copies), curve.mean),
    lost_to_chance: curve.spread * bell.excess_over(distance),
  }
}

// How many of the copies after the first `from`, up to `to`, an agent is expected to sell.
pub fn expected_sales(curve: Curve, from: Int, to: Int) -> F64 {
  (before, after) = (sold_of(curve, from), sold_of(curve, to))
  (after.if_steady - before.if_steady) - (after.lost_to_chance - before.lost_to_chance)
}
