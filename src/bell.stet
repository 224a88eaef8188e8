// The upper tail of the standard normal curve, which is where a sellout's hidden readers are.
import math { pi, tau }

pub const lanes = 16

// One number for each agent that's being fitted. In a `simd fn` it stays in vector registers.
pub type Row = [F64; lanes]

const peak = 1.0 / tau.sqrt()

fn density(z: F64) -> F64 { peak * (-0.5 * z * z).exp() }

fn chance_above(z: F64) -> F64 { 0.5 * (z / F64(2).sqrt()).erfc() }

// How far a value is above z on average, if those below z count as 0.
pub fn excess_over(z: F64) -> F64 { density(z) - z * chance_above(z) }

// Mills' ratio, for z >= 0. Far out, both parts underflow, so it's a continued fraction there.
fn mills_ratio(z: F64) -> F64 {
  if z < 5.0 { return chance_above(z) / density(z) }
  var rest = z
  for depth in reverse 1..60 { rest = z + F64(depth) / rest }
  1.0 / rest
}

// t = (z - pivot) / (z + pivot) takes every z >= 0 into -1..1, where (z + pivot) * mills_ratio(z)
// is so smooth that one short Chebyshev series gives it to 13 digits, with no branch or table.
const pivot = 4.0
const terms = 20
const series: List<F64> = List.filled_by(terms, chebyshev_coefficient)

fn chebyshev_coefficient(degree: Int) -> F64 {
  var total = 0.0
  for node in 0..terms {
    angle = pi * (F64(node) + 0.5) / F64(terms)
    z = pivot * (1.0 + angle.cos()) / (1.0 - angle.cos())
    total += (z + pivot) * mills_ratio(z) * (F64(degree) * angle).cos()
  }

  total / F64(terms) * if degree == 0 { 1.0 } else { 2.0 }
}

// `density` in multiplications alone: a Taylor series for e^(x/128), squared seven times.
inline fn densities(z: Row) -> Row {
  var x = [0.0; lanes], power = [1.0; lanes]
  for k in 0..lanes { x[k] = z[k] * z[k] * (-0.5 / 128.0) }
  for n in reverse 1..8 {
    for k in 0..lanes { power[k] = (x[k] * (1.0 / F64(n))).mul_add(power[k], 1.0) }
  }

  for _ in 0..7 {
    for k in 0..lanes { power[k] *= power[k] }
  }

  // Beyond 9 the curve is below 1e-18, and the series stops being accurate.
  for k in 0..lanes {
    power[k] = if z[k].abs() < 9.0 { peak * power[k] } else { 0.0 }
  }

  power
}

// For each z, the average of the values that are above it: density(z) / chance_above(z).
pub inline fn averages_above(z: Row) -> Row {
  var shifted = [0.0; lanes], t = [0.0; lanes]
  for k in 0..lanes {
    shifted[k] = z[k].abs() + pivot
    t[k] = 1.0 - 2.0 * pivot / shifted[k]
  }

  // Clenshaw's recurrence sums the series.
  var near = [0.0; lanes], far = [0.0; lanes]
  for degree in reverse 1..terms {
    for k in 0..lanes {
      (near[k], far[k]) = ((2.0 * t[k]).mul_add(near[k], series[degree] - far[k]), near[k])
    }
  }

  // For a negative z, the chance above it is 1 less the chance above -z.
  height = densities(z)
  var averages = [0.0; lanes]
  for k in 0..lanes {
    sum = t[k].mul_add(near[k], series[0] - far[k])
    top = if z[k] < 0.0 { shifted[k] * height[k] } else { shifted[k] }
    bottom = if z[k] < 0.0 { shifted[k] - sum * height[k] } else { sum }
    averages[k] = top / bottom
  }

  averages
}
