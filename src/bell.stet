// The upper tail of the standard normal curve, which is where a sellout's hidden readers are.
import math { pi, tau }

pub const lanes = 16

// One number for each agent that's being fitted. In a `simd fn` it stays in vector registers.
pub type Vector = [F64; lanes]

const peak = 1.0 / tau.sqrt()

fn density(z: F64) -> F64 { peak * (-0.5 * z * z).exp() }

fn chance_above(z: F64) -> F64 { 0.5 * (z / F64(2).sqrt()).erfc() }

// How far a value is above z on average, if those below z count as 0.
pub fn excess_over(z: F64) -> F64 { density(z) - z * chance_above(z) }

// Mills' ratio, for z >= 0. Far out, both parts underflow, so it's a continued fraction there.
fn mills_ratio(z: F64) -> F64 {
  if z < 5.0 { return chance_above(z) / density(z) }
  var rest = z
  for depth in reverse 1..60 { rest = z + F64(depth) / rest }
  1.0 / rest
}

// t = (z - pivot) / (z + pivot) takes every z >= 0 into -1..1, where (z + pivot) * mills_ratio(z)
// is so smooth that one short Chebyshev series gives it to 13 digits, with no branch or table.
const pivot = 4.0
const terms = 20
const series: List<F64> = List.filled_by(terms, chebyshev_coefficient)

fn chebyshev_coefficient(degree: Int) -> F64 {
  var total = 0.0
  for node in 0..terms {
    angle = pi * (F64(node) + 0.5) / F64(terms)
    z = pivot * (1.0 + angle.cos()) / (1.0 - angle.cos())
    total += (z + pivot) * mills_ratio(z) * (F64(degree) * angle).cos()
  }

  total / F64(terms) * if degree == 0 { 1.0 } else { 2.0 }
}

// Each step of a series waits for the last, so it takes two vectors to keep a processor busy.
const pair_size = 2 * lanes
type Pair = [F64; pair_size]

inline fn pair_at(vectors: [Vector], at: Int) -> Pair {
  var pair = [0.0; pair_size]
  for k in 0..lanes {
    (pair[k], pair[lanes + k]) = (vectors[at][k], vectors[at + 1][k])
  }

  pair
}

// `density` in multiplications alone: a Taylor series for e^(x/128), squared seven times.
inline fn densities(z: Pair) -> Pair {
  var x = [0.0; pair_size], power = [1.0; pair_size]
  for k in 0..pair_size { x[k] = z[k] * z[k] * (-0.5 / 128.0) }
  for n in reverse 1..8 {
    for k in 0..pair_size { power[k] = (x[k] * (1.0 / F64(n))).mul_add(power[k], 1.0) }
  }

  for _ in 0..7 {
    for k in 0..pair_size { power[k] *= power[k] }
  }

  // Beyond 9 the curve is below 1e-18, and the series stops being accurate.
  for k in 0..pair_size {
    power[k] = if z[k].abs() < 9.0 { peak * power[k] } else { 0.0 }
  }

  power
}

inline fn squeezed(z: Pair) -> Pair {
  var t = [0.0; pair_size]
  for k in 0..pair_size { t[k] = 1.0 - 2.0 * pivot / (z[k].abs() + pivot) }
  t
}

type Fraction { top: Pair, bottom: Pair }

// density(z) / chance_above(z), not yet divided.
inline fn fraction(z: Pair, t: Pair) -> Fraction {
  // Clenshaw's recurrence sums the series.
  var near = [0.0; pair_size], far = [0.0; pair_size]
  for degree in reverse 1..terms {
    for k in 0..pair_size {
      (near[k], far[k]) = ((2.0 * t[k]).mul_add(near[k], series[degree] - far[k]), near[k])
    }
  }

  // For a negative z, the chance above it is 1 less the chance above -z.
  height = densities(z)
  var top = [0.0; pair_size], bottom = [0.0; pair_size]
  for k in 0..pair_size {
    shifted = z[k].abs() + pivot
    sum = t[k].mul_add(near[k], series[0] - far[k])
    top[k] = if z[k] < 0.0 { shifted * height[k] } else { shifted }
    bottom[k] = if z[k] < 0.0 { shifted - sum * height[k] } else { sum }
  }

  Fraction { top, bottom }
}

inline fn Fraction.divide_into(self, edit vectors: [Vector], at: Int) {
  for vector in 0..2 {
    for k in 0..lanes {
      vectors[at + vector][k] = @top[vector * lanes + k] / @bottom[vector * lanes + k]
    }
  }
}

// For each z, finds the average of the values that are above it: density(z) / chance_above(z).
// Division is slow, so one pair's series is summed while the pairs on either side are divided.
pub simd fn find_averages_above(z: [Vector], edit averages: [Vector]) {
  require z.size % 2 == 0, averages.size == z.size

  if z.is_empty() { return }
  var t = squeezed(pair_at(z, 0))
  var last = Fraction { top: [1.0; pair_size], bottom: [1.0; pair_size] }
  for at in 0..z.size by 2 {
    var next = t
    if at + 2 < z.size { next = squeezed(pair_at(z, at + 2)) }
    if at > 0 { last.divide_into(edit averages, at - 2) }
    last = fraction(pair_at(z, at), t)
    t = next
  }

  last.divide_into(edit averages, z.size - 2)
}
