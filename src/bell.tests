fn average_above(z: F64) -> F64 {
  var averages = [[0.0; lanes]; 2]
  find_averages_above([[z; lanes]; 2], edit averages)
  averages[0][0]
}

test "each vector gets its own average" {
  z = List.filled_by(each(0, 2, 6), vector => [F64(vector) - 2.5; lanes])
  var averages = List.filled(z.size, [0.0; lanes])
  find_averages_above(z, edit averages)
  for vector in 0..z.size {
    expect averages[vector] == [average_above(z[vector][0]); lanes]
  }
}

test "the series agrees with the library's erfc and exp" {
  for step in -3000..=3000 {
    z = F64(step) / 100.0
    expect (average_above(z) - density(z) / chance_above(z)).abs() < 1e-12 * max(z, 1.0)
  }
}

test "far from the middle, a bound says everything or nothing" {
  z = each(1e3, 1e6, 1e13)
  expect (average_above(z) / (z + 1.0 / z) - 1.0).abs() < 1e-11
  expect average_above(-z) == 0.0
}

test "half a bell has its known average" {
  expect (average_above(0.0) - 0.7978845608028654).abs() < 1e-13
}
