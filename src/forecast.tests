import ./fixtures { curve }

test "expected sales add up each copy's chance of selling" {
  expect expected_sales(curve(100.0, 5.0), 0, 25) == 25.0
  expect expected_sales(curve(100.0, 5.0), 1000, 1025) == 0.0
  expect (expected_sales(curve(100.0, 5.0), 90, 110) - 10.0).abs() < 1e-12
  expect (expected_sales(curve(100.0, 10.0), 100, 200) - 3.989422804).abs() < 1e-9
}
