test "a grid may be north up, rotated or mirrored" {
  expect is_invertible([500_000.0, 0.05, 0.0, 4_100_000.0, 0.0, -0.05])
  expect is_invertible([0.0, 0.0, 1.0, 0.0, 1.0, 0.0])
  expect is_invertible([8.5, 1e-8, 1e-9, 47.3, 1e-9, -1e-8])
}

test "a grid whose pixels have no area is refused" {
  expect not is_invertible([0.0, 0.0, 0.0, 0.0, 0.0, -1.0])
  expect not is_invertible([0.0, 0.1, 0.3, 0.0, 0.7, 2.1])
  expect not is_invertible([0.0, 1e-200, 0.0, 0.0, 0.0, 1e-200])
}

test "a grid has to be finite" {
  expect not is_invertible([each(F64.nan(), F64.infinity()), 1.0, 0.0, 0.0, 0.0, 1.0])
  expect not is_invertible([0.0, 1e200, 0.0, 0.0, 0.0, 1e200])
}
