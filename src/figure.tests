test "a half goes away from zero, and only zero has no sign, as a figure or as a float" {
  (points, text) = each(
    (0.0, "0.000"),
    (-0.0, "0.000"),
    (0.000499998, "0.000"),
    (-0.000499998, "0.000"),
    (0.0005 - 1e-9, "+0.001"),
    (-0.0005, "-0.001"),
    (0.0625, "+0.063"),
    (-0.0624999999999, "-0.063"),
    (12.0, "+12.000"),
  )

  expect to_figure(points).map(signed) == text
  expect signed_float(points) == text
}

test "a huge float is written by its exact value, even if no figure can hold it" {
  expect to_figure(1e16) is none and signed_float(1e16) == "+10000000000000000.000"
  expect to_figure(1e14 + 0.015625) == 100000000000000.020
  expect signed_float(1e14 + 0.015625) == "+100000000000000.016"
}
