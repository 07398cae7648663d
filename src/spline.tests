import ./fixed { one }

test "a position is split into a cell and an offset from its center" {
  expect cell_of(0) == 0 and offset_of(0) == -half
  expect cell_of(5 * one / 2) == 2 and offset_of(5 * one / 2) == 0
  expect cell_of(-1) == -1 and offset_of(-1) == half - 1
}

test "every weight is within a rounding of the true spline's" {
  for offset in -half..half {
    x = F64(offset) / F64(whole_weight)
    exact = [0.5 * (0.5 - x) * (0.5 - x), 0.75 - x * x, 0.5 * (0.5 + x) * (0.5 + x)]
    for node, weight in weights(offset) {
      expect (F64(weight) - exact[node] * F64(whole_weight)).abs() < 2.0
    }
  }
}
