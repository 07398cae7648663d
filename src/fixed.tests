type Whole = Int where 1 <= it <= 1 << 30

test "a ratio is exact, even right beside a step" (whole: Whole, wanted: Fraction) {
  for extra in [-1, 0, 1] {
    part = (wanted.abs() * whole / one + extra).clamp(0, whole)
    expect ratio(part, whole) == part * one / whole
  }

  expect ratio(0, whole) == 0 and ratio(whole, whole) == one
}
