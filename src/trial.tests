test "as many steps are sampled as were asked for, or else all of them" (count: u8, more: u8) {
  steps = Int(more) + 1
  shown = List.filled_by(steps + 1, step => step).filter(step => is_sampled(step, steps, count))
  expect shown.size == min(Int(count), steps + 1)
  if count >= 1 { expect shown.last() == steps }
  if count >= 2 { expect shown.first() == 0 }
}
