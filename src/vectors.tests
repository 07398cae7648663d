type Quotient = Int where -(1 << 30) < it < 1 << 30
type Divisor = Int where 1 <= it <= 1 << 36

test "dividing is exact, even right beside a multiple" (quotient: Quotient, divisor: Divisor) {
  for extra in [-1, 0, 1, divisor / 2] {
    dividend = Int.of(i128(quotient) * divisor + extra) else continue
    if dividend > Int.min_value() { expect divide(dividend, divisor) == dividend / divisor }
  }
}

test "a square root is exact, even right beside a square" (root: Quotient) {
  for extra in [-1, 0, 1, root.abs()] {
    n = max(root * root + extra, 0)
    expect square_root(n) == n.isqrt()
  }
}

test "records are dealt out to vectors, and collected again" {
  records = List.filled_by(lanes, lane => [lane, 10 + lane, 20 + lane, 30 + lane])
  dealt = from_records(lane => records[lane])
  for n in 0..4 { expect dealt[n] == vector(lane => 10 * n + lane) }
  expect from_pairs(lane => [lane, 10 + lane]) == [dealt[0], dealt[1]]

  var collected = List.filled(lanes, [0; 4])
  to_records(dealt, (lane, record) => { collected[lane] = record })
  expect collected == records
}

expect mask(lane => lane % 3 == 0) == 0b0100_1001 and not any(lane => lane >= lanes)
