expect scale(7, one / 2) == 3 and scale(-7, one / 2) == -3
expect scale(Int.min_value(), one) == Int.min_value()
expect share_within(400, 100) == one / 4
expect share_within(100, 100) == one and share_within(0, 0) == one
expect smoothstep(one / 2) == one / 2 and smoothstep(one / 4) == one * 5 / 32

test "a filter arrives exactly, from either side" {
  var value = each(-1_000_000, 1_000_000)
  for _ in 0..2000 { value = approach(value, 17, one / 100 * 99) }
  expect value == 17
}

test "the S-curve never turns back" (a: Share, b: Share) {
  expect smoothstep(min(a, b)) <= smoothstep(max(a, b))
}
