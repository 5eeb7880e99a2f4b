fn expect_root(found: F64?, expected: F64) {
  expect found is some(root) and (root - expected).abs() <= 1e-15
}

test "a root is found to the last digit, even from outside the bracket" {
  // The function is 2 − exp(x).
  start = each(-50.0, -10.0, 0.0, 10.0, 50.0)
  expect_root(find(start, 10.0, 1e-5, x => 2.0 * (-x).exp() - 1.0), F64(2).ln())
}

test "a root is found where Newton's method alone would diverge, or cycle" {
  // The functions are −atan(x − 1), and the signed square root of 1 − x.
  start = each(-1000.0, 0.0, 3.0)
  expect_root(find(start, 1e6, 1e-5, x => -(x - 1.0).atan() * (1.0 + (x - 1.0) * (x - 1.0))), 1.0)
  expect find(start, 1e6, 1e-9, x => 2.0 * (1.0 - x)) is some(root) and (root - 1.0).abs() <= 1e-9
}

test "an infinite step bisects" {
  found = find(each(-4e8, 4e8), 4e8, 1e-5, x => {
    if (3.0 - x).abs() < 1.0 { 3.0 - x } else { F64.infinity().copysign(3.0 - x) }
  })

  expect_root(found, 3.0)
}

test "a search that gets nowhere gives no root" {
  step = each(1.0, -1.0, F64.infinity(), F64.nan())
  expect find(0.0, 10.0, 1e-5, _ => step) is none
}
