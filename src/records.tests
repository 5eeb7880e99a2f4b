test "a record is accepted up to each limit" {
  expect check(0, 1, 0) == Record { time: 0, tested: 1, germinated: 0 }
  expect check(20_000_000, 1_000_000, 1_000_000).germinated == 1_000_000
}

test "a record is refused past each limit, and its range is tested first" {
  expect check(each(-1, 20_000_001), 10, each(5, 11)) fails :range
  expect check(0, each(0, 1_000_001), 1) fails :range
  expect check(0, 10, each(-1, 11)) fails :count
}
