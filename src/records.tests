test "a record is accepted up to each limit" {
  expect check(0, 1, 0) == Record { time: 0, tested: 1, germinated: 0 }
  expect check(20_000_000, 1_000_000, 1_000_000).germinated == 1_000_000
}

test "a record is refused past each limit, and its range is tested first" {
  expect check(each(-1, 20_000_001), 10, each(5, 11)) fails :range
  expect check(0, each(0, 1_000_001), 1) fails :range
  expect check(0, 10, each(-1, 11)) fails :count
}

test "records of one time are added up, and the times are sorted" {
  expect merge([]).is_empty()
  expect merge([check(20, 5, 1), check(0, 7, 7), check(20, 10, 3)])
    == [Group { time: 0, tested: 7, germinated: 7 }, Group { time: 20, tested: 15, germinated: 4 }]
}

test "the most seeds that the limits allow fit in one group" {
  expect merge(List.filled(10_000, check(5, 1_000_000, 999_999)))
    == [Group { time: 5, tested: 10_000_000_000, germinated: 9_999_990_000 }]
}

// Ten seeds at each of the times 0, 1, 2 and so on.
fn of_ten(germinated: [Int]) -> List<Group> {
  List.filled_by(germinated.size, time => Group { time, tested: 10, germinated: germinated[time] })
}

test "there's a finite fit when germinated and failed seeds overlap both ways" {
  expect has_finite_fit(of_ten([9, 1]))
  expect has_finite_fit(of_ten([10, 0, 10]))
  expect has_finite_fit(of_ten([10, 9, 1, 0]))
}

test "there's no finite fit when one time divides germinated from failed seeds" {
  expect not has_finite_fit(of_ten([10, 5, 0]))
  expect not has_finite_fit(of_ten([0, 5, 10]))
  expect not has_finite_fit(of_ten([10, 0]))
  expect not has_finite_fit(of_ten([10, 10]))
  expect not has_finite_fit(of_ten([0, 0]))
  expect not has_finite_fit(of_ten([5]))
  expect not has_finite_fit([])
}
