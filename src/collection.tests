// Each row is a lot, a time in ticks, and how many of ten seeds germinated.
fn of_ten(rows: [(Text, Int, Int)]) -> List<Lot> {
  gather(rows.map(((lot, time, germinated)) => {
    Entry { lot, record: records.check(time, 10, germinated) }
  }))
}

test "equal times merge only within a lot" {
  expect of_ten([("B", 5, 1), ("A", 5, 2), ("B", 0, 3), ("B", 5, 4)]) == [
    Lot { name: "A", groups: [Group { time: 5, tested: 10, germinated: 2 }] },
    Lot {
      name: "B",
      groups: [
        Group { time: 0, tested: 10, germinated: 3 },
        Group { time: 5, tested: 20, germinated: 5 },
      ],
    },
  ]
}

test "lots are in byte order of name" {
  names: List<Text> = ["-", ".", "/", "01", "1", "10", "9", "A", "A-", "AA", "Z", "_", "a"]
  expect of_ten(names.reversed().map(name => (name, 0, 5))).map(lot => lot.name) == names
}

test "one lot may show the decline, and another the rise" {
  expect has_finite_fit(of_ten([("A", 0, 10), ("A", 1, 0), ("B", 0, 0), ("B", 1, 10)]))
  expect has_finite_fit(of_ten([("A", 0, 9), ("A", 1, 1), ("B", 0, 0), ("C", 1, 5)]))
}

test "seeds of different lots don't overlap" {
  expect not has_finite_fit(of_ten([("A", 0, 10), ("A", 1, 5), ("B", 2, 6), ("B", 3, 0)]))
  expect not has_finite_fit(of_ten([("A", 0, 0), ("A", 1, 5), ("B", 2, 6), ("B", 3, 10)]))
  expect not has_finite_fit(of_ten([("A", 0, 9), ("B", 1, 5), ("C", 2, 1)]))
}

test "a lot is set aside only if all of its seeds did the same" {
  (early, late) = (each(0, 1, 9, 10), each(0, 1, 9, 10))
  expect of_ten([("A", 0, early), ("A", 1, late)])[0].is_set_aside() == (early + late is 0 | 20)
}
