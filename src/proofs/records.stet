// Lemmas that carry a fact about the data lines over to their merged groups, and back.
part of records

// What P2 says of `merge`.
spec fn is_merge_of(groups: [Group], records: [Record]) -> Bool {
  is_in_time_order(groups)
    and (every time: Int {
      tested_in_groups(groups, time) == tested_in_records(records, time)
    })
    and every time: Int {
      germinated_in_groups(groups, time) == germinated_in_records(records, time)
    }
}

// A time's totals are those of its one group, or zero if it has none.
proof fn totals_of_groups(groups: [Group], time: Int) {
  require is_in_time_order(groups)
  decreases groups.size

  spec tested = tested_in_groups(groups, time)
  spec germinated = germinated_in_groups(groups, time)
  claim every group in groups {
    if group.time == time { group.tested == tested and group.germinated == germinated }
  }

  claim (tested == 0 and germinated == 0) or any group in groups { group.time == time }

  if groups.size > 0 { totals_of_groups(groups[..groups.size - 1], time) }
}

// Whether a time has a seed that germinated, or else one that failed.
spec fn records_have(records: [Record], time: Int, did_germinate: Bool) -> Bool {
  any record in records {
    record.time == time
      and if did_germinate { record.germinated > 0 } else { record.germinated < record.tested }
  }
}

spec fn groups_have(groups: [Group], time: Int, did_germinate: Bool) -> Bool {
  any group in groups {
    group.time == time
      and if did_germinate { group.germinated > 0 } else { group.germinated < group.tested }
  }
}

proof fn same_seeds_at(records: [Record], groups: [Group], time: Time) {
  require is_merge_of(groups, records)
  claim records_have(records, time, true) == groups_have(groups, time, true)
  claim records_have(records, time, false) == groups_have(groups, time, false)

  totals_of_groups(groups, time)
}

proof fn merging_keeps_overlap(records: [Record], groups: [Group]) {
  require is_merge_of(groups, records)
  claim decline_in_records(records) == decline_in_groups(groups)
  claim rise_in_records(records) == rise_in_groups(groups)
  claim has_two_times(records) == (groups.size >= 2)

  prove every record in records {
    if record.germinated > 0 { groups_have(groups, record.time, true) }
  } by {
    same_seeds_at(records, groups, record.time)
  }

  prove every record in records {
    if record.germinated < record.tested { groups_have(groups, record.time, false) }
  } by {
    same_seeds_at(records, groups, record.time)
  }

  prove every group in groups {
    if group.germinated > 0 { records_have(records, group.time, true) }
  } by {
    same_seeds_at(records, groups, group.time)
  }

  prove every group in groups {
    if group.germinated < group.tested { records_have(records, group.time, false) }
  } by {
    same_seeds_at(records, groups, group.time)
  }
}

proof fn same_group_in_both(first: [Group], second: [Group], at: Int) {
  require is_in_time_order(first), is_in_time_order(second), 0 <= at < first.size
  require tested_in_groups(first, first[at].time) == tested_in_groups(second, first[at].time)
  require germinated_in_groups(first, first[at].time)
    == germinated_in_groups(second, first[at].time)
  claim second.has(first[at])

  totals_of_groups(first, first[at].time)
  totals_of_groups(second, first[at].time)
}

proof fn same_groups_same_order(first: [Group], second: [Group]) {
  require is_in_time_order(first), is_in_time_order(second)
  require every group in first { second.has(group) }
  require every group in second { first.has(group) }
  decreases first.size
  claim first == second

  if first.size > 0 {
    prove every i in 1..first.size { first[0].time < first[i].time }
    same_groups_same_order(first[1..], second[1..])
  }
}

proof fn totals_decide_groups(first: [Group], second: [Group], records: [Record]) {
  require is_merge_of(first, records), is_merge_of(second, records)
  claim first == second

  // Each list has all of the other's groups, and both are in order.
  prove every i in 0..first.size { second.has(first[i]) } by {
    same_group_in_both(first, second, i)
  }

  prove every i in 0..second.size { first.has(second[i]) } by {
    // The other direction is the same argument.
    same_group_in_both(second, first, i)
  }

  same_groups_same_order(first, second)
}
