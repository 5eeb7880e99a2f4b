// Germination counts as whole numbers, and the exact decisions about them.
part proofs/records

pub const ticks_per_unit = 1000  // A time is held in thousandths, which are called ticks.
const max_time = 20_000 * ticks_per_unit
const max_tested = 1_000_000
pub const max_records = 10_000

pub type Time = Int where 0 <= it <= max_time
pub type Tested = Int where 1 <= it <= max_tested

// The numbers of one data line.
pub data Record { time: Time, tested: Tested, germinated: Int } where 0 <= germinated <= tested

// One data line. The lot's name is empty if the input names no lots.
pub data Entry { lot: Text, record: Record }

// All the data lines of one time, added up.
pub data Group { time: Time, tested: Int, germinated: Int }
  where 1 <= tested <= max_records * max_tested and 0 <= germinated <= tested

pub type Invalid = range | count

pub fn check(time: Int, tested: Int, germinated: Int) -> Record {
  // P3. The limits are written out, so that a slip in a constant can't change the claim too.
  claim succeeds
    == (0 <= time <= 20_000_000 and 1 <= tested <= 1_000_000 and 0 <= germinated <= tested)
  claim if succeeds {
    result.time == time and result.tested == tested and result.germinated == germinated
  }

  claim (fails Invalid.range) == not (0 <= time <= 20_000_000 and 1 <= tested <= 1_000_000)

  valid_time = Time.of(time) else fail Invalid.range
  valid_tested = Tested.of(tested) else fail Invalid.range
  if germinated < 0 or germinated > tested { fail Invalid.count }
  Record { time: valid_time, tested: valid_tested, germinated }
}

spec fn tested_in_records(records: [Record], time: Int) -> Int {
  records.sum(record => if record.time == time { record.tested } else { 0 })
}

spec fn germinated_in_records(records: [Record], time: Int) -> Int {
  records.sum(record => if record.time == time { record.germinated } else { 0 })
}

spec fn tested_in_groups(groups: [Group], time: Int) -> Int {
  groups.sum(group => if group.time == time { group.tested } else { 0 })
}

spec fn germinated_in_groups(groups: [Group], time: Int) -> Int {
  groups.sum(group => if group.time == time { group.germinated } else { 0 })
}

// Adds up the records of each time, and sorts the totals by time (R1).
pub fn merge(records: [Record]) -> List<Group> {
  require records.size <= max_records

  // P2.
  claim every time: Int {
    tested_in_groups(result, time) == tested_in_records(records, time)
  }

  claim every time: Int {
    germinated_in_groups(result, time) == germinated_in_records(records, time)
  }

  claim every i in 1..result.size { result[i - 1].time < result[i].time }
  claim every time: Int {
    result.any(group => group.time == time) == records.any(record => record.time == time)
  }

  claim is_within_seed_limit(result)
  claim result.size <= records.size and (result.size > 0) == (records.size > 0)

  // Merging changes neither R3's verdict nor R4's.
  claim (result.size >= 2) == has_two_times(records)
  claim has_finite_fit(result) == has_overlap(records)
  claim decline_in_groups(result) == decline_in_records(records)
  claim rise_in_groups(result) == rise_in_records(records)

  claim never panics

  sorted = records.sorted_by(record => record.time)
  var groups = List<Group>()
  for done, record in sorted {
    invariant every time: Int {
      tested_in_groups(groups, time) == tested_in_records(sorted[..done], time)
    }

    invariant every time: Int {
      germinated_in_groups(groups, time) == germinated_in_records(sorted[..done], time)
    }

    invariant every i in 1..groups.size { groups[i - 1].time < groups[i].time }
    invariant every time: Int {
      groups.any(group => group.time == time) == sorted[..done].any(each => each.time == time)
    }

    invariant groups.sum(group => group.tested) <= done * max_tested
    invariant if groups.last() is some(last) {
      done > 0 and last.time == sorted[done - 1].time and last.tested <= done * max_tested
    }

    var tested: Int = record.tested, germinated = record.germinated
    if groups.last() is some(last) and last.time == record.time {
      tested += last.tested
      germinated += last.germinated
      _ = groups.pop()
    }

    groups.push(Group { time: record.time, tested, germinated })
  }

  proof merging_keeps_overlap(records, groups)
  groups
}

pub spec fn have_same_totals(first: [Record], second: [Record]) -> Bool {
  every time: Int {
    tested_in_records(first, time) == tested_in_records(second, time)
      and germinated_in_records(first, time) == germinated_in_records(second, time)
  }
}

// P4, as far as the groups: only each time's totals matter, and not how they're split into lines.
pub proof fn only_totals_matter(first: [Record], second: [Record]) {
  require first.size <= max_records, second.size <= max_records
  require have_same_totals(first, second)

  claim merge(first) == merge(second)

  totals_decide_groups(merge(first), merge(second), first)
}

pub proof fn order_does_not_matter(first: [Record], second: [Record]) {
  require first.size <= max_records, is_permutation(first, second)
  claim merge(first) == merge(second)

  only_totals_matter(first, second)
}

pub spec fn is_in_time_order(groups: [Group]) -> Bool {
  every i in 1..groups.size { groups[i - 1].time < groups[i].time }
}

// Whether there are no more seeds than the input's limits allow, so that sums over them fit an Int.
pub spec fn is_within_seed_limit(groups: [Group]) -> Bool {
  groups.sum(group => group.tested) <= max_records * max_tested
}

// R3 and R4, said of the data lines before they're merged.
pub spec fn has_two_times(records: [Record]) -> Bool {
  any early in records {
    any late in records { early.time < late.time }
  }
}

pub spec fn has_overlap(records: [Record]) -> Bool {
  decline_in_records(records) and rise_in_records(records)
}

// A decline is a germinated seed that's earlier than a failed one, and a rise is the reverse. The
// functions named `decline_in_…` and `rise_in_…` state that, of each form that the counts take.
// `has_decline` and `has_rise` are the code that's checked against them.
pub spec fn decline_in_records(records: [Record]) -> Bool {
  any early in records {
    any late in records {
      early.germinated > 0 and late.germinated < late.tested and early.time < late.time
    }
  }
}

pub spec fn rise_in_records(records: [Record]) -> Bool {
  any early in records {
    any late in records {
      early.germinated < early.tested and late.germinated > 0 and early.time < late.time
    }
  }
}

pub spec fn decline_in_groups(groups: [Group]) -> Bool {
  any early in groups {
    any late in groups {
      early.germinated > 0 and late.germinated < late.tested and early.time < late.time
    }
  }
}

pub spec fn rise_in_groups(groups: [Group]) -> Bool {
  any early in groups {
    any late in groups {
      early.germinated < early.tested and late.germinated > 0 and early.time < late.time
    }
  }
}

pub fn Group.failed(self) -> Int { @tested - @germinated }

// Whether the likelihood has a maximum at a finite intercept and slope (R4).
pub fn has_finite_fit(groups: [Group]) -> Bool {
  // P1.
  claim result == (decline_in_groups(groups) and rise_in_groups(groups))
  claim never panics

  has_decline(groups) and has_rise(groups)
}

// Whether some germinated seed is earlier than a failed one.
pub fn has_decline(groups: [Group]) -> Bool {
  claim result == decline_in_groups(groups)

  starts_before_end(germinated_times(groups), failed_times(groups))
}

// Whether some failed seed is earlier than a germinated one.
pub fn has_rise(groups: [Group]) -> Bool {
  claim result == rise_in_groups(groups)

  starts_before_end(failed_times(groups), germinated_times(groups))
}

fn germinated_times(groups: [Group]) -> List<Time> {
  groups.filter(group => group.germinated > 0).map(group => group.time)
}

fn failed_times(groups: [Group]) -> List<Time> {
  groups.filter(group => group.failed() > 0).map(group => group.time)
}

// Whether both have a time, and the least of `early` is below the greatest of `late`.
fn starts_before_end(early: [Time], late: [Time]) -> Bool {
  early.min() is some(least) and late.max() is some(greatest) and least < greatest
}
