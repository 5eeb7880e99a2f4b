// Sorts the data lines of a collection into lots, and makes the exact decisions about them.
part proofs/collection

import ./records { Entry, Group, Record, max_records }

pub data Lot { name: Text, groups: List<Group> }

// What the fit needs of a lot.
pub spec fn Lot.is_well_formed(self) -> Bool {
  0 < @groups.size <= max_records
    and records.is_in_time_order(@groups)
    and records.is_within_seed_limit(@groups)
}

// One lot's data lines.
pub spec fn records_of(entries: [Entry], name: Str) -> [Record] {
  entries.filter(entry => entry.lot == name).map(entry => entry.record)
}

// Merges each lot's lines, and sorts the lots by name (R14).
pub fn gather(entries: [Entry]) -> List<Lot> {
  require entries.size <= max_records

  // P8. Every lot is listed once, and has its own seeds and no others.
  claim every i in 1..result.size { result[i - 1].name < result[i].name }
  claim every entry in entries {
    any lot in result { lot.name == entry.lot }
  }

  claim every lot in result {
    any entry in entries { lot.name == entry.lot }
  }

  claim every lot in result { lot.groups == records.merge(records_of(entries, lot.name)) }

  by_name = entries.group_by(entry => entry.lot)
  names = by_name.keys().sorted()
  prove every i in 1..names.size { names[i - 1] < names[i] }
  prove every name in names {
    any entry in entries { name == entry.lot }
  }

  prove every entry in entries { names.has(entry.lot) }
  prove every name in names {
    by_name.has(name) and by_name[name] == entries.filter(entry => entry.lot == name)
  }

  var lots = List<Lot>()
  for done, name in names {
    invariant lots.size == done and every i in 0..done { lots[i].name == names[i] }
    invariant every lot in lots { lot.groups == records.merge(records_of(entries, lot.name)) }

    lines = by_name[name].map(entry => entry.record)
    prove lines == records_of(entries, name)
    lots.push(Lot { name, groups: records.merge(lines) })
  }

  lots
}

// Gathering changes neither of R15's verdicts, and gives the fit what it needs.
pub proof fn gathering_keeps_verdicts(entries: [Entry]) {
  require entries.size <= max_records

  spec lots = gather(entries)
  claim has_two_times(entries) == any lot in lots { lot.groups.size >= 2 }
  claim has_overlap(entries) == has_finite_fit(lots)
  claim every lot in lots { lot.is_well_formed() }

  prove every lot in lots { records_of(entries, lot.name).size > 0 }
  gathering_keeps_times(lots, entries)
  gathering_keeps_decline(lots, entries)
  gathering_keeps_rise(lots, entries)
}

// P8, as far as the lots: only each lot's totals at each time matter, and not how they're split
// into lines or ordered.
pub proof fn only_totals_matter(first: [Entry], second: [Entry]) {
  require first.size <= max_records, second.size <= max_records
  require every name: Text {
    records.have_same_totals(records_of(first, name), records_of(second, name))
  }

  claim gather(first) == gather(second)

  spec ours = gather(first)
  spec theirs = gather(second)
  prove every lot in ours { theirs.has(lot) } by { same_lot_in_both(first, second, lot) }
  prove every lot in theirs { ours.has(lot) } by { same_lot_in_both(second, first, lot) }
  same_members_sorted(ours, theirs, (a, b) => a.name < b.name)
}

pub proof fn order_does_not_matter(first: [Entry], second: [Entry]) {
  require first.size <= max_records, is_permutation(first, second)
  claim gather(first) == gather(second)

  only_totals_matter(first, second)
}

// R15, said of the data lines before they're gathered.
pub spec fn has_two_times(entries: [Entry]) -> Bool {
  any early in entries {
    any late in entries { is_earlier_in_lot(early, late) }
  }
}

pub spec fn has_overlap(entries: [Entry]) -> Bool {
  decline_in_entries(entries) and rise_in_entries(entries)
}

// As `records.decline_in_records`, but both seeds must be of one lot.
spec fn decline_in_entries(entries: [Entry]) -> Bool {
  any early in entries {
    any late in entries { is_decline(early, late) }
  }
}

spec fn rise_in_entries(entries: [Entry]) -> Bool {
  any early in entries {
    any late in entries { is_rise(early, late) }
  }
}

spec fn is_decline(early: Entry, late: Entry) -> Bool {
  is_earlier_in_lot(early, late)
    and early.record.germinated > 0
    and late.record.germinated < late.record.tested
}

spec fn is_rise(early: Entry, late: Entry) -> Bool {
  is_earlier_in_lot(early, late)
    and early.record.germinated < early.record.tested
    and late.record.germinated > 0
}

spec fn is_earlier_in_lot(early: Entry, late: Entry) -> Bool {
  early.lot == late.lot and early.record.time < late.record.time
}

// Whether the likelihood has a maximum at a finite slope (R15).
pub fn has_finite_fit(lots: [Lot]) -> Bool {
  claim result
    == ((any lot in lots { records.decline_in_groups(lot.groups) })
      and any lot in lots { records.rise_in_groups(lot.groups) })

  lots.any(lot => records.has_decline(lot.groups)) and lots.any(lot => records.has_rise(lot.groups))
}

// Why a lot is set aside from the fit (R14). Such a lot has no finite intercept.
pub type SetAside = all_germinated | none_germinated

pub fn Lot.reason_to_set_aside(self) -> SetAside? {
  if @groups.all(group => group.failed() == 0) { return :all_germinated }
  if @groups.all(group => group.germinated == 0) { return :none_germinated }
  none
}

pub fn Lot.is_set_aside(self) -> Bool { @reason_to_set_aside() is not none }
