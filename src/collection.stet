// Sorts the data lines of a collection into lots, and makes the exact decisions about them.
import ./records { Entry, Group, Record, max_records }

pub data Lot { name: Text, groups: List<Group> }

// What the fit needs of a lot.
pub spec fn Lot.is_well_formed(self) -> Bool {
  @groups.size > 0 and records.is_in_time_order(@groups) and records.is_within_seed_limit(@groups)
}

// One lot's data lines.
pub spec fn records_of(entries: [Entry], name: Str) -> [Record] {
  entries.filter(entry => entry.lot == name).map(entry => entry.record)
}

// Merges each lot's lines, and sorts the lots by name (R14).
pub fn gather(entries: [Entry]) -> List<Lot> {
  require entries.size <= max_records

  // P8. Every lot is listed once, and has its own seeds and no others.
  claim every i in 1..result.size { result[i - 1].name < result[i].name }
  claim every entry in entries {
    any lot in result { lot.name == entry.lot }
  }

  claim every lot in result {
    any entry in entries { lot.name == entry.lot }
  }

  claim every lot in result { lot.groups == records.merge(records_of(entries, lot.name)) }

  claim every lot in result { lot.is_well_formed() }

  by_name = entries.group_by(entry => entry.lot)
  by_name.keys().sorted().map(name => {
    Lot { name, groups: records.merge(by_name[name].map(entry => entry.record)) }
  })
}

// R15, said of the data lines before they're gathered.
pub spec fn has_two_times(entries: [Entry]) -> Bool {
  any early in entries {
    any late in entries { is_earlier_in_lot(early, late) }
  }
}

pub spec fn has_overlap(entries: [Entry]) -> Bool {
  (any early in entries {
    any late in entries {
      is_earlier_in_lot(early, late)
        and early.record.germinated > 0
        and late.record.germinated < late.record.tested
    }
  })
    and any early in entries {
      any late in entries {
        is_earlier_in_lot(early, late)
          and early.record.germinated < early.record.tested
          and late.record.germinated > 0
      }
    }
}

spec fn is_earlier_in_lot(early: Entry, late: Entry) -> Bool {
  early.lot == late.lot and early.record.time < late.record.time
}

// Whether the likelihood has a maximum at a finite slope (R15).
pub fn has_finite_fit(lots: [Lot]) -> Bool {
  lots.any(lot => records.has_decline(lot.groups)) and lots.any(lot => records.has_rise(lot.groups))
}

pub fn Lot.has_germinated(self) -> Bool { @groups.any(group => group.germinated > 0) }

pub fn Lot.has_failed(self) -> Bool { @groups.any(group => group.failed() > 0) }

// R14. Such a lot has no finite intercept.
pub fn Lot.is_set_aside(self) -> Bool { not (@has_germinated() and @has_failed()) }
