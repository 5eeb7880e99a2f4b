// Lemmas that carry a fact about the data lines over to their gathered lots, and back.
part of collection

// Whether each of R15's three tests says the same of a lot's groups as of its lines.
spec fn is_lot_of(lot: Lot, entries: [Entry]) -> Bool {
  lines = records_of(entries, lot.name)
  (lot.groups.size >= 2) == records.has_two_times(lines)
    and records.decline_in_groups(lot.groups) == records.decline_in_records(lines)
    and records.rise_in_groups(lot.groups) == records.rise_in_records(lines)
}

spec fn is_gathering_of(lots: [Lot], entries: [Entry]) -> Bool {
  (every lot in lots { is_lot_of(lot, entries) }) and every entry in entries {
    any lot in lots { lot.name == entry.lot }
  }
}

proof fn same_lines(entries: [Entry], name: Str) {
  spec lines = records_of(entries, name)
  claim every entry in entries {
    if entry.lot == name { lines.has(entry.record) }
  }

  claim every line in lines {
    any entry in entries { entry.lot == name and entry.record == line }
  }
}

proof fn gathering_keeps_times(lots: [Lot], entries: [Entry]) {
  require is_gathering_of(lots, entries)
  claim has_two_times(entries) == any lot in lots { lot.groups.size >= 2 }

  prove every lot in lots {
    if lot.groups.size >= 2 { has_two_times(entries) }
  } by {
    same_lines(entries, lot.name)
  }
}

proof fn gathering_keeps_decline(lots: [Lot], entries: [Entry]) {
  require is_gathering_of(lots, entries)
  claim decline_in_entries(entries) == any lot in lots { records.decline_in_groups(lot.groups) }

  prove every lot in lots {
    if records.decline_in_groups(lot.groups) { decline_in_entries(entries) }
  }

  prove every lot in lots {
    every early in entries {
      every late in entries {
        if early.lot == lot.name and is_decline(early, late) {
          records.decline_in_groups(lot.groups)
        }
      }
    }
  } by {
    same_lines(entries, lot.name)
  }
}

proof fn gathering_keeps_rise(lots: [Lot], entries: [Entry]) {
  require is_gathering_of(lots, entries)
  claim rise_in_entries(entries) == any lot in lots { records.rise_in_groups(lot.groups) }

  prove every lot in lots {
    if records.rise_in_groups(lot.groups) { rise_in_entries(entries) }
  } by {
    same_lines(entries, lot.name)
  }
}

proof fn same_lot_in_both(first: [Entry], second: [Entry], lot: Lot) {
  require first.size <= max_records, second.size <= max_records, gather(first).has(lot)
  require records.have_same_totals(records_of(first, lot.name), records_of(second, lot.name))
  claim gather(second).has(lot)

  records.only_totals_matter(records_of(first, lot.name), records_of(second, lot.name))
  prove records_of(second, lot.name).size > 0
  prove any entry in second { entry.lot == lot.name }
}
