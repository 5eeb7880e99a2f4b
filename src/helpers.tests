// Short ways to write the counts that tests use.
import ./collection { Lot }
import ./records { Group, Record }

// Each row is a time in ticks, tested and germinated.
pub fn groups_of(rows: [(Int, Int, Int)]) -> List<Group> {
  rows.map(((time, tested, germinated)) => Group { time, tested, germinated })
}

pub fn lot_of(name: Str, rows: [(Int, Int, Int)]) -> Lot { Lot { name, groups: groups_of(rows) } }

// `time,tested,germinated`, with no line end.
pub fn data_line(record: Record) -> Text {
  "{record.time / 1000}.{(record.time % 1000).zero_pad(3)},{record.tested},{record.germinated}"
}
