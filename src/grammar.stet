// What the spec says an input means. Only claims use this, and it shares no code or constant with
// the parser in input.stet, so that one slip can't change both.
import ./input { Problem }
import ./records { Record }

// The numbers that a data line spells, however large they are. The time is in thousandths.
pub spec data Numbers { time: Int, tested: Int, germinated: Int }

pub spec fn numbers_of(record: Record) -> Numbers {
  Numbers { time: record.time, tested: record.tested, germinated: record.germinated }
}

// Spaces and tabs around a field are ignored.
pub spec fn trimmed(text: [u8]) -> [u8] {
  opaque

  text.trim_chars(ascii_set(" \t"))
}

// One or more digits.
pub spec fn is_number(field: [u8]) -> Bool {
  opaque

  field.size > 0 and every byte in field { '0' <= byte <= '9' }
}

// A number, which may be followed by a point and one to three digits.
pub spec fn is_time(field: [u8]) -> Bool {
  opaque

  (whole, decimals) = field.cut('.')
  is_number(whole)
    and if decimals is some(digits) { is_number(digits) and digits.size <= 3 } else { true }
}

pub spec fn thousandths(time: [u8]) -> Int {
  opaque

  (whole, decimals) = time.cut('.')
  digits = decimals else ""
  1000 * value_of_digits(whole, 10)
    + 100 * digit_at(digits, 0)
    + 10 * digit_at(digits, 1)
    + digit_at(digits, 2)
}

spec fn digit_at(digits: [u8], at: Int) -> Int {
  if 0 <= at < digits.size { digits[at] - '0' } else { 0 }
}

// The numbers of a data line, or the first of the spec's errors that applies to it.
pub spec fn numbers_in(line: [u8]) -> Numbers fails Problem {
  fields = line.parts(',')
  if fields.size != 3 { fail :malformed }

  time = trimmed(fields[0])
  tested = trimmed(fields[1])
  germinated = trimmed(fields[2])
  if not (is_time(time) and is_number(tested) and is_number(germinated)) { fail :malformed }

  numbers = Numbers {
    time: thousandths(time),
    tested: value_of_digits(tested, 10),
    germinated: value_of_digits(germinated, 10),
  }

  if not (numbers.time <= 20_000_000 and 1 <= numbers.tested <= 1_000_000) { fail :range }
  if numbers.germinated > numbers.tested { fail :count }
  numbers
}
