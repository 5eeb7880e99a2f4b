// What the spec says an input means. Only claims use this, and it shares no code or constant with
// the parser in input.stet, so that one slip can't change both.
part proofs/grammar

import ./input { BadLine, Format, Layout, Problem }
import ./records { Entry, Record }

// The numbers that a data line spells, however large they are. The time is in thousandths.
pub spec data Numbers { time: Int, tested: Int, germinated: Int }

pub spec fn numbers_of(record: Record) -> Numbers {
  Numbers { time: record.time, tested: record.tested, germinated: record.germinated }
}

// A whole data line. Without `--lots`, the name is empty.
pub spec data Row { lot: [u8], numbers: Numbers }

pub spec fn row_of(entry: Entry) -> Row {
  Row { lot: entry.lot.bytes, numbers: numbers_of(entry.record) }
}

// The first bad line, counting all lines from 1.
pub spec data Refusal { problem: Problem, number: Int }

// The data lines of a whole input, in order.
pub spec fn data_in(text: [u8], format: Format) -> [Row] fails Refusal {
  data_in_lines(lines_in(text), format)
}

// `line_list` ends a line at LF or CRLF, and lets the last line end be missing.
pub spec fn lines_in(text: [u8]) -> [[u8]] { text.line_list().map(line => without_bom(line)) }

// A byte-order mark.
pub spec fn bom() -> [u8] { [0xef, 0xbb, 0xbf] }

// R21: one mark at the very start of a line is ignored.
pub spec fn without_bom(line: [u8]) -> [u8] { line.strip_prefix(bom()) else line }

pub spec fn data_in_lines(lines: [[u8]], format: Format) -> [Row] fails Refusal {
  line = lines.last() else return []
  above = lines[..lines.size - 1]
  earlier = data_in_lines(above, format)
  if format.has_header and are_skipped(above) and can_be_headings(line, format.layout) {
    return earlier
  }

  with_line(earlier, line, format.layout) catch problem {
    fail Refusal { problem, number: lines.size }
  }
}

// A blank line or a comment. By R22, neither holds a carriage return, and nor do headings.
pub spec fn is_skipped(line: [u8]) -> Bool {
  content = trimmed(line)
  not line.has('\r') and (content.size == 0 or content[0] == '#')
}

pub spec fn are_skipped(lines: [[u8]]) -> Bool {
  every line in lines { is_skipped(line) }
}

// R20: headings may be anything else that hasn't the form of a data line.
pub spec fn can_be_headings(line: [u8], layout: Layout) -> Bool {
  not line.has('\r') and not is_skipped(line) and (row_in(line, layout) fails :malformed)
}

// The data lines after one more line of input, other than the row of headings.
pub spec fn with_line(earlier: [Row], line: [u8], layout: Layout) -> [Row] fails Problem {
  opaque

  if is_skipped(line) { return earlier }
  if earlier.size >= 10_000 { fail :toomany }
  earlier + [row_in(line, layout)]
}

// Whether the parser's answer for a text is the spec's.
pub spec fn is_read_as(text: [u8], format: Format, entries: [Entry]) -> Bool {
  data_in(text, format) returns rows and rows == entries.map(entry => row_of(entry))
}

pub spec fn is_refused_as(text: [u8], format: Format, bad: BadLine) -> Bool {
  data_in(text, format) fails refusal
    and refusal.problem == bad.problem
    and refusal.number == bad.number
}

// Spaces and tabs around a field are ignored.
pub spec fn trimmed(text: [u8]) -> [u8] {
  opaque

  text.trim_chars(ascii_set(" \t"))
}

// One or more digits.
pub spec fn is_number(field: [u8]) -> Bool {
  opaque

  field.size > 0 and every byte in field { '0' <= byte <= '9' }
}

// A number, which may be followed by a point and one to three digits.
pub spec fn is_time(field: [u8]) -> Bool {
  opaque

  (whole, decimals) = field.cut('.')
  is_number(whole)
    and if decimals is some(digits) { is_number(digits) and digits.size <= 3 } else { true }
}

pub spec fn thousandths(time: [u8]) -> Int {
  opaque

  (whole, decimals) = time.cut('.')
  digits = decimals else ""
  1000 * value_of_digits(whole, 10)
    + 100 * digit_at(digits, 0)
    + 10 * digit_at(digits, 1)
    + digit_at(digits, 2)
}

spec fn digit_at(digits: [u8], at: Int) -> Int {
  if 0 <= at < digits.size { digits[at] - '0' } else { 0 }
}

// 1 to 32 ASCII letters, digits or these four symbols.
pub spec fn is_name(field: [u8]) -> Bool {
  1 <= field.size <= 32 and every byte in field {
    byte is 'a'..='z' | 'A'..='Z' | '0'..='9' | '-' | '_' | '.' | '/'
  }
}

// What a data line spells, or the first of the spec's errors that applies to it.
pub spec fn row_in(line: [u8], layout: Layout) -> Row fails Problem {
  opaque

  if layout is :one_lot { return Row { lot: [], numbers: numbers_in(trimmed(line)) } }

  (name, rest) = line.cut(',')
  numbers = rest else fail :malformed
  if not is_name(trimmed(name)) { fail :malformed }
  Row { lot: trimmed(name), numbers: numbers_in(trimmed(numbers)) }
}

// The same, for just `time,tested,germinated`.
pub spec fn numbers_in(line: [u8]) -> Numbers fails Problem {
  opaque

  fields = line.parts(',')
  if fields.size != 3 { fail :malformed }

  time = trimmed(fields[0])
  tested = trimmed(fields[1])
  germinated = trimmed(fields[2])
  if not (is_time(time) and is_number(tested) and is_number(germinated)) { fail :malformed }

  numbers = Numbers {
    time: thousandths(time),
    tested: value_of_digits(tested, 10),
    germinated: value_of_digits(germinated, 10),
  }

  if not (numbers.time <= 20_000_000 and 1 <= numbers.tested <= 1_000_000) { fail :range }
  if numbers.germinated > numbers.tested { fail :count }
  numbers
}
