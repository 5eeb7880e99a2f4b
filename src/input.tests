import tasks
import ./helpers { data_line }
import ./records { Record }

const with_lots = Format { layout: :named_lots }
const with_header = Format { has_header: true }
const with_lots_and_header = Format { layout: :named_lots, has_header: true }

fn parse_as(format: Format, text: [u8]) -> List<Entry> {
  var parser = Parser.new(format)
  parser.feed(text)
  parser.finish()
}

fn parse_in_pieces(format: Format, text: [u8], piece_size: Int) -> List<Entry> {
  var parser = Parser.new(format)
  for piece in text.chunks(piece_size) { parser.feed(piece) }
  parser.finish()
}

fn parse(text: [u8]) -> List<Record> { parse_as(Format {}, text).map(entry => entry.record) }

const huge = "99999999999999999999999999"

test "a time is read as whole thousandths" {
  expect parse("{each("1", "1.0", "01.000")},2,1")
    == [Record { time: 1000, tested: 2, germinated: 1 }]
  expect parse("0.5,1,1\n0.05,1,1\n0.005,1,1\n20000.000,1,1").map(record => record.time)
    == [500, 50, 5, 20_000_000]
}

test "blanks around fields, leading zeros and either line end are allowed" {
  zeros = "0".repeat(100)
  expect parse(" \t{zeros}7.25\t, {zeros}10 ,\t{zeros}3 {each("", "\n", "\r\n")}")
    == [Record { time: 7250, tested: 10, germinated: 3 }]
}

test "blank lines and comments are skipped, but counted" {
  skipped = "\n \t\r\n# a,b\n\t #é\r\n"
  expect parse(skipped).is_empty()
  expect parse("{skipped}x") fails BadLine { problem: :malformed, number: 5 }
}

test "a line that breaks the grammar is malformed" {
  line = each(
    "1",
    "1,2",
    "1,2,1,",
    "1,2,1,0",
    ",2,1",
    "1,,1",
    "1,2,",
    ",,",
    "1.,2,1",
    ".5,2,1",
    "1.0000,2,1",
    "1.2.3,2,1",
    "+1,2,1",
    "-0,2,1",
    "1,+2,1",
    "1,2,-0",
    "1.-1,2,1",
    "1e1,2,1",
    "1,2.0,1",
    "1,2,1.0",
    "1 0,2,1",
    "1. 5,2,1",
    "1 .5,2,1",
    "1,1_0,1",
    "1,2,1 # note",
    "1,2,1\r",
    "1,2,1\r\r\n",
    "\r",
    "1\r,2,1",
    "\u{c}1,2,1",
    "\u{feff}\u{feff}1,2,1",
    "١,2,1",
    "{huge},0,x",
  )
  expect parse(line) fails BadLine { problem: :malformed, number: 1 }
}

test "a number past its limit is refused, however long it is" {
  line = each("20000.001,1,1", "{huge}.999,1,1", "1,0,1", "1,1000001,1", "1,{huge},{huge}9")
  expect parse(line) fails BadLine { problem: :range, number: 1 }
  expect parse("1,10,{each("11", "1000001", huge)}") fails BadLine { problem: :count, number: 1 }
}

test "the first bad line decides" {
  expect parse("0,1,1\n0,1,2\nx\n") fails BadLine { problem: :count, number: 2 }
}

test "data line 10001 is refused, whatever it holds" {
  full = "# lot 7\n" + "1,2,1\n".repeat(10_000) + "\n"
  expect parse(full).size == 10_000
  expect parse(full + each("1,2,1", "x")) fails BadLine { problem: :toomany, number: 10_003 }
}

// What "1,2,1" spells, in this lot.
fn entry_of(lot: Str) -> Entry {
  Entry { lot, record: Record { time: 1000, tested: 2, germinated: 1 } }
}

test "a lot's name is kept as it's written, without the blanks around it" {
  name = each("A", "007", "1.0", "PI-7", "W/2_b.1", "azAZ09", "x".repeat(32))
  expect parse_as(with_lots, "# lots\n \n \t{name}\t , 1,2,1\r\n{name},1,2,1")
    == [entry_of(name), entry_of(name)]
}

test "any other name is malformed, whatever the numbers are" {
  name = each("", " ", "PI 7", "a\tb", "a#", "a+", "a:", "@", "[", "`", "é", "a\r", "x".repeat(33))
  expect parse_as(with_lots, "{name},{each("1,2,1", "1,0,0", "1,2,3")}") fails BadLine {
    problem: :malformed,
    number: 1,
  }
}

test "a row that starts with # is a comment, however much it looks like a test" {
  format = Format { layout: each(Layout.all) }
  expect parse_as(format, each("#12,0,100,95", "#VALUE!,100,99")).is_empty()
}

test "a line with a name has four fields" {
  line = each("A", "A,", "A, ", "A,#", "1,2,1", "A,1,2", "A,1,2,", "A,1,2,1,", "A,B,1,2,1")
  expect parse_as(with_lots, line) fails BadLine { problem: :malformed, number: 1 }
}

test "the limits hold with names too, and count all lots together" {
  expect parse_as(with_lots, "A,20001,2,1") fails BadLine { problem: :range, number: 1 }
  expect parse_as(with_lots, "A,1,2,3") fails BadLine { problem: :count, number: 1 }
  expect parse_as(
    with_lots,
    "A,1,2,1\nB,1,2,1\n".repeat(5000) + each("C,1,2,1", "!"),
  ) fails BadLine { problem: :toomany, number: 10_001 }
}

fn parse_export(text: [u8]) -> List<Entry> { parse_as(with_header, text) }

test "the row of headings is skipped, whatever its wording" {
  above = each("", "\n \t\r\n# cold room\n")
  headings = each(
    "x",
    "2026",
    ",,",
    "0,5,10,15,20",
    "\"1\",\"2\",\"1\"",
    "germinated,tested,time",
    "Years at 5 °C,Seeds sown,\"Germinated, day 28\"",
    "\"unclosed",
    "\u{feff}t,n,y",
    "\u{feff}\u{feff}",
    " \u{feff}# of years",
  )
  top = above + headings + each("\n", "\r\n")
  expect parse_export("{top}1,2,1") == [entry_of("")]
  expect parse_as(with_lots_and_header, "{top}A,1,2,1") == [entry_of("A")]
  expect parse_export(top).is_empty() and parse_export(above + headings).is_empty()
}

test "headings may hold any bytes but CR and LF, however the input is cut up" (
  bytes: List<u8>,
  extra_bytes: u8,
) {
  text = concat(["\u{feff}t", bytes.filter(byte => byte is not '\r' | '\n'), "\r\n1,2,1"])
  expect parse_in_pieces(with_header, text, 1 + Int(extra_bytes)) == [entry_of("")]
}

test "headings further down are malformed" {
  above = each("t,n,y\n\n", "t,n,y\n1,2,1\n", "# no headings\n1,2,1\n")
  expect parse_export("{above}t,n,y") fails BadLine { problem: :malformed, number: 3 }
}

test "the row of headings counts as a line, but not as a data line" {
  full = "t,n,y\n" + "1,2,1\n".repeat(10_000)
  expect parse_export(full).size == 10_000
  expect parse_export(full + each("1,2,1", "t,n,y")) fails BadLine {
    problem: :toomany,
    number: 10_002,
  }
}

test "a line in the form of data is never taken for headings" {
  expect parse_export("1,2,1") == [entry_of("")]
  expect parse_as(with_lots_and_header, "A,1,2,1\nB,1,2,1") == [entry_of("A"), entry_of("B")]
  expect parse_as(with_lots_and_header, "Lot,2026,100,28")
    == [Entry { lot: "Lot", record: Record { time: 2_026_000, tested: 100, germinated: 28 } }]
  expect parse_export("1,2,3\n1,2,1") fails BadLine { problem: :count, number: 1 }
  expect parse_export("20001,2,1\n1,2,1") fails BadLine { problem: :range, number: 1 }
}

test "a byte-order mark at the start of any line is ignored, however the input is cut up" {
  lines = ["# lots", "", " \r", "lot,t,n,y", "A,1,2,1\r", " B,1,2,1", ""]
  text = lines.map(line => "\u{feff}{line}").join("\n")
  expect parse_in_pieces(with_lots_and_header, text, each(1..=4)) == [entry_of("A"), entry_of("B")]
}

test "a second byte-order mark, part of one or a later one is ordinary bytes" {
  bom = "\u{feff}".bytes
  start = each(concat([bom, bom]), concat([" ", bom]), copy bom[..1], copy bom[..2], copy bom[1..])
  line = concat([start, each("", "\r\n", "# note", "1,2,1")])
  expect parse(line) fails BadLine { problem: :malformed, number: 1 }
  expect parse_export(concat([line, "\n1,2,1"])) == [entry_of("")]
}

test "a line with a stray carriage return is malformed, whatever else it is" {
  line = each("", " \t", "# note", "\u{feff}#", "t,n,y", "1,2,1", "A,1,2,3").bytes
  at = each(0..=line.size)
  text = concat(["\r\n", line[..at], "\r", line[at..], each("", "\r\n")])
  format = Format { layout: each(Layout.all), has_header: each(false, true) }
  expect parse_as(format, text) fails BadLine { problem: :malformed, number: 2 }
}

test "a comment with a stray carriage return can be data line 10001" {
  text = "t,n,y\n" + "1,2,1\n".repeat(10_000) + each("#\r", "#\r1,2,1\n")
  expect parse_export(text) fails BadLine { problem: :toomany, number: 10_002 }
}

test "records read back as written, however the input is cut up" (
  written: List<Record>,
  has_cr: Bool,
  extra_bytes: u8,
) {
  text = written.map(record => data_line(record)).join(if has_cr { "\r\n" } else { "\n" })
  expect parse_in_pieces(Format {}, text, 1 + Int(extra_bytes))
    == written.map(record => Entry { lot: "", record })
}

test "damaged input is read or refused, and never panics" (position: u8, byte: u8) {
  var text = copy "# lot\r\n 10.25 ,100,\t50\n".bytes
  text[Int(position) % text.size] = byte
  _ = parse(text) catch bad { expect 1 <= bad.number <= 3 }
}

// Reads `before`, 256 KB of `filler` and `after`, with only 64 KB of memory.
fn parse_stretched(format: Format, before: [u8], filler: u8, after: [u8]) -> List<Entry> {
  tasks.isolated(limits: tasks.Limits { memory: 64 << 10 }, () => {
    chunk = List.filled(4096, filler)
    var parser = Parser.new(format)
    parser.feed(before)
    for _ in 0..64 { parser.feed(chunk) }
    parser.feed(after)
    parser.finish()
  })
}

test "a comment may be larger than memory" {
  expect parse_stretched(Format {}, "#", 'x', "\n1,2,1") == [entry_of("")]
}

test "a row of headings may be larger than memory" {
  filler: u8 = each('x', ',', '9', 0xff)
  expect parse_stretched(with_header, "", filler, "\n1,2,1") == [entry_of("")]
}

test "skipped lines take no memory" {
  expect parse_stretched(Format {}, "", '\n', "1,2,1") == [entry_of("")]
}

// Past 32 bytes, the length of a run makes no difference to what the spec makes of a line.
test "a run of any byte, anywhere in a line, may be larger than memory" {
  format = Format { layout: each(Layout.all) }
  line = if format.layout is :one_lot { " 1.5 ,20, 3\r\n".bytes } else { " A1 ,1,2,1\n".bytes }
  at = each(0..=line.size)
  filler: u8 = each(' ', '\t', '0', '9', '.', ',', '#', '\r', 'x')
  (before, after) = (line[..at], line[at..])
  expected = parse_as(format, concat([before, List.filled(40, filler), after])) catch bad {
    expect parse_stretched(format, before, filler, after) fails BadLine(found) and found == bad
    return
  }

  expect parse_stretched(format, before, filler, after) == expected
}
