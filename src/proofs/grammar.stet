// What the spec promises of `--header` and of bytes that can't be seen. The parser is proved to
// follow the grammar, so these hold of it too.
part of grammar

// P9 and P10: an export reads as it does once its row of headings is deleted, except that a bad
// line is one further down.
pub proof fn header_is_like_deleting(above: [[u8]], headings: [u8], below: [[u8]], layout: Layout) {
  require are_skipped(above), can_be_headings(headings, layout)
  decreases below.size

  spec export = data_in_lines(above + [headings] + below, Format { layout, has_header: true })
  spec deleted = data_in_lines(above + below, Format { layout, has_header: false })
  claim if deleted succeeds { export succeeds and export == deleted }
  claim if deleted fails refusal {
    export fails moved and moved.problem == refusal.problem and moved.number == refusal.number + 1
  }

  if below.size > 0 {
    header_is_like_deleting(above, headings, below[..below.size - 1], layout)
  } else {
    skipped_lines_are_no_data(above, Format { layout, has_header: true })
  }
}

proof fn skipped_lines_are_no_data(lines: [[u8]], format: Format) {
  require are_skipped(lines)
  decreases lines.size
  claim data_in_lines(lines, format) returns rows and rows == []

  if lines.size > 0 { skipped_lines_are_no_data(lines[..lines.size - 1], format) }
}

// Giving `--header` for a file that has no headings loses no seed, and hides no line that can't be
// true.
pub proof fn header_loses_no_data(lines: [[u8]], layout: Layout) {
  decreases lines.size

  spec plain = data_in_lines(lines, Format { layout, has_header: false })
  spec headed = data_in_lines(lines, Format { layout, has_header: true })
  claim if plain succeeds { headed succeeds and headed == plain }
  claim if plain fails refusal {
    refusal.problem is :malformed
      or (headed fails same and same.problem == refusal.problem and same.number == refusal.number)
  }

  if lines.last() is some(line) {
    spec above = lines[..lines.size - 1]
    header_loses_no_data(above, layout)
    if are_skipped(above) and can_be_headings(line, layout) {
      skipped_lines_are_no_data(above, Format { layout, has_header: false })
    }
  }
}

// P11: putting a byte-order mark at the start of a line that has none changes neither the data nor
// the error.
pub proof fn bom_changes_nothing(above: [u8], rest: [u8], format: Format) {
  require is_whole_lines(above), not rest.starts_with(bom())

  spec plain = data_in(above + rest, format)
  spec marked = data_in(above + bom() + rest, format)
  claim if plain succeeds { marked succeeds and marked == plain }
  claim if plain fails refusal { marked fails refusal }

  lines_of_joined(above, rest)
  lines_of_joined(above, bom() + rest)
  lines_after_bom(rest)
}

pub spec fn is_whole_lines(text: [u8]) -> Bool { text.size == 0 or text[text.size - 1] == '\n' }

proof fn lines_of_joined(above: [u8], rest: [u8]) {
  require is_whole_lines(above)
  claim lines_in(above + rest) == lines_in(above) + lines_in(rest)
}

// A mark with nothing after it is one more line, which is blank.
proof fn lines_after_bom(text: [u8]) {
  require not text.starts_with(bom())
  claim lines_in(bom() + text) == if text.size == 0 { [text] } else { lines_in(text) }
}

// P12: an input with a carriage return that isn't just before a line feed is refused, so no test
// can be lost behind one.
pub proof fn stray_cr_is_refused(text: [u8], at: Int, format: Format) {
  require is_stray_cr(text, at)
  claim data_in(text, format) fails

  stray_cr_is_in_a_line(text, at)
  accepted_lines_have_no_cr(lines_in(text), format)
}

spec fn is_stray_cr(text: [u8], at: Int) -> Bool {
  0 <= at < text.size and text[at] == '\r' and (at == text.size - 1 or text[at + 1] != '\n')
}

proof fn stray_cr_is_in_a_line(text: [u8], at: Int) {
  require is_stray_cr(text, at)
  decreases text.size
  claim any line in lines_in(text) { line.has('\r') }

  spec end = text.find_or_end('\n')
  if at > end { stray_cr_is_in_a_line(text[end + 1..], at - end - 1) }
}

proof fn accepted_lines_have_no_cr(lines: [[u8]], format: Format) {
  decreases lines.size
  claim if data_in_lines(lines, format) succeeds {
    every line in lines { not line.has('\r') }
  }

  if lines.last() is some(line) {
    accepted_lines_have_no_cr(lines[..lines.size - 1], format)
    cr_is_malformed(line, format.layout)
  }
}

pub proof fn cr_is_malformed(line: [u8], layout: Layout) {
  claim if line.has('\r') { row_in(line, layout) fails :malformed }

  (name, rest) = line.cut(',')
  spec numbers = if layout is :one_lot { line } else { rest else [] }
  trimming_keeps_cr(name)
  trimming_keeps_cr(numbers)
  cr_is_in_no_number(trimmed(numbers))
}

proof fn cr_is_in_no_number(line: [u8]) {
  claim if line.has('\r') { numbers_in(line) fails :malformed }

  spec fields = line.parts(',')
  if fields.size == 3 {
    trimming_keeps_cr(fields[0])
    trimming_keeps_cr(fields[1])
    trimming_keeps_cr(fields[2])
  }
}

proof fn trimming_keeps_cr(text: [u8]) {
  claim trimmed(text).has('\r') == text.has('\r')
  claim if text.has('\r') { not is_number(trimmed(text)) and not is_time(trimmed(text)) }
}
