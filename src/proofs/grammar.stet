// What `--header` promises, said by comparing it with reading without it.
part of grammar

// P9 and P10: an export reads as it does once its row of headings is deleted, except that a bad
// line is one further down.
pub proof fn header_is_like_deleting(above: [[u8]], headings: [u8], below: [[u8]], layout: Layout) {
  require are_skipped(above), can_be_headings(headings, layout)
  decreases below.size

  spec export = data_in_lines(above + [headings] + below, layout, true)
  spec deleted = data_in_lines(above + below, layout, false)
  claim if deleted succeeds { export succeeds and export == deleted }
  claim if deleted fails refusal {
    export fails moved and moved.problem == refusal.problem and moved.number == refusal.number + 1
  }

  if below.size > 0 {
    header_is_like_deleting(above, headings, below[..below.size - 1], layout)
  } else {
    skipped_lines_are_no_data(above, layout, true)
  }
}

proof fn skipped_lines_are_no_data(lines: [[u8]], layout: Layout, has_header: Bool) {
  require are_skipped(lines)
  decreases lines.size
  claim data_in_lines(lines, layout, has_header) returns rows and rows == []

  if lines.size > 0 {
    skipped_lines_are_no_data(lines[..lines.size - 1], layout, has_header)
  }
}

// Giving `--header` for a file that has no headings loses no seed, and hides no line that can't be
// true.
pub proof fn header_loses_no_data(lines: [[u8]], layout: Layout) {
  decreases lines.size

  spec plain = data_in_lines(lines, layout, false)
  spec headed = data_in_lines(lines, layout, true)
  claim if plain succeeds { headed succeeds and headed == plain }
  claim if plain fails refusal {
    refusal.problem is :malformed
      or (headed fails same and same.problem == refusal.problem and same.number == refusal.number)
  }

  if lines.last() is some(line) {
    spec above = lines[..lines.size - 1]
    header_loses_no_data(above, layout)
    if are_skipped(above) and can_be_headings(line, layout) {
      skipped_lines_are_no_data(above, layout, false)
    }
  }
}
