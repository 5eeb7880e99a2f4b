// Lemmas about how a text falls into lines, for the proofs of `Parser`.
part of input

spec fn without_cr(line: [u8]) -> [u8] { line.strip_suffix("\r") else line }

proof fn one_more_line(text: [u8], line: [u8]) {
  require grammar.is_whole_lines(text), not line.has('\n')
  claim (text + line + ['\n']).line_list() == text.line_list() + [without_cr(line)]
}

proof fn later_lines_change_nothing(
  lines: [[u8]],
  later: [[u8]],
  layout: Layout,
  has_header: Bool,
) {
  decreases later.size
  claim if grammar.data_in_lines(lines, layout, has_header) fails refusal {
    grammar.data_in_lines(lines + later, layout, has_header) fails refusal
  }

  if later.size > 0 {
    later_lines_change_nothing(lines, later[..later.size - 1], layout, has_header)
  }
}

proof fn first_bad_line_decides(
  text: [u8],
  more: [u8],
  layout: Layout,
  has_header: Bool,
  bad: BadLine,
) {
  require grammar.is_whole_lines(text), grammar.is_refused_as(text, layout, has_header, bad)
  claim grammar.is_refused_as(text + more, layout, has_header, bad)

  later_lines_change_nothing(text.line_list(), more.line_list(), layout, has_header)
}
