// Lemmas about how a text falls into lines, for the proofs of `Parser`.
part of input

spec fn is_whole_lines(text: [u8]) -> Bool { text.size == 0 or text[text.size - 1] == '\n' }

spec fn without_cr(line: [u8]) -> [u8] { line.strip_suffix("\r") else line }

proof fn one_more_line(text: [u8], line: [u8]) {
  require is_whole_lines(text), not line.has('\n')
  claim (text + line + ['\n']).line_list() == text.line_list() + [without_cr(line)]
}

proof fn later_lines_change_nothing(lines: [[u8]], later: [[u8]], layout: Layout) {
  decreases later.size
  claim if grammar.data_in_lines(lines, layout) fails refusal {
    grammar.data_in_lines(lines + later, layout) fails refusal
  }

  if later.size > 0 {
    later_lines_change_nothing(lines, later[..later.size - 1], layout)
  }
}

proof fn first_bad_line_decides(text: [u8], more: [u8], layout: Layout, bad: BadLine) {
  require is_whole_lines(text), grammar.is_refused_as(text, layout, bad)
  claim grammar.is_refused_as(text + more, layout, bad)

  later_lines_change_nothing(text.line_list(), more.line_list(), layout)
}
