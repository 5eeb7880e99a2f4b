// Lemmas about how a text falls into lines, for the proofs of `Parser`.
part of input

proof fn one_more_line(text: [u8], line: [u8]) {
  require grammar.is_whole_lines(text), not line.has('\n')
  claim grammar.lines_in(text + line + ['\n'])
    == grammar.lines_in(text) + [without_cr(grammar.without_bom(line))]

  prove (text + line + ['\n']).line_list() == text.line_list() + [without_cr(line)]
  prove grammar.without_bom(without_cr(line)) == without_cr(grammar.without_bom(line))
}

proof fn later_lines_change_nothing(lines: [[u8]], later: [[u8]], format: Format) {
  decreases later.size
  claim if grammar.data_in_lines(lines, format) fails refusal {
    grammar.data_in_lines(lines + later, format) fails refusal
  }

  if later.size > 0 {
    later_lines_change_nothing(lines, later[..later.size - 1], format)
  }
}

proof fn first_bad_line_decides(text: [u8], more: [u8], format: Format, bad: BadLine) {
  require grammar.is_whole_lines(text), grammar.is_refused_as(text, format, bad)
  claim grammar.is_refused_as(text + more, format, bad)

  later_lines_change_nothing(grammar.lines_in(text), grammar.lines_in(more), format)
}
