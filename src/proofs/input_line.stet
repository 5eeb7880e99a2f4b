// How one more byte changes what an InputLine has seen of a byte-order mark.
part of input_line

spec fn bom_stage_of(line: [u8]) -> BomStage {
  match line {
    [] => :start
    [0xef] => :one_byte
    [0xef, 0xbb] => :two_bytes
    [0xef, 0xbb, 0xbf] => :whole
    else => :past
  }
}

proof fn one_more_byte(line: [u8], byte: u8) {
  spec stage = next_bom_stage(bom_stage_of(line), byte)
  claim bom_stage_of(line + [byte]) == stage
  claim grammar.without_bom(line + [byte])
    == if stage is :whole { [] } else { grammar.without_bom(line) + [byte] }
}
