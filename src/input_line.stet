// Takes a line of input a byte at a time, and keeps out of its content the two things that can't be
// seen: a byte-order mark at its start (R21), and the CR of a CRLF at its end.
import ./grammar
import ./input { Layout }
import ./line_content { LineContent }

// How much of a byte-order mark the line is so far. It's `past` once it's anything else, or more.
type BomStage = start | one_byte | two_bytes | whole | past

table next_bom_stage(stage: BomStage, byte: u8) -> BomStage {
  :start     | 0xef => :one_byte
  :one_byte  | 0xbb => :two_bytes
  :two_bytes | 0xbf => :whole
  _          | _    => :past
}

spec fn bom_stage_of(line: [u8]) -> BomStage {
  match line {
    [] => :start
    [0xef] => :one_byte
    [0xef, 0xbb] => :two_bytes
    [0xef, 0xbb, 0xbf] => :whole
    else => :past
  }
}

pub type InputLine {
  pub readonly content: LineContent,
  bom_stage: BomStage = :start,
  has_held_cr: Bool = false,  // The last byte was a CR, which is kept back in case an LF follows.
  pub readonly text: ProofOnly<List<u8>> = proof_only([]),  // All that has been added.
}
  claim @bom_stage == bom_stage_of(@text)
  claim grammar.without_bom(@text)
    == if @has_held_cr { @content.text + ['\r'] } else { @content.text }

pub spec fn without_cr(line: [u8]) -> [u8] { line.strip_suffix("\r") else line }

// Whether the content is what the spec makes of the line, if an LF comes next.
pub spec fn InputLine.is_ready_for_lf(self) -> Bool {
  @content.text == without_cr(grammar.without_bom(@text))
}

pub fn InputLine.new(layout: Layout) -> InputLine {
  claim result.text == [] and result.content.layout == layout and result.is_ready_for_lf()

  InputLine { content: LineContent.new(layout) }
}

pub fn InputLine.add(edit self, byte: u8) {
  claim @text == old @text + [byte] and @content.layout == old @content.layout
  claim @is_ready_for_lf()

  // So no line is too long for memory.
  claim never allocates

  @flush()
  if byte == '\r' { @has_held_cr = true } else { @content.add(byte) }
  @text = proof_only(@text + [byte])

  if @bom_stage is :past { return }

  // Part of a byte-order mark is ordinary bytes, so the line only starts again after a whole one.
  @bom_stage = next_bom_stage(@bom_stage, byte)
  if @bom_stage is :whole { @content = LineContent.new(@content.layout) }
}

// Passes on a CR that was kept back, now that no LF follows it.
pub fn InputLine.flush(edit self) {
  claim @content.text == grammar.without_bom(@text)
  claim @text == old @text and @content.layout == old @content.layout

  if @has_held_cr {
    @content.add('\r')
    @has_held_cr = false
  }
}
