// Turns the bytes of the input into entries.
part proofs/input

import ./grammar
import ./line_content { LineContent }
import ./records { Entry, max_records }

// Whether each data line starts with its lot's name.
pub type Layout = one_lot | named_lots

// How the input is written. With `has_header`, it may begin with a row of headings (R20).
pub data Format { layout: Layout = :one_lot, has_header: Bool = false }

// The cases are named as the spec's error words.
pub type Problem = toomany | malformed | range | count
pub data BadLine { problem: Problem, number: Int }

pub type Entries = List<Entry> where it.size <= max_records

// How much of a byte-order mark the line is so far. It's `past` once it's anything else, or more.
type BomStage = start | one_byte | two_bytes | whole | past

table next_bom_stage(stage: BomStage, byte: u8) -> BomStage {
  :start     | 0xef => :one_byte
  :one_byte  | 0xbb => :two_bytes
  :two_bytes | 0xbf => :whole
  _          | _    => :past
}

// Takes the input in pieces of any size, and keeps none of its text, since a line may be of any
// length.
pub type Parser {
  pub readonly format: Format,
  is_header_due: Bool,  // The next line that isn't blank or a comment may be the row of headings.
  entries: Entries = [],
  line: LineContent,
  bom_stage: BomStage = :start,
  has_held_cr: Bool = false,  // The last byte was a CR, which is kept back in case an LF follows.
  lines_read: Int = 0,
  ended: ProofOnly<List<u8>> = proof_only([]),         // The input up to its last line feed.
  partial_line: ProofOnly<List<u8>> = proof_only([]),  // The input since then.
}

spec fn Parser.rows(self) -> [grammar.Row] { @entries.map(entry => grammar.row_of(entry)) }

// What's been kept of the partial line.
spec fn Parser.kept(self) -> [u8] {
  if @has_held_cr { @line.text + ['\r'] } else { @line.text }
}

// All that the parser has been fed.
pub spec fn Parser.text(self) -> [u8] { @ended + @partial_line }

// Whether the parser holds what the spec makes of the lines that have ended. This isn't a claim on
// the type, since a parser that has failed needn't keep it, and mustn't be fed again.
pub spec fn Parser.is_consistent(self) -> Bool {
  grammar.is_whole_lines(@ended)
    and @line.layout == @format.layout
    and not @partial_line.has('\n')
    and @bom_stage == bom_stage_of(@partial_line)
    and @kept() == grammar.without_bom(@partial_line)
    and (@has_held_cr or @line.text.last() != '\r')
    and @lines_read == grammar.lines_in(@ended).size
    and @is_header_due == (@format.has_header and grammar.are_skipped(grammar.lines_in(@ended)))
    and grammar.is_read_as(@ended, @format, @entries)
}

pub fn Parser.new(format: Format) -> Parser {
  claim result.is_consistent() and result.text() == []
  claim result.format == format

  Parser { format, is_header_due: format.has_header, line: LineContent.new(format.layout) }
}

pub fn Parser.feed(edit self, chunk: [u8]) {
  proved require @is_consistent()

  // Where the input is cut into pieces makes no difference, and nor does what follows a bad line.
  claim if succeeds { @is_consistent() and @text() == (old self).text() + chunk }
  claim if fails bad {
    every more: [u8] {
      grammar.is_refused_as((old self).text() + chunk + more, @format, bad)
    }
  }

  claim @format == old @format

  spec before = @text()
  for done, byte in chunk {
    invariant @is_consistent() and @text() == before + chunk[..done]

    @add(byte) catch bad {
      prove every more: [u8] { grammar.is_refused_as(before + chunk + more, @format, bad) } by {
        first_bad_line_decides(
          before + chunk[..done] + [byte],
          chunk[done + 1..] + more,
          @format,
          bad,
        )
      }

      fail bad
    }
  }
}

fn Parser.add(edit self, byte: u8) {
  proved require @is_consistent()

  claim if succeeds { @is_consistent() and @text() == (old self).text() + [byte] }
  claim if fails bad {
    byte == '\n' and grammar.is_refused_as((old self).text() + [byte], @format, bad)
  }

  if byte == '\n' {
    spec ended = @ended + @partial_line + ['\n']
    proof one_more_line(@ended, @partial_line)
    @end_line()
    @ended = proof_only(ended)
    @partial_line = proof_only([])
    @bom_stage = :start
    @has_held_cr = false
  } else {
    proof one_more_byte(@partial_line, byte)
    @continue_line(byte)
    @partial_line = proof_only(@partial_line + [byte])
  }
}

fn Parser.continue_line(edit self, byte: u8) {
  // So no line is too long for memory.
  claim never allocates

  if @has_held_cr { @line.add('\r') }
  if byte != '\r' { @line.add(byte) }
  @has_held_cr = byte == '\r'

  if @bom_stage is :past { return }

  // Part of a byte-order mark is ordinary bytes, so the line only starts again after a whole one.
  @bom_stage = next_bom_stage(@bom_stage, byte)
  if @bom_stage is :whole { @line = LineContent.new(@format.layout) }
}

// Reads the last line, if it had no line end, and returns all the entries.
pub fn Parser.finish(take self) -> Entries {
  proved require @is_consistent()

  claim if succeeds { grammar.is_read_as((old self).text(), old @format, result) }

  claim if fails bad { grammar.is_refused_as((old self).text(), old @format, bad) }

  if @has_held_cr { @line.add('\r') }
  @end_line()
  @entries
}

fn Parser.end_line(edit self) {
  spec is_header = old @is_header_due and grammar.can_be_headings(old @line.text, old @line.layout)
  spec next = grammar.with_line((old self).rows(), old @line.text, old @line.layout)
  claim if is_header { succeeds and @entries == old @entries }
  claim if succeeds and not is_header { next succeeds and @rows() == next }
  claim if succeeds {
    @line.text == []
      and @is_header_due == (old @is_header_due and grammar.is_skipped(old @line.text))
  }

  claim if fails bad {
    next fails problem and problem == bad.problem and bad.number == @lines_read
  }

  claim @lines_read == old @lines_read + 1
    and @ended == old @ended
    and @line.layout == old @line.layout

  @lines_read = @lines_read.checked_add(1) else line_count_overflowed()
  number = @lines_read
  if not @line.is_skipped() {
    // A line in the form of data is never taken for headings, or a file without any would silently
    // lose its first test.
    if not (@is_header_due and @line.can_be_headings()) {
      if @entries.size == max_records { fail BadLine { problem: :toomany, number } }
      entry = @line.entry() catch problem { fail BadLine { problem, number } }
      @entries.push(entry)
    }

    @is_header_due = false
  }

  @line = LineContent.new(@line.layout)
}

// This takes centuries of input to reach.
pub fn line_count_overflowed() -> never { panic("the input has more than 2^63 lines") }
