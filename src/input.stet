// Turns the bytes of the input into records.
part proofs/input

import ./grammar
import ./line { Line }
import ./records { Record, max_records }

// The cases are named as the spec's error words.
pub type Problem = toomany | malformed | range | count
pub data BadLine { problem: Problem, number: Int }

pub type Records = List<Record> where it.size <= max_records

// Takes the input in pieces of any size, and keeps none of its text, since a line may be of any
// length.
pub type Parser {
  records: Records = [],
  line: Line = Line.new(),
  has_held_cr: Bool = false,  // The last byte was a CR, which is kept back in case an LF follows.
  lines_read: Int = 0,
  ended: ProofOnly<List<u8>> = proof_only([]),  // The input up to its last line feed.
}

spec fn Parser.numbers(self) -> [grammar.Numbers] {
  @records.map(record => grammar.numbers_of(record))
}

// The input since its last line feed.
spec fn Parser.partial_line(self) -> [u8] {
  if @has_held_cr { @line.text + ['\r'] } else { @line.text }
}

// All that the parser has been fed.
pub spec fn Parser.text(self) -> [u8] { @ended + @partial_line() }

// Whether the parser holds what the spec makes of the lines that have ended. This isn't a claim on
// the type, since a parser that has failed needn't keep it, and mustn't be fed again.
pub spec fn Parser.is_consistent(self) -> Bool {
  is_whole_lines(@ended)
    and not @line.text.has('\n')
    and (@has_held_cr or @line.text.last() != '\r')
    and @lines_read == @ended.line_list().size
    and grammar.is_read_as(@ended, @records)
}

pub fn Parser.new() -> Parser {
  claim result.is_consistent() and result.text() == []

  Parser {}
}

pub fn Parser.feed(edit self, chunk: [u8]) {
  proved require @is_consistent()

  // Where the input is cut into pieces makes no difference, and nor does what follows a bad line.
  claim if succeeds { @is_consistent() and @text() == (old self).text() + chunk }
  claim if fails bad {
    every more: [u8] { grammar.is_refused_as((old self).text() + chunk + more, bad) }
  }

  spec before = @text()
  for done, byte in chunk {
    invariant @is_consistent() and @text() == before + chunk[..done]

    @add(byte) catch bad {
      prove every more: [u8] { grammar.is_refused_as(before + chunk + more, bad) } by {
        first_bad_line_decides(before + chunk[..done] + [byte], chunk[done + 1..] + more, bad)
      }

      fail bad
    }
  }
}

fn Parser.add(edit self, byte: u8) {
  proved require @is_consistent()

  claim if succeeds { @is_consistent() and @text() == (old self).text() + [byte] }
  claim if fails bad {
    byte == '\n' and grammar.is_refused_as((old self).text() + [byte], bad)
  }

  if byte == '\n' {
    spec ended = @ended + @partial_line() + ['\n']
    proof one_more_line(@ended, @partial_line())
    @end_line()
    @ended = proof_only(ended)
    @has_held_cr = false
  } else {
    @continue_line(byte)
  }
}

fn Parser.continue_line(edit self, byte: u8) {
  // So no line is too long for memory.
  claim never allocates

  if @has_held_cr { @line.add('\r') }
  if byte != '\r' { @line.add(byte) }
  @has_held_cr = byte == '\r'
}

// Reads the last line, if it had no line end, and returns all the records.
pub fn Parser.finish(take self) -> Records {
  proved require @is_consistent()

  claim if succeeds { grammar.is_read_as((old self).text(), result) }
  claim if fails bad { grammar.is_refused_as((old self).text(), bad) }

  if @has_held_cr { @line.add('\r') }
  @end_line()
  @records
}

fn Parser.end_line(edit self) {
  spec next = grammar.with_line((old self).numbers(), old @line.text)
  claim if succeeds { next succeeds and @numbers() == next and @line.text == [] }

  claim if fails bad {
    next fails problem and problem == bad.problem and bad.number == @lines_read
  }

  claim @lines_read == old @lines_read + 1 and @ended == old @ended

  @lines_read = @lines_read.checked_add(1) else line_count_overflowed()
  number = @lines_read
  if not @line.is_skipped() {
    if @records.size == max_records { fail BadLine { problem: :toomany, number } }
    record = @line.record() catch problem { fail BadLine { problem, number } }
    @records.push(record)
  }

  @line = Line.new()
}

// This takes centuries of input to reach.
pub fn line_count_overflowed() -> never { panic("the input has more than 2^63 lines") }
