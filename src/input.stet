// Turns the bytes of the input into entries.
part proofs/input

import ./grammar
import ./input_line { InputLine, without_cr }
import ./records { Entry, max_records }

// Whether each data line starts with its lot's name.
pub type Layout = one_lot | named_lots

// How the input is written. With `has_header`, it may begin with a row of headings (R20).
pub data Format { layout: Layout = :one_lot, has_header: Bool = false }

// The cases are named as the spec's error words.
pub type Problem = toomany | malformed | range | count
pub data BadLine { problem: Problem, number: Int }

pub type Entries = List<Entry> where it.size <= max_records

// Takes the input in pieces of any size, and keeps none of its text, since a line may be of any
// length.
pub type Parser {
  pub readonly format: Format,
  is_header_due: Bool,  // The next line that isn't blank or a comment may be the row of headings.
  entries: Entries = [],
  lines_read: Int = 0,
  ended: ProofOnly<List<u8>> = proof_only([]),  // The input up to its last line feed.
  line: InputLine,                              // The input since then.
}

spec fn Parser.rows(self) -> [grammar.Row] { @entries.map(entry => grammar.row_of(entry)) }

// All that the parser has been fed.
pub spec fn Parser.text(self) -> [u8] { @ended + @line.text }

// Whether the parser holds what the spec makes of the lines that have ended. This isn't a claim on
// the type, since a parser that has failed needn't keep it, and mustn't be fed again.
pub spec fn Parser.is_consistent(self) -> Bool {
  grammar.is_whole_lines(@ended)
    and @line.content.layout == @format.layout
    and not @line.text.has('\n')
    and @line.is_ready_for_lf()
    and @lines_read == grammar.lines_in(@ended).size
    and @is_header_due == (@format.has_header and grammar.are_skipped(grammar.lines_in(@ended)))
    and grammar.is_read_as(@ended, @format, @entries)
}

pub fn Parser.new(format: Format) -> Parser {
  claim result.is_consistent() and result.text() == []
  claim result.format == format

  Parser { format, is_header_due: format.has_header, line: InputLine.new(format.layout) }
}

pub fn Parser.feed(edit self, chunk: [u8]) {
  proved require @is_consistent()

  // Where the input is cut into pieces makes no difference, and nor does what follows a bad line.
  claim if succeeds { @is_consistent() and @text() == (old self).text() + chunk }
  claim if fails bad {
    every more: [u8] {
      grammar.is_refused_as((old self).text() + chunk + more, @format, bad)
    }
  }

  claim @format == old @format

  spec before = @text()
  for done, byte in chunk {
    invariant @is_consistent() and @text() == before + chunk[..done]

    @add(byte) catch bad {
      prove every more: [u8] { grammar.is_refused_as(before + chunk + more, @format, bad) } by {
        first_bad_line_decides(
          before + chunk[..done] + [byte],
          chunk[done + 1..] + more,
          @format,
          bad,
        )
      }

      fail bad
    }
  }
}

fn Parser.add(edit self, byte: u8) {
  proved require @is_consistent()

  claim if succeeds { @is_consistent() and @text() == (old self).text() + [byte] }
  claim if fails bad {
    byte == '\n' and grammar.is_refused_as((old self).text() + [byte], @format, bad)
  }

  if byte == '\n' {
    spec ended = @ended + @line.text + ['\n']
    proof one_more_line(@ended, @line.text)
    @end_line()
    @ended = proof_only(ended)
  } else {
    @line.add(byte)
  }
}

// Reads the last line, if it had no line end, and returns all the entries.
pub fn Parser.finish(take self) -> Entries {
  proved require @is_consistent()

  claim if succeeds { grammar.is_read_as((old self).text(), old @format, result) }
  claim if fails bad { grammar.is_refused_as((old self).text(), old @format, bad) }

  @line.flush()
  @end_line()
  @entries
}

fn Parser.end_line(edit self) {
  spec text = old @line.content.text
  spec layout = old @line.content.layout
  spec is_header = old @is_header_due and grammar.can_be_headings(text, layout)
  spec next = grammar.with_line((old self).rows(), text, layout)
  claim if is_header { succeeds and @entries == old @entries }
  claim if succeeds and not is_header { next succeeds and @rows() == next }
  claim if succeeds {
    @line.text == []
      and @line.is_ready_for_lf()
      and @is_header_due == (old @is_header_due and grammar.is_skipped(text))
  }

  claim if fails bad {
    next fails problem and problem == bad.problem and bad.number == @lines_read
  }

  claim @lines_read == old @lines_read + 1
    and @ended == old @ended
    and @line.content.layout == layout

  @lines_read = @lines_read.checked_add(1) else line_count_overflowed()
  number = @lines_read
  if not @line.content.is_skipped() {
    // A line in the form of data is never taken for headings, or a file without any would silently
    // lose its first test.
    if not (@is_header_due and @line.content.can_be_headings()) {
      if @entries.size == max_records { fail BadLine { problem: :toomany, number } }
      entry = @line.content.entry() catch problem { fail BadLine { problem, number } }
      @entries.push(entry)
    }

    @is_header_due = false
  }

  @line = InputLine.new(@line.content.layout)
}

// This takes centuries of input to reach.
pub fn line_count_overflowed() -> never { panic("the input has more than 2^63 lines") }
