// Turns the bytes of the input into records.
part proofs/input

import cost
import ./field { Field }
import ./grammar
import ./records { Record, max_records, ticks_per_unit }

const blank = ascii_set(" \t")

// The cases are named as the spec's error words.
pub type Problem = toomany | malformed | range | count
pub data BadLine { problem: Problem, number: Int }

pub type Records = List<Record> where it.size <= max_records

// Takes the input in pieces of any size, and keeps no more of it than the current line.
pub type Parser {
  records: Records = [],
  partial_line: List<u8> = [],
  lines_read: Int = 0,
  ended: ProofOnly<List<u8>> = proof_only([]),  // The input up to its last line feed.
}

spec fn Parser.numbers(self) -> [grammar.Numbers] {
  @records.map(record => grammar.numbers_of(record))
}

// All that the parser has been fed.
pub spec fn Parser.text(self) -> [u8] { @ended + @partial_line }

// Whether the parser holds what the spec makes of the lines that have ended. This isn't a claim on
// the type, since a parser that has failed needn't keep it, and mustn't be fed again.
pub spec fn Parser.is_consistent(self) -> Bool {
  is_whole_lines(@ended)
    and not @partial_line.has('\n')
    and @lines_read == @ended.line_list().size
    and grammar.is_read_as(@ended, @records)
}

pub fn Parser.new() -> Parser {
  claim result.is_consistent() and result.text() == []

  Parser {}
}

pub fn Parser.feed(edit self, chunk: [u8]) {
  proved require @is_consistent()

  // Where the input is cut into pieces makes no difference, and nor does what follows a bad line.
  claim if succeeds { @is_consistent() and @text() == (old self).text() + chunk }
  claim if fails bad {
    every more: [u8] { grammar.is_refused_as((old self).text() + chunk + more, bad) }
  }

  // However long a line is, it takes no more memory than the records do.
  claim cost.memory() <= 1_000_000

  spec text = @text() + chunk
  var rest = chunk
  while rest.find('\n') is some(end) {
    invariant @is_consistent() and @text() + rest == text

    spec line = @partial_line + rest[..end]
    spec ended = @ended + line + ['\n']
    proof one_more_line(@ended, line)
    prove ended + rest[end + 1..] == text

    @partial_line.extend(rest[..end])
    if @partial_line.ends_with("\r") { _ = @partial_line.pop() }
    @end_line() catch bad {
      prove every more: [u8] { grammar.is_refused_as(text + more, bad) } by {
        first_bad_line_decides(ended, rest[end + 1..] + more, bad)
      }

      fail bad
    }

    @ended = proof_only(ended)
    rest = rest[end + 1..]
  }

  @partial_line.extend(rest)
}

// Reads the last line, if it had no line end, and returns all the records.
pub fn Parser.finish(take self) -> Records {
  proved require @is_consistent()

  claim if succeeds { grammar.is_read_as((old self).text(), result) }
  claim if fails bad { grammar.is_refused_as((old self).text(), bad) }

  @end_line()
  @records
}

fn Parser.end_line(edit self) {
  spec next = grammar.with_line((old self).numbers(), old @partial_line)
  claim if succeeds {
    next succeeds and @numbers() == next and @partial_line.is_empty()
  }

  claim if fails bad {
    next fails problem and problem == bad.problem and bad.number == @lines_read
  }

  claim @lines_read == old @lines_read + 1 and @ended == old @ended

  @lines_read = @lines_read.checked_add(1) else line_count_overflowed()
  number = @lines_read
  line = trim_blanks(@partial_line)
  if not line.is_empty() and not line.starts_with("#") {
    if @records.size == max_records { fail BadLine { problem: :toomany, number } }
    record = parse_record(line) catch problem { fail BadLine { problem, number } }
    @records.push(record)
  }

  @partial_line.clear()
}

// This is the program's only panic, and it takes centuries of input to reach.
pub fn line_count_overflowed() -> never { panic("the input has more than 2^63 lines") }

// A number that's too large to hold is read as a smaller one that's still far past every limit, so
// it's refused by `check`, and only after all three fields have passed their grammar.
fn parse_record(line: [u8]) -> Record {
  // A line is accepted exactly when the spec allows it, with the values that it spells. Otherwise
  // the error is the spec's.
  claim succeeds == (grammar.numbers_in(line) succeeds)
  claim if succeeds { grammar.numbers_of(result) == grammar.numbers_in(line) }
  claim if fails problem { grammar.numbers_in(line) fails problem }

  proof parts_three(line, ',')
  (first, some(rest)) = line.cut(',') else fail Problem.malformed
  (second, some(third)) = rest.cut(',') else fail Problem.malformed
  prove if third.has(',') { not grammar.is_number(grammar.trimmed(third)) }
  prove if not third.has(',') { line.parts(',') == [first, second, third] }
  time = field_of(first).ticks() else fail Problem.malformed
  tested = field_of(second).count() else fail Problem.malformed
  germinated = field_of(third).count() else fail Problem.malformed
  records.check(time, tested, germinated) catch invalid {
    match invalid {
      :range => fail Problem.range
      :count => fail Problem.count
    }
  }
}

fn trim_blanks(text: [u8]) -> [u8] {
  claim result == grammar.trimmed(text)

  text.trim_chars(blank)
}

fn field_of(text: [u8]) -> Field {
  claim result.text == text

  var field = Field.new()
  for done, byte in text {
    invariant field.text == text[..done]

    field.add(byte)
  }

  field
}
