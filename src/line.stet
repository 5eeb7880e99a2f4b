// Reads one line of input, a byte at a time, and keeps only the values of its fields.
part proofs/line

import ./field { Field }
import ./grammar
import ./input { Problem }
import ./records { Record }

// What the line has been so far, or else which field of a data line is being read.
type Place = blank | comment | time | tested | germinated

pub type Line {
  place: Place = :blank,
  time: Field = Field.new(),
  tested: Field = Field.new(),
  germinated: Field = Field.new(),
  pub readonly text: ProofOnly<List<u8>> = proof_only([]),  // All that has been added.
}
  claim (@place is :blank) == is_blank(@text) and (@place is :comment) == is_comment(@text)
  claim is_split_into(@text, @place, @time.text, @tested.text, @germinated.text)

pub fn Line.new() -> Line {
  claim result.text == []

  Line {}
}

pub fn Line.add(edit self, byte: u8) {
  claim @text == old @text + [byte]

  proof first_mark_decides(@text, byte)
  if @place is :blank and byte is not ' ' | '\t' {
    @place = if byte == '#' { :comment } else { :time }
  }

  match @place {
    :comment => {}
    :blank | :time => if byte == ',' { @place = :tested } else { @time.add(byte) }
    :tested => if byte == ',' { @place = :germinated } else { @tested.add(byte) }
    :germinated => @germinated.add(byte)  // A third comma makes this field invalid.
  }

  @text = proof_only(@text + [byte])
}

pub fn Line.is_skipped(self) -> Bool {
  claim result == (is_blank(@text) or is_comment(@text))

  @place is :blank | :comment
}

// A number that's too large is refused by `check`, and so only after all three fields have passed
// their grammar.
pub fn Line.record(self) -> Record {
  proved require not @is_skipped()

  // A line is accepted exactly when the spec allows it, with the values that it spells. Otherwise
  // the error is the spec's.
  spec content = grammar.trimmed(@text)
  claim succeeds == (grammar.numbers_in(content) succeeds)
  claim if succeeds { grammar.numbers_of(result) == grammar.numbers_in(content) }
  claim if fails problem { grammar.numbers_in(content) fails problem }

  proof fields_are_the_parts(self)
  time = @time.ticks() else fail Problem.malformed
  tested = @tested.count() else fail Problem.malformed
  germinated = @germinated.count() else fail Problem.malformed
  records.check(time, tested, germinated) catch invalid {
    match invalid {
      :range => fail Problem.range
      :count => fail Problem.count
    }
  }
}
