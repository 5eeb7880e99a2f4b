// Reads what a line of input says, a byte at a time, and keeps only the values of its fields.
part proofs/line_content

import ./field { Field }
import ./grammar
import ./input { Layout, Problem }
import ./name { NameField }
import ./records { Entry, Record }

// What the line has been so far, or else which field of a data line is being read.
type Place = blank | comment | lot | time | tested | germinated

pub type LineContent {
  pub readonly layout: Layout,
  place: Place = :blank,
  has_cr: Bool = false,  // It may look like a line end, so skipping the line could hide a test.
  lot: NameField = NameField.new(),
  time: Field = Field.new(),
  tested: Field = Field.new(),
  germinated: Field = Field.new(),
  pub readonly text: ProofOnly<List<u8>> = proof_only([]),  // All that has been added.
}
  claim (@place is :blank) == is_blank(@text) and (@place is :comment) == is_comment(@text)
  claim @has_cr == @text.has('\r')
  claim is_named(@text, @layout, @place, @lot.text)
  claim is_split_into(
    numbers_part(@text, @layout),
    @place,
    @time.text,
    @tested.text,
    @germinated.text,
  )

pub fn LineContent.new(layout: Layout) -> LineContent {
  claim result.text == [] and result.layout == layout

  LineContent { layout }
}

pub fn LineContent.add(edit self, byte: u8) {
  claim @text == old @text + [byte] and @layout == old @layout

  proof first_nonblank_decides(@text, byte)
  if byte == '\r' { @has_cr = true }
  if @place is :blank and byte is not ' ' | '\t' {
    @place = if byte == '#' { :comment } else if @layout is :named_lots { :lot } else { :time }
  }

  match @place {
    :comment => {}
    :blank => if @layout is :named_lots { @lot.add(byte) } else { @time.add(byte) }
    :lot => if byte == ',' { @place = :time } else { @lot.add(byte) }
    :time => if byte == ',' { @place = :tested } else { @time.add(byte) }
    :tested => if byte == ',' { @place = :germinated } else { @tested.add(byte) }
    :germinated => @germinated.add(byte)  // One more comma makes this field invalid.
  }

  @text = proof_only(@text + [byte])
}

pub fn LineContent.is_skipped(self) -> Bool {
  claim result == grammar.is_skipped(@text)

  not @has_cr and @place is :blank | :comment
}

pub fn LineContent.can_be_headings(self) -> Bool {
  proved require not @is_skipped()

  claim result == grammar.can_be_headings(@text, @layout)

  if @has_cr { return false }
  _ = @entry() catch problem { return problem is :malformed }
  false
}

pub fn LineContent.entry(self) -> Entry {
  proved require not @is_skipped()

  // A line is accepted exactly when the spec allows it, with the values that it spells. Otherwise
  // the error is the spec's.
  claim succeeds == (grammar.row_in(@text, @layout) succeeds)
  claim if succeeds { grammar.row_of(result) == grammar.row_in(@text, @layout) }
  claim if fails problem { grammar.row_in(@text, @layout) fails problem }

  proof grammar.cr_is_malformed(@text, @layout)
  if @has_cr { fail Problem.malformed }

  lot = match @layout {
    :one_lot => ""
    :named_lots => @lot.name() else fail Problem.malformed
  }

  Entry { lot, record: @record() }
}

// A number that's too large is refused by `check`, and so only after all the fields have passed
// their grammar.
fn LineContent.record(self) -> Record {
  proved require @place is not :blank | :comment

  spec content = grammar.trimmed(numbers_part(@text, @layout))
  claim succeeds == (grammar.numbers_in(content) succeeds)
  claim if succeeds { grammar.numbers_of(result) == grammar.numbers_in(content) }
  claim if fails problem { grammar.numbers_in(content) fails problem }

  proof fields_are_the_parts(self)
  time = @time.ticks() else fail Problem.malformed
  tested = @tested.count() else fail Problem.malformed
  germinated = @germinated.count() else fail Problem.malformed
  records.check(time, tested, germinated) catch invalid {
    match invalid {
      :range => fail Problem.range
      :count => fail Problem.count
    }
  }
}
