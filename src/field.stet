// Reads one field of a data line, a byte at a time, and keeps only its value.
part proofs/field

import ./grammar
import ./records { ticks_per_unit }

// Any larger number is read as this one, which is still far past every limit.
const max_whole = 1_000_000_000

type Whole = Int where 0 <= it <= max_whole

// The last part of a number that has been read.
type Stage = blank | whole | point | tenths | hundredths | thousandths | invalid

table next_stage(stage: Stage, byte: u8) -> Stage {
  :blank or :whole | '0'..='9' => :whole
  :whole           | '.'       => :point
  :point           | '0'..='9' => :tenths
  :tenths          | '0'..='9' => :hundredths
  :hundredths      | '0'..='9' => :thousandths
  _                | _         => :invalid
}

pub type Field {
  stage: Stage = :blank,
  has_trailing_blank: Bool = false,
  whole: Whole = 0,
  thousandths: Int = 0,
  pub readonly text: ProofOnly<List<u8>> = proof_only([]),  // All that has been added.
}
  claim is_reading_of(grammar.trimmed(@text), @stage, @whole, @thousandths)
  claim @has_trailing_blank == has_trailing_blank(@text)

pub fn Field.new() -> Field {
  claim result.text == []

  Field {}
}

pub fn Field.add(edit self, byte: u8) {
  claim @text == old @text + [byte]

  proof trimming_one_more(@text, byte)
  proof cutting_one_more(grammar.trimmed(@text), '.', byte)
  if byte is ' ' | '\t' {
    @has_trailing_blank = @stage is not :blank
  } else {
    @stage = if @has_trailing_blank { :invalid } else { next_stage(@stage, byte) }
    @has_trailing_blank = false
    digit = Int(byte) - '0'
    match @stage {
      :whole => @whole = min(10 * @whole + digit, max_whole)
      :tenths => @thousandths += 100 * digit
      :hundredths => @thousandths += 10 * digit
      :thousandths => @thousandths += digit
      :blank | :point | :invalid => {}
    }
  }

  @text = proof_only(@text + [byte])
}

pub fn Field.count(self) -> Int? {
  // The value is exact up to the limit, and a value past the limit stays past it.
  claim (result is not none) == grammar.is_number(grammar.trimmed(@text))
  claim if result is some(count) {
    min(count, 1_000_001) == min(value_of_digits(grammar.trimmed(@text), 10), 1_000_001)
  }

  if @stage is :whole { @whole } else { none }
}

pub fn Field.ticks(self) -> Int? {
  // The value is exact up to the limit, and a value past the limit stays past it.
  claim (result is not none) == grammar.is_time(grammar.trimmed(@text))
  claim if result is some(ticks) {
    min(ticks, 20_000_001) == min(grammar.thousandths(grammar.trimmed(@text)), 20_000_001)
  }

  if @stage is :blank | :point | :invalid { return none }
  @whole * ticks_per_unit + @thousandths
}
