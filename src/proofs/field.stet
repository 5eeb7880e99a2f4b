// What a Field holds, in terms of the text that it has read, and how one more byte changes that.
part of field

spec fn are_digits(text: [u8]) -> Bool {
  every byte in text { '0' <= byte <= '9' }
}

spec fn stage_of(number: [u8]) -> Stage {
  (whole, decimals) = number.cut('.')
  if number.size == 0 { return :blank }
  if whole.size == 0 or not are_digits(whole) { return :invalid }
  digits = decimals else return :whole
  if not are_digits(digits) { return :invalid }
  match digits.size {
    0 => :point
    1 => :tenths
    2 => :hundredths
    3 => :thousandths
    else => :invalid
  }
}

spec fn is_reading_of(number: [u8], stage: Stage, whole: Int, thousandths: Int) -> Bool {
  exact_whole = value_of_digits(number.cut('.').0, 10)
  stage == stage_of(number)
    and (stage is :invalid
      or (whole == min(exact_whole, max_whole)
        and thousandths == grammar.thousandths(number) - 1000 * exact_whole))
}

spec fn has_trailing_blank(text: [u8]) -> Bool {
  grammar.trimmed(text).size > 0 and text.last() is some(' ' | '\t')
}

proof fn trimming_one_more(text: [u8], byte: u8) {
  spec before = grammar.trimmed(text)
  spec after = grammar.trimmed(text + [byte])
  claim if byte is ' ' | '\t' {
    after == before
  } else if has_trailing_blank(text) {
    stage_of(after) is :invalid
  } else {
    after == before + [byte]
  }

  if byte is not ' ' | '\t' and has_trailing_blank(text) {
    // The blank is now inside the number.
    prove after.size >= 2 and after[after.size - 2] == text[text.size - 1]
  }
}

proof fn cutting_one_more(text: [u8], separator: u8, byte: u8) {
  spec before = text.cut(separator)
  spec after = (text + [byte]).cut(separator)
  claim if before.1 is some(rest) {
    after.0 == before.0 and after.1 == some(rest + [byte])
  } else if byte == separator {
    after.0 == text and after.1 is some(rest) and rest.size == 0
  } else {
    after.0 == text + [byte] and after.1 is none
  }
}
