// Reads a lot's name, a byte at a time, in a fixed amount of memory.
import ./grammar

const max_size = 32

pub type NameField {
  letters: [Ascii; max_size] = [0; max_size],
  size: Int = 0,
  has_trailing_blank: Bool = false,
  is_invalid: Bool = false,
  pub readonly text: ProofOnly<List<u8>> = proof_only([]),  // All that has been added.
} where 0 <= size <= max_size
  claim @is_invalid
    == not (grammar.trimmed(@text).size == 0 or grammar.is_name(grammar.trimmed(@text)))
  claim @is_invalid or @letters[..@size] == grammar.trimmed(@text)
  claim @is_invalid or @has_trailing_blank == (@size > 0 and @text.last() is some(' ' | '\t'))

pub fn NameField.new() -> NameField {
  claim result.text == []

  NameField {}
}

pub fn NameField.add(edit self, byte: u8) {
  claim @text == old @text + [byte]

  if byte is ' ' | '\t' {
    @has_trailing_blank = @size > 0
  } else if is_allowed(byte) and not @has_trailing_blank and @size < max_size {
    @letters[@size] = byte
    @size += 1
  } else {
    @is_invalid = true
  }

  @text = proof_only(@text + [byte])
}

fn is_allowed(byte: u8) -> Bool {
  byte.is_letter() or byte.is_digit() or byte is '-' | '_' | '.' | '/'
}

pub fn NameField.name(self) -> Str? {
  claim (result is not none) == grammar.is_name(grammar.trimmed(@text))
  claim if result is some(name) { name.bytes == grammar.trimmed(@text) }

  if @is_invalid or @size == 0 { return none }
  @letters[..@size].as_str()
}
