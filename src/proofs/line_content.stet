// What a LineContent holds, in terms of the text that it has read, and how that meets the grammar.
part of line_content

const blanks = ascii_set(" \t")

spec fn is_blank(text: [u8]) -> Bool { grammar.trimmed(text).size == 0 }

spec fn is_comment(text: [u8]) -> Bool { not is_blank(text) and grammar.trimmed(text)[0] == '#' }

// Whether the name is the text up to its first comma, if lines have names.
spec fn is_named(text: [u8], layout: Layout, place: Place, name: [u8]) -> Bool {
  match layout {
    :one_lot => place is not :lot
    :named_lots => place is :comment
      or (name == text.cut(',').0 and (place is :blank | :lot) == (text.cut(',').1 is none))
  }
}

// The text after the name and its comma.
spec fn numbers_part(text: [u8], layout: Layout) -> [u8] {
  if layout is :one_lot { text } else { text.cut(',').1 else [] }
}

// Whether the fields are the text, cut at its first two commas.
spec fn is_split_into(
  text: [u8],
  place: Place,
  time: [u8],
  tested: [u8],
  germinated: [u8],
) -> Bool {
  not time.has(',') and not tested.has(',') and match place {
    :comment => true
    :blank | :lot | :time => text == time and tested == [] and germinated == []
    :tested => text == time + [','] + tested and germinated == []
    :germinated => text == time + [','] + tested + [','] + germinated
  }
}

proof fn first_nonblank_decides(text: [u8], byte: u8) {
  claim is_blank(text + [byte]) == (is_blank(text) and byte is ' ' | '\t')
  claim is_comment(text + [byte]) == (is_comment(text) or (is_blank(text) and byte == '#'))
}

// The grammar trims a line before it splits it, which only takes blanks off the outer fields.
proof fn trimming_stops_at_commas(first: [u8], middle: [u8], last: [u8]) {
  require middle.size > 0, middle[0] == ',', middle[middle.size - 1] == ','
  claim grammar.trimmed(first + middle + last)
    == first.trim_start_chars(blanks) + middle + last.trim_end_chars(blanks)
}

proof fn trimming_one_end(text: [u8]) {
  claim grammar.trimmed(text.trim_start_chars(blanks)) == grammar.trimmed(text)
  claim grammar.trimmed(text.trim_end_chars(blanks)) == grammar.trimmed(text)
  claim text.trim_start_chars(blanks).has(',') == text.has(',')
  claim text.trim_end_chars(blanks).has(',') == text.has(',')
}

proof fn not_a_number(text: [u8]) {
  claim if text.size == 0 or text.has(',') { not grammar.is_number(grammar.trimmed(text)) }
}

proof fn three_parts(first: [u8], second: [u8], third: [u8]) {
  require not first.has(','), not second.has(',')

  spec parts = (first + [','] + second + [','] + third).parts(',')
  claim if third.has(',') { parts.size > 3 } else { parts == [first, second, third] }
}

// With too few parts, the last field is empty, and with too many it has a comma.
proof fn fields_are_the_parts(line: LineContent) {
  require line.place is not :comment

  spec parts = grammar.trimmed(numbers_part(line.text, line.layout)).parts(',')
  claim if parts.size == 3 {
    grammar.trimmed(parts[0]) == grammar.trimmed(line.time.text)
      and grammar.trimmed(parts[1]) == grammar.trimmed(line.tested.text)
      and grammar.trimmed(parts[2]) == grammar.trimmed(line.germinated.text)
  } else {
    not grammar.is_number(grammar.trimmed(line.germinated.text))
  }

  spec time = line.time.text
  spec tested = line.tested.text
  spec germinated = line.germinated.text
  not_a_number(germinated)
  trimming_one_end(time)
  if line.place is :germinated {
    trimming_stops_at_commas(time, [','] + tested + [','], germinated)
    trimming_one_end(germinated)
    three_parts(time.trim_start_chars(blanks), tested, germinated.trim_end_chars(blanks))
  } else if line.place is :tested {
    trimming_stops_at_commas(time, [','], tested)
  }
}
