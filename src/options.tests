fn parse_line(line: Str) -> Options? { parse(line.words().map(word => "{word}")) }

test "options come in any order" {
  expect parse_line("")
    == Options { confidence: :ninety_five, standard: none, format: Format { layout: :one_lot } }
  expect parse_line(each("--conf 90 --standard 85", "--standard 85 --conf 90"))
    == Options { confidence: :ninety, standard: 85 }

  line = each(
    "--lots --conf 90 --standard 5",
    "--standard 5 --lots --conf 90",
    "--conf 90 --standard 5 --lots",
  )
  expect parse_line(line)
    == Options { confidence: :ninety, standard: 5, format: Format { layout: :named_lots } }
}

test "--header takes no value, and comes anywhere" {
  expect parse_line("--header") == Options { format: Format { has_header: true } }

  line = each("--header --lots --conf 90", "--lots --header --conf 90", "--conf 90 --lots --header")
  expect parse_line(line)
    == Options { confidence: :ninety, format: Format { layout: :named_lots, has_header: true } }
}

test "a standard is 1 to 99, and may equal the confidence" {
  for percent in 1..=99 {
    expect parse_line("--conf 99 --standard {percent}")
      == Options { confidence: :ninety_nine, standard: percent }
  }

  refused = each("", "0", "00", "05", "085", "100", "+5", "-5", "8.5", "85%", " 85", "--conf")
  expect parse(["--standard", refused]) is none
}

test "an option can't be repeated, or lack its value" {
  line = each(
    "--standard",
    "--standard=85",
    "--standard 85 85",
    "--standard --lots 85",
    "--lots 2",
    "--header 1",
    "--header=1",
    "--header --header",
    "--conf --header 90",
    "--lots --conf 90 --lots",
    "--standard 85 --conf",
    "--standard --conf 95",
    "--standard 85 --standard 85",
    "--conf 90 --standard 85 --conf 90",
  )
  expect parse_line(line) is none
}
