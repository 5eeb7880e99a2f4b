// The command line.
import ./fieller { Confidence, Standard }
import ./input { Format }

pub data Options {
  confidence: Confidence = :ninety_five,
  standard: Standard? = none,
  format: Format = Format {},
}

// Returns none for a usage error.
pub fn parse(arguments: [Text]) -> Options? {
  claim (result is not none) == every at in 0..arguments.size { is_allowed(arguments, at) }
  claim if result is some(options) { is_named_by(options, arguments) }

  var options = Options {}, at = 0
  while at < arguments.size {
    invariant 0 <= at <= arguments.size and not is_value(arguments, at)

    // The arguments so far are a good command line by themselves.
    invariant every done in 0..at { is_allowed(arguments, done) }

    // The options are those that they name.
    invariant is_named_by(options, arguments[..at])

    if arguments[..at].has(arguments[at]) { return none }
    match arguments[at..] {
      ["--conf", percent, ..] => {
        options.confidence =
          try Confidence.all.first_where(confidence => confidence.percent == percent)
        at += 2
      }
      ["--standard", percent, ..] => {
        options.standard = try parse_standard(percent)
        at += 2
      }
      ["--lots", ..] => {
        options.format.layout = :named_lots
        at += 1
      }
      ["--header", ..] => {
        options.format.has_header = true
        at += 1
      }
      else => return none
    }
  }

  options
}

fn parse_standard(word: Str) -> Standard? {
  claim (result is not none) == is_standard(word.bytes)
  claim if result is some(percent) { percent == value_of_digits(word.bytes, 10) }

  proof one_decimal(word.bytes)
  if word.starts_with("0") { return none }
  Standard.of(try word.parse_digits(10))
}

// 1 to 99, with no leading zero.
spec fn is_standard(word: [u8]) -> Bool {
  (word.size == 1 or (word.size == 2 and '0' <= word[1] <= '9')) and '1' <= word[0] <= '9'
}

spec fn is_value(arguments: [Text], at: Int) -> Bool {
  0 < at <= arguments.size and arguments[at - 1] is "--conf" | "--standard"
}

// Each argument is a good value for the option before it, or an option that hasn't come before and
// doesn't lack its value.
spec fn is_allowed(arguments: [Text], at: Int) -> Bool {
  if at < 0 or at >= arguments.size { return false }

  word = arguments[at]
  if at > 0 and arguments[at - 1] == "--conf" { return word is "90" | "95" | "99" }
  if at > 0 and arguments[at - 1] == "--standard" { return is_standard(word.bytes) }
  not arguments[..at].has(word)
    and (word is "--lots" | "--header"
      or (word is "--conf" | "--standard" and at + 1 < arguments.size))
}

// Each option has the value that follows its name, or else its default.
spec fn is_named_by(options: Options, arguments: [Text]) -> Bool {
  (arguments.has("--conf") or options.confidence == :ninety_five)
    and (arguments.has("--standard") or options.standard is none)
    and arguments.has("--lots") == (options.format.layout is :named_lots)
    and arguments.has("--header") == options.format.has_header
    and every at in 1..arguments.size { is_setting(options, arguments[at - 1], arguments[at]) }
}

spec fn is_setting(options: Options, name: Str, value: Str) -> Bool {
  match name {
    "--conf" => match options.confidence {
      :ninety => value == "90"
      :ninety_five => value == "95"
      :ninety_nine => value == "99"
    }
    "--standard" =>
      options.standard is some(percent) and percent == value_of_digits(value.bytes, 10)
    else => true
  }
}
