// Reads germination counts from standard input, and prints their probit fit and half-life.
import io
import system
import ./fieller { Confidence }
import ./grammar
import ./input
import ./probit
import ./report

// `message` follows "error: " on standard error.
type Failure { exit_code: u8, message: Text }

fn parse_arguments(arguments: [Text]) -> Confidence? {
  match arguments {
    [] => :ninety_five
    ["--conf", percent] => Confidence.all.first_where(confidence => confidence.percent == percent)
    else => none
  }
}

// All that has been read from standard input so far.
spec fn text_read() -> [u8] {
  io.read_stdin_chunk.calls.flat_map(call => if call.result is some(some(chunk)) {
    chunk
  } else {
    []
  })
}

spec fn has_input_ended() -> Bool { last io.read_stdin_chunk returned none }

// Stops reading at the first bad line.
fn read_records() -> input.Records {
  claim if succeeds {
    has_input_ended() and grammar.is_read_as(text_read(), result)
  }

  claim if fails input.BadLine(bad) { grammar.is_refused_as(text_read(), bad) }
  claim if fails input.BadLine(bad) {
    has_input_ended() or every unread: [u8] { grammar.is_refused_as(text_read() + unread, bad) }
  }

  claim (fails io.Error(_)) == (io.read_stdin_chunk failed _)

  var parser = input.Parser.new()
  while io.read_stdin_chunk() is some(chunk) {
    invariant parser.is_consistent() and parser.text() == text_read()

    parser.feed(chunk)
  }

  parser.finish()
}

fn run() {
  confidence = parse_arguments(Env.args().map(argument => "{argument}"))
    else fail Failure { exit_code: 2, message: "usage" }

  lines = read_records() catch e {
    match e {
      input.BadLine(bad) => fail Failure {
        exit_code: 3,
        message: "{bad.problem.name} line {bad.number}",
      }
      io.Error(cause) => fail Failure { exit_code: 1, message: "input {cause.unquoted()}" }
    }
  }

  if lines.is_empty() { fail Failure { exit_code: 3, message: "empty" } }

  text = report.render(probit.fit_lines(lines), confidence) catch no_fit {
    fail Failure { exit_code: 4, message: no_fit.name }
  }

  io.write_stdout(text) catch cause {
    fail Failure { exit_code: 1, message: "output {cause.unquoted()}" }
  }
}

// The list is all that the spec lets the program reach.
fn main() -> u8 uses Env.args, Stdin, Stdout, Log {
  claim never panics except [input.line_count_overflowed]

  run() catch failure {
    return io.report(failure.exit_code, "error: {system.unquoted_line(failure.message)}")
  }

  0
}
