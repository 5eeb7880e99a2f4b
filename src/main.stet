// Reads germination counts from standard input, for one lot or for a collection that shares a
// slope. Prints their probit fit, with each lot's half-life and, if asked, its time at a standard.
import io
import system
import ./collection
import ./grammar
import ./input
import ./joint
import ./options
import ./records
import ./report
import ./single

// `message` follows "error: " on standard error.
type Failure { exit_code: u8, message: Text }

// All that has been read from standard input so far.
spec fn text_read() -> [u8] {
  io.read_stdin_chunk.calls.flat_map(call => if call.result is some(some(chunk)) {
    chunk
  } else {
    []
  })
}

spec fn has_input_ended() -> Bool { last io.read_stdin_chunk returned none }

// Stops reading at the first bad line.
fn read_entries(format: input.Format) -> input.Entries {
  claim if succeeds {
    has_input_ended() and grammar.is_read_as(text_read(), format, result)
  }

  claim if fails input.BadLine(bad) { grammar.is_refused_as(text_read(), format, bad) }
  claim if fails input.BadLine(bad) {
    has_input_ended()
      or every unread: [u8] { grammar.is_refused_as(text_read() + unread, format, bad) }
  }

  claim (fails io.Error(_)) == (io.read_stdin_chunk failed _)

  var parser = input.Parser.new(format)
  while io.read_stdin_chunk() is some(chunk) {
    invariant parser.is_consistent() and parser.text() == text_read()
    invariant parser.format == format

    parser.feed(chunk)
  }

  parser.finish()
}

spec fn error_word(problem: input.Problem) -> [u8] {
  match problem {
    :toomany => "toomany"
    :malformed => "malformed"
    :range => "range"
    :count => "count"
  }
}

// R3, or with `--lots`, R15.
spec fn has_two_times(entries: [records.Entry], layout: input.Layout) -> Bool {
  match layout {
    :one_lot => records.has_two_times(entries.map(entry => entry.record))
    :named_lots => collection.has_two_times(entries)
  }
}

// R4, or with `--lots`, R15.
spec fn has_overlap(entries: [records.Entry], layout: input.Layout) -> Bool {
  match layout {
    :one_lot => records.has_overlap(entries.map(entry => entry.record))
    :named_lots => collection.has_overlap(entries)
  }
}

fn report_on(entries: input.Entries, asked: options.Options) -> Text {
  match asked.format.layout {
    :one_lot => report.render(single.fit_records(entries.map(entry => entry.record)), asked)
    :named_lots => report.render_lots(joint.fit_entries(entries), asked)
  }
}

fn run() {
  // The arguments that are parsed are all those of the command line.
  claim before options.parse(arguments) {
    any Env.args returned given { arguments == given.map(argument => "{argument}") }
  }

  // Input is read once, unless the arguments are wrong.
  claim (fails Failure { exit_code: 2, message: "usage" }) == (options.parse returned none)
  claim before read_entries(format) {
    (any options.parse returned parsed { parsed?.format == format }) and read_entries never called
  }

  claim options.parse returned none or read_entries called
  claim never uses Stdin except [read_entries]

  // Each of the spec's errors is given exactly when the lines that were read call for it.
  claim every read_entries failed e {
    match e {
      input.BadLine(bad) => fails Failure { exit_code: 3, message }
        and message.bytes == error_word(bad.problem) + " line " + signed_decimal(bad.number)
      io.Error(_) => fails Failure { exit_code: 1, .. }
    }
  }

  claim every read_entries(format) returned entries {
    (fails Failure { exit_code: 3, message: "empty" }) == entries.is_empty()
      and (fails Failure { exit_code: 4, message: "times" })
        == (not entries.is_empty() and not has_two_times(entries, format.layout))
      and (fails Failure { exit_code: 4, message: "separated" })
        == (has_two_times(entries, format.layout) and not has_overlap(entries, format.layout))
  }

  // With a finite fit, all that's left to go wrong is the search or the output.
  claim every read_entries(format) returned entries {
    not has_overlap(entries, format.layout)
      or succeeds
      or (fails Failure { exit_code: 4, message: "nonconvergence" })
      or (fails Failure { exit_code: 1, .. })
  }

  claim (fails Failure { exit_code: 4, message: "nonconvergence" })
    == ((single.fit_records failed :nonconvergence) or (joint.fit_entries failed :nonconvergence))
  claim (fails Failure { exit_code: 1, .. })
    == ((read_entries failed io.Error(_)) or (io.write_stdout failed _))

  // All that's printed is one report, on those lines and with the options that were asked for.
  claim before single.fit_records(fitted) {
    any read_entries(format) returned entries {
      format.layout is :one_lot and fitted == entries.map(entry => entry.record)
    }
  }

  claim before joint.fit_entries(fitted) {
    any read_entries(format) returned entries { format.layout is :named_lots and fitted == entries }
  }

  claim before report.render(fit, asked) {
    options.parse returned some(asked)
      and any single.fit_records returned found { identical(found, fit) }
  }

  claim before report.render_lots(fit, asked) {
    options.parse returned some(asked)
      and any joint.fit_entries returned found { identical(found, fit) }
  }

  claim before io.write_stdout(bytes) {
    io.write_stdout never called
      and ((any report.render returned text { bytes == text.bytes })
        or any report.render_lots returned text { bytes == text.bytes })
  }

  claim succeeds == (io.write_stdout returned _)
  claim if fails failure {
    failure.exit_code != 0 and (failure.exit_code == 1 or io.write_stdout never called)
  }

  asked = options.parse(Env.args().map(argument => "{argument}"))
    else fail Failure { exit_code: 2, message: "usage" }

  entries = read_entries(asked.format) catch e {
    match e {
      input.BadLine(bad) => fail Failure {
        exit_code: 3,
        message: "{bad.problem.name} line {bad.number}",
      }
      io.Error(cause) => fail Failure { exit_code: 1, message: "input {cause.unquoted()}" }
    }
  }

  if entries.is_empty() { fail Failure { exit_code: 3, message: "empty" } }

  text = report_on(entries, asked) catch no_fit {
    fail Failure { exit_code: 4, message: no_fit.name }
  }

  io.write_stdout(text) catch cause {
    fail Failure { exit_code: 1, message: "output {cause.unquoted()}" }
  }
}

// The list is all that the spec lets the program reach.
fn main() -> u8 uses Env.args, Stdin, Stdout, Log {
  claim never panics except [input.line_count_overflowed, report.number_is_not_finite]

  // A run ends with the whole report or with one error, and never both.
  claim (result == 0) == (io.write_stdout returned _)
  claim io.report.calls.size == if result == 0 { 0 } else { 1 }
  claim run.calls.size == 1
  claim every run failed failure { result == failure.exit_code }
  claim before io.report(_, line) {
    any run failed failure {
      line.bytes == "error: " + system.unquoted_line(failure.message).bytes
    }
  }

  claim never uses Stdin except [run]
  claim never uses Stdout except [run]
  claim never uses Stdout except [io.write_stdout]
  claim never uses Log except [io.report]

  run() catch failure {
    return io.report(failure.exit_code, "error: {system.unquoted_line(failure.message)}")
  }

  0
}
