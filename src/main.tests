// The helpers that run the command, and its failures. Its reports are in lot_reports.tests,
// collection_reports.tests and exports.tests, and what holds of all of them is in promises.tests.
import server/scenarios { CommandResult, run_command, start_command }

// Runs the real main on a simulated machine.
fn with_tool(scene: fn()) { scenarios.run(main, autostart: false, scene) }

pub fn expect_report(arguments: Str, text: Str, lines: Str) {
  with_tool(() => {
    expect run_command(arguments, input: text) == CommandResult { stdout: "{lines}\n" }
  })
}

pub fn expect_error(arguments: Str, text: Str, exit_code: Int, message: Str) {
  with_tool(() => {
    expect run_command(arguments, input: text)
      == CommandResult { exit_code, stderr: "error: {message}\n" }
  })
}

// The report on a good input, or the word for why it has no fit. This needs no simulated machine,
// so it's quick enough for generated inputs.
pub fn answer_to(text: Str, asked: options.Options) -> Text {
  var parser = input.Parser.new(asked.format)
  parser.feed(text)
  entries = parser.finish()
  report_on(entries, asked) catch no_fit { no_fit.name }
}

test "each failure has its word and its exit code" with scenarios {
  (arguments, text, exit_code, message) = each(
    ("", "0,10,10\n10,10,5\n20,10,0\n", 4, "separated"),
    ("", "0,100,100\n10,100,100\n20,100,40\n30,100,0\n200,100,0\n", 4, "separated"),
    ("", "5,10,10\n5.000,10,3\n", 4, "times"),
    ("", "# nothing yet\n\n", 3, "empty"),
    ("", "0,10,9\n10,10\n20,10,11\n", 3, "malformed line 2"),
    ("", "0,10,11\n10,10,5\n", 3, "count line 1"),
    ("", "0,10,9\n20000.001,10,5\n", 3, "range line 2"),
    ("", "0,100,90\n10,99999999999999999999999,999999999999999999999999\n", 3, "range line 2"),
    ("--conf 80", "", 2, "usage"),
    ("", "", 3, "empty"),
    ("--lots", "A,0,10,10\nA,10,10,5\nB,20,10,6\nB,30,10,0\n", 4, "separated"),
    ("--lots", "A,0,100,90\nB,10,100,50\nC,20,100,10\nA,0.0,50,44\n", 4, "times"),
    ("--lots", "A,0,100,90\n\nPI 7,10,100,101\n", 3, "malformed line 3"),
    (
      "--lots",
      "Triticum_aestivum/PI-178383.2026,0,100,90\nTriticum_aestivum/PI-178383.2026x,10,100,50\n",
      3,
      "malformed line 2",
    ),
    ("--lots", "0,100,90\n10,100,50\n", 3, "malformed line 1"),
    ("", "A,0,100,90\nA,10,100,50\n", 3, "malformed line 1"),
    ("--lots", "# nothing yet\n", 3, "empty"),
    ("--header", "\ntime,tested,germinated\n0,100,90\n10,100,101\n", 3, "count line 4"),
    (
      "--header --lots",
      "lot,time,tested,germinated\nA,0,100,90\nA,10,100,50\n"
        + "lot,time,tested,germinated\nB,0,100,95\n",
      3,
      "malformed line 4",
    ),
    ("--header", "# nothing yet\ntime,tested,germinated", 3, "empty"),
    ("--header", "", 3, "empty"),
    ("", "time,tested,germinated\n0,100,90\n10,100,50\n20,100,10\n", 3, "malformed line 1"),
    (
      "--header --lots --header",
      "time,tested,germinated\n0,100,90\n10,100,50\n20,100,10\n",
      2,
      "usage",
    ),
  )
  expect_error(arguments, text, exit_code, message)
}

test "too many lines" with scenarios {
  expect_error("", "1,2,1\n".repeat(10_001), 3, "toomany line 10001")
}

test "any other command line is a usage error" with scenarios {
  arguments = each(
    "--conf",
    "--CONF 95",
    "--conf 095",
    "--conf=95",
    "--conf 95 x",
    "--conf 95 --conf 95",
    "--standard 05",
    "95",
    "--help",
    "--",
    "''",
  )
  expect_error(arguments, "0,100,90\n10,100,10\n", 2, "usage")
}

test "a usage error doesn't wait for input" with scenarios {
  with_tool(() => { expect start_command("--conf 80").wait_for_exit(1m) == 2 })
}
