// These tests run the real main on a simulated machine.
import server/scenarios { CommandResult, run_command, start_command }

fn with_tool(scene: fn()) { scenarios.run(main, autostart: false, scene) }

fn expect_report(arguments: Str, text: Str, lines: Str) {
  with_tool(() => {
    expect run_command(arguments, input: text) == CommandResult { stdout: "{lines}\n" }
  })
}

fn expect_error(arguments: Str, text: Str, exit_code: Int, message: Str) {
  with_tool(() => {
    expect run_command(arguments, input: text)
      == CommandResult { exit_code, stderr: "error: {message}\n" }
  })
}

test "a falling line" with scenarios {
  expected = """
    trend falling
    intercept 1.281552 se 0.148930
    slope -0.12815516 se 0.01208741
    deviance 0.000 df 1
    half-life 10.000
    interval bounded 8.646 11.354
    """
  expect_report("", "0,100,90\n10,100,50\n20,100,10\n", expected)
}

test "comments, split lines and 99 % confidence" with scenarios {
  expected = """
    trend falling
    intercept 1.281552 se 0.148930
    slope -0.12815516 se 0.01208741
    deviance 0.000 df 1
    half-life 10.000
    interval bounded 8.197 11.803
    """
  expect_report("--conf 99", "# lot 7\n20,100,10\n\n0.0, 50, 45\n10,100,50\n00,50,45", expected)
}

test "a rising line, with CRLF" with scenarios {
  expected = """
    trend rising
    intercept -1.281552 se 0.148930
    slope 0.12815516 se 0.01208741
    deviance 0.000 df 1
    half-life 10.000
    interval bounded 8.646 11.354
    """
  expect_report("--conf 95", "0,100,10\r\n10,100,50\r\n20,100,90\r\n", expected)
}

test "a flat line away from 50 % excludes the times near the data" with scenarios {
  expected = """
    trend none
    intercept 0.674490 se 0.215451
    slope 0.00000000 se 0.03046939
    deviance 0.000 df 0
    half-life none
    interval outside -5.127 15.127
    """
  expect_report("", "0,40,30\n10,40,30\n", expected)
}

test "data that bound nothing" with scenarios {
  expected = """
    trend none
    intercept 0.210428 se 0.182363
    slope 0.00000000 se 0.01412580
    deviance 7.116 df 1
    half-life none
    interval all
    """
  expect_report("", "0,40,20\n10,40,30\n20,40,20\n", expected)
}

test "each failure has its word and its exit code" with scenarios {
  (arguments, text, exit_code, message) = each(
    ("", "0,10,10\n10,10,5\n20,10,0\n", 4, "separated"),
    ("", "5,10,10\n5.000,10,3\n", 4, "times"),
    ("", "# nothing yet\n\n", 3, "empty"),
    ("", "0,10,9\n10,10\n20,10,11\n", 3, "malformed line 2"),
    ("", "0,10,11\n10,10,5\n", 3, "count line 1"),
    ("", "0,10,9\n20000.001,10,5\n", 3, "range line 2"),
    ("--conf 80", "", 2, "usage"),
    ("", "", 3, "empty"),
    ("", "0,100,100\n1,100,0\n10,1,1\n", 4, "nonconvergence"),
  )
  expect_error(arguments, text, exit_code, message)
}

test "too many lines" with scenarios {
  expect_error("", "1,2,1\n".repeat(10_001), 3, "toomany line 10001")
}

test "any other command line is a usage error" with scenarios {
  arguments = each(
    "--conf",
    "--conf 095",
    "--conf=95",
    "--conf 95 x",
    "--conf 95 --conf 95",
    "95",
    "--help",
    "--",
    "''",
  )
  expect_error(arguments, "0,100,90\n10,100,10\n", 2, "usage")
}

test "a usage error doesn't wait for input" with scenarios {
  with_tool(() => { expect start_command("--conf 80").wait_for_exit(1m) == 2 })
}
