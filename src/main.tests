// The command's reports and failures, and the helpers that run it.
import server/scenarios { CommandResult, run_command, start_command }

// Runs the real main on a simulated machine.
fn with_tool(scene: fn()) { scenarios.run(main, autostart: false, scene) }

fn expect_report(arguments: Str, text: Str, lines: Str) {
  with_tool(() => {
    expect run_command(arguments, input: text) == CommandResult { stdout: "{lines}\n" }
  })
}

fn expect_error(arguments: Str, text: Str, exit_code: Int, message: Str) {
  with_tool(() => {
    expect run_command(arguments, input: text)
      == CommandResult { exit_code, stderr: "error: {message}\n" }
  })
}

// The report on a good input, or the word for why it has no fit. This needs no simulated machine,
// so it's quick enough for generated inputs.
pub fn answer_to(text: Str, asked: options.Options) -> Text {
  var parser = input.Parser.new(asked.format)
  parser.feed(text)
  entries = parser.finish()
  report_on(entries, asked) catch no_fit { no_fit.name }
}

// SPEC.md's first example.
const falling_lot = "0,100,90\n10,100,50\n20,100,10\n"

// Its report, in which only the bounds depend on the confidence.
fn falling_report(bounds: Str) -> Text {
  """
    trend falling
    intercept 1.281552 se 0.148930
    slope -0.12815516 se 0.01208741
    deviance 0.000 df 1
    half-life 10.000
    interval bounded {bounds}
    """
}

// SPEC.md's second example.
const flat_lot = "0,40,30\n10,40,30\n"
const flat_report = """
  trend none
  intercept 0.674490 se 0.215451
  slope 0.00000000 se 0.03046939
  deviance 0.000 df 0
  half-life none
  interval outside -5.127 15.127
  """

test "a falling line" with scenarios {
  expect_report("", falling_lot, falling_report("8.646 11.354"))
}

test "comments, split lines and 99 % confidence" with scenarios {
  text = "# lot 7\n20,100,10\n\n0.0, 50, 45\n10,100,50\n00,50,45"
  expect_report("--conf 99", text, falling_report("8.197 11.803"))
}

test "a rising line, with CRLF" with scenarios {
  expected = """
    trend rising
    intercept -1.281552 se 0.148930
    slope 0.12815516 se 0.01208741
    deviance 0.000 df 1
    half-life 10.000
    interval bounded 8.646 11.354
    """
  expect_report("--conf 95", "0,100,10\r\n10,100,50\r\n20,100,90\r\n", expected)
}

test "a flat line away from 50 % excludes the times near the data" with scenarios {
  expect_report("", flat_lot, flat_report)
}

test "data that bound nothing" with scenarios {
  expected = """
    trend none
    intercept 0.210428 se 0.182363
    slope 0.00000000 se 0.01412580
    deviance 7.116 df 1
    half-life none
    interval all
    """
  expect_report("", "0,40,20\n10,40,30\n20,40,20\n", expected)
}

test "a late survivor gets its fit, with a large deviance" with scenarios {
  expected = """
    trend falling
    intercept 0.818523 se 0.115132
    slope -0.04105122 se 0.00601866
    deviance 145.042 df 3
    half-life 19.939
    interval bounded 16.797 23.839
    """
  expect_report("", "0,100,98\n10,100,80\n20,100,40\n30,100,5\n200,100,1\n", expected)
}

test "a late failure in a rising lot, from split and shuffled lines" with scenarios {
  expected = """
    trend rising
    intercept -0.818523 se 0.115132
    slope 0.04105122 se 0.00601866
    deviance 145.042 df 3
    half-life 19.939
    interval bounded 17.288 23.110
    """
  expect_report(
    "--conf 90",
    "200,100,99\n30,100,95\n20,60,35\n10,100,20\n0,100,2\n20.0,40,25\n",
    expected,
  )
}

test "two times with unequal samples are fitted exactly" with scenarios {
  expected = """
    trend rising
    intercept -1.382994 se 0.520410
    slope 0.04062183 se 0.00618482
    deviance 0.000 df 0
    half-life 34.046
    interval bounded 1.559 53.171
    """
  expect_report("--conf 99", "0,12,1\n100,271,270\n", expected)
}

test "two times are fitted exactly, even where one has nearly all the seeds" with scenarios {
  expected = """
    trend rising
    intercept -3.879762 se 0.243237
    slope 0.04847183 se 0.00655726
    deviance 0.000 df 0
    half-life 80.042
    interval bounded 63.910 106.197
    """
  expect_report("", "0,19128,1\n100,6,5\n", expected)
}

test "a survivor long after a sudden decline" with scenarios {
  expected = """
    trend falling
    intercept 0.384901 se 0.128764
    slope -0.00656477 se 0.00180875
    deviance 229.762 df 1
    half-life 58.631
    interval bounded 29.259 94.550
    """
  expect_report("", "0,100,100\n100,100,0\n1000,1,1\n", expected)
}

test "a lot that germinates only at its middle time" with scenarios {
  expected = """
    trend falling
    intercept 2.771972 se 0.841066
    slope -0.08293749 se 0.04089767
    deviance 81.709 df 1
    half-life 33.422
    interval bounded 26.442 414.326
    """
  expect_report("", "10,5,0\n19,100,100\n29,10,0\n", expected)
}

test "one survivor at the last possible time outweighs two million seeds" with scenarios {
  expected = """
    trend none
    intercept 0.001027 se 0.001253
    slope -0.00199197 se 0.00177245
    deviance 2771007.567 df 1
    half-life 0.516
    interval all
    """
  expect_report("", "0,1000000,1000000\n1,1000000,0\n20000,1,1\n", expected)
}

test "a standard adds a seventh line" with scenarios {
  seventh = "standard 85 time 1.913 interval bounded -0.430 3.683"
  expect_report("--standard 85", falling_lot, "{falling_report("8.646 11.354")}\n{seventh}")
}

test "a flat line has no time at a standard, and can't exclude its own level" with scenarios {
  (standard, interval) = each((50, "outside -5.127 15.127"), (75, "all"), (80, "all"))
  seventh = "standard {standard} time none interval {interval}"
  expect_report("--standard {standard}", flat_lot, "{flat_report}\n{seventh}")
}

test "times and counts at their limits, with the highest standard" with scenarios {
  expected = """
    trend falling
    intercept 3.090243 se 0.009387
    slope -0.00019659 se 0.00000047
    deviance 0.280 df 1
    half-life 15718.972
    interval bounded 15695.938 15741.835
    standard 99 time 3885.665 interval bounded 3809.858 3960.771
    """
  expect_report(
    "--standard 99",
    "0.001,1000000,999000\n10000,1,1\n20000.000,\t1000000\t,200000",
    expected,
  )
}

test "two lots share one slope" with scenarios {
  text = "B,0,100,95\nA,0,100,90\nA,10,100,50\nB,10,100,70\nA,20,100,10\nB,20,100,22\n"
  expected = """
    trend falling
    slope -0.12546353 se 0.00865834
    deviance 0.335 df 3
    lot A deviance 0.050 intercept 1.254635 se 0.122318 half-life 10.000 interval bounded 8.638 11.362
    lot B deviance 0.285 intercept 1.740617 se 0.139096 half-life 13.873 interval bounded 12.499 15.301
    """
  expect_report("--lots", text, expected)
}

test "a collection with a standard, and lots that can't be fitted alone" with scenarios {
  text = "# wheat, cold room\nPI-7,0,100,98\npi-7, 0 ,50,50\n10,0,200,190\n"
    + "PI-7,10,50,44\r\n9,5,100,93\n10,12.5,100,81\nPI-7,10.0,50,46\nPI-7,20,100,71\n"
    + "10,25,100,55\npi-7,15,50,50\nW/2_b.1,30,25,0\nX,0,100,100\nX,20,50,46"
  expected = """
    trend falling
    slope -0.06485766 se 0.00668187
    deviance 1.382 df 4
    lot 10 deviance 0.280 intercept 1.700269 se 0.125254 half-life 26.215 interval bounded 23.625 29.511 standard 85 time 10.235 interval bounded 7.914 12.316
    lot 9 deviance 0.000 intercept 1.800079 se 0.192943 half-life 27.754 interval bounded 22.128 34.726 standard 85 time 11.774 interval bounded 6.944 17.005
    lot PI-7 deviance 0.473 intercept 1.902803 se 0.133840 half-life 29.338 interval bounded 26.111 33.484 standard 85 time 13.358 interval bounded 10.847 15.844
    lot W/2_b.1 none-germinated
    lot X deviance 0.628 intercept 2.762400 se 0.269020 half-life 42.592 interval bounded 35.615 51.095 standard 85 time 26.612 interval bounded 20.379 33.426
    lot pi-7 all-germinated
    """
  expect_report("--standard 85 --lots --conf 90", text, expected)
}

test "a falling lot and a rising one have a shared fit, and large deviances" with scenarios {
  text = "up,0,20,0\nup,10,20,6\ndown,0,40,40\ndown,10,40,12\n"
  expected = """
    trend falling
    slope -0.11496123 se 0.02729502
    deviance 44.774 df 1
    lot down deviance 16.990 intercept 1.063513 se 0.225596 half-life 9.251 interval bounded 6.609 13.671
    lot up deviance 27.784 intercept -0.461098 se 0.258387 half-life -4.011 interval bounded -12.160 0.348
    """
  expect_report("--lots", text, expected)
}

test "a collection with no trend bounds no time" with scenarios {
  expected = """
    trend none
    slope -0.01693653 se 0.01407271
    deviance 0.030 df 1
    lot A deviance 0.019 intercept 1.264237 se 0.137829 half-life 74.646 interval outside -104.011 30.944 standard 85 time 13.450 interval all
    lot B deviance 0.011 intercept 0.109836 se 0.113325 half-life 6.485 interval all standard 85 time -54.710 interval outside -17.166 99.472
    """
  expect_report(
    "--lots --standard 85",
    "A,0,100,90\nA,10,100,86\nB,0,100,54\nB,10,100,48\n",
    expected,
  )
}

test "a rising collection, with the longest name and the lowest standard" with scenarios {
  text = "Triticum_aestivum/PI-178383.2026,0,100,12\n\tb\t,0,50,20\n"
    + "Triticum_aestivum/PI-178383.2026,10,100,55\nb,10,50,41\nc,0,50,0\nc,300,50,50\n"
  expected = """
    trend rising
    slope 0.12535768 se 0.01641022
    deviance 0.148 df 2
    lot Triticum_aestivum/PI-178383.2026 deviance 0.053 intercept -1.145641 se 0.141833 half-life 9.139 interval bounded 7.085 11.947 standard 1 time -9.419 interval bounded -17.743 -5.101
    lot b deviance 0.096 intercept -0.289525 se 0.153357 half-life 2.310 interval bounded -1.009 5.138 standard 1 time -16.248 interval bounded -27.213 -10.534
    lot c deviance 0.000 undetermined
    """
  expect_report("--conf 99 --lots --standard 1", text, expected)
}

test "a lot whose decline falls between two distant tests is undetermined" with scenarios {
  text = "A,0,100,90\nA,10,100,50\nA,20,100,10\nB,0,50,50\nB,200,50,0\n"
  expected = """
    trend falling
    slope -0.12815516 se 0.01208741
    deviance 0.000 df 2
    lot A deviance 0.000 intercept 1.281552 se 0.148930 half-life 10.000 interval bounded 8.646 11.354
    lot B deviance 0.000 undetermined
    """
  expect_report("--lots", text, expected)
}

test "a lot with a long span sets the rate, and the other gets the large deviance" with scenarios {
  text = "A,0,100,90\nA,10,100,50\nA,20,100,10\nB,0,100,95\nB,2020,100,22\n"
  expected = """
    trend falling
    slope -0.00121663 se 0.00012727
    deviance 144.164 df 2
    lot A deviance 144.138 intercept 0.012166 se 0.072373 half-life 10.000 interval bounded -109.103 129.103
    lot B deviance 0.025 intercept 1.673142 se 0.215374 half-life 1375.231 interval bounded 1179.561 1567.182
    """
  expect_report("--lots", text, expected)
}

test "--header skips a row of headings, wherever the comments are" with scenarios {
  (arguments, top, bounds) = each(
    ("--header", "time,tested,germinated\n", "8.646 11.354"),
    ("--conf 90 --header", "# cold room\n\n2026 ageing test\n# first sample\n", "8.870 11.130"),
    ("--header", "# of years,Sown,Germinated\n", "8.646 11.354"),
  )
  expect_report(arguments, top + falling_lot, falling_report(bounds))
}

test "headings in the form of data count as a test" with scenarios {
  expected = """
    trend falling
    slope -0.12815516 se 0.01208741
    deviance 0.000 df 1
    lot A deviance 0.000 intercept 1.281552 se 0.148930 half-life 10.000 interval bounded 8.646 11.354
    lot Lot deviance 0.000 intercept 2.749193 se 0.341406 half-life 21.452 interval bounded 19.040 23.542
    """
  expect_report(
    "--lots --header",
    "Lot,26,100,28\nA,0,100,90\nA,10,100,50\nA,20,100,10\n",
    expected,
  )
}

test "a spreadsheet's export of a collection" with scenarios {
  text = "\u{feff}Accession,Years at 5 °C,Seeds sown,\"Germinated, day 28\"\r\n"
    + "B,0,100,95\r\nA,0,100,90\r\nA,10,100,50\r\nB,10,100,70\r\nA,20,100,10\r\nB,20,100,22\r\n"
    + "C,5,20,20\r\n"
  expected = """
    trend falling
    slope -0.12546353 se 0.00865834
    deviance 0.335 df 3
    lot A deviance 0.050 intercept 1.254635 se 0.122318 half-life 10.000 interval bounded 8.638 11.362 standard 85 time 1.739 interval bounded -0.190 3.360
    lot B deviance 0.285 intercept 1.740617 se 0.139096 half-life 13.873 interval bounded 12.499 15.301 standard 85 time 5.613 interval bounded 3.809 7.162
    lot C all-germinated
    """
  expect_report("--lots --header --standard 85", text, expected)
}

test "a byte-order mark hides no test, comment or blank line" with scenarios {
  (arguments, top) = each(
    ("--header", "\u{feff}"),
    ("--header", "\u{feff}# cold room\r\n\u{feff}\r\ntime,tested,germinated\r\n"),
    ("", "\u{feff}"),
  )
  expected = """
    trend falling
    intercept 1.493072 se 0.160452
    slope -0.11156109 se 0.01156590
    deviance 19.700 df 1
    half-life 13.383
    interval bounded 11.897 15.008
    """
  expect_report(arguments, "{top}0,100,99\n10,100,50\n20,100,30\n", expected)
}

test "a byte-order mark hides no lot in joined exports" with scenarios {
  text = "\u{feff}C,5,20,20\r\nA,0,100,90\r\n#12,0,100,95\r\n\u{feff}A,10,100,50\r\nA,20,100,10\r\n"
  expected = """
    trend falling
    slope -0.12815516 se 0.01208741
    deviance 0.000 df 1
    lot A deviance 0.000 intercept 1.281552 se 0.148930 half-life 10.000 interval bounded 8.646 11.354
    lot C all-germinated
    """
  expect_report(each("--lots --header", "--lots"), text, expected)
}

test "a byte-order mark hides no bad line" with scenarios {
  (arguments, text, message) = each(
    ("--header --lots", "\u{feff}A,0,100,101\nA,10,100,50\nA,20,100,10\n", "count line 1"),
    ("", "\u{feff}0,100,99\n \u{feff}10,100,50\n20,100,30\n", "malformed line 2"),
  )
  expect_error(arguments, text, 3, message)
}

test "a carriage return hides no test in a comment or the headings" with scenarios {
  (arguments, text, number) = each(
    ("", "\n# note\r0,100,99\n10,100,50\n20,100,30\n", 2),
    ("--header", "t,n,y\r0,100,99\n10,100,50\n20,100,30\n", 1),
    ("--header", "t,n,y\r0,100,99\r10,100,50\r20,100,30\r", 1),
    ("", "0,100,99\n10,100,50\n20,100,30\n# note\r", 4),
  )
  expect_error(arguments, text, 3, "malformed line {number}")
}

test "each failure has its word and its exit code" with scenarios {
  (arguments, text, exit_code, message) = each(
    ("", "0,10,10\n10,10,5\n20,10,0\n", 4, "separated"),
    ("", "0,100,100\n10,100,100\n20,100,40\n30,100,0\n200,100,0\n", 4, "separated"),
    ("", "5,10,10\n5.000,10,3\n", 4, "times"),
    ("", "# nothing yet\n\n", 3, "empty"),
    ("", "0,10,9\n10,10\n20,10,11\n", 3, "malformed line 2"),
    ("", "0,10,11\n10,10,5\n", 3, "count line 1"),
    ("", "0,10,9\n20000.001,10,5\n", 3, "range line 2"),
    ("", "0,100,90\n10,99999999999999999999999,999999999999999999999999\n", 3, "range line 2"),
    ("--conf 80", "", 2, "usage"),
    ("", "", 3, "empty"),
    ("--lots", "A,0,10,10\nA,10,10,5\nB,20,10,6\nB,30,10,0\n", 4, "separated"),
    ("--lots", "A,0,100,90\nB,10,100,50\nC,20,100,10\nA,0.0,50,44\n", 4, "times"),
    ("--lots", "A,0,100,90\n\nPI 7,10,100,101\n", 3, "malformed line 3"),
    (
      "--lots",
      "Triticum_aestivum/PI-178383.2026,0,100,90\nTriticum_aestivum/PI-178383.2026x,10,100,50\n",
      3,
      "malformed line 2",
    ),
    ("--lots", "0,100,90\n10,100,50\n", 3, "malformed line 1"),
    ("", "A,0,100,90\nA,10,100,50\n", 3, "malformed line 1"),
    ("--lots", "# nothing yet\n", 3, "empty"),
    ("--header", "\ntime,tested,germinated\n0,100,90\n10,100,101\n", 3, "count line 4"),
    (
      "--header --lots",
      "lot,time,tested,germinated\nA,0,100,90\nA,10,100,50\n"
        + "lot,time,tested,germinated\nB,0,100,95\n",
      3,
      "malformed line 4",
    ),
    ("--header", "# nothing yet\ntime,tested,germinated", 3, "empty"),
    ("--header", "", 3, "empty"),
    ("", "time,tested,germinated\n0,100,90\n10,100,50\n20,100,10\n", 3, "malformed line 1"),
    (
      "--header --lots --header",
      "time,tested,germinated\n0,100,90\n10,100,50\n20,100,10\n",
      2,
      "usage",
    ),
  )
  expect_error(arguments, text, exit_code, message)
}

test "too many lines" with scenarios {
  expect_error("", "1,2,1\n".repeat(10_001), 3, "toomany line 10001")
}

test "any other command line is a usage error" with scenarios {
  arguments = each(
    "--conf",
    "--CONF 95",
    "--conf 095",
    "--conf=95",
    "--conf 95 x",
    "--conf 95 --conf 95",
    "--standard 05",
    "95",
    "--help",
    "--",
    "''",
  )
  expect_error(arguments, "0,100,90\n10,100,10\n", 2, "usage")
}

test "a usage error doesn't wait for input" with scenarios {
  with_tool(() => { expect start_command("--conf 80").wait_for_exit(1m) == 2 })
}
