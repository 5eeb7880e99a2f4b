// The command on a spreadsheet's export, with headings, byte-order marks or carriage returns.
import server/scenarios
import ./lot_reports { falling_lot, falling_report }
import ./main { expect_error, expect_report }

test "--header skips a row of headings, wherever the comments are" with scenarios {
  (arguments, top, bounds) = each(
    ("--header", "time,tested,germinated\n", "8.646 11.354"),
    ("--conf 90 --header", "# cold room\n\n2026 ageing test\n# first sample\n", "8.870 11.130"),
    ("--header", "# of years,Sown,Germinated\n", "8.646 11.354"),
  )
  expect_report(arguments, top + falling_lot, falling_report(bounds))
}

test "headings in the form of data count as a test" with scenarios {
  expected = """
    trend falling
    slope -0.12815516 se 0.01208741
    deviance 0.000 df 1
    lot A deviance 0.000 intercept 1.281552 se 0.148930 half-life 10.000 interval bounded 8.646 11.354
    lot Lot deviance 0.000 intercept 2.749193 se 0.341406 half-life 21.452 interval bounded 19.040 23.542
    """
  expect_report(
    "--lots --header",
    "Lot,26,100,28\nA,0,100,90\nA,10,100,50\nA,20,100,10\n",
    expected,
  )
}

test "a spreadsheet's export of a collection" with scenarios {
  text = "\u{feff}Accession,Years at 5 °C,Seeds sown,\"Germinated, day 28\"\r\n"
    + "B,0,100,95\r\nA,0,100,90\r\nA,10,100,50\r\nB,10,100,70\r\nA,20,100,10\r\nB,20,100,22\r\n"
    + "C,5,20,20\r\n"
  expected = """
    trend falling
    slope -0.12546353 se 0.00865834
    deviance 0.335 df 3
    lot A deviance 0.050 intercept 1.254635 se 0.122318 half-life 10.000 interval bounded 8.638 11.362 standard 85 time 1.739 interval bounded -0.190 3.360
    lot B deviance 0.285 intercept 1.740617 se 0.139096 half-life 13.873 interval bounded 12.499 15.301 standard 85 time 5.613 interval bounded 3.809 7.162
    lot C all-germinated
    """
  expect_report("--lots --header --standard 85", text, expected)
}

test "a byte-order mark hides no test, comment or blank line" with scenarios {
  (arguments, top) = each(
    ("--header", "\u{feff}"),
    ("--header", "\u{feff}# cold room\r\n\u{feff}\r\ntime,tested,germinated\r\n"),
    ("", "\u{feff}"),
  )
  expected = """
    trend falling
    intercept 1.493072 se 0.160452
    slope -0.11156109 se 0.01156590
    deviance 19.700 df 1
    half-life 13.383
    interval bounded 11.897 15.008
    """
  expect_report(arguments, "{top}0,100,99\n10,100,50\n20,100,30\n", expected)
}

test "a byte-order mark hides no lot in joined exports" with scenarios {
  text = "\u{feff}C,5,20,20\r\nA,0,100,90\r\n#12,0,100,95\r\n\u{feff}A,10,100,50\r\nA,20,100,10\r\n"
  expected = """
    trend falling
    slope -0.12815516 se 0.01208741
    deviance 0.000 df 1
    lot A deviance 0.000 intercept 1.281552 se 0.148930 half-life 10.000 interval bounded 8.646 11.354
    lot C all-germinated
    """
  expect_report(each("--lots --header", "--lots"), text, expected)
}

test "a byte-order mark hides no bad line" with scenarios {
  (arguments, text, message) = each(
    ("--header --lots", "\u{feff}A,0,100,101\nA,10,100,50\nA,20,100,10\n", "count line 1"),
    ("", "\u{feff}0,100,99\n \u{feff}10,100,50\n20,100,30\n", "malformed line 2"),
  )
  expect_error(arguments, text, 3, message)
}

test "a carriage return hides no test in a comment or the headings" with scenarios {
  (arguments, text, number) = each(
    ("", "\n# note\r0,100,99\n10,100,50\n20,100,30\n", 2),
    ("--header", "t,n,y\r0,100,99\n10,100,50\n20,100,30\n", 1),
    ("--header", "t,n,y\r0,100,99\r10,100,50\r20,100,30\r", 1),
    ("", "0,100,99\n10,100,50\n20,100,30\n# note\r", 4),
  )
  expect_error(arguments, text, 3, "malformed line {number}")
}
