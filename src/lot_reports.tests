// The command's whole report on a single lot.
import server/scenarios
import ./main { expect_report }

// SPEC.md's first example.
pub const falling_lot = "0,100,90\n10,100,50\n20,100,10\n"

// Its report, in which only the bounds depend on the confidence.
pub fn falling_report(bounds: Str) -> Text {
  """
    trend falling
    intercept 1.281552 se 0.148930
    slope -0.12815516 se 0.01208741
    deviance 0.000 df 1
    half-life 10.000
    interval bounded {bounds}
    """
}

// SPEC.md's second example.
const flat_lot = "0,40,30\n10,40,30\n"
const flat_report = """
  trend none
  intercept 0.674490 se 0.215451
  slope 0.00000000 se 0.03046939
  deviance 0.000 df 0
  half-life none
  interval outside -5.127 15.127
  """

test "a falling line" with scenarios {
  expect_report("", falling_lot, falling_report("8.646 11.354"))
}

test "comments, split lines and 99 % confidence" with scenarios {
  text = "# lot 7\n20,100,10\n\n0.0, 50, 45\n10,100,50\n00,50,45"
  expect_report("--conf 99", text, falling_report("8.197 11.803"))
}

test "a rising line, with CRLF" with scenarios {
  expected = """
    trend rising
    intercept -1.281552 se 0.148930
    slope 0.12815516 se 0.01208741
    deviance 0.000 df 1
    half-life 10.000
    interval bounded 8.646 11.354
    """
  expect_report("--conf 95", "0,100,10\r\n10,100,50\r\n20,100,90\r\n", expected)
}

test "a flat line away from 50 % excludes the times near the data" with scenarios {
  expect_report("", flat_lot, flat_report)
}

test "data that bound nothing" with scenarios {
  expected = """
    trend none
    intercept 0.210428 se 0.182363
    slope 0.00000000 se 0.01412580
    deviance 7.116 df 1
    half-life none
    interval all
    """
  expect_report("", "0,40,20\n10,40,30\n20,40,20\n", expected)
}

test "a late survivor gets its fit, with a large deviance" with scenarios {
  expected = """
    trend falling
    intercept 0.818523 se 0.115132
    slope -0.04105122 se 0.00601866
    deviance 145.042 df 3
    half-life 19.939
    interval bounded 16.797 23.839
    """
  expect_report("", "0,100,98\n10,100,80\n20,100,40\n30,100,5\n200,100,1\n", expected)
}

test "a late failure in a rising lot, from split and shuffled lines" with scenarios {
  expected = """
    trend rising
    intercept -0.818523 se 0.115132
    slope 0.04105122 se 0.00601866
    deviance 145.042 df 3
    half-life 19.939
    interval bounded 17.288 23.110
    """
  expect_report(
    "--conf 90",
    "200,100,99\n30,100,95\n20,60,35\n10,100,20\n0,100,2\n20.0,40,25\n",
    expected,
  )
}

test "two times with unequal samples are fitted exactly" with scenarios {
  expected = """
    trend rising
    intercept -1.382994 se 0.520410
    slope 0.04062183 se 0.00618482
    deviance 0.000 df 0
    half-life 34.046
    interval bounded 1.559 53.171
    """
  expect_report("--conf 99", "0,12,1\n100,271,270\n", expected)
}

test "two times are fitted exactly, even where one has nearly all the seeds" with scenarios {
  expected = """
    trend rising
    intercept -3.879762 se 0.243237
    slope 0.04847183 se 0.00655726
    deviance 0.000 df 0
    half-life 80.042
    interval bounded 63.910 106.197
    """
  expect_report("", "0,19128,1\n100,6,5\n", expected)
}

test "a survivor long after a sudden decline" with scenarios {
  expected = """
    trend falling
    intercept 0.384901 se 0.128764
    slope -0.00656477 se 0.00180875
    deviance 229.762 df 1
    half-life 58.631
    interval bounded 29.259 94.550
    """
  expect_report("", "0,100,100\n100,100,0\n1000,1,1\n", expected)
}

test "a lot that germinates only at its middle time" with scenarios {
  expected = """
    trend falling
    intercept 2.771972 se 0.841066
    slope -0.08293749 se 0.04089767
    deviance 81.709 df 1
    half-life 33.422
    interval bounded 26.442 414.326
    """
  expect_report("", "10,5,0\n19,100,100\n29,10,0\n", expected)
}

test "one survivor at the last possible time outweighs two million seeds" with scenarios {
  expected = """
    trend none
    intercept 0.001027 se 0.001253
    slope -0.00199197 se 0.00177245
    deviance 2771007.567 df 1
    half-life 0.516
    interval all
    """
  expect_report("", "0,1000000,1000000\n1,1000000,0\n20000,1,1\n", expected)
}

test "a standard adds a seventh line" with scenarios {
  seventh = "standard 85 time 1.913 interval bounded -0.430 3.683"
  expect_report("--standard 85", falling_lot, "{falling_report("8.646 11.354")}\n{seventh}")
}

test "a flat line has no time at a standard, and can't exclude its own level" with scenarios {
  (standard, interval) = each((50, "outside -5.127 15.127"), (75, "all"), (80, "all"))
  seventh = "standard {standard} time none interval {interval}"
  expect_report("--standard {standard}", flat_lot, "{flat_report}\n{seventh}")
}

test "times and counts at their limits, with the highest standard" with scenarios {
  expected = """
    trend falling
    intercept 3.090243 se 0.009387
    slope -0.00019659 se 0.00000047
    deviance 0.280 df 1
    half-life 15718.972
    interval bounded 15695.938 15741.835
    standard 99 time 3885.665 interval bounded 3809.858 3960.771
    """
  expect_report(
    "--standard 99",
    "0.001,1000000,999000\n10000,1,1\n20000.000,\t1000000\t,200000",
    expected,
  )
}
