// The command's whole report on a collection.
import server/scenarios
import ./main { expect_report }

test "two lots share one slope" with scenarios {
  text = "B,0,100,95\nA,0,100,90\nA,10,100,50\nB,10,100,70\nA,20,100,10\nB,20,100,22\n"
  expected = """
    trend falling
    slope -0.12546353 se 0.00865834
    deviance 0.335 df 3
    lot A deviance 0.050 intercept 1.254635 se 0.122318 half-life 10.000 interval bounded 8.638 11.362
    lot B deviance 0.285 intercept 1.740617 se 0.139096 half-life 13.873 interval bounded 12.499 15.301
    """
  expect_report("--lots", text, expected)
}

test "a collection with a standard, and lots that can't be fitted alone" with scenarios {
  text = "# wheat, cold room\nPI-7,0,100,98\npi-7, 0 ,50,50\n10,0,200,190\n"
    + "PI-7,10,50,44\r\n9,5,100,93\n10,12.5,100,81\nPI-7,10.0,50,46\nPI-7,20,100,71\n"
    + "10,25,100,55\npi-7,15,50,50\nW/2_b.1,30,25,0\nX,0,100,100\nX,20,50,46"
  expected = """
    trend falling
    slope -0.06485766 se 0.00668187
    deviance 1.382 df 4
    lot 10 deviance 0.280 intercept 1.700269 se 0.125254 half-life 26.215 interval bounded 23.625 29.511 standard 85 time 10.235 interval bounded 7.914 12.316
    lot 9 deviance 0.000 intercept 1.800079 se 0.192943 half-life 27.754 interval bounded 22.128 34.726 standard 85 time 11.774 interval bounded 6.944 17.005
    lot PI-7 deviance 0.473 intercept 1.902803 se 0.133840 half-life 29.338 interval bounded 26.111 33.484 standard 85 time 13.358 interval bounded 10.847 15.844
    lot W/2_b.1 none-germinated
    lot X deviance 0.628 intercept 2.762400 se 0.269020 half-life 42.592 interval bounded 35.615 51.095 standard 85 time 26.612 interval bounded 20.379 33.426
    lot pi-7 all-germinated
    """
  expect_report("--standard 85 --lots --conf 90", text, expected)
}

test "a falling lot and a rising one have a shared fit, and large deviances" with scenarios {
  text = "up,0,20,0\nup,10,20,6\ndown,0,40,40\ndown,10,40,12\n"
  expected = """
    trend falling
    slope -0.11496123 se 0.02729502
    deviance 44.774 df 1
    lot down deviance 16.990 intercept 1.063513 se 0.225596 half-life 9.251 interval bounded 6.609 13.671
    lot up deviance 27.784 intercept -0.461098 se 0.258387 half-life -4.011 interval bounded -12.160 0.348
    """
  expect_report("--lots", text, expected)
}

test "a collection with no trend bounds no time" with scenarios {
  expected = """
    trend none
    slope -0.01693653 se 0.01407271
    deviance 0.030 df 1
    lot A deviance 0.019 intercept 1.264237 se 0.137829 half-life 74.646 interval outside -104.011 30.944 standard 85 time 13.450 interval all
    lot B deviance 0.011 intercept 0.109836 se 0.113325 half-life 6.485 interval all standard 85 time -54.710 interval outside -17.166 99.472
    """
  expect_report(
    "--lots --standard 85",
    "A,0,100,90\nA,10,100,86\nB,0,100,54\nB,10,100,48\n",
    expected,
  )
}

test "a rising collection, with the longest name and the lowest standard" with scenarios {
  text = "Triticum_aestivum/PI-178383.2026,0,100,12\n\tb\t,0,50,20\n"
    + "Triticum_aestivum/PI-178383.2026,10,100,55\nb,10,50,41\nc,0,50,0\nc,300,50,50\n"
  expected = """
    trend rising
    slope 0.12535768 se 0.01641022
    deviance 0.148 df 2
    lot Triticum_aestivum/PI-178383.2026 deviance 0.053 intercept -1.145641 se 0.141833 half-life 9.139 interval bounded 7.085 11.947 standard 1 time -9.419 interval bounded -17.743 -5.101
    lot b deviance 0.096 intercept -0.289525 se 0.153357 half-life 2.310 interval bounded -1.009 5.138 standard 1 time -16.248 interval bounded -27.213 -10.534
    lot c deviance 0.000 undetermined
    """
  expect_report("--conf 99 --lots --standard 1", text, expected)
}

test "a lot whose decline falls between two distant tests is undetermined" with scenarios {
  text = "A,0,100,90\nA,10,100,50\nA,20,100,10\nB,0,50,50\nB,200,50,0\n"
  expected = """
    trend falling
    slope -0.12815516 se 0.01208741
    deviance 0.000 df 2
    lot A deviance 0.000 intercept 1.281552 se 0.148930 half-life 10.000 interval bounded 8.646 11.354
    lot B deviance 0.000 undetermined
    """
  expect_report("--lots", text, expected)
}

test "a lot with a long span sets the rate, and the other gets the large deviance" with scenarios {
  text = "A,0,100,90\nA,10,100,50\nA,20,100,10\nB,0,100,95\nB,2020,100,22\n"
  expected = """
    trend falling
    slope -0.00121663 se 0.00012727
    deviance 144.164 df 2
    lot A deviance 144.138 intercept 0.012166 se 0.072373 half-life 10.000 interval bounded -109.103 129.103
    lot B deviance 0.025 intercept 1.673142 se 0.215374 half-life 1375.231 interval bounded 1179.561 1567.182
    """
  expect_report("--lots", text, expected)
}
