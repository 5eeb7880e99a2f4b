import sim
import tasks
import ./records
import ./single

test "a tie in the stored value goes to the even digit" {
  expect fixed(0.0625, 3) == "0.062"
  expect fixed(-0.1875, 3) == "-0.188"
  expect fixed(0.0005, 3) == "0.001"  // This is stored just above the tie.
  expect fixed(1.0005, 3) == "1.000"  // And this just below it.
}

test "zero has no sign, and nothing has an exponent" {
  expect fixed(each(0.0, -0.0, -0.0004, -1e-300), 3) == "0.000"
  expect fixed(-1e-8, 8) == "-0.00000001"
  expect fixed(1e21, 3) == "1000000000000000000000.000"
}

test "symmetric data have their half-life exactly in the middle, so a tie is seen as one" {
  germinated = each(51..100)
  groups =
    records.merge([records.check(0, 100, germinated), records.check(125, 100, 100 - germinated)])
  expect render(single.fit(groups), Options {}).contains("\nhalf-life 0.062\n")
}

test "a number that isn't finite is a bug, which is neither printed nor blamed on the data" {
  var fit = single.fit_records([records.check(0, 100, 90), records.check(10_000, 100, 10)])
  expect render(fit, Options {}).starts_with("trend falling\n")

  bad = each(F64.nan(), F64.infinity())
  match each(0..8) {
    0 => fit.line.level = bad
    1 => fit.line.slope = bad
    2 => fit.line.origin = bad
    3 => fit.covariance.level = bad
    4 => fit.covariance.cross = bad
    5 => fit.covariance.slope = bad
    6 => fit.covariance.slope = -1.0
    else => fit.deviance = bad
  }

  sim.allow_panics(1)
  expect tasks.isolated(() => render(fit, Options {})) fails tasks.StopReport(_)
}

test "the trend follows the slope's sign, even where the slope prints as zero" {
  (late, trend) = each((499_970, "falling"), (500_030, "rising"))
  lines = List.filled(5000, records.check(0, 1_000_000, 500_000))
    + List.filled(5000, records.check(20_000_000, 1_000_000, late))
  printed = render(single.fit_records(lines), Options {})
  expect printed.starts_with("trend {trend}\n")
  expect printed.contains("\nslope 0.00000000 se ")
}
