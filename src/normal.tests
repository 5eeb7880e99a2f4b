// x, Φ(x), ln Φ(x) and φ(x)/Φ(x), worked out to 400 digits by mpmath.
const known: List<(F64, F64, F64, F64)> = [
  (-1000000.0, 0.0, -500000000014.73444, 1000000.000001),
  (-1000.0, 0.0, -500007.82669481216, 1000.000999998),
  (-40.0, 0.0, -804.6084420137538, 40.02496884720726),
  (-37.0, 5.725571222524577e-300, -689.0305855768906, 37.02698768612699),
  (-20.0, 2.7536241186062337e-89, -203.91715537109727, 20.04975306852785),
  (-8.5, 9.479534822203318e-18, -39.19739642821767, 8.614595320165172),
  (-5.001, 2.851685632231761e-07, -15.07018538160944, 5.18747127610326),
  (-5.0, 2.866515718791939e-07, -15.064998393988725, 5.186503967125842),
  (-3.3, 0.0004834241423837775, -7.634616148071127, 3.563266266677637),
  (-1.0, 0.15865525393145705, -1.8410216450092636, 1.525135276160981),
  (-0.001, 0.49960105778608893, -0.6939453834669652, 0.7985212895629114),
  (0.0, 0.5, -0.6931471805599453, 0.7978845608028654),
  (0.001, 0.500398942213911, -0.6923496142726883, 0.7972480500564331),
  (1.0, 0.8413447460685429, -0.17275377902344988, 0.2875999709391784),
  (3.3, 0.9995165758576162, -0.00048354102950672, 0.0017234020732229114),
  (5.001, 0.9999997148314368, -2.8516860388373856e-07, 1.4793041524189023e-06),
  (8.5, 1.0, -9.479534822203318e-18, 8.16623563166955e-17),
  (20.0, 1.0, -2.7536241186062337e-89, 5.520948362159764e-88),
  (37.0, 1.0, -5.725571222524577e-300, 2.1200065515246056e-298),
]

fn is_accurate(value: F64, exact: F64) -> Bool { (value - exact).abs() <= 1e-12 * exact.abs() }

test "values are accurate in the middle and in both tails" {
  for (x, exact_cdf, exact_ln_cdf, exact_ratio) in known {
    expect is_accurate(cdf(x), exact_cdf)
    expect is_accurate(ln_cdf(x), exact_ln_cdf)
    expect is_accurate(density_over_cdf(x), exact_ratio)
  }
}

test "the continued fraction agrees with erfc wherever both work" {
  for hundredths in 500..3700 {
    x = -F64(hundredths) / 100.0
    expect is_accurate(density_over_cdf(x), density(x) / cdf(x))
    expect is_accurate(ln_cdf(x), cdf(x).ln())
  }
}

test "known probits" {
  expect probit(7, 7) == 0.0
  expect is_accurate(probit(90, 10), 1.2815515655446004)
  expect is_accurate(probit(1, 9_999_999_999), -6.361340902404057)
}

type Seeds = Int where 1 <= it <= 10_000_000_000

test "probit inverts cdf, and is odd" (successes: Seeds, failures: Seeds) {
  x = probit(successes, failures)
  expect is_accurate(cdf(x), F64(successes) / F64(successes + failures))
  expect probit(failures, successes) == -x
}
