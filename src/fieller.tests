import ./regression { Covariance }

// A fit about time 10, whose slope has a standard error of 1.
fn fit_of(level: F64, slope: F64, cross: F64 = 0.0, mean_time: F64 = 10.0) -> Fit {
  Fit {
    line: Line { origin: 10.0, level, slope },
    covariance: Covariance { origin: 10.0, level: 1.0, cross, slope: 1.0 },
    mean_time,
    deviance: 0.0,
    degrees_of_freedom: 0,
  }
}

test "the half-life may be negative, and is none for a flat line" {
  expect half_life(fit_of(-30.0, -2.0)) == -5.0
  expect half_life(fit_of(0.0, each(1e-6, -1e-6))) == 10.0
  expect half_life(fit_of(1.0, each(0.0, 0.99e-6, -0.99e-6))) is none
}

type Hundredths = Int where -600 <= it <= 600
type Correlation = Int where -70 <= it <= 70

test "the interval holds just the times that meet R10's inequality" (
  level: Hundredths,
  slope: Hundredths,
  correlation: Correlation,
  confidence: Confidence,
) {
  fit = fit_of(F64(level) / 100.0, F64(slope) / 100.0, F64(correlation) / 100.0)
  found = interval(fit, confidence)
  expect (found is :bounded(_, _)) == (fit.line.slope.abs() > confidence.z)
  for tenths in -200..400 {
    time = F64(tenths) / 10.0
    is_inside = match found {
      :bounded(low, high) => low <= time <= high
      :outside(low, high) => time <= low or time >= high
      :all => true
    }

    expect is_inside == (fit.line.at(time).abs() <= confidence.z * fit.covariance.at(time).sqrt())
  }
}

test "a slope on the edge of significance counts as just short of it, about the mean time" {
  z = Confidence.ninety_five.z
  slope = z * each(1.0 - 4e-10, 1.0, 1.0 + 4e-10)
  :outside(low, high) = interval(fit_of(1.0, slope, mean_time: 5000.0), :ninety_five)
    else panic("the set should be unbounded")

  // R10's quadratic as the spec writes it, with the time measured from the mean.
  a = 1.0 + slope * 4990.0
  p = -1e-9 * z * z
  q = a * slope - z * z * 4990.0
  r = a * a - z * z * (1.0 + 4990.0 * 4990.0)
  root = (q * q - p * r).sqrt()
  expect (low - (5000.0 - r / (q + root))).abs() <= 1e-6
  expect (high - (5000.0 - (q + root) / p)).abs() <= 1e-9 * high
}

test "a slope just past the edge is significant" {
  expect interval(fit_of(1.0, Confidence.ninety.z * (1.0 + 6e-10)), :ninety) is :bounded(_, _)
}

test "the bounds keep their digits just past the edge, on either side of the origin" {
  // With P near 0, one root is near that of 2Q·u + R, and the other is far away.
  z = Confidence.ninety.z
  a = each(3.0, -3.0)
  b = z * (1.0 + 6e-10) * each(1.0, -1.0)
  :bounded(low, high) = interval(fit_of(a, b), :ninety) else panic("the set should be bounded")
  linear_root = -(a * a - z * z) / (2.0 * a * b)
  expected = 10.0 + linear_root - (b * b - z * z) * linear_root * linear_root / (2.0 * a * b)
  expect (if a * b > 0.0 { high } else { low }).is_near(expected, 1e-12)
}

test "a set that leaves out no time is all, even where its two roots meet" {
  z = Confidence.ninety_five.z
  expect interval(fit_of(z, 0.0), :ninety_five) is :all
  expect interval(fit_of(z * (1.0 + 1e-12), 0.0), :ninety_five) is :outside(_, _)
}

// The factors are powers of two, so nothing rounds differently.
test "the edges of R9 and R10 don't depend on the unit of time" {
  z = Confidence.ninety_five.z
  slope = each(0.99e-6, 1.01e-6, z * (1.0 - 6e-10), z, z * (1.0 + 4e-10), z * (1.0 + 6e-10))
  factor = each(1024.0, 1.0 / 1024.0)
  fit = fit_of(3.0, slope)
  rescaled = Fit {
    ..fit,
    line: fit.line.rescaled(factor),
    covariance: fit.covariance.rescaled(factor),
    mean_time: fit.mean_time / factor,
  }

  expect half_life(rescaled) == half_life(fit).map(time => time / factor)
  expect interval(rescaled, :ninety_five) == match interval(fit, :ninety_five) {
    :bounded(low, high) => :bounded(low / factor, high / factor)
    :outside(low, high) => :outside(low / factor, high / factor)
    :all => :all
  }
}

test "each z leaves its confidence between the two tails" {
  confidence = each(Confidence.all)
  percent = confidence.percent.to_float() else panic("it should be a number")
  expect (200.0 * normal.cdf(-confidence.z) / (100.0 - percent)).is_near(1.0, 1e-14)
}

test "at a standard's time, the fitted viability is the standard" {
  fit = fit_of(0.7, -3.0)
  for standard in 1..=99 {
    time = half_life(measured_from(fit, standard)) else panic("the line isn't flat")
    expect normal.cdf(fit.line.at(time)).is_near(F64(standard) / 100.0, 1e-13)
  }

  expect measured_from(fit, 50) == fit
}
