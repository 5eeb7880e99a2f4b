test "the covariance is the inverse of the information" {
  // The information is [[4, 7], [7, 19]], whose determinant is 27.
  covariance = Moments.of([0.0, 1.0, 3.0], [1.0, 1.0, 2.0]).covariance()
  expect covariance.at(0.0).is_near(19.0 / 27.0, 1e-15)
  expect covariance.at(1.0).is_near((19.0 - 14.0 + 4.0) / 27.0, 1e-15)
  expect covariance.slope.is_near(4.0 / 27.0, 1e-15)
}

test "spread and torque are taken about the weighted mean" {
  // The mean is 7/4.
  times = [0.0, 1.0, 3.0]
  moments = Moments.of(times, [1.0, 1.0, 2.0])
  expect moments.spread() == 27.0 / 4.0
  expect moments.torque(times, [4.0, 0.0, 8.0]) == 3.0
}

test "a line that shares its slope with no other has the usual covariance" {
  moments = Moments.of([0.0, 1.0, 3.0], [1.0, 1.0, 2.0])
  time = each(0.0, 1.0, 5.0)
  expected = moments.covariance().at(time)
  expect moments.shared_covariance(1.0 / moments.spread()).at(time).is_near(expected, 1e-15)
}

test "a step recovers a line from its weighted values, even in a distant cluster" {
  start = each(0.0, 19_999_990.0)
  times = [start, start + 1.0, start + 3.0]
  step = Moments.of(times, [1.0, 1.0, 2.0]).newton_step(times, [5.0, 3.0, 2.0 * -1.0])
  expect step.at(start).is_near(5.0, 1e-14)
  expect step.slope.is_near(-2.0, 1e-14)
}

test "lines with different origins add up at every time" {
  line = Line { origin: 2.0, level: 1.0, slope: 3.0 }
  step = Line { origin: 6.0, level: 4.0, slope: -1.0 }
  time = each(0.0, 7.0)
  expect line.plus(step, 0.5).at(time) == line.at(time) + 0.5 * step.at(time)
}

test "a change of unit keeps each moment's value and variance" {
  line = Line { origin: 2.0, level: 1.0, slope: 3.0 }
  covariance = Covariance { origin: 2.0, level: 3.0, cross: 1.0, slope: 5.0 }
  expect line.rescaled(4.0).at(3.0) == line.at(12.0)
  expect covariance.rescaled(4.0).at(3.0) == covariance.at(12.0)
}
