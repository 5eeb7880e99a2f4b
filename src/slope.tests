import random
import ./hard_lots { bisect, hard_lot, likelihood_derivative }
import ./helpers { lot_of }
import ./regression { Moments }
import ./single

test "lots that lie on parallel lines are fitted exactly" {
  lots = [
    lot_of("A", [(0, 100, 90), (10, 100, 50)]),
    lot_of("B", [(700, 10, 5), (710, 1000, 100)]),
    lot_of("C", [(20_000_000, 10, 9)]),
  ]
  slope = most_likely(lots)
  expect slope.is_near(normal.probit(1, 9) / 10.0, 1e-14)
  expect best_line(slope, lots[1].groups).at(710.0).is_near(normal.probit(1, 9), 1e-14)
  expect best_line(slope, lots[2].groups).at(2e7).is_near(normal.probit(9, 1), 1e-14)
}

test "a lot whose pull underflows leaves the slope to the others" {
  steep = lot_of("A", [(0, 1_000_000, 999_999), (1, 1_000_000, 1)])
  gap = each(8, 9, 1000, 19_999_999)
  sudden = lot_of("B", [(0, 50, 50), (gap, 1000, 0), (20_000_000, 1, 0)])
  expect most_likely([steep, sudden]).is_near(2.0 * normal.probit(1, 999_999), 1e-14)
}

// The other search shares none of its steps with this one.
test "a hard lot gets the line that it would get by itself" (seed: u32) {
  var rng = random.new(seed)
  for _ in 0..10 {
    groups = hard_lot(edit rng)
    alone = single.fit(groups) catch :times | :separated { continue }
    line = best_line(most_likely([Lot { name: "A", groups }]), groups).rescaled(1000.0)
    expect (line.at(0.0) - alone.line.at(0.0)).abs() <= 1e-8 * alone.covariance.at(0.0).sqrt()
    expect (line.slope - alone.line.slope).abs() <= 1e-8 * alone.covariance.slope.sqrt()
  }
}

// The derivative of R16's sum by the slope, with each lot's level found by bisection, and its
// expected information.
fn profile(slope: F64, lots: [Lot]) -> (F64, F64) {
  var derivative = 0.0, information = 0.0
  for lot in lots {
    found = best_line(slope, lot.groups)
    level = bisect(found.level, 1.0, 55, tried => {
      likelihood_derivative(Line { ..found, level: tried }, lot.groups, _ => 1.0)
    })

    line = Line { ..found, level }
    derivative += likelihood_derivative(line, lot.groups, time => time - line.origin)
    at = Derivatives.at(line, lot.groups)
    moments = Moments.of(at.times, at.weights)
    if moments.total > 1e-50 {
      information += moments.spread()
      expect (level - found.level).abs() <= 1e-9 / moments.total.sqrt()
    }
  }

  (derivative, information)
}

// The likelihood is concave, so the maximum is between a slope where it rises and one where it
// falls.
test "hard lots get their most likely shared slope" (seed: u32) {
  var rng = random.new(seed)
  for _ in 0..5 {
    count = 2 + rng.below(3)
    drawn = List.filled_by(count, _ => Lot { name: "A", groups: hard_lot(edit rng, count) })
    lots = drawn.filter(lot => not lot.is_set_aside())
    if not collection.has_finite_fit(lots) { continue }

    slope = most_likely(lots)
    allowed = 1e-8 / profile(slope, lots).1.sqrt()
    expect profile(slope - allowed, lots).0 > 0.0 > profile(slope + allowed, lots).0
  }
}
