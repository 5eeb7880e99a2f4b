import random
import ./hard_lots { hard_lot }
import ./helpers { lot_of }
import ./single

// By itself, this has a slope of −0.12815515655446, with a standard error of 0.0120874102916015.
fn ordinary(name: Str) -> Lot {
  lot_of(name, [(0, 100, 90), (10_000, 100, 50), (20_000, 100, 10)])
}

test "too few times are reported before separation, and a lot that's set aside has times too" {
  tested_once = lot_of("A", [(5, 10, 3)])
  expect fit([tested_once, lot_of("B", [(7, 10, each(0, 4, 10))])]) fails :times

  germinated = each(0, 10)
  expect fit([
    tested_once,
    lot_of("B", [(7, 10, germinated), (8, 10, germinated)]),
  ]) fails :separated
}

test "twin lots keep their line, and halve the slope's variance" {
  found = fit([ordinary("A"), ordinary("B")])
  expect found.slope.is_near(-0.12815515655446, 1e-13)
  expect (2.0 * found.slope_variance).sqrt().is_near(0.0120874102916015, 1e-13)
  expect found.degrees_of_freedom == 3
  expect found.lots[0].outcome == found.lots[1].outcome

  // Example 1 gives the weights, whose sum alone decides the variance at the middle time.
  :fitted(first) = found.lots[0].outcome else panic("it should be fitted")
  expect first.line.at(0.0).is_near(1.2815515655446, 1e-13)
  expect first.covariance.at(10.0).is_near(1.0 / (2.0 * 34.2218 + 63.6620), 1e-6)
  expect first.covariance.slope == found.slope_variance and first.line.slope == found.slope
}

test "each lot has its own mean time, weighted by seeds tested" {
  found = fit([ordinary("A"), lot_of("B", [(1000, 30, 20), (5000, 10, 5)])])
  expect found.lots[1].outcome is :fitted(second) and second.mean_time == 2.0
}

test "a lot is undetermined once its weights add up to less than 1e-6" {
  // The weights add up to 1.002e-6 for the first gap, and to 0.998e-6 for the second.
  (gap, is_undetermined) = each((97_089, false), (97_100, true))
  found = fit([ordinary("A"), lot_of("B", [(0, 50, 50), (gap, 50, 0)])])
  expect (found.lots[1].outcome is :undetermined(_)) == is_undetermined
}

test "a lot far out in the wrong tails is undetermined, but its seeds count" {
  falling = lot_of("A", [(0, 1_000_000, 900_000), (1000, 1_000_000, 100_000)])
  found = fit([falling, lot_of("B", [(0, 1, 0), (100_000, 1, 1)])])
  :fitted(first) = found.lots[0].outcome else panic("it should be fitted")
  :undetermined(deviance) = found.lots[1].outcome else panic("it should be undetermined")
  expect found.slope > -2.55 and deviance > 30_000.0
  expect found.deviance() == first.deviance + deviance
  expect found.degrees_of_freedom == 1
}

test "lots that are set aside change nothing" {
  lots = [ordinary("A"), lot_of("B", [(0, 10, 9), (7000, 10, 2)])][..each(1, 2)]
  expected = fit(lots)
  aside = [lot_of("C", [(0, 5, 5), (9, 7, 7)]), lot_of("D", [(3, 5, 0)])]
  listed = [
    LotFit { name: "C", outcome: :set_aside(:all_germinated) },
    LotFit { name: "D", outcome: :set_aside(:none_germinated) },
  ]
  expect fit(lots + aside) == JointFit { ..expected, lots: expected.lots + listed }
}

test "P7: a hard lot by itself gets exactly its own fit, and is never undetermined" (seed: u32) {
  var rng = random.new(seed)
  lot = Lot { name: "A", groups: hard_lot(edit rng) }
  alone = single.fit(lot.groups) catch no_fit {
    expect fit([lot]) fails same and same == no_fit
    return
  }

  expect fit([lot]).lots == [LotFit { name: "A", outcome: :fitted(alone) }]
  expect fit([lot]).deviance() == alone.deviance
  expect Placement.of(lot, alone.line.slope / 1000.0).outcome(lot, 1.0, 0) is :fitted(_)
}
