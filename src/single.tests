// The expected numbers come from following the spec in 60-digit arithmetic.
import random
import ./hard_lots { bisect, hard_lot, likelihood_derivative }
import ./helpers { groups_of }

fn fit_rows(rows: [(Int, Int, Int)]) -> Fit { fit(groups_of(rows)) }

// R6's accuracy, where a and b are the true maximum and sa and sb its standard errors.
fn expect_maximum(found: Fit, a: F64, sa: F64, b: F64, sb: F64) {
  expect (found.line.at(0.0) - a).abs() <= 1e-8 * sa
  expect (found.line.slope - b).abs() <= 1e-8 * sb
  expect (found.covariance.at(0.0).sqrt() - sa).abs() <= 1e-9 * sa
  expect (found.covariance.slope.sqrt() - sb).abs() <= 1e-9 * sb
}

test "probits that lie on a line are fitted exactly" {
  found = fit_rows([(0, 100, 90), (10_000, 100, 50), (20_000, 100, 10)])
  expect_maximum(found, 1.2815515655446, 0.148930340114497, -0.12815515655446, 0.0120874102916015)
  expect 0.0 <= found.deviance <= 1e-12
  expect found.degrees_of_freedom == 1
}

test "an ordinary lot, with uneven times and samples" {
  found =
    fit_rows([(0, 50, 49), (30_000, 50, 44), (60_500, 40, 31), (120_000, 50, 12), (365_250, 25, 0)])
  expect_maximum(found, 1.9700662264481, 0.226747723974446, -0.022086327577855, 0.00277844007155556)
  expect (found.deviance - 0.69422776918407).abs() <= 1e-12
  expect (found.mean_time - 19_051.25 / 215.0).abs() <= 1e-12
}

type Seeds = Int where 1 <= it <= 5_000_000_000
data Counts { germinated: Seeds, failed: Seeds }

fn Counts.row(self, time: Int) -> (Int, Int, Int) { (time, @germinated + @failed, @germinated) }

test "with two times, the line goes through both probits, and the deviance isn't negative" (
  first: Counts,
  second: Counts,
) {
  found = fit_rows([first.row(0), second.row(1000)])
  a = normal.probit(first.germinated, first.failed)
  b = normal.probit(second.germinated, second.failed) - a
  expect (found.line.at(0.0) - a).abs() <= 1e-8 * found.covariance.at(0.0).sqrt()
  expect (found.line.slope - b).abs() <= 1e-8 * found.covariance.slope.sqrt()
  expect 0.0 <= found.deviance <= 1e-4
}

// A slow model, which bisects for the slope, and at each slope for the level. The likelihood is
// concave, so if the maximum is beyond the reach, the answer is at its edge, too far off for R6.
fn maximum_near(found: Fit, groups: [Group]) -> Line {
  // In ticks, the origin is a whole or half number, which the change of unit has rounded.
  guess = Line { ..found.line.rescaled(0.001), origin: (2000.0 * found.line.origin).round() / 2.0 }
  slope = bisect(guess.slope, 1e-7 * found.covariance.slope.sqrt() / 1000.0, 20, tried => {
    line = with_best_level(Line { ..guess, slope: tried }, groups)
    likelihood_derivative(line, groups, time => time - line.origin)
  })

  with_best_level(Line { ..guess, slope }, groups).rescaled(1000.0)
}

fn with_best_level(line: Line, groups: [Group]) -> Line {
  level = bisect(line.level, 1.0, 55, tried => {
    likelihood_derivative(Line { ..line, level: tried }, groups, _ => 1.0)
  })

  Line { ..line, level }
}

test "a hard lot gets its most likely line if it has one, and otherwise no line" (seed: u32) {
  var rng = random.new(seed)
  for _ in 0..10 {
    groups = hard_lot(edit rng)
    if records.has_finite_fit(groups) {
      found = fit(groups)
      best = maximum_near(found, groups)
      expect (found.line.at(0.0) - best.at(0.0)).abs() <= 1e-8 * found.covariance.at(0.0).sqrt()
      expect (found.line.slope - best.slope).abs() <= 1e-8 * found.covariance.slope.sqrt()
    } else {
      expect fit(groups) fails :times | :separated
    }
  }
}

test "one seed far out in the wrong tail" {
  found = fit_rows([(0, 1000, 990), (1000, 1000, 10), (10_000, 1, 1)])
  expect_maximum(found, 1.2018322072803, 0.0520101384052839, -2.3355439945615, 0.0724467697802538)
  expect (found.deviance - 872.648228713637).abs() <= 1e-9
}

test "too few times are reported before separation" {
  expect fit_rows([(5000, 10, each(0, 3, 10))]) fails :times
  expect fit_rows([(0, 10, 10), (10_000, 10, 5), (20_000, 10, 0)]) fails :separated
}

test "poor fits, whose expected information is far from the observed" {
  survivor = fit_rows([(0, 100, 100), (1000, 100, 0), (10_000, 1, 1)])
  expect_maximum(survivor, 0.3849013989114, 0.12876422550866, -0.65647651431378, 0.18087480854778)

  dip = fit_rows([(2000, 10, 10), (10_000, 50, 0), (21_000, 5, 2)])
  expect_maximum(dip, 0.30009200934182, 0.48002964865828, -0.13510964432564, 0.053421797184986)
}

test "a search that's cut short gives no line, and never one short of the maximum" {
  groups = [
    Group { time: 0, tested: 12, germinated: 1 },
    Group { time: 1000, tested: 271, germinated: 270 },
  ]
  expect most_likely_line(groups, step_limit: 3) fails :nonconvergence

  line = most_likely_line(groups, step_limit: each(0..20)) catch :nonconvergence { return }
  expect line.at(0.0).is_near(normal.probit(1, 11), 1e-14)
  expect line.at(1000.0).is_near(normal.probit(270, 1), 1e-14)
}

test "a step is short only if it's short at every time" {
  groups = [0, 20_000_000].map(time => Group { time, tested: 2, germinated: 1 })
  still = Line { origin: each(0.0, 20_000_000.0), level: 0.0, slope: 0.0 }
  expect is_short_step(Line { ..still, slope: 1e-13 }, groups)
  expect not is_short_step(Line { ..still, slope: each(1e-12, -1e-12, F64.nan()) }, groups)
}

test "a step may lower the log likelihood by 1e-12 of one more than its size" {
  // From the maximum, -ln 4, a rise in level of d costs 2d²/π. So d may be up to 1.936e-6.
  groups = [Group { time: 0, tested: 2, germinated: 1 }]
  line = Line { origin: 0.0, level: 0.0, slope: 0.0 }
  expect accepted_fraction(line, Line { ..line, level: 1.93e-6 }, groups) == 1.0
  expect accepted_fraction(line, Line { ..line, level: 1.94e-6 }, groups) == 0.5
}

test "a step is halved until it does no harm, unless it isn't finite" {
  // From this line, the likelihood is no lower for a rise in level of up to about 2.
  groups = [Group { time: 0, tested: 2, germinated: 1 }]
  line = Line { origin: 0.0, level: -1.0, slope: 0.0 }
  expect accepted_fraction(line, Line { ..line, level: 1.5 }, groups) == 1.0
  expect accepted_fraction(line, Line { ..line, level: F64(1.5).ldexp(40) }, groups)
    == F64(1).ldexp(-40)
  not_finite = each(F64.infinity(), F64.nan())
  expect accepted_fraction(line, Line { ..line, level: not_finite }, groups) is none
}

test "a decline in a tiny part of the time span converges" {
  early = fit_rows([(0, 100, 90), (1, 100, 50), (2, 100, 20), (20_000_000, 100, 0)])
  expect_maximum(early, 1.1709543664332, 0.141656716694001, -1047.1937311912, 109.142508358324)

  late =
    fit_rows([(0, 10, 10), (19_999_998, 100, 90), (19_999_999, 100, 50), (20_000_000, 100, 20)])
  expect_maximum(late, 20943873.700391, 2182850.06419619, -1047.1937311912, 109.142508358324)

  steep = fit_rows([(0, 38, 0), (5_231_983, 50, 1), (5_231_984, 26, 7)])
  expect_maximum(steep, -7526773.6385958, 2545063.45233278, 1438.60780603585, 486.443306216158)

  peak = fit_rows([
    (9_627_628, 8, 0),
    (9_627_631, 73, 72),
    (9_627_632, 59, 1),
    (20_000_000, 1_000_000, 0),
  ])
  expect_maximum(peak, 3093531.9849673, 1264915.70380294, -321.31807522271, 131.383895216459)
}

test "a steep, poor fit converges" {
  found = fit_rows([
    (2, 100, 1),
    (437, 100_000_000, 50_000_001),
    (439, 100_000_000, 1),
    (1439, 100, 51),
    (16_754_331, 1, 0),
  ])
  expect_maximum(found, 227.18330793749465, 0.047352258454078, -520.5260497062962, 0.10818614588596)
}

test "a slight slope that only a tight cluster determines converges" {
  found = fit_rows([(0, 1_000_000, 500_000), (1, 1_000_000, 499_999), (20_000_000, 10, 0)])
  expect_maximum(found, 0.0, 0.0012533141373155, -0.00250662827463363, 1.77245385090653)
}

// The next three come from a search for the most steps, the most halvings and the most rounding.
test "a nearly flat likelihood is climbed to its top, where the errors are taken" {
  found = fit_rows([
    (949, 4_000_000_001, 4_000_000_001),
    (16_798_563, 1, 0),
    (16_798_564, 4_000_000_001, 1),
    (16_798_565, 1, 0),
  ])
  expect_maximum(found, 11.774795576984, 8150431991.98167, -0.00107115704361068, 485186.233298374)
}

test "a lot whose full step overshoots by far converges" {
  found = fit_rows([
    (5_844_083, 1_153_544, 0),
    (5_844_084, 1_666_666_666, 0),
    (5_844_085, 1_666_666_666, 0),
    (5_846_164, 2, 1),
    (5_888_023, 1, 0),
    (20_000_000, 1, 0),
  ])
  expect_maximum(found, -7.3090058628016, 7.00213246357835, 0.00019138800903697, 0.0011976028776926)
}

test "rounding in a tight cluster doesn't keep the search from stopping" {
  found = fit_rows([(0, 2, 1), (1, 2_778_039, 0), (2, 1, 1), (20_000_000, 1, 1)])
  expect_maximum(found, -4.819407826948, 135.763680844194, 0.00186905860872756, 135763.656408006)
}

test "a poor fit to billions of seeds is as accurate as R6 asks" {
  found = fit_rows([
    (0, 1_000_000_000, 990_000_000),
    (1000, 1_000_000_000, 400_000_000),
    (2000, 1_000_000_000, 300_000_000),
    (5000, 1_000_000_000, 100_000_000),
  ])
  expect_maximum(
    found,
    0.7664446767826045,
    3.26150053243435e-5,
    -0.5026178207081708,
    1.6130542969152e-5,
  )
}
