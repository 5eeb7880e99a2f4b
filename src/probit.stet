// Fits the probit line by maximum likelihood (R2 to R7).
import math
import ./normal
import ./records { Group, Record, ticks_per_unit }
import ./regression { Covariance, Line }

const max_steps = 100
const max_halvings = 40
const step_tolerance = 1e-10
const likelihood_tolerance = 1e-12
const max_error = 0.5e-8  // In standard errors. It's half of what R6 allows, to leave a margin.

// The cases are named as the spec's error words.
pub type NoFit = times | separated | nonconvergence

// This is in the input's time unit, and the line and the covariance have the same origin. All else
// in this module is in ticks.
pub data Fit {
  line: Line,
  covariance: Covariance,
  mean_time: F64,  // Weighted by seeds tested.
  deviance: F64,
  degrees_of_freedom: Int,
}

// Fits the data lines, which may be in any order.
pub fn fit_lines(lines: [Record]) -> Fit {
  require lines.size <= records.max_records

  // R3 and R4, from the lines themselves. This joins P1 to P2.
  claim (fails :times) == not records.has_two_times(lines)
  claim (fails :separated) == (records.has_two_times(lines) and not records.has_overlap(lines))

  // The fit depends on nothing but the merged groups, which P4 needs.
  claim if succeeds {
    fit(records.merge(lines)) returns same and identical(result, same)
  }

  claim if fails no_fit { fit(records.merge(lines)) fails no_fit }

  fit(records.merge(lines))
}

pub fn fit(groups: [Group]) -> Fit {
  proved require records.is_in_time_order(groups) and records.is_within_seed_limit(groups)

  claim (fails :times) == (groups.size < 2)
  claim (fails :separated) == (groups.size >= 2 and not records.has_finite_fit(groups))
  claim if succeeds { result.degrees_of_freedom == groups.size - 2 }
  claim never panics

  if groups.size < 2 { fail NoFit.times }
  if not records.has_finite_fit(groups) { fail NoFit.separated }

  line = refined(fisher_scoring(groups), groups)
  covariance = Derivatives.at(line, groups).covariance()
  unit = F64(ticks_per_unit)
  Fit {
    line: line.about(covariance.origin).rescaled(unit),
    covariance: covariance.rescaled(unit),
    mean_time: mean_time(groups) / unit,
    deviance: deviance(line, groups),
    degrees_of_freedom: groups.size - 2,
  }
}

// R5.
fn fisher_scoring(groups: [Group]) -> Line {
  proved require groups.size >= 2 and records.is_in_time_order(groups)
  proved require records.is_within_seed_limit(groups)

  mean = mean_time(groups)
  span = F64(records.time_span(groups))
  level = normal.probit(groups.sum(group => group.germinated), groups.sum(group => group.failed()))
  var line = Line { origin: mean, level, slope: 0.0 }
  for _ in 0..max_steps {
    derivatives = Derivatives.at(line, groups)
    step = derivatives.covariance().step(derivatives.times, derivatives.scores)
    fraction = accepted_fraction(line, step, groups) else fail NoFit.nonconvergence
    line = line.plus(step, fraction)

    step_in_x = step.about(mean).rescaled(span)
    if is_last_step(step_in_x, fraction, derivatives.is_gradient_zero(step.origin)) { return line }
  }

  fail NoFit.nonconvergence
}

// R5's stop. The step is in the spec's x, and `fraction` of it was applied.
fn is_last_step(step: Line, fraction: F64, is_only_rounding: Bool) -> Bool {
  is_small = step.level.abs() <= step_tolerance and step.slope.abs() <= step_tolerance
  fraction == 1.0 and (is_small or is_only_rounding)
}

// The first of 1, 1/2, 1/4 and so on at which the step doesn't lower the likelihood. A step that
// isn't finite fails every comparison, so it has none.
fn accepted_fraction(line: Line, step: Line, groups: [Group]) -> F64? {
  current = log_likelihood(line, groups)
  lowest_allowed = current - likelihood_tolerance * (1.0 + current.abs())
  var fraction = 1.0
  for _ in 0..=max_halvings {
    if log_likelihood(line.plus(step, fraction), groups) >= lowest_allowed { return fraction }
    fraction /= 2.0
  }

  none
}

// With many seeds and a poor fit, R5 can stop farther from the maximum than R6 allows. A step of
// Newton's method measures that distance, and from so near it lands on the maximum.
fn refined(line: Line, groups: [Group]) -> Line {
  derivatives = Derivatives.at(line, groups)
  covariance = derivatives.covariance()
  observed = Covariance.of(derivatives.times, derivatives.curvatures)
  step = observed.step(derivatives.times, derivatives.scores)
  is_too_far = step.at(0.0).abs() > max_error * covariance.at(0.0).sqrt()
    or step.slope.abs() > max_error * covariance.slope.sqrt()
  if is_too_far { line.plus(step) } else { line }
}

fn mean_time(groups: [Group]) -> F64 {
  proved require records.is_within_seed_limit(groups)

  proof sum_le(groups, group => group.tested * group.time, group => 20_000_000 * group.tested)

  // This is at most 2·10^17, so it's exact.
  F64(groups.sum(group => group.tested * group.time)) / F64(groups.sum(group => group.tested))
}

fn log_likelihood(line: Line, groups: [Group]) -> F64 {
  math.exact_sum(groups.map(group => {
    eta = line.at(F64(group.time))
    F64(group.germinated) * normal.ln_cdf(eta) + F64(group.failed()) * normal.ln_cdf(-eta)
  }))
}

// How each group's log likelihood changes with its η.
type Derivatives {
  times: List<F64> = [],
  scores: List<F64> = [],      // The first derivative.
  curvatures: List<F64> = [],  // Minus the second derivative.
  weights: List<F64> = [],     // The expected curvature, which is R5's w.
  roundings: List<F64> = [],   // About how much rounding error the score can have.
}
  claim @scores.size == @times.size and @curvatures.size == @times.size
  claim @weights.size == @times.size and @roundings.size == @times.size

fn Derivatives.at(line: Line, groups: [Group]) -> Derivatives {
  var all = Derivatives {}
  for group in groups {
    eta = line.at(F64(group.time))
    up = normal.density_over_cdf(eta)
    down = normal.density_over_cdf(-eta)
    pull_up = F64(group.germinated) * up
    pull_down = F64(group.failed()) * down
    weight = F64(group.tested) * (up * down)
    all.times.push(F64(group.time))
    all.scores.push(pull_up - pull_down)
    all.curvatures.push(pull_up * (up + eta) + pull_down * (down - eta))
    all.weights.push(weight)
    all.roundings.push(16.0 * F64.epsilon() * (pull_up + pull_down + weight * eta.abs()))
  }

  all
}

// Whether the gradient is lost in its own rounding error, so that a step from here counts as zero.
// A line that's steep in x needs this to stop: at a slope of 10^7, neighboring F64s are 2e-9 apart,
// and R5's 1e-10 is out of reach.
fn Derivatives.is_gradient_zero(self, origin: F64) -> Bool {
  distances = @times.map(time => time - origin)
  math.exact_sum(@scores).abs() <= math.exact_sum(@roundings)
    and math.exact_dot(distances, @scores).abs()
      <= math.exact_dot(distances.map(distance => distance.abs()), @roundings)
}

// R6.
fn Derivatives.covariance(self) -> Covariance { Covariance.of(@times, @weights) }

// R7.
fn deviance(line: Line, groups: [Group]) -> F64 {
  terms = groups.map(group => {
    eta = line.at(F64(group.time))
    deviance_term(group.germinated, group.tested, eta)
      + deviance_term(group.failed(), group.tested, -eta)
  })

  max(2.0 * math.exact_sum(terms), 0.0)
}

// count·ln(count / (tested·Φ(η))).
fn deviance_term(count: Int, tested: Int, eta: F64) -> F64 {
  if count == 0 { return 0.0 }
  F64(count) * ((F64(count) / F64(tested)).ln() - normal.ln_cdf(eta))
}
