// Fits the probit line by maximum likelihood (R2 to R7).
import math
import ./normal
import ./records { Group, Record, ticks_per_unit }
import ./regression { Covariance, Line }

// These only make sure that the search ends. The hardest lots known take 75 steps, or 14 halvings.
const max_steps = 1000
const max_halvings = 100

pub const step_tolerance = 1e-5  // In η, which rounding can move by 4e-7 far from a tight cluster.
const likelihood_tolerance = 1e-12

// The cases are named as the spec's error words.
pub type NoFit = times | separated | nonconvergence

// This is in the input's time unit, and the line and the covariance have the same origin. All else
// in this module is in ticks.
pub data Fit {
  line: Line,
  covariance: Covariance,
  mean_time: F64,  // Weighted by seeds tested.
  deviance: F64,
  degrees_of_freedom: Int,
}

// Fits the data lines, which may be in any order.
pub fn fit_records(unmerged: [Record]) -> Fit {
  require unmerged.size <= records.max_records

  // R3 and R4, from the data lines themselves. This joins P1 to P2.
  claim (fails :times) == not records.has_two_times(unmerged)
  claim (fails :separated)
    == (records.has_two_times(unmerged) and not records.has_overlap(unmerged))

  // The fit depends on nothing but the merged groups, which P4 needs.
  claim if succeeds {
    fit(records.merge(unmerged)) returns same and identical(result, same)
  }

  claim if fails no_fit { fit(records.merge(unmerged)) fails no_fit }

  fit(records.merge(unmerged))
}

pub fn fit(groups: [Group]) -> Fit {
  proved require records.is_in_time_order(groups) and records.is_within_seed_limit(groups)

  claim (fails :times) == (groups.size < 2)
  claim (fails :separated) == (groups.size >= 2 and not records.has_finite_fit(groups))
  claim if succeeds { result.degrees_of_freedom == groups.size - 2 }
  claim never panics

  if groups.size < 2 { fail NoFit.times }
  if not records.has_finite_fit(groups) { fail NoFit.separated }

  line = most_likely_line(groups)
  Fit.of(line, Derivatives.at(line, groups).covariance(), groups, groups.size - 2)
}

// The line and its covariance are in ticks.
pub fn Fit.of(line: Line, covariance: Covariance, groups: [Group], degrees_of_freedom: Int) -> Fit {
  proved require records.is_within_seed_limit(groups)

  unit = F64(ticks_per_unit)
  Fit {
    line: line.about(covariance.origin).rescaled(unit),
    covariance: covariance.rescaled(unit),
    mean_time: mean_time(groups) / unit,
    deviance: deviance(line, groups),
    degrees_of_freedom,
  }
}

// R5, by Newton's method from the best flat line. The log likelihood is concave, so only its
// maximum has a step of zero.
fn most_likely_line(groups: [Group], step_limit: Int = max_steps) -> Line {
  proved require records.is_within_seed_limit(groups)

  level = normal.probit(groups.sum(group => group.germinated), groups.sum(group => group.failed()))
  var line = Line { origin: 0.0, level, slope: 0.0 }, was_short = false
  for _ in 0..step_limit {
    step = Derivatives.at(line, groups).newton_step()
    fraction = accepted_fraction(line, step, groups) else fail NoFit.nonconvergence
    line = line.plus(step, fraction)

    // A short step squares the error, so two in a row leave only rounding.
    is_short = fraction == 1.0 and is_short_step(step, groups)
    if is_short and was_short { return line }
    was_short = is_short
  }

  fail NoFit.nonconvergence
}

// Whether the step barely moves η at any time. Being small in standard errors wouldn't do: a time
// deep in a tail can hold each step to a tiny part of one, while the maximum is still far away.
fn is_short_step(step: Line, groups: [Group]) -> Bool {
  groups.all(group => step.at(F64(group.time)).abs() <= step_tolerance)
}

// The first of 1, 1/2, 1/4 and so on at which the step doesn't lower the likelihood. A step that
// isn't finite fails every comparison, so it has none.
fn accepted_fraction(line: Line, step: Line, groups: [Group]) -> F64? {
  current = log_likelihood(line, groups)
  lowest_allowed = current - likelihood_tolerance * (1.0 + current.abs())
  var fraction = 1.0
  for _ in 0..=max_halvings {
    if log_likelihood(line.plus(step, fraction), groups) >= lowest_allowed { return fraction }
    fraction /= 2.0
  }

  none
}

fn mean_time(groups: [Group]) -> F64 {
  proved require records.is_within_seed_limit(groups)

  proof sum_le(groups, group => group.tested * group.time, group => 20_000_000 * group.tested)

  // This is at most 2·10^17, so it's exact.
  F64(groups.sum(group => group.tested * group.time)) / F64(groups.sum(group => group.tested))
}

fn log_likelihood(line: Line, groups: [Group]) -> F64 {
  math.exact_sum(groups.map(group => {
    eta = line.at(F64(group.time))
    F64(group.germinated) * normal.ln_cdf(eta) + F64(group.failed()) * normal.ln_cdf(-eta)
  }))
}

// How each group's log likelihood changes with its η.
pub type Derivatives {
  pub readonly times: List<F64> = [],
  pub readonly scores: List<F64> = [],      // The first derivative.
  pub readonly curvatures: List<F64> = [],  // Minus the second derivative.
  pub readonly weights: List<F64> = [],     // The expected curvature, which is R6's w.
}
  claim @scores.size == @times.size and @curvatures.size == @times.size
  claim @weights.size == @times.size

pub fn Derivatives.at(line: Line, groups: [Group]) -> Derivatives {
  var all = Derivatives {}
  for group in groups {
    eta = line.at(F64(group.time))
    up = normal.density_over_cdf(eta)
    down = normal.density_over_cdf(-eta)
    pull_up = F64(group.germinated) * up
    pull_down = F64(group.failed()) * down
    all.times.push(F64(group.time))
    all.scores.push(pull_up - pull_down)
    all.curvatures.push(pull_up * (up + eta) + pull_down * (down - eta))
    all.weights.push(F64(group.tested) * (up * down))
  }

  all
}

// This needs the curvatures, and not the weights. A seed far out in the wrong tail pulls hard but
// has almost no weight, so a step by the weights overshoots.
fn Derivatives.newton_step(self) -> Line {
  Covariance.of(@times, @curvatures).step(@times, @scores)
}

// R6.
fn Derivatives.covariance(self) -> Covariance { Covariance.of(@times, @weights) }

// R7.
pub fn deviance(line: Line, groups: [Group]) -> F64 {
  terms = groups.map(group => {
    eta = line.at(F64(group.time))
    deviance_term(group.germinated, group.tested, eta)
      + deviance_term(group.failed(), group.tested, -eta)
  })

  max(2.0 * math.exact_sum(terms), 0.0)
}

// count·ln(count / (tested·Φ(η))).
fn deviance_term(count: Int, tested: Int, eta: F64) -> F64 {
  if count == 0 { return 0.0 }
  F64(count) * ((F64(count) / F64(tested)).ln() - normal.ln_cdf(eta))
}
