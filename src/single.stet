// Finds the most likely line of a lot by itself (R3 to R5), in ticks.
//
// slope.stet has another search, for lots that share a slope. A test compares the two, so keep them
// separate.
import math
import ./normal
import ./probit { Derivatives, Fit, NoFit, step_tolerance }
import ./records { Group, Record }
import ./regression { Line }

// These only make sure that the search ends. The hardest lots known take 75 steps, or 14 halvings.
const max_steps = 1000
const max_halvings = 100

const likelihood_tolerance = 1e-12

// Fits the data lines, which may be in any order.
pub fn fit_records(unmerged: [Record]) -> Fit {
  require unmerged.size <= records.max_records

  // R3 and R4, from the data lines themselves. This joins P1 to P2.
  claim (fails :times) == not records.has_two_times(unmerged)
  claim (fails :separated)
    == (records.has_two_times(unmerged) and not records.has_overlap(unmerged))

  // The fit depends on nothing but the merged groups, which P4 needs.
  claim if succeeds {
    fit(records.merge(unmerged)) returns same and identical(result, same)
  }

  claim if fails no_fit { fit(records.merge(unmerged)) fails no_fit }

  fit(records.merge(unmerged))
}

pub fn fit(groups: [Group]) -> Fit {
  proved require records.is_in_time_order(groups) and records.is_within_seed_limit(groups)

  claim (fails :times) == (groups.size < 2)
  claim (fails :separated) == (groups.size >= 2 and not records.has_finite_fit(groups))
  claim if succeeds { result.degrees_of_freedom == groups.size - 2 }
  claim never panics

  if groups.size < 2 { fail NoFit.times }
  if not records.has_finite_fit(groups) { fail NoFit.separated }

  line = most_likely_line(groups)
  weights = Derivatives.at(line, groups).weight_moments()
  Fit.of(line, weights.covariance(), groups, groups.size - 2)
}

// R5, by Newton's method from the best flat line. The log likelihood is concave, so only its
// maximum has a step of zero.
fn most_likely_line(groups: [Group], step_limit: Int = max_steps) -> Line {
  proved require records.is_within_seed_limit(groups)

  level = normal.probit(groups.sum(group => group.germinated), groups.sum(group => group.failed()))
  var line = Line { origin: 0.0, level, slope: 0.0 }, was_short = false
  for _ in 0..step_limit {
    step = newton_step(line, groups)
    fraction = accepted_fraction(line, step, groups) else fail NoFit.nonconvergence
    line = line.plus(step, fraction)

    // A short step squares the error, so two in a row leave only rounding.
    is_short = fraction == 1.0 and is_short_step(step, groups)
    if is_short and was_short { return line }
    was_short = is_short
  }

  fail NoFit.nonconvergence
}

// This needs the curvatures, and not the weights. A seed far out in the wrong tail pulls hard but
// has almost no weight, so a step by the weights overshoots.
fn newton_step(line: Line, groups: [Group]) -> Line {
  derivatives = Derivatives.at(line, groups)
  derivatives.curvature_moments().newton_step(derivatives.times, derivatives.scores)
}

// Whether the step barely moves η at any time. Being small in standard errors wouldn't do: a time
// deep in a tail can hold each step to a tiny part of one, while the maximum is still far away.
fn is_short_step(step: Line, groups: [Group]) -> Bool {
  groups.all(group => step.at(F64(group.time)).abs() <= step_tolerance)
}

// The first of 1, 1/2, 1/4 and so on at which the step doesn't lower the likelihood. A step that
// isn't finite fails every comparison, so it has none.
fn accepted_fraction(line: Line, step: Line, groups: [Group]) -> F64? {
  current = log_likelihood(line, groups)
  lowest_allowed = current - likelihood_tolerance * (1.0 + current.abs())
  var fraction = 1.0
  for _ in 0..=max_halvings {
    if log_likelihood(line.plus(step, fraction), groups) >= lowest_allowed { return fraction }
    fraction /= 2.0
  }

  none
}

fn log_likelihood(line: Line, groups: [Group]) -> F64 {
  math.exact_sum(groups.map(group => {
    eta = line.at(F64(group.time))
    F64(group.germinated) * normal.ln_cdf(eta) + F64(group.failed()) * normal.ln_cdf(-eta)
  }))
}
