// The probit model (R2), as both single.stet and joint.stet use it: what a fit is, the derivatives
// of its likelihood (R6), and its deviance (R7).
import math
import ./normal
import ./records { Group, ticks_per_unit }
import ./regression { Covariance, Line, Moments }

pub const step_tolerance = 1e-5  // In η, which rounding can move by 4e-7 far from a tight cluster.

// The cases are named as the spec's error words.
pub type NoFit = times | separated | nonconvergence

// This is in the input's time unit, and the line and the covariance have the same origin. All else
// in this module is in ticks.
pub data Fit {
  line: Line,
  covariance: Covariance,
  mean_time: F64,  // Weighted by seeds tested.
  deviance: F64,
  degrees_of_freedom: Int,
}

// The line and its covariance are in ticks.
pub fn Fit.of(line: Line, covariance: Covariance, groups: [Group], degrees_of_freedom: Int) -> Fit {
  proved require records.is_within_seed_limit(groups)

  unit = F64(ticks_per_unit)
  Fit {
    line: line.about(covariance.origin).rescaled(unit),
    covariance: covariance.rescaled(unit),
    mean_time: mean_time(groups) / unit,
    deviance: deviance(line, groups),
    degrees_of_freedom,
  }
}

fn mean_time(groups: [Group]) -> F64 {
  proved require records.is_within_seed_limit(groups)

  proof sum_le(groups, group => group.tested * group.time, group => 20_000_000 * group.tested)

  // This is at most 2·10^17, so it's exact.
  F64(groups.sum(group => group.tested * group.time)) / F64(groups.sum(group => group.tested))
}

// How each group's log likelihood changes with its η.
pub type Derivatives {
  pub readonly times: List<F64> = [],
  pub readonly scores: List<F64> = [],      // The first derivative.
  pub readonly curvatures: List<F64> = [],  // Minus the second derivative.
  pub readonly weights: List<F64> = [],     // The expected curvature, which is R6's w.
}
  claim @scores.size == @times.size and @curvatures.size == @times.size
  claim @weights.size == @times.size

pub fn Derivatives.at(line: Line, groups: [Group]) -> Derivatives {
  var all = Derivatives {}
  for group in groups {
    eta = line.at(F64(group.time))
    up = normal.density_over_cdf(eta)
    down = normal.density_over_cdf(-eta)
    pull_up = F64(group.germinated) * up
    pull_down = F64(group.failed()) * down
    all.times.push(F64(group.time))
    all.scores.push(pull_up - pull_down)
    all.curvatures.push(pull_up * (up + eta) + pull_down * (down - eta))
    all.weights.push(F64(group.tested) * (up * down))
  }

  all
}

// The observed information, which guides a search.
pub fn Derivatives.curvature_moments(self) -> Moments { Moments.of(@times, @curvatures) }

// The expected information, which gives a fit its covariance (R6).
pub fn Derivatives.weight_moments(self) -> Moments { Moments.of(@times, @weights) }

// R7.
pub fn deviance(line: Line, groups: [Group]) -> F64 {
  terms = groups.map(group => {
    eta = line.at(F64(group.time))
    deviance_term(group.germinated, group.tested, eta)
      + deviance_term(group.failed(), group.tested, -eta)
  })

  max(2.0 * math.exact_sum(terms), 0.0)
}

// count·ln(count / (tested·Φ(η))).
fn deviance_term(count: Int, tested: Int, eta: F64) -> F64 {
  if count == 0 { return 0.0 }
  F64(count) * ((F64(count) / F64(tested)).ln() - normal.ln_cdf(eta))
}
