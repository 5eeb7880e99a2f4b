// Straight lines over time, and the weighted sums that give a line's Newton step and its
// covariance.
//
// Time that's measured from its mean, as R10's x is, still cancels badly when nearly all the weight
// lies in a short stretch far from that mean. So lines and covariances are held about an origin
// that follows the weight. They're the same lines, and the fit's steps don't depend on it.
import math

// `level` is the line's value at `origin`.
pub data Line { origin: F64, level: F64, slope: F64 }

pub fn Line.at(self, time: F64) -> F64 { @level + @slope * (time - @origin) }

// The same line, with another origin.
pub fn Line.about(self, origin: F64) -> Line { Line { origin, level: @at(origin), slope: @slope } }

// Adds `fraction` of `step` to the line. The sum has the step's origin.
pub fn Line.plus(self, step: Line, fraction: F64) -> Line {
  Line {
    origin: step.origin,
    level: @at(step.origin) + fraction * step.level,
    slope: @slope + fraction * step.slope,
  }
}

// The same line, where `factor` of the old time units make one of the new.
pub fn Line.rescaled(self, factor: F64) -> Line {
  Line { origin: @origin / factor, level: @level, slope: rescaled_slope(@slope, factor) }
}

pub fn rescaled_slope(slope: F64, factor: F64) -> F64 { slope * factor }

// Σ w, Σ w·d and Σ w·d², where d is a time's distance from `origin`.
pub data Moments { origin: F64, total: F64, first: F64, second: F64 }

// The times must be whole numbers. If all the weights are zero, only `total` has a meaning.
pub fn Moments.of(times: [F64], weights: [F64]) -> Moments {
  require times.size == weights.size

  // With the origin on a whole or half number, distances are exact, and symmetric data give a level
  // of exactly 0. No time is nearer to the weighted mean, so the determinant doesn't cancel.
  total = math.exact_sum(weights)
  origin = (2.0 * math.exact_dot(times, weights) / total).round() / 2.0
  distances = times.map(time => time - origin)
  Moments {
    origin,
    total,
    first: math.exact_dot(distances, weights),
    second: math.exact_dot(distances.map(distance => distance * distance), weights),
  }
}

// How far the weighted mean time is past the origin.
fn Moments.offset(self) -> F64 { @first / @total }

// Σ w·(t − mean)², which is the information on a slope when the level is free.
pub fn Moments.spread(self) -> F64 { @second - @offset() * @first }

// Σ score·(t − mean), which is the gradient by a slope when the level is free.
pub fn Moments.torque(self, times: [F64], scores: [F64]) -> F64 {
  require times.size == scores.size

  math.exact_dot(times.map(time => time - @origin), scores) - @offset() * math.exact_sum(scores)
}

// The inverse of the matrix Σ w·(1, d)ᵀ(1, d), as its top left, top right and bottom right.
fn Moments.inverse(self) -> (F64, F64, F64) {
  determinant = @total * @second - @first * @first
  (@second / determinant, -@first / determinant, @total / determinant)
}

// Newton's step for the gradient Σ score·(1, d), if these are the moments of the curvatures.
pub fn Moments.newton_step(self, times: [F64], scores: [F64]) -> Line {
  require times.size == scores.size

  by_level = math.exact_sum(scores)
  by_slope = math.exact_dot(times.map(time => time - @origin), scores)
  (level, cross, slope) = @inverse()
  Line {
    origin: @origin,
    level: level * by_level + cross * by_slope,
    slope: cross * by_level + slope * by_slope,
  }
}

// The variances of a line's level at `origin` and of its slope, and their covariance.
pub data Covariance { origin: F64, level: F64, cross: F64, slope: F64 }

// The covariance of a line that's fitted by itself, if these are the moments of R6's weights.
pub fn Moments.covariance(self) -> Covariance {
  (level, cross, slope) = @inverse()
  Covariance { origin: @origin, level, cross, slope }
}

// The covariance of a line whose slope has this variance, because other lines share it (R17). The
// line's value at the weighted mean time is independent of the slope.
pub fn Moments.shared_covariance(self, slope_variance: F64) -> Covariance {
  Covariance {
    origin: @origin,
    level: 1.0 / @total + @offset() * @offset() * slope_variance,
    cross: -@offset() * slope_variance,
    slope: slope_variance,
  }
}

// The variance of the line's value at a time.
pub fn Covariance.at(self, time: F64) -> F64 {
  distance = time - @origin
  @level + distance * (2.0 * @cross + distance * @slope)
}

// The covariance of `Line.rescaled`.
pub fn Covariance.rescaled(self, factor: F64) -> Covariance {
  Covariance {
    origin: @origin / factor,
    level: @level,
    cross: @cross * factor,
    slope: rescaled_slope_variance(@slope, factor),
  }
}

pub fn rescaled_slope_variance(variance: F64, factor: F64) -> F64 { variance * factor * factor }
