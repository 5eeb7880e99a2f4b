// The half-life, the time at a standard, and their Fieller sets (R8 to R13).
import ./normal
import ./probit { Fit }
import ./regression { Line }

pub table Confidence | percent: Str | z: F64 {
  ninety             | "90"         | 1.6448536269514722
  ninety_five        | "95"         | 1.959963984540054
  ninety_nine        | "99"         | 2.5758293035489004
}

const edge_width = 1e-9  // R10.

// The viability, in percent, at which a lot is regenerated.
pub type Standard = Int where 1 <= it <= 99

// `outside` is every time up to the first bound, and every time from the second on.
pub type Interval = bounded(F64, F64) | outside(F64, F64) | all

// R13. The half-life and the interval of the result are those of the standard.
pub fn measured_from(fit: Fit, standard: Standard) -> Fit {
  level = fit.line.level - normal.probit(standard, 100 - standard)
  Fit { ..fit, line: Line { ..fit.line, level } }
}

// R9.
pub fn half_life(fit: Fit) -> F64? {
  line = fit.line
  if line.slope.abs() < 1e-6 * fit.covariance.slope.sqrt() { return none }
  line.origin - line.level / line.slope
}

// Whether P > 0, once R10 has replaced a P that's on the edge (R11).
pub fn is_significant(slope: F64, variance: F64, confidence: Confidence) -> Bool {
  z2 = confidence.z * confidence.z
  slope * slope - z2 * variance > edge_width * z2 * variance
}

// The set where P·u² + 2Q·u + R ≤ 0, with the time u measured from the fit's origin.
pub fn interval(fit: Fit, confidence: Confidence) -> Interval {
  claim (result is :bounded(_, _))
    == is_significant(fit.line.slope, fit.covariance.slope, confidence)

  a = fit.line.level
  b = fit.line.slope
  v = fit.covariance
  z2 = confidence.z * confidence.z
  var p = b * b - z2 * v.slope, q = a * b - z2 * v.cross, r = a * a - z2 * v.level

  // This is Q² − P·R multiplied out, without the two terms a²b² that would cancel.
  var discriminant =
    z2 * (a * a * v.slope - 2.0 * a * b * v.cross + v.level * p + z2 * v.cross * v.cross)

  // R10 replaces P in x, which is measured from the mean time. Here, that adds change·(u − mean)².
  edge = edge_width * z2 * v.slope
  if p.abs() <= edge {
    change = -edge - p
    mean = fit.mean_time - fit.line.origin
    discriminant -= change * (r + mean * (2.0 * q + mean * p))
    p = -edge
    q -= change * mean
    r += change * mean * mean
  }

  is_bounded = is_significant(b, v.slope, confidence)
  if not is_bounded and discriminant <= 0.0 { return :all }

  // The roots, in the form that never subtracts nearly equal numbers.
  numerator = -(q + discriminant.sqrt().copysign(q))
  far = fit.line.origin + numerator / p
  near = fit.line.origin + r / numerator
  if is_bounded {
    :bounded(min(near, far), max(near, far))
  } else {
    :outside(min(near, far), max(near, far))
  }
}
