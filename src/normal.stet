// The standard normal distribution, to a relative error of 1e-12 or better in both tails (R5).
import math { tau }

// Below this, values come from a continued fraction, which stays accurate where erfc underflows.
const tail_start = -5.0
const tail_terms = 30  // At `tail_start`, these give every digit of an F64.

// φ(x).
pub fn density(x: F64) -> F64 { (-x * x / 2.0).exp() / tau.sqrt() }

// Φ(x).
pub fn cdf(x: F64) -> F64 { (-x / F64(2).sqrt()).erfc() / 2.0 }

// ln Φ(x).
pub fn ln_cdf(x: F64) -> F64 {
  if x < tail_start {
    return -x * x / 2.0 - (tau.sqrt() * density_over_cdf(x)).ln()
  }

  if x > 0.0 { (-cdf(-x)).log1p() } else { cdf(x).ln() }
}

// φ(x) / Φ(x), which is the derivative of ln Φ(x).
pub fn density_over_cdf(x: F64) -> F64 {
  if x >= tail_start { return density(x) / cdf(x) }

  // Laplace's continued fraction: u + 1/(u + 2/(u + 3/(u + …))), where u = -x.
  var ratio = -x
  for term in reverse 1..=tail_terms { ratio = -x + F64(term) / ratio }
  ratio
}

// Φ⁻¹(successes / (successes + failures)), where both are positive. Swapping them negates the
// result exactly.
pub fn probit(successes: Int, failures: Int) -> F64 {
  target = (F64(min(successes, failures)) / (F64(successes) + F64(failures))).ln()

  // ln Φ is concave, so Newton's method converges from anywhere. One in 10^10 takes 8 steps.
  var x = 0.0
  for _ in 0..20 { x -= (ln_cdf(x) - target) / density_over_cdf(x) }
  if successes > failures { -x } else { x }
}
