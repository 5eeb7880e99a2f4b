// The six lines of output.
import printf
import ./fieller { Confidence }
import ./probit { Fit }

spec fn is_bounded() -> Bool { fieller.interval returned :bounded(_, _) }

pub fn render(fit: Fit, confidence: Confidence) -> Text {
  claim before printf.format_double(number, _, _) { number.is_finite() }

  // The half-life and the interval are those of this fit, at this confidence.
  claim before fieller.half_life(used) { identical(used, fit) }
  claim before fieller.interval(used, level) { identical(used, fit) and level == confidence }

  // No trend is reported unless the half-life is bounded (R11, R12).
  claim result.starts_with("trend none\n") == not is_bounded()
  claim result.starts_with("trend falling\n") == (is_bounded() and fit.line.slope < 0.0)

  interval = fieller.interval(fit, confidence)
  trend = match interval {
    :bounded(_, _) => if fit.line.slope < 0.0 { "falling" } else { "rising" }
    :outside(_, _) | :all => "none"
  }

  half_life = if fieller.half_life(fit) is some(time) { fixed(time, 3) } else { "none" }
  bounds = match interval {
    :bounded(low, high) => "bounded {fixed(low, 3)} {fixed(high, 3)}"
    :outside(low, high) => "outside {fixed(low, 3)} {fixed(high, 3)}"
    :all => "all"
  }

  """
    trend {trend}
    intercept {fixed(fit.line.at(0.0), 6)} se {fixed(fit.covariance.at(0.0).sqrt(), 6)}
    slope {fixed(fit.line.slope, 8)} se {fixed(fit.covariance.slope.sqrt(), 8)}
    deviance {fixed(fit.deviance, 3)} df {fit.degrees_of_freedom}
    half-life {half_life}
    interval {bounds}

    """
}

// This uses printf because F64.to_fixed rounds a tie away from zero, and the spec wants it even.
fn fixed(number: F64, decimals: Size) -> Text {
  if not number.is_finite() { number_is_not_finite() }

  digits = printf.format_double(number.abs(), 'f', decimals)
  is_zero = digits.bytes.all(byte => byte is '0' | '.')
  if number < 0.0 and not is_zero { "-{digits}" } else { digits }
}

// A fit that has converged has only finite numbers, so it takes a bug to get here.
pub fn number_is_not_finite() -> never { panic("a number of the report isn't finite") }
