// The lines of output.
import printf
import ./fieller { Confidence, Interval, Standard }
import ./joint { JointFit, Outcome }
import ./options { Options }
import ./probit { Fit }

spec fn is_bounded() -> Bool { fieller.interval returned :bounded(_, _) }

pub fn render(fit: Fit, asked: Options) -> Text {
  claim before printf.format_double(number, _, _) { number.is_finite() }

  // Each part is about this fit, with these options.
  claim before fit_summary(used, level) { identical(used, fit) and level == asked.confidence }
  claim before standard_words(used, standard, level) {
    identical(used, fit) and asked.standard == standard and level == asked.confidence
  }

  claim any fit_summary returned summary {
    if asked.standard is none { result == summary } else { result.starts_with(summary) }
  }

  // Both intervals are bounded just if there's a trend.
  claim every fieller.interval returned found {
    (found is :bounded(_, _)) == not result.starts_with("trend none\n")
  }

  summary = fit_summary(fit, asked.confidence)
  standard = asked.standard else return summary
  "{summary}{standard_words(fit, standard, asked.confidence)}\n"
}

// The report on a single lot, without a standard's line.
fn fit_summary(fit: Fit, confidence: Confidence) -> Text {
  // The half-life and the interval are those of this fit, at this confidence.
  claim before fieller.half_life(used) { identical(used, fit) }
  claim before fieller.interval(used, level) { identical(used, fit) and level == confidence }

  // No trend is reported unless the half-life is bounded (R11, R12).
  claim result.starts_with("trend none\n") == not is_bounded()
  claim result.starts_with("trend falling\n") == (is_bounded() and fit.line.slope < 0.0)

  """
    trend {trend_word(fit.line.slope, fit.covariance.slope, confidence)}
    {intercept_words(fit)}
    {slope_words(fit.line.slope, fit.covariance.slope)}
    {deviance_words(fit.deviance)} df {fit.degrees_of_freedom}
    half-life {time_word(fieller.half_life(fit))}
    interval {interval_words(fieller.interval(fit, confidence))}

    """
}

pub fn render_lots(fit: JointFit, asked: Options) -> Text {
  proved require fit.has_one_slope()

  claim before printf.format_double(number, _, _) { number.is_finite() }

  // Every interval is at the confidence that was asked for, and is bounded just if there's a trend.
  spec has_trend = fieller.is_significant(fit.slope, fit.slope_variance, asked.confidence)
  claim result.starts_with("trend none\n") == not has_trend
  claim before fieller.interval(_, level) { level == asked.confidence }
  claim after fieller.interval returned found { (found is :bounded(_, _)) == has_trend }

  var text = """
    trend {trend_word(fit.slope, fit.slope_variance, asked.confidence)}
    {slope_words(fit.slope, fit.slope_variance)}
    {deviance_words(fit.deviance())} df {fit.degrees_of_freedom}

    """
  for lot in fit.lots {
    text.add("lot {lot.name} {outcome_words(lot.outcome, asked)}\n")
  }

  text
}

fn outcome_words(outcome: Outcome, asked: Options) -> Text {
  match outcome {
    :set_aside(:all_germinated) => "all-germinated"
    :set_aside(:none_germinated) => "none-germinated"
    :undetermined(deviance) => "{deviance_words(deviance)} undetermined"
    :fitted(fit) => {
      var words = "{deviance_words(fit.deviance)} {intercept_words(fit)}"
      words.add(" half-life {time_and_interval(fit, asked.confidence)}")
      if asked.standard is some(standard) {
        words.add(" {standard_words(fit, standard, asked.confidence)}")
      }

      words
    }
  }
}

fn trend_word(slope: F64, variance: F64, confidence: Confidence) -> Str {
  if not fieller.is_significant(slope, variance, confidence) { return "none" }
  if slope < 0.0 { "falling" } else { "rising" }
}

fn intercept_words(fit: Fit) -> Text {
  "intercept {fixed(fit.line.at(0.0), 6)} se {fixed(fit.covariance.at(0.0).sqrt(), 6)}"
}

fn slope_words(slope: F64, variance: F64) -> Text {
  "slope {fixed(slope, 8)} se {fixed(variance.sqrt(), 8)}"
}

fn deviance_words(deviance: F64) -> Text { "deviance {fixed(deviance, 3)}" }

fn standard_words(fit: Fit, standard: Standard, confidence: Confidence) -> Text {
  "standard {standard} time {time_and_interval(fieller.measured_from(fit, standard), confidence)}"
}

fn time_and_interval(fit: Fit, confidence: Confidence) -> Text {
  "{time_word(fieller.half_life(fit))} interval {interval_words(fieller.interval(fit, confidence))}"
}

fn time_word(time: F64?) -> Text {
  if time is some(found) { fixed(found, 3) } else { "none" }
}

fn interval_words(interval: Interval) -> Text {
  match interval {
    :bounded(low, high) => "bounded {fixed(low, 3)} {fixed(high, 3)}"
    :outside(low, high) => "outside {fixed(low, 3)} {fixed(high, 3)}"
    :all => "all"
  }
}

// This uses printf because F64.to_fixed rounds a tie away from zero, and the spec wants it even.
fn fixed(number: F64, decimals: Size) -> Text {
  if not number.is_finite() { number_is_not_finite() }

  digits = printf.format_double(number.abs(), 'f', decimals)
  is_zero = digits.bytes.all(byte => byte is '0' | '.')
  if number < 0.0 and not is_zero { "-{digits}" } else { digits }
}

// A fit that has converged has only finite numbers, so it takes a bug to get here.
pub fn number_is_not_finite() -> never { panic("a number of the report isn't finite") }
