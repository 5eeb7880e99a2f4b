// Fits the lots of a collection together (R14 to R19).
import math
import ./collection { Lot, SetAside }
import ./probit { Derivatives, Fit, NoFit }
import ./records { Entry, ticks_per_unit }
import ./regression { Line, Moments }
import ./slope
import ./single

const least_weight = 1e-6  // R19.

// A lot's `Fit` has the degrees of freedom of the whole collection.
pub type Outcome = set_aside(SetAside) | undetermined(deviance: F64) | fitted(Fit)

pub data LotFit { name: Text, outcome: Outcome }

// This is in the input's time unit.
pub data JointFit { slope: F64, slope_variance: F64, degrees_of_freedom: Int, lots: List<LotFit> }

// R18.
pub fn JointFit.deviance(self) -> F64 {
  math.exact_sum(@lots.map(lot => match lot.outcome {
    :fitted(fit) => fit.deviance
    :undetermined(deviance) => deviance
    :set_aside(_) => 0.0
  }))
}

// Fits the data lines, which may be in any order.
pub fn fit_entries(entries: [Entry]) -> JointFit {
  require entries.size <= records.max_records

  // R15, from the lines themselves.
  claim (fails :times) == not collection.has_two_times(entries)
  claim (fails :separated)
    == (collection.has_two_times(entries) and not collection.has_overlap(entries))

  claim if succeeds { result.has_one_slope() }

  // The fit depends on nothing but the gathered lots, which P8 needs.
  claim if succeeds {
    fit(collection.gather(entries)) returns same and identical(result, same)
  }

  claim if fails no_fit { fit(collection.gather(entries)) fails no_fit }

  proof collection.gathering_keeps_verdicts(entries)
  fit(collection.gather(entries))
}

pub fn fit(lots: [Lot]) -> JointFit {
  proved require every lot in lots { lot.is_well_formed() }

  claim (fails :times) == every lot in lots { lot.groups.size < 2 }
  claim (fails :separated)
    == ((any lot in lots { lot.groups.size >= 2 }) and not collection.has_finite_fit(lots))

  // Every lot is listed once, and is set aside just if its seeds call for that.
  claim if succeeds { result.is_listing_of(lots) }

  // R18.
  claim if succeeds {
    kept = lots.filter(lot => not lot.is_set_aside())
    result.degrees_of_freedom == kept.sum(lot => lot.groups.size) - kept.size - 1
  }

  // P7. A lot by itself has the fit, or the error, that it has without `--lots`.
  claim if lots is [only] and succeeds {
    single.fit(only.groups) returns alone
      and result.lots[0].outcome is :fitted(same)
      and identical(same, alone)
  }

  claim if lots is [only] and fails no_fit { single.fit(only.groups) fails no_fit }

  if lots.all(lot => lot.groups.size < 2) { fail NoFit.times }
  if not collection.has_finite_fit(lots) { fail NoFit.separated }

  remaining = lots.filter(lot => not lot.is_set_aside())
  if remaining is [only] { return with_one_fit(lots, single.fit(only.groups)) }

  with_shared_slope(lots, remaining)
}

spec fn JointFit.is_listing_of(self, lots: [Lot]) -> Bool {
  @lots.size == lots.size and every i in 0..lots.size {
    is_listed_as(@lots[i], lots[i]) and @is_shared_by(@lots[i].outcome)
  }
}

// Each fitted lot has the collection's slope, and its variance.
pub spec fn JointFit.has_one_slope(self) -> Bool {
  every lot in @lots { @is_shared_by(lot.outcome) }
}

spec fn JointFit.is_shared_by(self, outcome: Outcome) -> Bool {
  if outcome is :fitted(own) {
    identical(own.line.slope, @slope) and identical(own.covariance.slope, @slope_variance)
  } else {
    true
  }
}

spec fn is_listed_as(listed: LotFit, lot: Lot) -> Bool {
  listed.name == lot.name
    and (listed.outcome is :set_aside(:all_germinated))
      == (every group in lot.groups { group.germinated == group.tested })
    and (listed.outcome is :set_aside(:none_germinated))
      == every group in lot.groups { group.germinated == 0 }
}

// A lot that shares its slope with no other keeps the fit that it has without `--lots`, since
// another search could round a last digit the other way (P7).
fn with_one_fit(lots: [Lot], alone: Fit) -> JointFit {
  JointFit {
    slope: alone.line.slope,
    slope_variance: alone.covariance.slope,
    degrees_of_freedom: alone.degrees_of_freedom,
    lots: lots.map(lot => LotFit {
      name: lot.name,
      outcome: if lot.reason_to_set_aside() is some(why) {
        :set_aside(why)
      } else {
        :fitted(alone)
      },
    }),
  }
}

fn with_shared_slope(lots: [Lot], remaining: [Lot]) -> JointFit {
  proved require every lot in lots { lot.is_well_formed() }
  proved require every lot in remaining { lot.is_well_formed() }

  claim if fails no_fit { no_fit is :nonconvergence }
  claim never panics
  claim if succeeds { result.is_listing_of(lots) }
  claim if succeeds {
    result.degrees_of_freedom == remaining.sum(lot => lot.groups.size) - remaining.size - 1
  }

  found = slope.most_likely(remaining)
  placements = lots.map(lot => Placement.of(lot, found))
  var total_information = math.ExactSum.new()
  for placement in placements { total_information.add(placement.information()) }
  variance = 1.0 / total_information.value()

  proof sum_le(remaining, lot => lot.groups.size, _ => 10_000)
  unit = F64(ticks_per_unit)
  var joint = JointFit {
    slope: regression.rescaled_slope(found, unit),
    slope_variance: regression.rescaled_slope_variance(variance, unit),
    degrees_of_freedom: remaining.sum(lot => lot.groups.size) - remaining.size - 1,
    lots: [],
  }

  for done, lot in lots {
    invariant joint.is_listing_of(lots[..done])

    outcome = placements[done].outcome(lot, variance, joint.degrees_of_freedom)
    joint.lots.push(LotFit { name: lot.name, outcome })
  }

  joint
}

// Where a slope puts a lot: on its most likely line, in ticks, with R6's weights there.
type Placement = set_aside(SetAside) | on_line(line: Line, weights: Moments)

fn Placement.of(lot: Lot, shared_slope: F64) -> Placement {
  proved require lot.is_well_formed()

  claim if fails no_fit { no_fit is :nonconvergence }
  claim if succeeds and result is :on_line(line, _) { identical(line.slope, shared_slope) }

  if lot.reason_to_set_aside() is some(why) { return :set_aside(why) }
  line = slope.best_line(shared_slope, lot.groups)
  :on_line(line, Derivatives.at(line, lot.groups).weight_moments())
}

// What the lot adds to the expected information on the slope, once its own level is allowed for.
fn Placement.information(self) -> F64 {
  if self is :on_line(_, weights) and weights.total != 0.0 { weights.spread() } else { 0.0 }
}

// The slope's variance is in ticks.
fn Placement.outcome(self, lot: Lot, slope_variance: F64, degrees_of_freedom: Int) -> Outcome {
  proved require lot.is_well_formed()

  claim (result is :undetermined(_) | :fitted(_)) == (self is :on_line(_, _))
  claim if self is :on_line(line, _) and result is :fitted(own) {
    identical(own.line.slope, line.slope * 1000.0)
      and identical(own.covariance.slope, slope_variance * 1000.0 * 1000.0)
  }

  match self {
    :set_aside(why) => :set_aside(why)
    :on_line(line, weights) => {
      if weights.total < least_weight { return :undetermined(probit.deviance(line, lot.groups)) }
      covariance = weights.shared_covariance(slope_variance)
      :fitted(Fit.of(line, covariance, lot.groups, degrees_of_freedom))
    }
  }
}
