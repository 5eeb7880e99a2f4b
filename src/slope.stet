// Finds the most likely slope that lots share, and each lot's line at a slope (R16), in ticks.
//
// One Newton step for all the intercepts and the slope won't do. A lot whose decline falls between
// two distant tests would creep into the tails, and its curvature would underflow to zero. So each
// slope that's tried gets every lot's best level, by a search that works at any depth.
import math
import ./collection { Lot }
import ./normal
import ./probit { Derivatives, NoFit, step_tolerance }
import ./records { Group }
import ./regression { Line }
import ./root

// At this slope, a lot has |η| ≥ 10 at all of its times but one. All the seeds that the limits
// allow then pull less than a single seed on the wrong side, which a finite fit always has.
const max_slope = 20.0

// Φ(−7) is less than one in all the seeds that the limits allow.
const max_probit = 7.0

// A lot that pulls less than this changes no digit of the fit, and is far from determined.
const negligible = 1e-100

// The lots must have a finite fit, and none may be set aside.
pub fn most_likely(lots: [Lot]) -> F64 {
  proved require every lot in lots { lot.groups.size > 0 }

  claim never panics

  var lines = lots.map(lot => middle_line(0.0, lot.groups)), widest = 0.0
  for lot in lots { widest = max(widest, span(lot.groups)) }

  root.find(0.0, max_slope, step_tolerance / widest, slope => {
    var pulls = math.ExactSum.new(), curvatures = math.ExactSum.new()
    for at, lot in lots {
      // Turning the last line about its center of curvature leaves it nearly at its best level.
      line = with_best_level(Line { ..lines[at], slope }, lot.groups)
      derivatives = Derivatives.at(line, lot.groups)
      moments = derivatives.curvature_moments()
      if moments.total < negligible { continue }

      lines[at] = line.about(moments.origin)
      pulls.add(moments.torque(derivatives.times, derivatives.scores))
      curvatures.add(moments.spread())
    }

    pulls.value() / curvatures.value()
  }) else fail NoFit.nonconvergence
}

// The most likely line with this slope, for a lot that isn't set aside.
pub fn best_line(slope: F64, groups: [Group]) -> Line {
  proved require groups.size > 0

  claim if succeeds { identical(result.slope, slope) }
  claim never panics

  // Far from the origin, η is rounded coarsely. So move the origin to where η matters, and repeat.
  rough = with_best_level(middle_line(slope, groups), groups)
  moments = Derivatives.at(rough, groups).curvature_moments()
  if moments.total < negligible { return rough }
  with_best_level(rough.about(moments.origin), groups)
}

fn span(groups: [Group]) -> F64 {
  if groups is [first, .., last] { F64(last.time - first.time) } else { 0.0 }
}

fn middle_line(slope: F64, groups: [Group]) -> Line {
  Line { origin: F64(groups[0].time) + span(groups) / 2.0, level: 0.0, slope }
}

// The line's origin must be among the lot's times.
fn with_best_level(line: Line, groups: [Group]) -> Line {
  reach = max_probit + line.slope.abs() * span(groups)
  level = root.find(
    line.level,
    reach,
    step_tolerance,
    level => level_step(Line { ..line, level }, groups),
  ) else fail NoFit.nonconvergence
  Line { ..line, level }
}

// At the best level, the germinated seeds pull up as hard as the failed ones pull down. This is
// Newton's step for the logarithm of their ratio, which is nearly straight even deep in the tails.
fn level_step(line: Line, groups: [Group]) -> F64 {
  up = Pull.of(line, groups, 1.0, group => group.germinated)
  down = Pull.of(line, groups, -1.0, group => group.failed())
  if up.force + down.force < negligible { return 0.0 }
  if up.force == 0.0 or down.force == 0.0 { return F64.infinity().copysign(up.force - down.force) }
  (up.force.ln() - down.force.ln()) / (up.curvature / up.force + down.curvature / down.force)
}

// The first derivative of one kind of seed's log likelihood, and minus the second, as the level
// moves in their `direction`.
type Pull { force: F64, curvature: F64 }

fn Pull.of(line: Line, groups: [Group], direction: F64, seeds: fn(Group) -> Int) -> Pull {
  var forces = math.ExactSum.new(), curvature = 0.0
  for group in groups {
    if seeds(group) == 0 { continue }

    eta = direction * line.at(F64(group.time))
    ratio = normal.density_over_cdf(eta)
    force = F64(seeds(group)) * ratio
    forces.add(force)
    curvature += force * (ratio + eta)
  }

  Pull { force: forces.value(), curvature }
}
