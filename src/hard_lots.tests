// Lots whose maximum is hard to find, and the parts of a slow search for it.
import math
import random
import ./normal
import ./records { Group }
import ./regression { Line }

// From 1 to `most`, with each order of magnitude as likely as the next.
fn any_magnitude(edit rng: random.Rng, most: Int) -> Int {
  F64(most).pow(rng.float()).round().to_int() else panic("it should be at most `most`")
}

// Times that crowd around one time or lie far from it, with counts that follow no line. Most lots
// are separated but for a few stray seeds, which is where a maximum is hardest to find. The
// seeds that the limits allow are shared among `lot_count` lots.
pub fn hard_lot(edit rng: random.Rng, lot_count: Int = 1) -> List<Group> {
  center = [0, 20_000_000, rng.below(20_000_001)][rng.below(3)]
  var times: List<Int> = [center]
  for _ in 0..=rng.below(7) {
    distance = any_magnitude(edit rng, [3, 20_000_000][rng.below(2)])
    time = [center - distance, center + distance, 20_000_000 * rng.below(2)][rng.below(3)]
    if 0 <= time <= 20_000_000 { times.push_unique(time) }
  }

  most = 5_000_000_000 / lot_count / times.size
  is_falling = rng.below(2) == 0
  var groups = List<Group>()
  for time in times.sorted() {
    usual = [1, most, any_magnitude(edit rng, most)][rng.below(3)]
    strays = [0, 0, 1, any_magnitude(edit rng, most)][rng.below(4)]
    is_early = (time < center) != (rng.below(6) == 0)
    germinated = if is_early == is_falling { usual } else { strays }
    groups.push(Group { time, tested: usual + strays, germinated })
  }

  groups
}

// Where a falling function crosses zero, or the nearer end if that's beyond `guess` ± `reach`.
pub fn bisect(guess: F64, reach: F64, halvings: Int, falling: fn(F64) -> F64) -> F64 {
  var middle = guess, move = reach
  for _ in 0..halvings {
    move /= 2.0
    middle += if falling(middle) > 0.0 { move } else { -move }
  }

  middle
}

// The derivative of R5's sum, as each η rises by `direction` of its time.
pub fn likelihood_derivative(line: Line, groups: [Group], direction: fn(F64) -> F64) -> F64 {
  math.sum_of(groups, group => {
    eta = line.at(F64(group.time))
    score = F64(group.germinated) * normal.density_over_cdf(eta)
      - F64(group.failed()) * normal.density_over_cdf(-eta)
    score * direction(F64(group.time))
  })
}
