// Finds where a falling function crosses zero, by Newton's method inside a shrinking bracket.

// This only makes sure that the search ends. No collection is known to take over 120 steps.
const max_steps = 1000

// The root must be within `reach` of zero. `newton_step` may be infinite, so long as it points to
// the root. Returns none if the search gives up.
pub fn find<E>(
  start: F64,
  reach: F64,
  tolerance: F64,
  newton_step: fn(F64) -> F64 fails E,
) -> F64? {
  var guess = start, low = -reach, high = reach, was_short = false
  for _ in 0..max_steps {
    step = newton_step(guess)
    is_short = step.abs() <= tolerance

    // A short step squares the error, so two in a row leave only rounding. A long one goes at most
    // halfway across the bracket, so each overshoot halves that, and the search can't cycle.
    if is_short {
      guess += step
      if was_short { return guess }
    } else if step > 0.0 {
      low = guess
      guess += min(step, (high - guess) / 2.0)
    } else {
      high = guess
      guess += max(step, (low - guess) / 2.0)
    }

    was_short = is_short
  }

  none
}
