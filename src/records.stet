// Germination counts as whole numbers, and the exact decisions about them.

pub const ticks_per_unit = 1000  // A time is held in thousandths, which are called ticks.
const max_time = 20_000 * ticks_per_unit
const max_tested = 1_000_000

pub type Time = Int where 0 <= it <= max_time
pub type Tested = Int where 1 <= it <= max_tested

// One data line.
pub data Record { time: Time, tested: Tested, germinated: Int } where 0 <= germinated <= tested

pub type Invalid = range | count

pub fn check(time: Int, tested: Int, germinated: Int) -> Record {
  // P3. The limits are written out, so that a slip in a constant can't change the claim too.
  claim succeeds
    == (0 <= time <= 20_000_000 and 1 <= tested <= 1_000_000 and 0 <= germinated <= tested)
  claim if succeeds {
    result.time == time and result.tested == tested and result.germinated == germinated
  }

  claim (fails Invalid.range) == not (0 <= time <= 20_000_000 and 1 <= tested <= 1_000_000)

  valid_time = Time.of(time) else fail Invalid.range
  valid_tested = Tested.of(tested) else fail Invalid.range
  if germinated < 0 or germinated > tested { fail Invalid.count }
  Record { time: valid_time, tested: valid_tested, germinated }
}
