// The crew's limits on delay and airtime.
import ./layout { Layout, Positive }

pub type Interval = Duration where it > 0s, "must be more than 0"
pub type Delay = Duration where it >= 0s, "can't be negative"
pub type Hundredths = Decimal(2)
pub type Percent = Hundredths where it >= 0, "can't be negative"

pub const hundred_percent_units = 10_000

// `interval` is the length of a slot. `max_airtime` is for parity packets, as a share of readings.
pub data Limits { interval: Interval, max_delay: Delay, max_airtime: Percent }

// No reading waits longer than the delay limit, and one parity packet for each group is within the
// airtime limit.
pub spec fn Limits.allows(self, layout: Layout) -> Bool {
  layout.group * layout.spacing * @interval.micros() <= @max_delay.micros()
    and 100 * 100 <= layout.group * @max_airtime.units
}

pub fn Limits.max_delay_slots(self) -> Int {
  claim every slots: Int {
    (slots <= result) == (slots * @interval.micros() <= @max_delay.micros())
  }

  @max_delay / @interval
}

// Returns none if there's no airtime for parity at all.
pub fn Limits.smallest_group(self) -> Positive? {
  claim every group: Positive {
    (result is some(smallest) and smallest <= group) == (100 * 100 <= group * @max_airtime.units)
  }

  if @max_airtime == 0 { return none }
  hundred_percent_units.ceil_div(@max_airtime.units)
}
