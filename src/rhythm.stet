// Finds the stroke rhythm, by comparing the log with shifted copies of itself.
import parallel
import ./bursts { Bursts }
import ./packet_log { PacketLog }
import ./repeats { count_differences, peak_offset }

// These are 240 and 15 strokes a minute, which is far outside what any crew paddles.
pub const fastest_stroke = 250ms
pub const slowest_stroke = 4s

const fewest_repeats = 3

// By chance, the correlation wanders by about 1 / sqrt(bursts). A rhythm's peak has to be this many
// times that above the trough before it, and above zero. That takes about a dozen clean strokes.
const least_rise = 4.0
const least_correlation = 3.0

// `period` is in slots. `correlation` is 1 if each stroke loses exactly the packets that the one
// before it did.
pub data Rhythm { period: F64, correlation: F64 }

pub fn find(log: PacketLog, bursts: Bursts, interval: Duration) -> Rhythm? {
  if not 0 < bursts.lost_packets() < log.size { return none }

  // One more lag is needed to see that the correlation falls again.
  curve = correlations(log, min(slowest_stroke / interval + 1, log.size / fewest_repeats))
  heights = heights_above_trough(curve)
  lag = try first_peak(heights)
  if interval * lag < fastest_stroke { return none }
  noise = 1.0 / effective_count(bursts, lag).sqrt()
  if heights[lag] < least_rise * noise or curve[lag] < least_correlation * noise { return none }
  Rhythm {
    period: F64(lag) + peak_offset(curve[lag - 1], curve[lag], curve[lag + 1]),
    correlation: curve[lag],
  }
}

// Returns the autocorrelation at each lag from 0 to `longest`.
fn correlations(log: PacketLog, longest: Int) -> List<F64> {
  loss = F64(log.lost_count()) / F64(log.size)
  differ_by_chance = 2.0 * loss * (1.0 - loss)
  parallel.filled_by(longest + 1, lag => {
    1.0 - F64(count_differences(log, 0, log.size - lag, lag)) / F64(log.size - lag) / differ_by_chance
  })
}

// Bursts and rests make the curve high at short lags, but it then only falls. A rhythm makes it
// rise again. So each lag is measured from the lowest point before it, and not from zero.
fn heights_above_trough(curve: [F64]) -> List<F64> {
  var trough = F64.infinity()
  curve.map(value => {
    trough = min(trough, value)
    value - trough
  })
}

// Returns the top of the first hill that's nearly half as high as the highest. Later hills are
// multiples of the period, and one may be higher if the period isn't a whole number of slots.
fn first_peak(heights: [F64]) -> Int? {
  highest = try heights.max()
  start = try heights.find_where(height => height > 0.45 * highest)
  var peak = start
  for lag in start + 1..heights.size {
    if heights[lag] < 0.25 * highest { break }
    if heights[lag] > heights[peak] { peak = lag }
  }

  if peak < heights.size - 1 { peak } else { none }
}

// A few long bursts can outweigh many short ones. This is how many equal bursts would be as noisy.
// An outage that's longer than the period only tilts the curve, so it counts as one for each
// period.
fn effective_count(bursts: Bursts, period: Int) -> F64 {
  squares =
    bursts.tallies.sum(tally => F64(tally.count * tally.length) * F64(min(tally.length, period)))
  min(F64(bursts.lost_packets()).powi(2) / squares, F64(bursts.count()))
}
