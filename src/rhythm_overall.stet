// The search over the whole stretch. It takes a log to have one rate throughout, so it can find one
// in a log that's too short, faint or coarse to have pieces.
import parallel
import ./bursts { Bursts }
import ./packet_log { PacketLog }
import ./repeats { count_differences, peak_offset }
import ./significance { least_significance }
import ./stroke_range { fastest_stroke, fewest_slots_shown, flickers, slowest_stroke }

// The log has to hold this many strokes.
const fewest_repeats = 3

// By chance, the correlation wanders by about 1 / sqrt(bursts). A rhythm's peak has to be this many
// times that above the trough before it, and above zero. That takes about a dozen clean strokes.
const least_rise = 4.0
const least_correlation = 3.0

// Returns the period, in slots, at which the whole log repeats.
pub fn find(log: PacketLog, bursts: Bursts, interval: Duration) -> F64? {
  // One more lag is needed to see that the correlation falls again.
  longest = min(slowest_stroke / interval + 1, log.size / fewest_repeats)
  loss = log.loss_in(0, log.size)
  curve = parallel.filled_by(longest + 1, lag => correlation(log, loss, lag))
  heights = heights_above_trough(curve)
  lag = try first_peak(heights)
  if interval * lag < fastest_stroke { return none }

  // Each test against chance catches what the other lets through. The first takes each burst for a
  // separate event, so random dropouts can pass it if stray arrivals cut them into many bursts. The
  // second doesn't ask for a peak, so a link that's only worse for minutes at a time can pass it.
  if not is_clear_peak(curve[lag], heights[lag], effective_count(bursts, lag)) { return none }
  if significance.of_repeat(log, 0, log.size - lag, lag) < least_significance { return none }

  var period = F64(lag)
  if curve[lag] != 1.0 {
    period += peak_offset(curve[lag - 1], curve[lag], curve[lag + 1])
  }

  if period < fewest_slots_shown or flickers(log, 0, log.size - 1) { none } else { period }
}

// `loss` is the share of the whole log's packets that were lost.
pub fn correlation(log: PacketLog, loss: F64, lag: Int) -> F64 {
  pairs = log.size - lag
  differ_by_chance = 2.0 * loss * (1.0 - loss)
  1.0 - F64(count_differences(log, 0, pairs, lag)) / F64(pairs) / differ_by_chance
}

// Bursts and rests make the curve high at short lags, but it then only falls. A rhythm makes it
// rise again. So each lag is measured from the lowest point before it, and not from zero.
fn heights_above_trough(curve: [F64]) -> List<F64> {
  var trough = F64.infinity()
  curve.map(value => {
    trough = min(trough, value)
    value - trough
  })
}

// A hill starts above the first of these shares of the greatest height, and ends below the second.
const hill_start = 0.45
const hill_end = 0.25

// Returns the top of the first hill that's nearly half as high as the highest. Later hills are
// multiples of the period, and one may be higher if the period isn't a whole number of slots.
fn first_peak(heights: [F64]) -> Int? {
  highest = try heights.max()
  start = try heights.find_where(height => height > hill_start * highest)
  var peak = start
  for lag in start + 1..heights.size {
    if heights[lag] < hill_end * highest { break }
    if heights[lag] > heights[peak] { peak = lag }
  }

  if peak < heights.size - 1 { peak } else { none }
}

fn is_clear_peak(top: F64, rise: F64, burst_count: F64) -> Bool {
  noise = 1.0 / burst_count.sqrt()
  rise >= least_rise * noise and top >= least_correlation * noise
}

// A few long bursts can outweigh many short ones. This is how many equal bursts would be as noisy.
// An outage that's longer than the period only tilts the curve, so it counts as one for each
// period.
fn effective_count(bursts: Bursts, period: Int) -> F64 {
  squares =
    bursts.tallies.sum(tally => F64(tally.count * tally.length) * F64(min(tally.length, period)))
  min(F64(bursts.lost_packets()).powi(2) / squares, F64(bursts.count()))
}
