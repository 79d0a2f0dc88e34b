// Finds the stroke rate that was held for the most time, by comparing the log with shifted copies
// of itself.
import parallel
import ./bursts { Bursts }
import ./packet_log { PacketLog }
import ./pieces { Held, Piece }
import ./repeats { Curve, count_differences, peak_offset, reach }
import ./significance
import ./strokes

// These are 240 and 15 strokes a minute, which is far outside what any crew paddles.
pub const fastest_stroke = 250ms
pub const slowest_stroke = 4s

// In slots. Losses that merely never come two in a row look like a stroke that's shorter than this.
const least_period = 2.5

const fewest_repeats = 3

// By chance, the correlation wanders by about 1 / sqrt(bursts). A rhythm's peak has to be this many
// times that above the trough before it, and above zero. That takes about a dozen clean strokes.
const least_rise = 4.0
const least_correlation = 3.0

// Part of a log counts for a rate only if it repeats significantly, which takes about six clean
// strokes. A long log of random losses has that many in a row here and there. So a shorter part is
// judged together with what's around it, unless it repeats as plainly as ten would. The figures
// were tuned on made-up logs, like those in rhythm.tests.
const least_significance = 3.3
const plain_significance = 4.5
const steady_time = 30s

// A piece that was paddled for that time may measure a stroke or two less.
const long_piece = 25s

// How many strokes to time together. The fainter the dips are, the more it takes.
const batches = [1, 3, 9]

// Two measures of a period are the same if they differ by less than this share of it.
const agreement = 0.005

// `period` is in slots. `correlation` is the whole log's, at the nearest whole number of slots.
// It's 1 if each stroke loses exactly the packets that the one before it did.
pub data Rhythm { period: F64, correlation: F64 }

pub fn find(log: PacketLog, bursts: Bursts, interval: Duration) -> Rhythm? {
  if not 0 < bursts.lost_packets() < log.size { return none }

  overall = overall_period(log, bursts, interval)
  held = pieces.held_longest(find_pieces(log, interval, overall is not none))
  period = try choose(held, overall)
  Rhythm { period, correlation: correlation(log, log.loss_in(0, log.size), nearest_lag(period)) }
}

// At several rates, the overall period may be a multiple or a blend of the strokes. So it's only
// used to refine the pieces' period, or if the log is too short or faint to have pieces.
fn choose(found: Held?, overall: F64?) -> F64? {
  // A rhythm that either search finds is never lost.
  claim (result is none) == (found is none and overall is none)

  held = found else return overall
  period = overall else return held.period
  agrees = (period / held.period - 1.0).abs() < agreement
  if agrees and not held.is_exact { period } else { held.period }
}

// Returns the pieces from the smallest batch that makes them clear. If none does, but the log is
// known to have a rhythm, it settles for those with the most evidence. A long rest's losses can
// drown the whole log's rhythm, so one long, plain piece shows that there is one too.
fn find_pieces(log: PacketLog, interval: Duration, has_rhythm: Bool) -> List<Piece> {
  shortest = max(fastest_stroke / interval, strokes.fewest_slots)
  var best = List<Piece>()
  for batch in batches {
    timings = strokes.time(log, interval, shortest, slowest_stroke / interval, batch)
    found = pieces.find(timings)
      .filter(piece => is_in_range(piece, interval))
      .filter(piece => beats_chance(log, piece, interval))
      .filter(piece => not is_interference(log, piece, interval))
    if pieces.are_clear(found) { return found }
    if pieces.evidence(found) > pieces.evidence(best) { best = found }
  }

  is_enough = if has_rhythm {
    pieces.evidence(best) >= pieces.least_evidence
  } else {
    best.any(piece => piece.time >= F64(long_piece / interval) and repeats_plainly(log, piece))
  }

  if is_enough { best } else { [] }
}

fn is_in_range(piece: Piece, interval: Duration) -> Bool {
  (least, greatest) = piece.periods()
  slot = F64(interval.micros())
  greatest >= F64(strokes.fewest_slots)
    and greatest * slot >= F64(fastest_stroke.micros())
    and least * slot <= F64(slowest_stroke.micros())
}

// Returns the lag of a piece's stroke, and how many of its slots have one that much later.
fn span_of(log: PacketLog, piece: Piece) -> (Int, Int) {
  lag = nearest_lag(piece.period)
  (lag, min(piece.end, log.size - lag) - piece.start)
}

fn repeats_plainly(log: PacketLog, piece: Piece) -> Bool {
  (lag, size) = span_of(log, piece)
  significance.of_repeat(log, piece.start, size, lag) >= plain_significance
}

// A piece may be the start or the end of a longer one, so it's widened each way in turn.
fn beats_chance(log: PacketLog, piece: Piece, interval: Duration) -> Bool {
  if repeats_plainly(log, piece) { return true }

  (lag, size) = span_of(log, piece)
  wider = max(size, min(steady_time / interval, log.size) - lag)
  [min(piece.start, log.size - lag - wider), max(piece.start + size - wider, 0)].any(
    start => significance.of_repeat(log, start, wider, lag) >= least_significance
  )
}

// Whether each of a piece's strokes is really several repeats of something too fast to be one.
fn is_interference(log: PacketLog, piece: Piece, interval: Duration) -> Bool {
  lag = nearest_lag(piece.period)
  size = min(piece.end, log.size - reach(2 * lag)) - piece.start
  if size <= 0 { return false }
  flickers(log, piece.start, size - size % lag)
    or Curve.measure(log, piece.start, size, 2 * lag).is_echo(lag, fastest_stroke / interval)
}

fn nearest_lag(period: F64) -> Int { period.round().to_int() else panic("a period is finite") }

// Returns the period at which the whole log repeats, taking it to have one rate throughout.
fn overall_period(log: PacketLog, bursts: Bursts, interval: Duration) -> F64? {
  // One more lag is needed to see that the correlation falls again.
  longest = min(slowest_stroke / interval + 1, log.size / fewest_repeats)
  loss = log.loss_in(0, log.size)
  curve = parallel.filled_by(longest + 1, lag => correlation(log, loss, lag))
  heights = heights_above_trough(curve)
  lag = try first_peak(heights)
  if interval * lag < fastest_stroke { return none }
  noise = 1.0 / effective_count(bursts, lag).sqrt()
  if heights[lag] < least_rise * noise or curve[lag] < least_correlation * noise { return none }
  if significance.of_repeat(log, 0, log.size - lag, lag) < least_significance { return none }
  var period = F64(lag)
  if curve[lag] != 1.0 {
    period += peak_offset(curve[lag - 1], curve[lag], curve[lag + 1])
  }

  if period < least_period or flickers(log, 0, log.size - 1) { none } else { period }
}

// Whether bursts come more often than the shortest stroke's would. Such a pattern may match best
// after several repeats, which then pass for one stroke.
fn flickers(log: PacketLog, start: Int, size: Int) -> Bool {
  bursts = F64(count_differences(log, start, size, 1)) / 2.0
  bursts * least_period > F64(size)
}

fn correlation(log: PacketLog, loss: F64, lag: Int) -> F64 {
  pairs = log.size - lag
  differ_by_chance = 2.0 * loss * (1.0 - loss)
  1.0 - F64(count_differences(log, 0, pairs, lag)) / F64(pairs) / differ_by_chance
}

// Bursts and rests make the curve high at short lags, but it then only falls. A rhythm makes it
// rise again. So each lag is measured from the lowest point before it, and not from zero.
fn heights_above_trough(curve: [F64]) -> List<F64> {
  var trough = F64.infinity()
  curve.map(value => {
    trough = min(trough, value)
    value - trough
  })
}

// Returns the top of the first hill that's nearly half as high as the highest. Later hills are
// multiples of the period, and one may be higher if the period isn't a whole number of slots.
fn first_peak(heights: [F64]) -> Int? {
  highest = try heights.max()
  start = try heights.find_where(height => height > 0.45 * highest)
  var peak = start
  for lag in start + 1..heights.size {
    if heights[lag] < 0.25 * highest { break }
    if heights[lag] > heights[peak] { peak = lag }
  }

  if peak < heights.size - 1 { peak } else { none }
}

// A few long bursts can outweigh many short ones. This is how many equal bursts would be as noisy.
// An outage that's longer than the period only tilts the curve, so it counts as one for each
// period.
fn effective_count(bursts: Bursts, period: Int) -> F64 {
  squares =
    bursts.tallies.sum(tally => F64(tally.count * tally.length) * F64(min(tally.length, period)))
  min(F64(bursts.lost_packets()).powi(2) / squares, F64(bursts.count()))
}
