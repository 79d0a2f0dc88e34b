// Times the strokes one after another, so that a change of rate or a rest shows where it happened.
import parallel
import ./packet_log { PacketLog }
import ./repeats { Curve, Repeat, reach }
import ./stroke_range { fewest_slots_timed }

// The slots from `start` to `end` hold a batch of strokes, which repeat `period` slots later.
pub data Timing { start: Int, end: Int, period: F64, is_exact: Bool }

// Each window gives one guess at the stroke. It holds three of the slowest strokes, and yet a piece
// of 30 seconds always covers a whole one, along with the stroke after it.
const window_time = 12s

// Returns the timings in order, with none for a rest. It looks for strokes of about `shortest` to
// `longest` slots. A larger `batch` times that many strokes together, which helps if dips are
// faint.
pub fn time(
  log: PacketLog,
  interval: Duration,
  shortest: Int,
  longest: Int,
  batch: Int,
) -> List<Timing> {
  require shortest >= fewest_slots_timed, batch >= 1

  if longest < shortest { return [] }
  width = window_time * batch / interval
  windows = log.size.ceil_div(width)
  guesses = parallel.filled_by(windows, at => guess(log, at * width, width, shortest, longest))
  parallel
    .filled_by(windows, at => follow(log, at * width, width, guesses_around(guesses, at), batch))
    .flat_map(timings => timings)
}

// The slots that a guess comes from have to hold this many strokes.
const fewest_strokes = 2

// Each lag that's searched around is less than the one before by one part in this many. A search
// reaches a quarter each way, so they overlap.
const step_parts = 6

// Returns the lag at which a window repeats best.
fn guess(log: PacketLog, start: Int, width: Int, shortest: Int, longest: Int) -> Int? {
  // Near the log's end, half of what's left is kept to compare with.
  size = min(width, (log.size - start) / 2)
  var near = min(longest, size / fewest_strokes), found = List<Repeat>()
  if near < shortest { return none }
  curve = Curve.measure(log, start, size, near)
  while near >= shortest {
    if curve.repeat_near(near) is some(repeat) { found.push(repeat) }
    near = near * (step_parts - 1) / step_parts
  }

  found.max_by(repeat => repeat.fit)?.lag
}

// Guesses that are within one part in this many would find the same strokes, so they count as one.
const same_guess_parts = 12

// If the rate changes in a window, its own guess may be wrong, but its neighbors have both rates.
fn guesses_around(guesses: [Int?], at: Int) -> List<Int> {
  var distinct = List<Int>()
  for index in [at, at - 1, at + 1] {
    if 0 <= index < guesses.size and guesses[index] is some(lag) {
      if distinct.all(other => same_guess_parts * (other - lag).abs() > lag) { distinct.push(lag) }
    }
  }

  distinct
}

// Walks through a window, and times each batch from the guess that fits it best.
fn follow(log: PacketLog, first: Int, width: Int, guesses: [Int], batch: Int) -> List<Timing> {
  shortest = guesses.min() else return []
  var timings = List<Timing>(), start = first
  while start < first + width {
    found = guesses
      .filter(near => start + batch * near + reach(near) <= log.size)
      .filter_map(near => Curve.measure(log, start, batch * near, near).repeat_near(near))
    if found.max_by(repeat => repeat.fit) is some(best) {
      end = start + batch * best.lag
      timings.push(Timing { start, end, period: best.period, is_exact: best.is_exact })
      start = end
    } else {
      start += batch * shortest
    }
  }

  timings
}
