// Groups timed strokes into steady pieces, and finds the rate that was held for the most time.
import ./strokes { Timing }

// A piece covers the slots from `start` to `end`. `period`, its standard `error` and `time` are in
// slots too. `evidence` is the log of how much better a steady stroke explains the timings than
// chance does.
pub data Piece {
  start: Int,
  end: Int,
  period: F64,
  error: F64,
  time: F64,
  is_exact: Bool,
  timings: Int,
  evidence: F64,
}

// A longer piece is cut into several, which add up again. That keeps the search linear.
const most_timings = 64
const fewest_timings = 5

// Chance finds a repeat about two times in three, and its period then varies by about 12%. A piece
// gains evidence by doing better than that, and pays for being there and for each stroke it missed.
// The figures were tuned on made-up practices and random bursts, like those in rhythm.tests.
const found_gain = 0.45
const chance_spread = 0.12
const miss_cost = 2.0
const piece_cost = 8.0

// A timing is only good to the nearest slot, unless it's exact.
const rounding_variance = 1.0 / 12.0

// The more slots a stroke has, the more an exact repeat says. This keeps clean pieces apart, even
// if they have few strokes, and those differ by just one slot.
fn exact_variance(period: F64) -> F64 { 0.1 / period }

// A few strokes can agree by luck, so an uneven piece's are taken to vary by at least this share.
const least_spread = 0.025

// Returns the pieces, in order, that together have the most evidence. A timing may be in none.
pub fn find(timings: [Timing]) -> List<Piece> {
  // For the timings before each index, this is the most evidence, and where their last piece
  // starts if it reaches the index.
  var best = List.filled(timings.size + 1, 0.0), starts: List<Int?> = List.filled(best.size, none)
  for end in 1..=timings.size {
    best[end] = best[end - 1]
    var sums = Sums {}
    for start in reverse max(end - most_timings, 0)..end {
      sums.add_earlier(timings[start])
      if sums.count < fewest_timings { continue }
      total = best[start] + sums.evidence()
      if total > best[end] {
        best[end] = total
        starts[end] = start
      }
    }
  }

  var pieces = List<Piece>(), end = timings.size
  while end > 0 {
    if starts[end] is some(start) {
      pieces.push(measure(timings[start..end]))
      end = start
    } else {
      end -= 1
    }
  }

  pieces.reversed()
}

// Running totals of some timings, which cover `covered` of the slots from `start` to `end`.
type Sums {
  count: Int = 0,
  periods: F64 = 0.0,
  squares: F64 = 0.0,
  start: Int = 0,
  end: Int = 0,
  covered: Int = 0,
  are_exact: Bool = true,
}

fn Sums.add_earlier(edit self, timing: Timing) {
  @count += 1
  @periods += timing.period
  @squares += timing.period * timing.period
  @start = timing.start
  @end = max(@end, timing.end)
  @covered += timing.end - timing.start
  @are_exact = @are_exact and timing.is_exact
}

fn Sums.mean(self) -> F64 { @periods / F64(@count) }

fn Sums.variance(self) -> F64 {
  least = if @are_exact { exact_variance(@mean()) } else { rounding_variance }
  @squares / F64(@count) - @mean().powi(2) + least
}

fn Sums.evidence(self) -> F64 {
  chance_variance = (chance_spread * @mean()).powi(2) + rounding_variance
  gain = found_gain + 0.5 * (chance_variance / @variance()).ln()

  // Timings can overlap a little, where one window meets the next.
  missed = F64(@count) * F64(max(@end - @start - @covered, 0)) / F64(@covered)
  F64(@count - 1) * gain - missed * miss_cost - piece_cost
}

fn measure(timings: [Timing]) -> Piece {
  var sums = Sums {}
  for timing in reverse timings { sums.add_earlier(timing) }

  // Up to two timings at each end may reach into what came before or after.
  median = timings.sorted_by(timing => timing.period)[timings.size / 2].period
  odd = timings.count(timing => not timing.is_exact or timing.period != median)
  is_exact = odd <= min(4, timings.size / 3)
  period = if is_exact { median } else { sums.mean() }
  Piece {
    start: sums.start,
    end: sums.end,
    period,
    error: max(sums.variance().sqrt(), least_spread * period) / F64(sums.count).sqrt(),
    time: time_paddled(timings, period),
    is_exact,
    timings: sums.count,
    evidence: sums.evidence(),
  }
}

// A stroke is timed by the next one, so the last before a rest has no timing, and a dip that loses
// nothing leaves a gap of two. Any longer gap is a rest.
fn time_paddled(timings: [Timing], period: F64) -> F64 {
  var time = F64(timings[0].end - timings[0].start) + period
  for at in 1..timings.size {
    (gap, length) = (timings[at].start - timings[at - 1].end, timings[at].end - timings[at].start)
    time += F64(length) + (if 2 * gap <= 5 * length { F64(gap) } else { period })
  }

  time
}

pub fn evidence(pieces: [Piece]) -> F64 { pieces.sum(piece => piece.evidence) }

// Chance makes a weak piece now and then, but not this much evidence.
pub const least_evidence = 15.0

// Faint dips make scattered pieces, with less than this for each timing. Their times mean little.
const clear_evidence = 0.7

pub fn are_clear(pieces: [Piece]) -> Bool {
  timings = pieces.sum(piece => piece.timings)
  evidence(pieces) >= max(least_evidence, clear_evidence * F64(timings))
}

// An uneven piece's margin is this share of its period, plus this many standard errors.
const margin_share = 0.01
const margin_errors = 1.25

// Returns the least and the greatest period that the crew may have been holding.
pub fn Piece.periods(self) -> (F64, F64) {
  margin = if @is_exact { 0.0 } else { margin_share * @period + margin_errors * @error }
  (@period - margin, @period + margin)
}

pub data Held { period: F64, is_exact: Bool }

// Pieces are at the same rate if one period suits them all. Returns the rate with the most time.
pub fn held_longest(pieces: [Piece]) -> Held? {
  shared = try busiest_period(pieces)
  group = pieces.filter(piece => piece.periods().0 <= shared <= piece.periods().1)
  time = group.sum(piece => piece.time)
  exact = group.filter(piece => piece.is_exact)
  if 2.0 * exact.sum(piece => piece.time) > time {
    return Held { period: exact[0].period, is_exact: true }
  }

  Held { period: group.sum(piece => piece.time * piece.period) / time, is_exact: false }
}

// Goes up through the periods, with a total of the time in the pieces that each one suits.
fn busiest_period(pieces: [Piece]) -> F64? {
  var changes = List<(F64, F64)>()
  for piece in pieces {
    (least, greatest) = piece.periods()
    changes.push((least, piece.time))
    changes.push((greatest, -piece.time))
  }

  // At one period, gains come before losses, so that exact pieces add up.
  changes.sort_by(((period, time)) => (period, -time))
  var total = 0.0
  totals = changes.map(((period, time)) => {
    total += time
    (period, total)
  })

  totals.max_by(((_, time)) => time)?.0
}
