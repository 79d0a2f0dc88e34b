// The search by pieces. It finds each part of a log that was paddled at a steady rate, so it copes
// with rests and changes of rate.
import ./packet_log { PacketLog }
import ./pieces { Piece }
import ./repeats { Curve, nearest_lag, reach }
import ./significance { least_significance }
import ./stroke_range { fastest_stroke, fewest_slots_timed, flickers, slowest_stroke }
import ./strokes

// How many strokes to time together. The fainter the dips are, the more it takes.
const batches = [1, 3, 9]

// A long log of random losses repeats significantly for a few strokes here and there. So a piece
// that's shorter than `steady_time` is judged together with what's around it, unless it repeats as
// plainly as ten clean strokes would. Both were tuned on made-up logs, like those in rhythm.tests.
const plain_significance = 4.5
const steady_time = 30s

// A piece that was paddled for that time may measure a stroke or two less.
const long_piece = 25s

// Returns the pieces from the smallest batch that makes them clear. If none does, but the log is
// known to have a rhythm, it settles for those with the most evidence. A long rest's losses can
// drown the whole log's rhythm, so one long, plain piece shows that there is one too.
pub fn find(log: PacketLog, interval: Duration, has_rhythm: Bool) -> List<Piece> {
  shortest = max(fastest_stroke / interval, fewest_slots_timed)
  var best = List<Piece>()
  for batch in batches {
    timings = strokes.time(log, interval, shortest, slowest_stroke / interval, batch)
    found = pieces.find(timings)
      .filter(piece => is_in_range(piece, interval))
      .filter(piece => beats_chance(log, piece, interval))
      .filter(piece => not is_interference(log, piece, interval))
    if pieces.are_clear(found) { return found }
    if pieces.evidence(found) > pieces.evidence(best) { best = found }
  }

  is_enough = if has_rhythm {
    pieces.evidence(best) >= pieces.least_evidence
  } else {
    best.any(piece => piece.time >= F64(long_piece / interval) and repeats_plainly(log, piece))
  }

  if is_enough { best } else { [] }
}

fn is_in_range(piece: Piece, interval: Duration) -> Bool {
  (least, greatest) = piece.periods()
  slot = F64(interval.micros())
  greatest >= F64(fewest_slots_timed)
    and greatest * slot >= F64(fastest_stroke.micros())
    and least * slot <= F64(slowest_stroke.micros())
}

// A piece may be the start or the end of a longer one, so it's widened each way in turn.
fn beats_chance(log: PacketLog, piece: Piece, interval: Duration) -> Bool {
  if repeats_plainly(log, piece) { return true }

  (lag, size) = span_of(log, piece)
  wider = max(size, min(steady_time / interval, log.size) - lag)
  [min(piece.start, log.size - lag - wider), max(piece.start + size - wider, 0)].any(
    start => significance.of_repeat(log, start, wider, lag) >= least_significance
  )
}

fn repeats_plainly(log: PacketLog, piece: Piece) -> Bool {
  (lag, size) = span_of(log, piece)
  significance.of_repeat(log, piece.start, size, lag) >= plain_significance
}

// Returns the lag of a piece's stroke, and how many of its slots have one that much later.
fn span_of(log: PacketLog, piece: Piece) -> (Int, Int) {
  lag = nearest_lag(piece.period)
  (lag, min(piece.end, log.size - lag) - piece.start)
}

// Whether each of a piece's strokes is really several repeats of something too fast to be one.
fn is_interference(log: PacketLog, piece: Piece, interval: Duration) -> Bool {
  lag = nearest_lag(piece.period)
  size = min(piece.end, log.size - reach(2 * lag)) - piece.start
  if size <= 0 { return false }
  flickers(log, piece.start, size - size % lag)
    or Curve.measure(log, piece.start, size, 2 * lag).is_echo(lag, fastest_stroke / interval)
}
