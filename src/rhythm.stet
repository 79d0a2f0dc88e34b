// Finds the stroke rate that was held for the most time, by comparing the log with shifted copies
// of itself. It settles between two searches, one by pieces and one over the whole stretch.
import ./bursts { Bursts }
import ./packet_log { PacketLog }
import ./pieces { Held }
import ./repeats { nearest_lag }
import ./rhythm_by_pieces
import ./rhythm_overall { correlation }

// Two measures of a period are the same if they differ by less than this share of it.
const agreement = 0.005

// `period` is in slots. `correlation` is the whole log's, at the nearest whole number of slots.
// It's 1 if each stroke loses exactly the packets that the one before it did.
pub data Rhythm { period: F64, correlation: F64 }

pub fn find(log: PacketLog, bursts: Bursts, interval: Duration) -> Rhythm? {
  if not 0 < bursts.lost_packets() < log.size { return none }

  overall = rhythm_overall.find(log, bursts, interval)
  held = pieces.held_longest(rhythm_by_pieces.find(log, interval, overall is not none))
  period = try choose(held, overall)
  Rhythm { period, correlation: correlation(log, log.loss_in(0, log.size), nearest_lag(period)) }
}

// At several rates, the overall period may be a multiple or a blend of the strokes. So it's only
// used to refine the pieces' period, or if the log is too short or faint to have pieces.
fn choose(found: Held?, overall: F64?) -> F64? {
  // A rhythm that either search finds is never lost.
  claim (result is none) == (found is none and overall is none)

  held = found else return overall
  period = overall else return held.period
  agrees = (period / held.period - 1.0).abs() < agreement
  if agrees and not held.is_exact { period } else { held.period }
}
