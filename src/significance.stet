// Measures whether a part of the log repeats more than chance would explain.
import ./packet_log { PacketLog }
import ./repeats { count_differences }

// Both searches for a rate ask for this much, which takes about six clean strokes. It was tuned on
// made-up logs, like those in rhythm.tests.
pub const least_significance = 3.3

// Returns the correlation of the `size` slots from `start` with those `lag` slots later, times the
// root of how many separate things they show. For clean strokes that's the root of twice their
// number, and for random losses it's seldom over 2.
pub fn of_repeat(log: PacketLog, start: Int, size: Int, lag: Int) -> F64 {
  require start >= 0, size >= 1, lag >= 1, start + size + lag <= log.size

  (early, late) = (log.loss_in(start, size), log.loss_in(start + lag, size))
  differ_by_chance = F64(size) * (early * (1.0 - late) + late * (1.0 - early))
  if differ_by_chance == 0.0 { return 0.0 }

  differences = List.filled_by((lag - 1) / 2, at => count_differences(log, start, size, at + 1))
  squares = differences.sum(count => (1.0 - F64(count) / differ_by_chance).powi(2))

  // Each run of losses or arrivals is one thing. But noise cuts a dip into many runs, so there are
  // no more than its correlations at short lags allow. That's Bartlett's formula, scaled so that
  // the two counts agree for a clean paddle that's under for half of each stroke.
  runs = F64(count_differences(log, start, size, 1))
  separate = min(runs, 2.0 / 3.0 * F64(size) / (1.0 + 2.0 * squares))
  (1.0 - F64(count_differences(log, start, size, lag)) / differ_by_chance) * separate.sqrt()
}
