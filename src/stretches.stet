// Cuts a log into a learning stretch, on which a layout is chosen, and a withheld one to test it.
import ./packet_log { PacketLog }
import ./recovery { rebuilt_readings }
import ./replay
import ./search { Trial }

// How much of the log's end is withheld, as a percentage.
pub type Share = Int where 1 <= it <= 99, "must be from 1 to 99"

// This rounds down, so at least the share that was asked for is withheld.
pub fn learning_size(slots: Size, withhold: Share) -> Size {
  claim 100 * (slots - result - 1) < withhold * slots <= 100 * (slots - result)

  slots * (100 - withhold) / 100
}

pub fn learning_part(log: PacketLog, withhold: Share) -> PacketLog {
  log.before(learning_size(log.size, withhold))
}

pub fn withheld_part(log: PacketLog, withhold: Share) -> PacketLog {
  log.from(learning_size(log.size, withhold))
}

// `saved` is what the recommended layout saves there, which is 0 if none is recommended.
pub data Stretch { log: PacketLog, saved: Int }

// Each stretch is replayed as a log of its own, so no group reaches across the cut.
pub fn Stretch.replay(take log: PacketLog, choice: Trial?) -> Stretch {
  claim identical(result.log, old log) and result.has_exact_count(choice)

  saved = if choice is some(best) { replay.saved(log, best.layout) } else { 0 }
  Stretch { log, saved }
}

// The count is what a receiver would have rebuilt with the chosen layout.
pub spec fn Stretch.has_exact_count(self, choice: Trial?) -> Bool {
  @saved == if choice is some(best) { rebuilt_readings(@log, best.layout) } else { 0 }
}
