// Cuts a log into a learning stretch, on which a layout is chosen, and a withheld one to test it.
import ./packet_log { PacketLog }

// How much of the log's end is withheld, as a percentage.
pub type Share = Int where 1 <= it <= 99, "must be from 1 to 99"

// This rounds down, so at least the share that was asked for is withheld.
pub fn learning_size(slots: Size, withhold: Share) -> Size {
  claim 100 * (slots - result - 1) < withhold * slots <= 100 * (slots - result)

  slots * (100 - withhold) / 100
}

pub fn learning_part(log: PacketLog, withhold: Share) -> PacketLog {
  log.before(learning_size(log.size, withhold))
}

pub fn withheld_part(log: PacketLog, withhold: Share) -> PacketLog {
  log.from(learning_size(log.size, withhold))
}
