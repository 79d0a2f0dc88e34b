// The rule for what a receiver rebuilds, in the words that the claims use. None of it is run.
import ./layout { Layout }
import ./packet_log { PacketLog }

// The rule, a group at a time: its parity packet arrived, and exactly one of its readings didn't.
pub spec fn mended_groups(log: PacketLog, layout: Layout) -> Int {
  range_list(0, log.size).count(first => is_mended(log, layout, first))
}

pub spec fn is_mended(log: PacketLog, layout: Layout, first: Int) -> Bool {
  layout.starts_group(first)
    and log.has_packet(first + layout.group * layout.spacing)
    and losses(log, first, layout.spacing, layout.group) == 1
}

// How many of a group's first `readings` were lost.
pub spec fn losses(log: PacketLog, first: Int, spacing: Int, readings: Int) -> Int {
  range_list(0, readings).count(i => not log.has_packet(first + i * spacing))
}
