// The rule for what a receiver rebuilds, in the words that the claims use. None of it is run.
import ./layout { Layout }
import ./limits { Limits }
import ./masks
import ./packet_log { PacketLog }

part proofs/recovery

pub spec fn rebuilt_readings(log: PacketLog, layout: Layout) -> Int {
  opaque

  // Only lost readings are counted, and none of them twice.
  claim 0 <= result <= range_list(0, log.size).count(slot => not log.has_packet(slot))

  range_list(0, log.size).count(slot => is_rebuilt(log, layout, slot))
}

// Each paddle's readings are rebuilt from its own log alone.
pub spec fn rebuilt_in_all(logs: [PacketLog], layout: Layout) -> Int {
  logs.sum(log => rebuilt_readings(log, layout))
}

// A lost reading is rebuilt if its parity packet arrived, and so did the other readings in that.
pub spec fn is_rebuilt(log: PacketLog, layout: Layout, slot: Int) -> Bool {
  parity = layout.parity_slot(slot)
  not log.has_packet(slot) and log.has_packet(parity) and every other in 0..log.size {
    if other != slot and layout.parity_slot(other) == parity { log.has_packet(other) }
  }
}

// With a layout that the limits allow, each reading's parity packet comes within the delay limit.
pub proof fn no_reading_waits_too_long(limits: Limits, layout: Layout, slot: Int) {
  require limits.allows(layout), slot >= 0

  spec wait = layout.parity_slot(slot) - slot
  claim 0 < wait and wait * limits.interval.micros() <= limits.max_delay.micros()
}

// And after any number of slots, the parity packets so far are within the airtime limit.
pub proof fn airtime_is_never_exceeded(limits: Limits, layout: Layout, slots: Int) {
  require limits.allows(layout), slots >= 0

  spec sent = range_list(0, slots).count(slot => carries_parity(layout, slot))
  claim 100 * 100 * sent <= slots * limits.max_airtime.units

  parity_follows_group_starts(layout, slots)
  group_starts_are_counted(layout, max(slots - layout.group * layout.spacing, 0))
  scaling_keeps_order(100 * 100, layout.group * limits.max_airtime.units, sent)
}

spec fn carries_parity(layout: Layout, slot: Int) -> Bool {
  any reading in 0..slot { layout.parity_slot(reading) == slot }
}

// The replay counts groups, which comes to the same.
pub proof fn each_mended_group_is_one_reading(log: PacketLog, layout: Layout) {
  claim mended_groups(log, layout) == rebuilt_readings(log, layout)

  groups_match_readings(log, layout, log.size)
  masks.counts_match(
    0,
    0,
    log.size,
    slot => is_rebuilt_before(log, layout, slot, log.size),
    slot => is_rebuilt(log, layout, slot),
  )
}

pub proof fn late_parity_saves_nothing(log: PacketLog, layout: Layout) {
  claim if layout.group * layout.spacing >= log.size { rebuilt_readings(log, layout) == 0 }

  each_mended_group_is_one_reading(log, layout)
}

// The rule, a group at a time: its parity packet arrived, and exactly one of its readings didn't.
pub spec fn mended_groups(log: PacketLog, layout: Layout) -> Int {
  range_list(0, log.size).count(first => is_mended(log, layout, first))
}

pub spec fn is_mended(log: PacketLog, layout: Layout, first: Int) -> Bool {
  layout.starts_group(first)
    and log.has_packet(first + layout.group * layout.spacing)
    and losses(log, first, layout.spacing, layout.group) == 1
}

// How many of a group's first `readings` were lost.
pub spec fn losses(log: PacketLog, first: Int, spacing: Int, readings: Int) -> Int {
  range_list(0, readings).count(i => not log.has_packet(first + i * spacing))
}
