// The lemmas behind replay.stet's claims.
part of replay

// How many of the groups that start before slot `end` are mended.
spec fn mended_before(log: PacketLog, layout: Layout, end: Int) -> Int {
  range_list(0, end).count(first => is_mended(log, layout, first))
}

// The groups with this spacing that would start in the slots from `start` to `end`.
spec data Tile { log: PacketLog, spacing: Int, start: Int, end: Int }
  where spacing >= 1 and 0 <= start <= end <= log.size

// How many of the tile's groups have their next slot in the log, after this many readings. The
// others can't be mended any more, so their bits don't matter.
spec fn Tile.open_groups(self, readings: Int) -> Int {
  min(@end, @log.size - readings * @spacing) - @start
}

spec fn Tile.lost(self, bit: Int, readings: Int) -> Int {
  losses(@log, @start + bit, @spacing, readings)
}

// The masks say which groups lost none of their first `readings`, and which lost just one.
spec fn Tile.has_masks(self, readings: Int, intact: [u64], one_lost: [u64]) -> Bool {
  opaque
  every bit in 0..@open_groups(readings) {
    is_set(intact, bit) == (@lost(bit, readings) == 0)
      and is_set(one_lost, bit) == (@lost(bit, readings) == 1)
  }
}

// The mask has just those groups that a parity packet after this many readings would mend.
spec fn Tile.rebuilds(self, readings: Int, rebuilt: [u64]) -> Bool {
  every bit in 0..max(@end - @start, 64 * rebuilt.size) {
    is_set(rebuilt, bit)
      == (@start + bit < @end
        and @log.has_packet(@start + readings * @spacing + bit)
        and @lost(bit, readings) == 1)
  }
}

spec fn Tile.is_hopeless(self, readings: Int) -> Bool {
  every bit in 0..@open_groups(readings) { @lost(bit, readings) >= 2 }
}

// What one more slot makes of a word of `intact`, of `one_lost` and of `rebuilt`.
spec fn stepped(arrived: u64, intact: u64, one_lost: u64) -> (u64, u64, u64) {
  (intact & arrived, (one_lost & arrived) | (intact & ~arrived), one_lost & arrived)
}

// The 64 slots from `slot + 64 * at`.
spec fn slots_from(log: PacketLog, slot: Int, at: Int) -> u64 {
  require slot >= 0, 0 <= at < log.words.size - slot / 64 - 1
  claim every k in 0..64 { has_bit(result, k) == log.has_packet(slot + 64 * at + k) }

  window(log.words[slot / 64 + at], log.words[slot / 64 + at + 1], slot % 64)
}

// `before` holds `intact` and `one_lost` as they were.
proof fn slot_is_added(
  tile: Tile,
  readings: Int,
  before: ([u64], [u64]),
  intact: [u64],
  one_lost: [u64],
  rebuilt: [u64],
) {
  spec log = tile.log
  spec slot = tile.start + readings * tile.spacing

  require readings >= 0,
    0 <= slot < log.size,
    tile.end == min(tile.start + 64 * intact.size, log.size)
  require before.0.size == intact.size, before.1.size == intact.size, one_lost.size == intact.size
  require rebuilt.size == min(intact.size, log.words.size - slot / 64 - 1)
  require tile.has_masks(readings, before.0, before.1)
  require every i in 0..rebuilt.size {
    (intact[i], one_lost[i], rebuilt[i])
      == stepped(slots_from(log, slot, i), before.0[i], before.1[i])
  }

  claim tile.has_masks(readings + 1, intact, one_lost)
  claim tile.rebuilds(readings, rebuilt)

  prove every bit in 0..64 * rebuilt.size {
    arrived = log.has_packet(slot + bit)
    is_set(intact, bit) == (is_set(before.0, bit) and arrived)
      and is_set(one_lost, bit)
        == (if arrived { is_set(before.1, bit) } else { is_set(before.0, bit) })
      and is_set(rebuilt, bit) == (is_set(before.1, bit) and arrived)
  }

  unfold tile.has_masks(readings, before.0, before.1)
}

proof fn tile_adds_its_groups(tile: Tile, layout: Layout, rebuilt: [u64]) {
  require layout.spacing == tile.spacing, tile.rebuilds(layout.group, rebuilt)
  claim mended_before(tile.log, layout, tile.end)
    == mended_before(tile.log, layout, tile.start)
      + starts_set(rebuilt, tile.start, layout, 64 * rebuilt.size)

  (start, size) = (tile.start, tile.end - tile.start)
  (low, high) = (min(size, 64 * rebuilt.size), max(size, 64 * rebuilt.size))
  masks.count_splits(0, low, high, bit => is_set(rebuilt, bit) and layout.starts_group(start + bit))
  prove starts_set(rebuilt, start, layout, low) == starts_set(rebuilt, start, layout, high)
  masks.counts_match(
    0,
    start,
    size,
    bit => is_set(rebuilt, bit) and layout.starts_group(start + bit),
    first => is_mended(tile.log, layout, first),
  )
}

proof fn empty_masks_mean_two_lost(
  tile: Tile,
  readings: Int,
  width: Int,
  intact: [u64],
  one_lost: [u64],
) {
  require 0 <= width <= intact.size, one_lost.size == intact.size
  require tile.open_groups(readings) <= 64 * width, tile.has_masks(readings, intact, one_lost)
  require every i in 0..width { intact[i] == 0 and one_lost[i] == 0 }
  claim tile.is_hopeless(readings)
}

proof fn larger_groups_mend_nothing(tile: Tile, readings: Int) {
  require readings >= 0, tile.is_hopeless(readings)
  claim every layout: Layout {
    if layout.group >= readings and layout.spacing == tile.spacing {
      mended_before(tile.log, layout, tile.end) == mended_before(tile.log, layout, tile.start)
    }
  } by {
    (log, group, spacing) = (tile.log, layout.group, tile.spacing)
    prove every first in tile.start..tile.end { not is_mended(log, layout, first) } by {
      masks.count_splits(0, readings, group, i => not log.has_packet(first + i * spacing))
    }

    masks.count_splits(0, tile.start, tile.end, first => is_mended(log, layout, first))
  }
}

// How many of the mask's bits before `end` are set, and stand for a slot that starts a group.
spec fn starts_set(mask: [u64], first_slot: Int, layout: Layout, end: Int) -> Int {
  range_list(0, end).count(bit => is_set(mask, bit) and layout.starts_group(first_slot + bit))
}

proof fn remainders_add(a: Int, b: Int, block: Int) {
  require a >= 0, b >= 0, block >= 1

  spec sum = a % block + b % block
  claim (a + b) % block == if sum < block { sum } else { sum - block }
}

proof fn low_bits_are_cleared(word: u64, count: Int) {
  require 0 <= count < 64
  claim every k in 0..64 {
    has_bit(word & ~lowest_bits(count), k) == (k >= count and has_bit(word, k))
  } by bits
}

proof fn low_ones_count(word: u64, first: Int, top: Int, passes: fn(Int) -> Bool) {
  require 0 <= top < 64, every k in 0..64 { has_bit(word, k) == passes(first + k) }
  claim (word <<% (63 - top)).count_ones() == range_list(first, first + top + 1).count(passes)

  low = first + top - 63

  masks.ones_count(word <<% (63 - top), low, bit => bit >= first and passes(bit))
  masks.count_splits(low, first, low + 64, bit => bit >= first and passes(bit))
}

proof fn word_adds_its_starts(mask: [u64], first_slot: Int, layout: Layout, starts: u64, at: Int) {
  spec block = layout.group * layout.spacing
  spec spacing = layout.spacing

  require first_slot >= 0, block < 64, 0 <= at < mask.size
  require every k in 0..64 { has_bit(starts, k) == (k % block < spacing) }

  spec phase = (first_slot + 64 * at) % block
  claim starts_set(mask, first_slot, layout, 64 * at + 64)
    == starts_set(mask, first_slot, layout, 64 * at)
      + (mask[at] & turned(starts, block, phase)).count_ones()

  picked = turned(starts, block, phase)
  prove every k in 0..64 {
    has_bit(picked, k) == layout.starts_group(first_slot + 64 * at + k)
  } by {
    remainders_add(first_slot + 64 * at, k, block)
    remainders_add(phase, k, block)
    if k + phase >= block { remainders_add(k + phase - block, block, block) }
  }

  word = mask[at]

  masks.ones_count(
    word & picked,
    64 * at,
    bit => is_set(mask, bit) and layout.starts_group(first_slot + bit),
  )
}

proof fn block_adds_its_starts(mask: [u64], first_slot: Int, layout: Layout, start: Int) {
  spec end = 64 * mask.size

  spec block = layout.group * layout.spacing
  spec spacing = layout.spacing

  require -block < start < end
  require first_slot + start >= 0, (first_slot + start) % block == 0

  claim starts_set(mask, first_slot, layout, min(start + block, end))
    == starts_set(mask, first_slot, layout, max(start, 0))
      + range_list(max(start, 0), min(start + spacing, end)).count(bit => is_set(mask, bit))

  (from, to) = (max(start, 0), min(start + block, end))
  middle = max(from, min(start + spacing, end))
  prove every bit in from..to { (first_slot + bit) % block == bit - start }
  masks.count_splits(
    0,
    from,
    middle,
    bit => is_set(mask, bit) and layout.starts_group(first_slot + bit),
  )
  masks.count_splits(
    0,
    middle,
    to,
    bit => is_set(mask, bit) and layout.starts_group(first_slot + bit),
  )
  masks.counts_match(
    from,
    from,
    middle - from,
    bit => is_set(mask, bit) and layout.starts_group(first_slot + bit),
    bit => is_set(mask, bit),
  )
}
