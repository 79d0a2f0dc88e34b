// Counts the readings that layouts would have saved, 64 groups to a word.
//
// Imagine that every slot starts a group. For one spacing, two masks say which of those groups have
// lost nothing so far, and which have lost just one reading. Shifting the log by one more spacing
// lines up each group's next slot. That slot has the parity packet for this group size, and the
// next reading for the next size, so each size costs a single pass over the masks. Only the slots
// that really start a group are then counted.
import ./layout { Layout, Positive }
import ./masks { is_set }
import ./packet_log { PacketLog, lowest_bits, window }
import ./recovery { is_mended, losses, mended_groups, rebuilt_readings }

part proofs/replay

// The masks cover this many words at a time, so that they stay in the fastest cache.
const default_tile_words = 256

// A group whose parity packet was due after the log's end saves nothing.
pub fn saved(log: PacketLog, layout: Layout) -> Int {
  claim result == rebuilt_readings(log, layout) by {
    recovery.each_mended_group_is_one_reading(log, layout)
  }

  saved_by_group(log, layout.spacing, layout.group, layout.group)[0]
}

// Returns what `saved` would for each group size from `smallest` to `largest`.
pub fn saved_by_group(
  log: PacketLog,
  spacing: Positive,
  smallest: Positive,
  largest: Positive,
  tile_words: Positive = default_tile_words,
) -> List<Int> {
  require smallest <= largest
  claim result.size == largest - smallest + 1
  claim every group in smallest..=largest {
    result[group - smallest] == mended_groups(log, Layout { group, spacing })
  }

  var counts = List.filled(largest - smallest + 1, 0)
  var intact = List.filled(min(tile_words, log.words.size), u64(0))
  var one_lost = copy intact, rebuilt = copy intact
  for tile_start in 0..log.size by 64 * tile_words {
    invariant every group in smallest..=largest {
      counts[group - smallest]
        == mended_before(log, Layout { group, spacing }, min(tile_start, log.size))
    }

    spec end = min(tile_start + 64 * tile_words, log.size)
    spec tile = Tile { log, spacing, start: tile_start, end }
    intact.fill(u64.max_value())
    one_lost.fill(0)
    for readings_so_far in 0..=largest {
      // The masks say which groups have lost none of their readings so far, and which just one.
      invariant tile.has_masks(readings_so_far, intact, one_lost)
      invariant every group in smallest..=largest {
        counted = if group < readings_so_far { end } else { tile_start }
        counts[group - smallest] == mended_before(log, Layout { group, spacing }, counted)
      }

      slot = tile_start + readings_so_far * spacing
      if slot >= log.size {
        proof larger_groups_mend_nothing(tile, readings_so_far)
        break
      }

      words = log.words[slot / 64..]
      width = min(intact.size, words.size - 1)
      spec before = (intact, one_lost)
      has_hope = add_slot(
        words[..width + 1],
        slot % 64,
        edit intact[..width],
        edit one_lost[..width],
        edit rebuilt[..width],
      )
      proof slot_is_added(tile, readings_so_far, before, intact, one_lost, rebuilt[..width])
      if readings_so_far >= smallest {
        layout = Layout { group: readings_so_far, spacing }
        proof tile_adds_its_groups(tile, layout, rebuilt[..width])
        counts[readings_so_far - smallest] += count_group_starts(
          rebuilt[..width],
          tile_start,
          layout,
        )
      }

      if not has_hope {
        proof empty_masks_mean_two_lost(tile, readings_so_far + 1, width, intact, one_lost)
        proof larger_groups_mend_nothing(tile, readings_so_far + 1)
        break
      }
    }
  }

  counts
}

// Looks at one more slot of each group, which is in `words` from bit `shift` on. `rebuilt` gets the
// groups that a parity packet in that slot would mend, and the other masks take it as a reading.
// Returns false once every group has lost two, since no larger group can then save anything.
simd fn add_slot(
  words: [u64],
  shift: Int,
  edit intact: [u64],
  edit one_lost: [u64],
  edit rebuilt: [u64],
) -> Bool {
  require 0 <= shift < 64
  require words.size == intact.size + 1, one_lost.size == intact.size, rebuilt.size == intact.size
  claim every i in 0..intact.size {
    (intact[i], one_lost[i], rebuilt[i])
      == stepped(window(words[i], words[i + 1], shift), (old intact)[i], (old one_lost)[i])
  }

  claim result or every i in 0..intact.size { intact[i] == 0 and one_lost[i] == 0 }

  var hopeful = u64(0)
  for i in 0..intact.size {
    arrived = window(words[i], words[i + 1], shift)
    rebuilt[i] = one_lost[i] & arrived
    one_lost[i] = rebuilt[i] | (intact[i] & ~arrived)
    intact[i] &= arrived
    hopeful |= intact[i] | one_lost[i]
  }

  hopeful != 0
}

// Counts the set bits whose slots start a group. Bit 0 of the mask stands for `first_slot`.
simd fn count_group_starts(mask: [u64], first_slot: Int, layout: Layout) -> Int {
  require first_slot >= 0
  claim result == starts_set(mask, first_slot, layout, 64 * mask.size)

  block = layout.delay_slots()
  var count = 0, phase = first_slot % block
  if block < 64 {
    // A word has several blocks, so one mask picks out the starts of them all.
    starts = starts_in_word(block, layout.spacing)
    step = 64 % block
    for at, word in mask {
      invariant phase == (first_slot + 64 * at) % block

      proof word_adds_its_starts(mask, first_slot, layout, starts, at)
      count += (word & turned(starts, block, phase)).count_ones()
      phase += if phase + step < block { step } else { step - block }
    }
  } else {
    end = 64 * mask.size
    for start in -phase..end by block {
      proof block_adds_its_starts(mask, first_slot, layout, start)
      count += count_bits(mask, max(start, 0), min(start + layout.spacing, end))
    }
  }

  count
}

// Returns a word with a bit for each slot that starts a group, if a block starts at bit 0.
inline fn starts_in_word(block: Int, spacing: Int) -> u64 {
  require 1 <= spacing <= block < 64
  claim every k in 0..64 { has_bit(result, k) == (k % block < spacing) }

  var starts = u64(0)
  for bit in 0..64 by block {
    invariant bit % block == 0
    invariant every k in 0..64 { has_bit(starts, k) == (k < bit and k % block < spacing) }

    starts |= lowest_bits(spacing) <<% bit
  }

  starts
}

// Moves a pattern that repeats every `block` bits, so that bit 0 is `phase` bits into a block.
inline fn turned(pattern: u64, block: Int, phase: Int) -> u64 {
  require 0 <= phase < block < 64
  claim every k in 0..64 {
    has_bit(result, k) == (has_bit(pattern, k + phase) or has_bit(pattern, k + phase - block))
  } by bits

  (pattern >> phase) | (pattern <<% (block - phase))
}

// Counts the set bits in `from..to`, which is empty if `to` isn't after `from`.
inline fn count_bits(mask: [u64], from: Int, to: Int) -> Int {
  require 0 <= from, to <= 64 * mask.size
  claim result == range_list(from, to).count(bit => is_set(mask, bit))

  if to <= from { return 0 }
  last = (to - 1) / 64
  var count = 0, word = mask[from / 64] & ~lowest_bits(from % 64)
  proof low_bits_are_cleared(mask[from / 64], from % 64)
  for at, next in mask[from / 64 + 1..last + 1] {
    spec first = 64 * (from / 64 + at)

    // `word` has the 64 bits from `first`, apart from any before `from`.
    invariant every k in 0..64 {
      has_bit(word, k) == (first + k >= from and is_set(mask, first + k))
    }

    invariant count == range_list(0, first).count(bit => bit >= from and is_set(mask, bit))

    proof masks.ones_count(word, first, bit => bit >= from and is_set(mask, bit))
    count += word.count_ones()
    word = next
  }

  proof {
    low_ones_count(word, 64 * last, (to - 1) % 64, bit => bit >= from and is_set(mask, bit))
    masks.count_splits(0, 64 * last, to, bit => bit >= from and is_set(mask, bit))
    masks.count_splits(0, from, to, bit => bit >= from and is_set(mask, bit))
    masks.counts_match(
      from,
      from,
      to - from,
      bit => bit >= from and is_set(mask, bit),
      bit => is_set(mask, bit),
    )
  }

  count + (word <<% (63 - (to - 1) % 64)).count_ones()
}
