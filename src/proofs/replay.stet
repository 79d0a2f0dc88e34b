// The lemmas behind replay.stet's claims.
part of replay

spec fn starts_set(mask: [u64], first_slot: Int, layout: Layout, end: Int) -> Int {
  range_list(0, end).count(bit => is_set(mask, bit) and layout.starts_group(first_slot + bit))
}

proof fn remainders_add(a: Int, b: Int, block: Int) {
  require a >= 0, b >= 0, block >= 1

  spec sum = a % block + b % block
  claim (a + b) % block == if sum < block { sum } else { sum - block }

  if sum < block {
    division_is_unique(a + b, block, a / block + b / block, sum)
  } else {
    division_is_unique(a + b, block, a / block + b / block + 1, sum - block)
  }
}

proof fn remainders_in_block(start: Int, block: Int) {
  require start >= 0, block >= 1, start % block == 0
  claim every slot in start..start + block { slot % block == slot - start } by {
    division_is_unique(slot, block, start / block, slot - start)
  }
}

proof fn run_is_added(word: u64, size: Int, from: Int) {
  require 0 <= size < 64, 0 <= from < 64
  claim every k in 0..64 {
    has_bit(word | (lowest_bits(size) <<% from), k) == (has_bit(word, k) or from <= k < from + size)
  } by bits
}

proof fn low_bits_are_cleared(word: u64, count: Int) {
  require 0 <= count < 64
  claim every k in 0..64 {
    has_bit(word & ~lowest_bits(count), k) == (k >= count and has_bit(word, k))
  } by bits
}

proof fn low_ones_count(word: u64, first: Int, top: Int, passes: fn(Int) -> Bool) {
  require 0 <= top < 64, every k in 0..64 { has_bit(word, k) == passes(first + k) }
  claim (word <<% (63 - top)).count_ones() == range_list(first, first + top + 1).count(passes)

  low = first + top - 63
  prove every k in 0..64 {
    has_bit(word <<% (63 - top), k) == has_bit(word, k + top - 63)
  } by bits

  masks.ones_count(word <<% (63 - top), low, bit => bit >= first and passes(bit))
  masks.count_splits(low, first, low + 64, bit => bit >= first and passes(bit))
  masks.counts_match(first, first, top + 1, bit => bit >= first and passes(bit), passes)
}

proof fn word_adds_its_starts(mask: [u64], first_slot: Int, layout: Layout, starts: u64, at: Int) {
  spec block = layout.group * layout.spacing
  spec spacing = layout.spacing

  require first_slot >= 0, block < 64, 0 <= at < mask.size
  require every k in 0..64 { has_bit(starts, k) == (k % block < spacing) }

  spec phase = (first_slot + 64 * at) % block
  claim starts_set(mask, first_slot, layout, 64 * at + 64)
    == starts_set(mask, first_slot, layout, 64 * at)
      + (mask[at] & turned(starts, block, phase)).count_ones()

  picked = turned(starts, block, phase)
  prove every k in 0..64 {
    has_bit(picked, k) == layout.starts_group(first_slot + 64 * at + k)
  } by {
    remainders_add(first_slot + 64 * at, k, block)
    remainders_add(phase, k, block)
    if k + phase >= block { remainders_add(k + phase - block, block, block) }
  }

  word = mask[at]
  prove every k in 0..64 {
    has_bit(word & picked, k) == (has_bit(word, k) and has_bit(picked, k))
  } by bits

  masks.ones_count(
    word & picked,
    64 * at,
    bit => is_set(mask, bit) and layout.starts_group(first_slot + bit),
  )
  masks.count_splits(
    0,
    64 * at,
    64 * at + 64,
    bit => is_set(mask, bit) and layout.starts_group(first_slot + bit),
  )
}

proof fn block_adds_its_starts(mask: [u64], first_slot: Int, layout: Layout, start: Int) {
  spec end = 64 * mask.size

  spec block = layout.group * layout.spacing
  spec spacing = layout.spacing

  require -block < start < end
  require first_slot + start >= 0, (first_slot + start) % block == 0

  claim starts_set(mask, first_slot, layout, min(start + block, end))
    == starts_set(mask, first_slot, layout, max(start, 0))
      + range_list(max(start, 0), min(start + spacing, end)).count(bit => is_set(mask, bit))

  (from, to) = (max(start, 0), min(start + block, end))
  middle = max(from, min(start + spacing, end))
  remainders_in_block(first_slot + start, block)
  prove every bit in from..to { (first_slot + bit) % block == bit - start }
  masks.count_splits(
    0,
    from,
    middle,
    bit => is_set(mask, bit) and layout.starts_group(first_slot + bit),
  )
  masks.count_splits(
    0,
    middle,
    to,
    bit => is_set(mask, bit) and layout.starts_group(first_slot + bit),
  )
  masks.counts_match(
    from,
    from,
    middle - from,
    bit => is_set(mask, bit) and layout.starts_group(first_slot + bit),
    bit => is_set(mask, bit),
  )
}
