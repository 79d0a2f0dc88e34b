// A log of packets, with one bit for each slot in which a packet was due.

// Slot i is bit i % 64 of word i / 64, and is set if its packet arrived. The bits past the end are
// clear, and there's a spare word of them, so that a window can start at any slot.
pub type PacketLog { pub readonly size: Size, pub readonly words: List<u64> }
  where words.size == size / 64 + 2

// Keeps the first `size` bits of `words`.
pub fn PacketLog.of_words(take words: List<u64>, size: Size) -> PacketLog {
  require words.size > size / 64

  var kept = words
  kept.truncate(size / 64 + 1)
  kept[size / 64] &= lowest_bits(size % 64)
  kept.push(0)
  PacketLog { size, words: kept }
}

pub fn PacketLog.arrived(self, slot: Int) -> Bool {
  require 0 <= slot < @size

  (@words[slot / 64] >> (slot % 64)) & 1 == 1
}

pub fn PacketLog.lost_count(self) -> Int { @size - @words.sum(word => word.count_ones()) }

// Returns a word with its lowest `count` bits set.
pub inline fn lowest_bits(count: Int) -> u64 {
  require 0 <= count < 64

  (u64(1) << count) - 1
}

// Returns the 64 bits that start at bit `shift` of `low`, and go on into `high`.
pub inline fn window(low: u64, high: u64, shift: Int) -> u64 {
  require 0 <= shift < 64
  claim every k in 0..64 {
    has_bit(result, k)
      == if shift + k < 64 { has_bit(low, shift + k) } else { has_bit(high, shift + k - 64) }
  } by bits

  // A single shift of `high` would be by 64 when `shift` is 0.
  (low >> shift) | ((high <<% 1) <<% (63 - shift))
}
