// A log of packets, with one bit for each slot in which a packet was due.
import ./masks { is_set }

// Slot i is bit i % 64 of word i / 64, and is set if its packet arrived. The bits past the end are
// clear, and there's a spare word of them, so that a window can start at any slot.
pub type PacketLog { pub readonly size: Size, pub readonly words: List<u64> }
  where words.size == size / 64 + 2
  claim @words[@size / 64] >> (@size % 64) == 0 and @words[@size / 64 + 1] == 0

// A log, with the name that the command line knows it by.
pub data NamedLog { name: Text, log: PacketLog }

// Keeps the first `size` bits of `words`.
pub fn PacketLog.of_words(take words: List<u64>, size: Size) -> PacketLog {
  require words.size > size / 64
  claim result.size == size
  claim result.words
    == (old words)[..size / 64] + [(old words)[size / 64] & lowest_bits(size % 64), 0]
  claim every slot in 0..size { result.arrived(slot) == is_set(old words, slot) }

  var kept = words
  kept.truncate(size / 64 + 1)
  kept[size / 64] &= lowest_bits(size % 64)
  kept.push(0)
  PacketLog { size, words: kept }
}

pub fn PacketLog.arrived(self, slot: Int) -> Bool {
  require 0 <= slot < @size

  (@words[slot / 64] >> (slot % 64)) & 1 == 1
}

// This is `arrived` for claims, which may ask about any slot. Nothing arrives outside the log.
pub spec fn PacketLog.has_packet(self, slot: Int) -> Bool {
  claim result == is_set(@words, slot) by {
    if slot >= @size and slot / 64 == @size / 64 {
      high_bits_are_clear(@words[@size / 64], @size % 64, slot % 64)
    }
  }

  0 <= slot < @size and @arrived(slot)
}

proof fn high_bits_are_clear(word: u64, count: Int, bit: Int) {
  require 0 <= count <= bit < 64, word >> count == 0
  claim not has_bit(word, bit) by bits
}

pub fn PacketLog.lost_count(self) -> Int {
  claim result == range_list(0, @size).count(slot => not @has_packet(slot))

  proof {
    masks.ones_add_up(@words, @words.size)
    masks.count_splits(0, @size, 64 * @words.size, bit => is_set(@words, bit))
    prove every bit in @size..64 * @words.size { not @has_packet(bit) and not is_set(@words, bit) }
    prove range_list(@size, 64 * @words.size).count(bit => is_set(@words, bit)) == 0
  }

  @size - @words.sum(word => word.count_ones())
}

// Returns the share of the `size` slots from `start` that lost their packets.
pub fn PacketLog.loss_in(self, start: Int, size: Int) -> F64 {
  (words, shift, whole) = (@words[start / 64..], start % 64, size / 64)
  rest = window(words[whole], words[whole + 1], shift) & lowest_bits(size % 64)
  var arrived = rest.count_ones()
  for i in 0..whole {
    arrived += window(words[i], words[i + 1], shift).count_ones()
  }

  F64(size - arrived) / F64(size)
}

// Returns the slots before `end`, as a log that has nothing of the later ones.
pub fn PacketLog.before(self, end: Size) -> PacketLog {
  require end <= @size
  claim result.size == end
  claim every slot in 0..end { result.arrived(slot) == @arrived(slot) }

  PacketLog.of_words(@words[..end / 64 + 1], end)
}

pub proof fn later_slots_leave_no_trace(a: PacketLog, b: PacketLog, end: Size) {
  require end <= a.size, end <= b.size, every slot in 0..end { a.arrived(slot) == b.arrived(slot) }
  claim identical(a.before(end), b.before(end))

  last = end / 64
  prove every i in 0..last { a.words[i] == b.words[i] } by { same_bits(a.words[i], b.words[i]) }

  same_low_bits(a.words[last], b.words[last], end % 64)
}

pub proof fn same_slots_are_identical(a: PacketLog, b: PacketLog) {
  require a.size == b.size, every slot in 0..a.size { a.arrived(slot) == b.arrived(slot) }
  claim identical(a, b)

  last = a.size / 64
  prove every i in 0..last { a.words[i] == b.words[i] } by { same_bits(a.words[i], b.words[i]) }

  same_low_bits(a.words[last], b.words[last], a.size % 64)
}

proof fn same_bits(a: u64, b: u64) {
  require every k in 0..64 { has_bit(a, k) == has_bit(b, k) }
  claim a == b by bits
}

proof fn same_low_bits(a: u64, b: u64, count: Int) {
  require 0 <= count < 64, every k in 0..64 { k >= count or has_bit(a, k) == has_bit(b, k) }
  claim a & lowest_bits(count) == b & lowest_bits(count) by bits
}

// Returns the slots from `start` on.
pub fn PacketLog.from(self, start: Size) -> PacketLog {
  require start <= @size
  claim result.size == @size - start
  claim every slot in 0..result.size { result.arrived(slot) == @arrived(start + slot) }

  size = @size - start
  first = start / 64
  words =
    List.filled_by(size / 64 + 1, i => window(@words[first + i], @words[first + i + 1], start % 64))
  PacketLog.of_words(words, size)
}

// Returns a word with its lowest `count` bits set.
pub inline fn lowest_bits(count: Int) -> u64 {
  require 0 <= count < 64

  (u64(1) << count) - 1
}

// Returns the 64 bits that start at bit `shift` of `low`, and go on into `high`.
pub inline fn window(low: u64, high: u64, shift: Int) -> u64 {
  require 0 <= shift < 64
  claim every k in 0..64 {
    has_bit(result, k)
      == if shift + k < 64 { has_bit(low, shift + k) } else { has_bit(high, shift + k - 64) }
  } by bits

  // A single shift of `high` would be by 64 when `shift` is 0.
  (low >> shift) | ((high <<% 1) <<% (63 - shift))
}
