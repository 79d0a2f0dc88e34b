// Lets claims treat a list of words as one row of bits.

// Bit i is bit i % 64 of word i / 64. Those outside the words are clear.
pub spec fn is_set(mask: [u64], bit: Int) -> Bool {
  0 <= bit < 64 * mask.size and has_bit(mask[bit / 64], bit % 64)
}

// If a word's bits say which of the 64 numbers from `first` pass a test, its ones count those.
pub proof fn ones_count(word: u64, first: Int, passes: fn(Int) -> Bool) {
  require every k in 0..64 { has_bit(word, k) == passes(first + k) }
  claim word.count_ones() == range_list(first, first + 64).count(passes)

  ones_are_set_bits(word)
  counts_match(0, first, 64, k => has_bit(word, k), passes)
}

proof fn ones_are_set_bits(word: u64) {
  claim word.count_ones() == range_list(0, 64).count(k => has_bit(word, k))
}

pub proof fn counts_match(a: Int, b: Int, size: Int, f: fn(Int) -> Bool, g: fn(Int) -> Bool) {
  require size >= 0, every k in 0..size { f(a + k) == g(b + k) }
  claim range_list(a, a + size).count(f) == range_list(b, b + size).count(g)

  if size > 0 { counts_match(a, b, size - 1, f, g) }
}

pub proof fn count_splits(from: Int, middle: Int, to: Int, passes: fn(Int) -> Bool) {
  require from <= middle <= to
  claim range_list(from, to).count(passes)
    == range_list(from, middle).count(passes) + range_list(middle, to).count(passes)
}

pub proof fn ones_add_up(mask: [u64], words: Int) {
  require 0 <= words <= mask.size
  claim mask[..words].sum(word => word.count_ones())
    == range_list(0, 64 * words).count(bit => is_set(mask, bit))

  if words > 0 {
    ones_add_up(mask, words - 1)
    ones_count(mask[words - 1], 64 * (words - 1), bit => is_set(mask, bit))
  }
}
