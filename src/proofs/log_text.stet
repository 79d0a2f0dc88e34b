// The lemmas behind log_text.stet's claims.
part of log_text

// No comment that began before this byte takes it in.
spec fn is_outside_comment(text: [u8], at: Int) -> Bool {
  not is_comment(text, at) or text.get(at) is some('#')
}

// The full words, and then the one that's being filled, have just these slots.
spec fn holds(words: [u64], word: u64, slots: [Bool]) -> Bool {
  opaque
  full = 64 * words.size
  words.size == slots.size / 64
    and (every slot in 0..full { is_set(words, slot) == slots[slot] })
    and every k in 0..64 {
      has_bit(word, k) == (full + k < slots.size and slots[full + k])
    }
}

proof fn packet_is_added(words: [u64], word: u64, slots: [Bool], arrived: Bool) {
  require holds(words, word, slots)

  spec next = word | (u64(Int(arrived)) << (slots.size % 64))
  claim if (slots.size + 1) % 64 == 0 {
    holds(words + [next], 0, slots + [arrived])
  } else {
    holds(words, next, slots + [arrived])
  }

  unfold holds(words, word, slots)
}

proof fn comment_is_skipped(text: [u8], start: Int, end: Int) {
  require 0 <= start < end <= text.size, text[start] == '#'
  require every at in start..end { not is_line_break(text, at) }
  decreases end
  claim every at in start..end { is_comment(text, at) }
  claim packets(text, end) == packets(text, start)

  if end > start + 1 { comment_is_skipped(text, start, end - 1) }
}
