// Reads a log's text, which has one symbol for each packet that was due, in order.
//
//   1 or .        it arrived
//   0, x or X     it was lost
//   #             the rest of the line is a comment
//
// A log's packets are either all digits or all marks. Spaces, tabs, LF and CR mean nothing, and any
// other line break is refused, even in a comment. So is a packet that a tab parts from the one
// before it on its line, since that's how a spreadsheet writes a column for each paddle.
import ./masks { is_set }
import ./packet_log { PacketLog }

part proofs/log_text

pub table Problem    | message: LogLine {
  unknown_symbol     | "expected 1 or . for a received packet, or 0 or x for a lost one"
  mixed_spellings    | "mixed spellings: use only 1 and 0, or only . and x"
  unusual_line_break | "unusual line break: end each line with LF, CR LF or CR"
  several_columns    | "a tab between packets: give each paddle's column as a log of its own"
}

// The line and the column count from 1.
pub data Damage { line: Int, column: Int, problem: Problem }

Damage is Shown {
  fn text(self) -> LogLine { "line {@line}, column {@column}: {@problem.message}" }
}

type Spelling = digits | marks

const byte_order_mark = "\u{feff}"
const packet_symbols = ascii_set("1.0xX")
const line_breaks = ascii_set("\r\n")

// These spec functions give the format again, a byte at a time, and share nothing with `parse`.
spec fn without_mark(file: [u8]) -> [u8] {
  if file.starts_with([0xef, 0xbb, 0xbf]) { file[3..] } else { file }
}

// These are all of Unicode's line breaks. No comment runs past one, though only LF and CR are
// understood.
spec fn is_line_break(text: [u8], at: Int) -> Bool {
  match text.get(at) {
    some('\n' | 0x0b | 0x0c | '\r') => true
    some(0xc2) => text.get(at + 1) is some(0x85)
    some(0xe2) => text.get(at + 1) is some(0x80) and text.get(at + 2) is some(0xa8 | 0xa9)
    else => false
  }
}

spec fn is_unusual_line_break(text: [u8], at: Int) -> Bool {
  is_line_break(text, at) and text.get(at) is not some('\n' | '\r')
}

spec fn is_comment(text: [u8], at: Int) -> Bool {
  if not 0 <= at < text.size or is_line_break(text, at) { return false }
  text[at] == '#' or is_comment(text, at - 1)
}

spec fn spelling_at(text: [u8], at: Int) -> Spelling? {
  if is_comment(text, at) { return none }
  match text.get(at) {
    some('1' | '0') => :digits
    some('.' | 'x' | 'X') => :marks
    else => none
  }
}

spec fn is_spelled_like_earlier_packets(text: [u8], at: Int) -> Bool {
  every earlier in 0..at {
    spelling_at(text, earlier) is none or spelling_at(text, earlier) == spelling_at(text, at)
  }
}

// Whether there's a packet before this byte, on its line.
spec fn follows_packet(text: [u8], at: Int) -> Bool {
  if not 0 < at <= text.size or is_line_break(text, at - 1) { return false }
  spelling_at(text, at - 1) is not none or follows_packet(text, at - 1)
}

// Whether there's a packet and then a tab before this byte, on its line.
spec fn is_in_later_column(text: [u8], at: Int) -> Bool {
  if not 0 < at <= text.size or is_line_break(text, at - 1) { return false }
  (text[at - 1] == '\t' and follows_packet(text, at - 1)) or is_in_later_column(text, at - 1)
}

spec fn is_understood(text: [u8], at: Int) -> Bool {
  if spelling_at(text, at) is not none {
    is_spelled_like_earlier_packets(text, at) and not is_in_later_column(text, at)
  } else {
    is_comment(text, at) or text.get(at) is some(' ' | '\t' | '\r' | '\n')
  }
}

// What's wrong with a byte that isn't understood.
spec fn problem_at(text: [u8], at: Int) -> Problem {
  if is_unusual_line_break(text, at) { return :unusual_line_break }
  if spelling_at(text, at) is none { return :unknown_symbol }
  if is_spelled_like_earlier_packets(text, at) { :several_columns } else { :mixed_spellings }
}

// The packets in the bytes before `end`, with true for each that arrived.
spec fn packets(text: [u8], end: Int) -> [Bool] {
  if not 0 < end <= text.size { return [] }
  earlier = packets(text, end - 1)
  if is_comment(text, end - 1) { return earlier }
  match text[end - 1] {
    '1' | '.' => earlier + [true]
    '0' | 'x' | 'X' => earlier + [false]
    else => earlier
  }
}

pub fn parse(file: [u8]) -> PacketLog {
  spec body = without_mark(file)
  claim never panics
  claim terminates

  // A log is refused if any byte can't be understood, and otherwise read packet for packet.
  claim succeeds == every at in 0..body.size { is_understood(body, at) }
  claim if succeeds {
    result.size == packets(body, body.size).size
      and every slot, arrived in packets(body, body.size) { result.arrived(slot) == arrived }
  }

  // A refusal is for the first byte that can't be understood, and says what's wrong with it.
  claim if fails refusal {
    any damage_after(_, problem) returned damage { refusal == damage and damage.problem == problem }
  }

  claim before damage_after(earlier, problem) {
    at = earlier.size
    at < body.size
      and earlier == body[..at]
      and (every good in 0..at { is_understood(body, good) })
      and not is_understood(body, at)
      and problem == problem_at(body, at)
  }

  text = file.strip_prefix(byte_order_mark) else file

  // Reading stops here, even in a comment. It's refused last, so that earlier damage is named.
  end = find_unusual_line_break_or_end(text)
  var words = List<u64>(), word = u64(0), size: Size = 0, at = 0
  var first_spelling = Spelling.digits, line_has_packet = false, is_past_first_column = false
  spec var first = 0
  prove text == body
  while at < end {
    invariant 0 <= at <= end and is_outside_comment(text, at)
    invariant size == packets(text, at).size and holds(words, word, packets(text, at))
    invariant size == 0 or (0 <= first < at and spelling_at(text, first) == first_spelling)
    invariant every earlier in 0..at {
      spelling_at(text, earlier) is none
        or (size > 0 and spelling_at(text, earlier) == first_spelling)
    }

    // No packet so far has a tab between it and an earlier one on its line.
    invariant every earlier in 0..at {
      spelling_at(text, earlier) is none or not is_in_later_column(text, earlier)
    }

    // A comment's tabs aren't seen, but its line ends before they could matter.
    invariant at == end
      or is_line_break(text, at)
      or (line_has_packet == follows_packet(text, at)
        and is_past_first_column == is_in_later_column(text, at))

    symbol = text[at]
    if packet_symbols.has(symbol) {
      spelling: Spelling = if symbol.is_digit() { :digits } else { :marks }
      if size == 0 {
        first_spelling = spelling
        spec first = at
      }

      if spelling != first_spelling { fail damage_after(text[..at], :mixed_spellings) }
      if is_past_first_column { fail damage_after(text[..at], :several_columns) }
      line_has_packet = true

      // The lines below add just this packet. Without this step, the proof is a long search.
      proof packet_is_added(words, word, packets(text, at), symbol is '1' | '.')
      word |= u64(Int((symbol == '1') | (symbol == '.'))) << (size % 64)
      size += 1
      if size % 64 == 0 { words.push(replace(edit word, 0)) }
      at += 1
    } else if line_breaks.has(symbol) {
      line_has_packet = false
      is_past_first_column = false
      at += 1
    } else if symbol == '\t' {
      if line_has_packet { is_past_first_column = true }
      at += 1
    } else if symbol == ' ' {
      at += 1
    } else if symbol == '#' {
      proof comment_is_skipped(text, at, end_of_comment(text[..end], at))
      at = end_of_comment(text[..end], at)
    } else {
      fail damage_after(text[..at], :unknown_symbol)
    }
  }

  if end < text.size { fail damage_after(text[..end], :unusual_line_break) }
  words.push(word)
  PacketLog.of_words(words, size)
}

// The same packets give the very same log, whatever their spelling, blanks and comments.
pub proof fn spelling_leaves_no_trace(a: [u8], b: [u8]) {
  require packets(without_mark(a), without_mark(a).size)
    == packets(without_mark(b), without_mark(b).size)
  claim if parse(a) returns log_a and parse(b) returns log_b { identical(log_a, log_b) }

  if parse(a) returns log_a and parse(b) returns log_b {
    packet_log.same_slots_are_identical(log_a, log_b)
  }
}

// A lone CR ends a comment too, or a file with those line breaks would quietly lose its packets.
fn end_of_comment(text: [u8], start: Int) -> Int {
  start + text[start..].find_in_or_end(line_breaks)
}

simd fn find_unusual_line_break_or_end(text: [u8]) -> Int {
  claim never panics
  claim terminates
  claim 0 <= result <= text.size and (result == text.size or is_unusual_line_break(text, result))
  claim every at in 0..result { not is_unusual_line_break(text, at) }

  // The last two bytes have a loop of their own, so that the first loop can be vectorized.
  tail = max(text.size - 2, 0)
  for at in 0..tail {
    if starts_unusual_line_break(text[at], text[at + 1], text[at + 2]) { return at }
  }

  for at in tail..text.size {
    if starts_unusual_line_break(text[at], text.get(at + 1), none) { return at }
  }

  text.size
}

inline fn starts_unusual_line_break(first: u8, second: u8?, third: u8?) -> Bool {
  match (first, second, third) {
    (0x0b | 0x0c, _, _) => true                    // a vertical tab or a form feed
    (0xc2, some(0x85), _) => true                  // U+0085
    (0xe2, some(0x80), some(0xa8 | 0xa9)) => true  // U+2028 or U+2029
    else => false
  }
}

// A line ends with LF, CR LF or a lone CR.
fn damage_after(before: [u8], problem: Problem) -> Damage {
  var line = 1, line_start = 0
  for at, byte in before {
    if not line_breaks.has(byte) { continue }
    if not before[..at + 1].ends_with("\r\n") { line += 1 }
    line_start = at + 1
  }

  Damage { line, column: before.size - line_start + 1, problem }
}
