// Reads a log's text, which has one symbol for each packet that was due, in order.
//
//   1 or .        it arrived
//   0, x or X     it was lost
//   #             the rest of the line is a comment
//
// Spaces, tabs and line breaks mean nothing.
import ./packet_log { PacketLog }

// Both count from 1.
pub data UnknownSymbol { line: Int, column: Int }

UnknownSymbol is Shown {
  fn text(self) -> LogLine {
    "line {@line}, column {@column}: expected 1 or . for a received packet, or 0 or x for a lost one"
  }
}

const byte_order_mark = "\u{feff}"
const packet_symbols = ascii_set("1.0xX")
const blanks = ascii_set(" \t\r\n")

pub fn parse(file: [u8]) -> PacketLog {
  text = file.strip_prefix(byte_order_mark) else file
  var words = List<u64>(), word = u64(0), size: Size = 0, at = 0
  while at < text.size {
    symbol = text[at]
    if packet_symbols.has(symbol) {
      word |= u64(Int((symbol == '1') | (symbol == '.'))) << (size % 64)
      size += 1
      if size % 64 == 0 { words.push(replace(edit word, 0)) }
      at += 1
    } else if blanks.has(symbol) {
      at += 1
    } else if symbol == '#' {
      at = end_of_comment(text, at)
    } else {
      fail unknown_symbol_after(text[..at])
    }
  }

  words.push(word)
  PacketLog.of_words(words, size)
}

const line_breaks = ascii_set("\r\n")

// A lone CR ends a comment too, or a file with those line breaks would quietly lose its packets.
fn end_of_comment(text: [u8], start: Int) -> Int {
  start + text[start..].find_in_or_end(line_breaks)
}

fn unknown_symbol_after(before: [u8]) -> UnknownSymbol {
  UnknownSymbol {
    line: before.count(byte => byte == '\n') + 1,
    column: before.size - (before.find_last('\n') else -1),
  }
}
