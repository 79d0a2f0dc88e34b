import ./samples { Recipe, text_of, unpack }

test "either spelling is read, and blanks and comments aren't packets" {
  log = parse(
    each("# max. ångström\r\n\t1 0 10 # 11.x\n01#", "# seat 10, ångström\r\n. x .x\t# 1111\nX.#")
  )
  expect unpack(log) == [true, false, true, false, false, true]
  expect log.lost_count() == 3
}

test "the first packet settles the spelling, however long the log is" {
  (digit, mark) = (each("1", "0"), each(".", "x", "X"))
  (first, other) = each((digit, mark), (mark, digit))
  count = each(1, 63, 64, 65, 128)
  expect parse(first.repeat(count) + other) fails Damage {
    line: 1,
    column: count + 1,
    problem: :mixed_spellings,
  }
}

test "a tab anywhere between two packets on a line is refused, at the second" {
  (earlier, line) = each(("", 1), ("1\t\n", 2))
  start = each("1", "\t1", "1 0") + each("\t", "\t\t", " \t", "\t ", " \t ")
  column = start.size + 1
  expect parse("{earlier}{start}0\t1") fails Damage { line, column, problem: :several_columns }
}

test "a tab that isn't between two packets on a line is ignored" {
  text = ["\t1 0\t", "\t", " \t 1\t#\t1\t0", "0 #\t", "1\t"].join(each("\n", "\r\n", "\r"))
  expect unpack(parse(text)) == [true, false, true, false, true]
}

test "a packet in a later column and the other spelling is refused for its spelling" {
  expect parse("1\tx") fails Damage { line: 1, column: 3, problem: :mixed_spellings }
}

test "a byte order mark is skipped, and a lone CR ends a comment" {
  expect unpack(parse("\u{feff}# note\r10")) == [true, false]
}

test "an unknown symbol is refused, with its place" {
  expect parse("2") fails Damage { line: 1, column: 1, problem: :unknown_symbol }
  expect parse("11\n# ?\n1 1,0") fails Damage { line: 3, column: 4, problem: :unknown_symbol }
}

test "the damage's place is the same with any kind of line break" {
  text = ["11", "# ?", "", "1 1,0"].join(each("\n", "\r\n", "\r"))
  expect parse(text) fails Damage { line: 4, column: 4, problem: :unknown_symbol }
}

test "no byte outside the format is taken for a packet or a blank" {
  byte = u8(each(0..256))
  if not "10.xX# \t\r\n".bytes.has(byte) {
    problem: Problem = if byte is 0x0b | 0x0c { :unusual_line_break } else { :unknown_symbol }
    expect parse(['1', byte, '1']) fails Damage { line: 1, column: 2, problem }
  }
}

test "an unusual line break is refused at its first byte, wherever it stands" {
  before = each("", "10", "10 # Å…") + " ".repeat(each(0..70))
  text = before + each("\u{b}", "\u{c}", "\u{85}", "\u{2028}", "\u{2029}") + each("", "1", "\n?.")
  expect parse(text) fails Damage { line: 1, column: before.size + 1, problem: :unusual_line_break }
}

test "a comment may hold anything but a line break, even part of an unusual one" {
  starts: List<List<u8>> = [[], [0xc2], [0xe2], [0x80], [0xe2, 0x80], [0xe2, 0x81], [0xe3, 0x80]]
  (start, byte) = (each(starts), u8(each(0..256)))
  comment = start + [byte]
  if byte is 0x0a..=0x0d or comment.utf8() is some("\u{85}" | "\u{2028}" | "\u{2029}") { return }
  expect unpack(parse(concat(["1#", comment, "\n0#", comment]))) == [true, false]
}

test "of several kinds of damage, the earliest is named" {
  damages = [
    ("?", Problem.unknown_symbol),
    ("x", Problem.mixed_spellings),
    ("\u{2029}", Problem.unusual_line_break),
    ("0", Problem.several_columns),
  ]
  (first, problem) = each(damages)
  later = each(" ", " # ", "\n") + each(damages).0
  gap = if problem is :several_columns { "\t" } else { each(" ", "\t") }
  text = ["\u{feff}10", "# x", "1{gap}{first}{later}"].join(each("\n", "\r\n", "\r"))
  expect parse(text) fails Damage { line: 3, column: 3, problem }
}

test "a log reads back as it was written, in lines of any width" (recipe: Recipe, width: u8) {
  slots = recipe.slots()
  log = parse(slots.chunks(Int(width) + 1).map(line => text_of(line)).join("\n"))
  expect unpack(log) == slots
  expect log.lost_count() == slots.count(arrived => not arrived)
}

test "digits and marks give the same log" (recipe: Recipe) {
  marks = text_of(recipe.slots())
  expect parse(marks.replace(".", "1").replace("x", "0")) == parse(marks)
  expect parse(marks.replace("xx", "xX")) == parse(marks)
}
