test "a name is shown as it was given, but for its control characters" {
  expect shown_name("../Åsa's \"龍舟\" \\ 2.log ") == "../Åsa's \"龍舟\" \\ 2.log "
  expect shown_name("a\tb\r\n\u{1b}[0m\u{7f}\u{85}") == "a?b???[0m??"
  expect shown_name("a\u{2028}b\u{202e}c\u{200f}") == "a?b?c?"
}

test "a limit has no zeros at the end of its decimal places" {
  limits: List<Hundredths> = [0, 0.05, 10, 25.50, 33.33, 100]
  expect limits.map(limit => shown_limit(limit))
    == ["0%", "0.05%", "10%", "25.5%", "33.33%", "100%"]
}
