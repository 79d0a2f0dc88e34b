test "logs that are left out have their names and shares shown as in the other tables" {
  left_out = [
    LeftOut { name: "龍舟", packets: 3, lost: 2 },
    LeftOut { name: "a\nb\u{1b}c", packets: 1200, lost: 1200 },
  ]
  expect left_out_section(left_out, 50) == """
    Left out
      2 logs lost more than 50% of the packets before the withheld stretch.
      log     loses
      龍舟    66.7%
      a?b?c  100.0%


    """
}

test "there's no Left out section if no log is left out" { expect left_out_section([], 50) == "" }
