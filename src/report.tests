import ./samples { log_of, strokes }

test "the histogram starts at the shortest burst, and keeps empty rows after that" {
  expect bursts_section(Bursts.measure(log_of("xx.xxx.xxxxxxxx"))) == """
    Bursts
      3 bursts, in slots: mean 4.3, median 3, 95th percentile 8, longest 8
       2-3  2  ##############################
       4-7  0
      8-15  1  ###############

    """
}

test "a log with no losses has no bursts" {
  expect bursts_section(Bursts.measure(log_of("..."))) == "Bursts\n  None: no packet was lost.\n"
}

test "a rhythm is given in strokes, slots and seconds" {
  expect rhythm_section(Rhythm { period: 80.0, correlation: 0.9 }, 10ms)
    == "Rhythm\n  75.0 strokes a minute: one every 80.0 slots (0.80s), with a correlation of 0.90.\n"
}

test "a correlation may be negative, but zero has no sign" {
  (correlation, ending) = each((-0.25, " of -0.25.\n"), (-0.001, " of 0.00.\n"))
  expect rhythm_section(Rhythm { period: 80.0, correlation }, 10ms).ends_with(ending)
}

test "a model has a row for each state" {
  model = Model { good: State { loss: 0.02, leave: 0.02 }, bad: State { loss: 0.9, leave: 0.06 } }
  expect model_section(model) == """
    Good and bad states
      state  of the time  loses  leaves per slot  mean stay in slots
      good         75.0%   2.0%             2.0%                50.0
      bad          25.0%  90.0%             6.0%                16.7

    """
}

test "a paddle alone has a dash for no rate or layout, and 0 for no burst or saving" {
  learning = [strokes(4, 36, 400), "....", "x".repeat(1200)].map(text => Stretch {
    log: log_of(text),
    saved: 0,
  })

  best = Trial { layout: Layout { group: 9, spacing: 4 }, saved: 1600 }
  expect alone_section(learning, [best, none, none], ["steady", "dry", "dead"], 20ms) == """
    Each paddle alone
      log     longest burst  strokes a minute  group  spacing  saved
      steady              4              75.0      9        4  1,600
      dry                 0                 -      -        -      0
      dead            1,200                 -      -        -      0
      A layout for each paddle would save 1,600 readings in all.

    """
}

test "a layout that saves nothing in the withheld stretches is still tested" {
  withheld = [".x", "..."].map(text => Stretch { log: log_of(text), saved: 0 })
  best = Trial { layout: Layout { group: 2, spacing: 1 }, saved: 1 }
  expect boat_withheld_section(withheld, best, ["a", "b"]) == """
    Withheld stretches
      The last 5 packets of 2 logs, with 1 lost (20.0%).
      The layout saves 0 of 1 lost reading (0.0%), which leaves 20.0% missing.
      log  packets  lost  saved  missing
      a          2     1      0    50.0%
      b          3     0      0     0.0%

    """
}

test "a name is shown as it was given, but for its control characters" {
  expect shown_name("../Åsa's \"龍舟\" \\ 2.log ") == "../Åsa's \"龍舟\" \\ 2.log "
  expect shown_name("a\tb\r\n\u{1b}[0m\u{7f}\u{85}") == "a?b???[0m??"
  expect shown_name("a\u{2028}b\u{202e}c\u{200f}") == "a?b?c?"
}

test "the columns line up under names that aren't ASCII" {
  stretch = Stretch { log: log_of("x.x."), saved: 1 }
  expect stretches_table([stretch, stretch], ["Åsa", "龍舟"]) == """
    log   packets  lost  saved  missing
    Åsa         4     2      1    25.0%
    龍舟        4     2      1    25.0%

    """
}

test "logs that are left out have their names and shares shown as in the other tables" {
  left_out = [
    LeftOut { name: "龍舟", packets: 3, lost: 2 },
    LeftOut { name: "a\nb\u{1b}c", packets: 1200, lost: 1200 },
  ]
  expect left_out_section(left_out, 50) == """
    Left out
      2 logs lost more than 50% of the packets before the withheld stretch.
      log     loses
      龍舟    66.7%
      a?b?c  100.0%


    """
}

test "there's no Left out section if no log is left out" { expect left_out_section([], 50) == "" }

test "a limit has no zeros at the end of its decimal places" {
  limits: List<Hundredths> = [0, 0.05, 10, 25.50, 33.33, 100]
  expect limits.map(limit => shown_limit(limit))
    == ["0%", "0.05%", "10%", "25.5%", "33.33%", "100%"]
}

test "a stretch's time is worded like any other" {
  (slots, interval) = (each(1, 10, 999, 1000, 1001, 3_600_000), each(1us, 50us, 1ms, 20ms, 1s, 1h))
  expect time_of(slots, interval) == "{interval * slots}"
}
