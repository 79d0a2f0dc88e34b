import ./samples { log_of }

test "the histogram starts at the shortest burst, and keeps empty rows after that" {
  expect bursts_section(Bursts.measure(log_of("xx.xxx.xxxxxxxx"))) == """
    Bursts
      3 bursts, in slots: mean 4.3, median 3, 95th percentile 8, longest 8
       2-3  2  ##############################
       4-7  0
      8-15  1  ###############

    """
}

test "a log with no losses has no bursts" {
  expect bursts_section(Bursts.measure(log_of("..."))) == "Bursts\n  None: no packet was lost.\n"
}

test "a rhythm is given in strokes, slots and seconds" {
  expect rhythm_section(Rhythm { period: 80.0, correlation: 0.9 }, 10ms)
    == "Rhythm\n  75.0 strokes a minute: one every 80.0 slots (0.80s), with a correlation of 0.90.\n"
}

test "a correlation may be negative, but zero has no sign" {
  (correlation, ending) = each((-0.25, " of -0.25.\n"), (-0.001, " of 0.00.\n"))
  expect rhythm_section(Rhythm { period: 80.0, correlation }, 10ms).ends_with(ending)
}

test "a model has a row for each state" {
  model = Model { good: State { loss: 0.02, leave: 0.02 }, bad: State { loss: 0.9, leave: 0.06 } }
  expect model_section(model) == """
    Good and bad states
      state  of the time  loses  leaves per slot  mean stay in slots
      good         75.0%   2.0%             2.0%                50.0
      bad          25.0%  90.0%             6.0%                16.7

    """
}

test "a stretch's time is worded like any other" {
  (slots, interval) = (each(1, 10, 999, 1000, 1001, 3_600_000), each(1us, 50us, 1ms, 20ms, 1s, 1h))
  expect time_of(slots, interval) == "{interval * slots}"
}
