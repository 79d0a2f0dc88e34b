import ./layout { Layout }
import ./samples { log_of, strokes }

test "a paddle alone has a dash for no rate or layout, and 0 for no burst or saving" {
  learning = [strokes(4, 36, 400), "....", "x".repeat(1200)].map(text => Stretch {
    log: log_of(text),
    saved: 0,
  })

  best = Trial { layout: Layout { group: 9, spacing: 4 }, saved: 1600 }
  expect alone_section(learning, [best, none, none], ["steady", "dry", "dead"], 20ms) == """
    Each paddle alone
      log     longest burst  strokes a minute  group  spacing  saved
      steady              4              75.0      9        4  1,600
      dry                 0                 -      -        -      0
      dead            1,200                 -      -        -      0
      A layout for each paddle would save 1,600 readings in all.

    """
}

test "a layout that saves nothing in the withheld stretches is still tested" {
  withheld = [".x", "..."].map(text => Stretch { log: log_of(text), saved: 0 })
  best = Trial { layout: Layout { group: 2, spacing: 1 }, saved: 1 }
  expect boat_withheld_section(withheld, best, ["a", "b"]) == """
    Withheld stretches
      The last 5 packets of 2 logs, with 1 lost (20.0%).
      The layout saves 0 of 1 lost reading (0.0%), which leaves 20.0% missing.
      log  packets  lost  saved  missing
      a          2     1      0    50.0%
      b          3     0      0     0.0%

    """
}

test "the columns line up under names that aren't ASCII" {
  stretch = Stretch { log: log_of("x.x."), saved: 1 }
  expect stretches_table([stretch, stretch], ["Åsa", "龍舟"]) == """
    log   packets  lost  saved  missing
    Åsa         4     2      1    25.0%
    龍舟        4     2      1    25.0%

    """
}
