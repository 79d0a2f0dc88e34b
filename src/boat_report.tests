import ./layout { Layout }
import ./samples { log_of, strokes }
import ./stretches { Stretch }

fn named_stretch(name: Str, text: Str, saved: Int = 0) -> NamedStretch {
  NamedStretch { name, stretch: Stretch { log: log_of(text), saved } }
}

test "a paddle alone has a dash for no rate or layout, and 0 for no burst or saving" {
  learning = [
    named_stretch("steady", strokes(4, 36, 400)),
    named_stretch("dry", "...."),
    named_stretch("dead", "x".repeat(1200)),
  ]
  best = Trial { layout: Layout { group: 9, spacing: 4 }, saved: 1600 }
  expect alone_section(learning, [best, none, none], 20ms) == """
    Each paddle alone
      log     longest burst  strokes a minute  group  spacing  saved
      steady              4              75.0      9        4  1,600
      dry                 0                 -      -        -      0
      dead            1,200                 -      -        -      0
      A layout for each paddle would save 1,600 readings in all.

    """
}

test "a layout that saves nothing in the withheld stretches is still tested" {
  withheld = [named_stretch("a", ".x"), named_stretch("b", "...")]
  best = Trial { layout: Layout { group: 2, spacing: 1 }, saved: 1 }
  expect boat_withheld_section(withheld, best) == """
    Withheld stretches
      The last 5 packets of 2 logs, with 1 lost (20.0%).
      The layout saves 0 of 1 lost reading (0.0%), which leaves 20.0% missing.
      log  packets  lost  saved  missing
      a          2     1      0    50.0%
      b          3     0      0     0.0%

    """
}

test "the columns line up under names that aren't ASCII" {
  rows = ["Åsa", "龍舟"].map(name => named_stretch(name, "x.x.", saved: 1))
  expect stretches_table(rows) == """
    log   packets  lost  saved  missing
    Åsa         4     2      1    25.0%
    龍舟        4     2      1    25.0%

    """
}
