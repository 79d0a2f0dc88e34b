import ./limits { Percent }
import ./plain_radio { transmit }
import ./samples { Recipe, WholePercent, log_of, pack, strokes }

fn layouts_tried(max_delay: Duration, max_airtime: Percent, slots: Size = 100) -> List<(Int, Int)> {
  ranking = rank(log_of(".".repeat(slots)), Limits { interval: 10ms, max_delay, max_airtime })
  ranking.trials.map(trial => (trial.layout.group, trial.layout.spacing))
}

// Nothing is lost in these logs, so they also show how ties are broken.
test "a layout may be exactly at a limit, but not past it" {
  expect layouts_tried(40ms, 50) == [(4, 1), (3, 1), (2, 1), (2, 2)]
  expect layouts_tried(39999us, 50) == [(3, 1), (2, 1)]
  expect layouts_tried(40ms, 49.99) == [(4, 1), (3, 1)]
  expect layouts_tried(40ms, 33.33) == [(4, 1)]
}

test "limits that leave no room, and limits far beyond the log" {
  expect layouts_tried(0s, 100).is_empty() and layouts_tried(1h, 0).is_empty()
  expect layouts_tried(1h, 100, slots: each(0, 1)).is_empty()
  expect layouts_tried(1_000_000h, 1_000_000, slots: 3) == [(2, 1), (1, 1), (1, 2)]
}

test "the spacing that spans a dip wins" {
  log = log_of(strokes(3, 9, 20))
  ranking = rank(log, Limits { interval: 10ms, max_delay: 120ms, max_airtime: 34 })
  expect ranking.recommended() is some(best) and best.layout == Layout { group: 3, spacing: 3 }
}

test "no parity is recommended if none would help" {
  log = log_of(each(".", "x").repeat(50))
  expect rank(log, Limits { interval: 10ms, max_delay: 1s, max_airtime: 100 }).recommended() is none
}

type DelayMs = Int where 0 <= it <= 100

test "on a real radio, the choice keeps the limits, and nothing that keeps them does better" (
  recipe: Recipe,
  delay_ms: DelayMs,
  percent: WholePercent,
) {
  slots = recipe.slots()
  limits = Limits {
    interval: 7ms,
    max_delay: delay_ms * 1ms,
    max_airtime: Percent.units(100 * percent),
  }

  var most = 0
  for group in 1..=15 {
    for spacing in 1..=15 {
      if group * spacing * 7 <= delay_ms and group * percent >= 100 {
        most = max(most, transmit(slots, group, spacing).saved)
      }
    }
  }

  best = rank(pack(slots), limits).recommended() else {
    expect most == 0
    return
  }

  outcome = transmit(slots, best.layout.group, best.layout.spacing)
  expect outcome.saved == best.saved and best.saved == most
  expect outcome.longest_wait * 7 <= delay_ms
  expect outcome.parity_packets * 100 <= percent * slots.size
}
