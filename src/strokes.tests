import ./practices { Practice, clean, uneven }
import ./samples { Recipe, pack }

fn timings_of(practice: Practice, batch: Int = 1) -> List<Timing> {
  time(pack(practice.slots), 20ms, 12, 200, batch)
}

test "each clean stroke is timed, up to a change of rate and after it" {
  (before, after) = each((60.0, 40.0), (50.0, 100.0), (75.0, 25.0), (50.0, 51.0))
  var practice = Practice.new(0)
  practice.paddle(before, 1500 + each(0, 200, 400), clean)
  change = practice.slots.size
  practice.paddle(after, 1500, clean)
  timings = timings_of(practice)
  for slot in 0..practice.slots.size - 250 by 10 {
    if (slot - change).abs() < 200 { continue }
    expect timings.last_where(timing => timing.start <= slot) is some(timing)
      and slot < timing.end
      and timing.is_exact
      and timing.period == (if slot < change { before } else { after })
  }
}

test "a rest has no strokes" {
  var practice = Practice.new(0)
  practice.paddle(50.0, 1500, clean)
  practice.rest(500, each(0.0, 1.0))
  practice.paddle(50.0, 1500, clean)
  expect timings_of(practice).all(timing => timing.start < 1500 or timing.end >= 2000)
}

test "uneven strokes average out to their period, alone or in batches" {
  batch = each(1, 3)
  var practice = Practice.new(each(0..5))
  practice.paddle(47.3, 6000, uneven)
  timings = timings_of(practice, batch)
  expect timings.size * batch >= 115
  expect (timings.sum(timing => timing.period) / F64(timings.size) - 47.3).abs() < 0.5
}

test "timings are in order, whatever the log" (recipe: Recipe, millis: u8) {
  interval = 5ms * (Int(millis) + 1)
  timings = time(pack(recipe.slots()), interval, fewest_slots_timed, 4s / interval, each(1, 3))
  expect timings.map(timing => timing.start).is_sorted()
  expect timings.all(timing => 0 <= timing.start < timing.end and timing.period > 0.0)
}
