import random
import ./samples { Recipe, log_of, pack }

fn rhythm_of(log: PacketLog, interval: Duration = 10ms) -> Rhythm? {
  find(log, Bursts.measure(log), interval)
}

// The slots are timed so that a stroke takes about a second.
fn has_period(log: PacketLog, period: F64, within_slots: F64) -> Bool {
  rhythm_of(log, 1s / period.to_int_clamped(1, 1000)) is some(rhythm)
    and (rhythm.period - period).abs() <= within_slots
}

// Each stroke is up to 5% long or short. The paddle is under for 30% of it, and then loses nine
// packets in ten. In the air it loses one in fifty.
fn paddling(period: F64, strokes: Int, seed: Int) -> List<Bool> {
  var rng = random.new(seed), slots = List<Bool>(), start = 0.0
  for _ in 0..strokes {
    length = period * (0.95 + 0.1 * rng.float())
    while F64(slots.size) < start + length {
      is_under = F64(slots.size) < start + 0.3 * length
      slots.push(not rng.chance(if is_under { 0.9 } else { 0.02 }))
    }

    start += length
  }

  slots
}

test "the masks count the same differences as a loop" (recipe: Recipe, lag: u16) {
  slots = recipe.slots()
  shift = Int(lag) % (slots.size + 1)
  var expected = 0
  for slot in shift..slots.size { expected += Int(slots[slot] != slots[slot - shift]) }
  expect count_differences(pack(slots), shift) == expected
}

test "a steady stroke is found, and not a multiple of it" {
  (dip, period) = each((1, 2), (1, 7), (20, 64), (25, 80), (70, 80), (100, 400))
  log = log_of(("x".repeat(dip) + ".".repeat(period - dip)).repeat(40))
  expect has_period(log, F64(period), 0.05)
  expect rhythm_of(log, 1s / period) is some(rhythm) and rhythm.correlation == 1.0
}

test "a period may fall between two slots" {
  expect has_period(pack(List.filled_by(2000, slot => 2 * slot % 17 >= 4)), 8.5, 0.05)
}

test "an uneven stroke on a noisy link is found to within 3%" {
  period = each(8.3, 31.0, 83.3, 190.0)
  expect has_period(pack(paddling(period, 80, seed: each(0..5))), period, 0.03 * period)
}

test "a rest, in or out of the water, doesn't hide the rhythm" {
  piece = paddling(80.0, 150, seed: 1)
  expect has_period(pack(piece + List.filled(2000, each(true, false)) + piece), 80.0, 2.4)
}

test "bursts that come at random have no rhythm" {
  for seed in 0..200 {
    expect rhythm_of(pack(Recipe { seed: u32(seed), size: 700 }.slots())) is none
  }
}

test "two bursts aren't a rhythm, however quiet the rest of the log is" {
  expect rhythm_of(log_of(("x".repeat(each(1, 20)) + ".".repeat(60)).repeat(2) + ".".repeat(9000)))
    is none
}

test "nor are two arrivals in a log that's otherwise lost" {
  expect rhythm_of(log_of(("." + "x".repeat(60)).repeat(2) + "x".repeat(9000))) is none
}

test "a dozen clean strokes are enough" {
  expect has_period(log_of(("x".repeat(20) + ".".repeat(60)).repeat(12)), 80.0, 0.05)
}

test "a pattern that's too fast or too slow isn't a stroke" {
  for (period, is_stroke) in [(2, false), (24, false), (25, true), (400, true), (401, false)] {
    log = log_of(("x".repeat(period / 2) + ".".repeat(period - period / 2)).repeat(40))
    expect (rhythm_of(log) is not none) == is_stroke
  }
}

test "logs that are too plain, too short or too coarse have none" {
  expect rhythm_of(log_of(each("", "x", "x.", ".x.", "........", "xxxxxxxx"))) is none
  expect rhythm_of(log_of("x...".repeat(50)), 1m) is none
}
