import random
import ./practices { Practice, Style, clean, uneven }
import ./samples { Recipe, log_of, pack, burst_chain, strokes }

fn rhythm_of(log: PacketLog, interval: Duration = 10ms) -> Rhythm? {
  find(log, Bursts.measure(log), interval)
}

// The slots are timed so that a stroke takes about a second.
fn has_period(log: PacketLog, period: F64, within_slots: F64) -> Bool {
  rhythm_of(log, 1s / period.to_int_clamped(1, 1000)) is some(rhythm)
    and (rhythm.period - period).abs() <= within_slots
}

// Returns about `count` uneven strokes.
fn uneven_strokes(period: F64, count: Int, seed: Int) -> List<Bool> {
  var practice = Practice.new(seed)
  practice.paddle(period, (period * F64(count)).to_int() else panic("it's finite"), uneven)
  practice.slots
}

fn period_shown(practice: Practice, second: Int) -> F64? {
  rhythm_of(pack(practice.slots), 1s / second)?.period
}

// `second` is in slots, and `tolerance` is a share of the true rate.
fn shows_a_leading_rate(practice: Practice, second: Int, tolerance: F64) -> Bool {
  period_shown(practice, second) is some(shown)
    and practice.leading_periods().any(period => (period / shown - 1.0).abs() <= tolerance)
}

test "a steady stroke is found, and not a multiple of it" {
  (dip, period) = each((1, 3), (1, 7), (20, 64), (25, 80), (70, 80), (100, 400))
  log = log_of(strokes(dip, period - dip, 40))
  expect has_period(log, F64(period), 0.05)
  expect rhythm_of(log, 1s / period) is some(rhythm) and rhythm.correlation == 1.0
}

test "a period may fall between two slots" {
  expect has_period(pack(List.filled_by(2000, slot => 2 * slot % 17 >= 4)), 8.5, 0.05)
}

test "an uneven stroke on a noisy link is found to within 3%" {
  period = each(8.3, 31.0, 83.3, 190.0)
  expect has_period(pack(uneven_strokes(period, 80, seed: each(0..5))), period, 0.03 * period)
}

test "a rest, in or out of the water, doesn't hide the rhythm" {
  piece = uneven_strokes(80.0, 150, seed: 1)
  expect has_period(pack(piece + List.filled(2000, each(true, false)) + piece), 80.0, 2.4)
}

test "bursts that come at random have no rhythm" {
  for seed in 0..200 {
    expect rhythm_of(pack(Recipe { seed: u32(seed), size: 700 }.slots())) is none
  }
}

test "two bursts aren't a rhythm, however quiet the rest of the log is" {
  expect rhythm_of(log_of(strokes(each(1, 20), 60, 2) + ".".repeat(9000))) is none
}

test "two arrivals in a log that's otherwise lost aren't a rhythm" {
  expect rhythm_of(log_of(("." + "x".repeat(60)).repeat(2) + "x".repeat(9000))) is none
}

test "a dozen clean strokes are enough for a rhythm" {
  expect has_period(log_of(strokes(20, 60, 12)), 80.0, 0.05)
}

test "a pattern that's too fast or too slow isn't a stroke" {
  for (period, is_stroke) in [(2, false), (24, false), (25, true), (400, true), (401, false)] {
    log = log_of(strokes(period / 2, period - period / 2, 40))
    expect (rhythm_of(log) is not none) == is_stroke
  }
}

test "logs that are too plain, too short or too coarse have no rhythm" {
  expect rhythm_of(log_of(each("", "x", "x.", ".x.", "........", "xxxxxxxx"))) is none
  expect rhythm_of(log_of(strokes(1, 3, 50)), 1m) is none
}

test "clean pieces at any rates show exactly the one that was held longest" {
  second = each(20, 50, 100)
  var practice = Practice.new(each(0..60))
  periods = List.filled_by(3, _ => F64(second / 4 + 1 + practice.rng.below(15 * second / 4)))
  practice.paddle_pieces(periods, second, Style { ..clean, dip: 0.1 + 0.7 * practice.rng.float() })
  expect shows_a_leading_rate(practice, second, 0.0)
}

test "clean pieces whose strokes are close, or have a common multiple, show the leading rate" {
  periods = each([49.0, 50.0, 51.0], [40.0, 50.0, 60.0], [25.0, 50.0, 100.0], [30.0, 45.0, 90.0])
  var practice = Practice.new(each(0..25))
  practice.paddle_pieces(periods, 50, clean)
  expect shows_a_leading_rate(practice, 50, 0.0)
}

test "uneven pieces show the rate that was held longest, to within 3%" {
  second = each(10, 50, 100)
  var practice = Practice.new(each(0..70))
  var rate = 25.0
  periods = List.filled_by(4, _ => {
    rate *= 1.05 + 0.45 * practice.rng.float()
    60.0 * F64(second) / rate
  })

  practice.paddle_pieces(periods, second, uneven)
  expect shows_a_leading_rate(practice, second, 0.03)
}

test "pieces by a ragged crew, or on a noisy link, show the rate that was held longest" {
  style =
    each(Style { ..uneven, unevenness: 0.1 }, Style { ..uneven, loss_under: 0.6, loss_in_air: 0.1 })
  var practice = Practice.new(each(0..30))
  practice.paddle_pieces([60.0, 50.0, 40.0], 50, style)
  expect shows_a_leading_rate(practice, 50, 0.03)
}

test "many short pieces and one long one are weighed fairly" {
  (long_seconds, winner) = each((140, 0), (230, 1))
  periods = each([40.0, 60.0], [100.0, 50.0])
  rest_seconds = each(5, 20)
  var practice = Practice.new(each(0..3))
  for _ in 0..6 {
    practice.paddle(periods[0], 30 * 50, uneven)
    practice.rest(rest_seconds * 50, 0.02)
  }

  practice.paddle(periods[1], long_seconds * 50, uneven)
  expect practice.leading_periods().all(period => period == periods[winner])
  expect shows_a_leading_rate(practice, 50, 0.03)
}

test "the correlation is the whole stretch's, at the nearest whole lag" {
  var practice = Practice.new(each(0..20))
  practice.paddle_pieces([61.3, 49.6, 40.5], 50, uneven)
  slots = practice.slots
  rhythm = rhythm_of(pack(slots), 20ms) else panic("there's a rhythm")
  lag = rhythm.period.round().to_int() else panic("it's finite")
  var differences = 0
  for slot in lag..slots.size { differences += Int(slots[slot] != slots[slot - lag]) }
  loss = F64(slots.count(arrived => not arrived)) / F64(slots.size)
  expected = 1.0 - F64(differences) / F64(slots.size - lag) / (2.0 * loss * (1.0 - loss))
  expect (rhythm.correlation - expected).abs() < 1e-9
}

test "short, slow pieces are kept apart when their strokes differ by a slot or two" {
  other = each(198.0, 199.0)
  var practice = Practice.new(0)
  for period in [other, 200.0, other, 200.0, other] { practice.paddle(period, 1500, clean) }
  expect period_shown(practice, 50) == other
}

test "faint dips in long pieces show the rate that was held longest" {
  faint = Style { ..uneven, dip: 0.4, loss_under: 0.35, loss_in_air: 0.1 }
  var practice = Practice.new(each(0..10))
  practice.paddle(40.0, 10_000, faint)
  practice.paddle(60.0, 20_000, faint)
  expect shows_a_leading_rate(practice, 50, 0.03)
}

test "a few clean strokes are timed exactly" {
  log = log_of(strokes(3, each(10, 13, 29), each(12..16)) + "xx")
  expect rhythm_of(log, 20ms) is some(rhythm) and rhythm.period == rhythm.period.round()
}

test "a piece that's too fast or too slow counts for no rate" {
  var practice = Practice.new(0)
  practice.paddle(each(12.0, 201.0), 6000, clean)
  practice.paddle(70.0, 1500, clean)
  expect period_shown(practice, 50) == 70.0
}

test "minutes of random bursts have no rhythm, and count for no rate" {
  var practice = Practice.new(each(0..40))
  (to_lost, to_arrived) = (0.005 + 0.05 * practice.rng.float(), 0.05 + 0.4 * practice.rng.float())
  practice.slots = burst_chain(edit practice.rng, 30_000, to_lost, to_arrived)
  expect period_shown(practice, 50) is none
  practice.paddle(45.0, 1500, uneven)
  expect shows_a_leading_rate(practice, 50, 0.03)
}

// Such a log is correlated at every lag, so only its lack of a clear peak rules a stroke out.
test "a link that's only worse for a minute at a time has no rhythm" {
  var practice = Practice.new(each(0..10))
  for minute in 0..30 {
    practice.rest(60 * 50, if minute % 2 == 0 { 0.9 } else { 0.02 })
  }

  expect period_shown(practice, 50) is none
}

// Chance can mimic a stroke, so this counts how often it does. README.md has larger trials.
test "of 50 logs of random dropouts, at most one shows a rate" {
  set_time_limit(120s)
  (second, minutes, length, style) = each(
    (50, 60, 10, clean),
    (50, 60, 25, clean),
    (50, 60, 50, clean),
    (10, 60, 5, clean),
    (500, 5, 250, uneven),
  )
  shown = List.filled_by(50, seed => {
    var practice = Practice.new(seed)
    practice.drop_out(minutes * 60 * second, length, 0.3, style)
    period_shown(practice, second)
  })

  expect shown.count(period => period is not none) <= 1
}

test "losses that only keep one slot apart have no rhythm" {
  var practice = Practice.new(each(0..20))
  chance = each(0.2, 0.4, 0.6, 0.9)
  while practice.slots.size < 6000 {
    if practice.rng.chance(chance) { practice.slots.push(false) }
    practice.slots.push(true)
  }

  expect period_shown(practice, each(2, 5, 8)) is none
}

test "a stroke under 2.5 slots counts for no rate, and nor does a multiple of it" {
  (period, second) = (2.0 + 0.05 * F64(each(0..10)), each(2, 5, 8))
  var practice = Practice.new(0)
  practice.paddle(period, 3000, Style { ..clean, dip: 1.0 / period })
  expect period_shown(practice, second) is none

  practice.paddle(7.0, 60 * second, clean)
  expect period_shown(practice, second) == 7.0
}

test "two dips in five slots aren't too fast, wherever the log ends" {
  expect rhythm_of(log_of("x.x..".repeat(40).first_bytes(each(150..160))), 200ms) is not none
}

// The rest lasts an hour, and each of its kinds is a dropout's length and its chance.
test "no long rest's random losses outweigh 30 seconds of paddling" {
  set_time_limit(120s)
  (length, chance) = each((1, 0.02), (2, 0.02), (3, 0.01), (10, 0.3), (25, 0.3))
  var practice = Practice.new(each(0..20))
  period = F64(28 + practice.rng.below(48))
  start = practice.rng.below(180_000)
  practice.drop_out(start, length, chance)
  practice.paddle(period, 1500, each(clean, uneven))
  practice.drop_out(180_000 - start, length, chance)
  expect shows_a_leading_rate(practice, 50, 0.03)
}

test "a long rest's stray losses don't hide the few strokes of 30 seconds of slow paddling" {
  var practice = Practice.new(each(0..20))
  practice.paddle(F64(100 + practice.rng.below(35)), 1500, uneven)
  practice.rest(180_000, 0.02)
  expect shows_a_leading_rate(practice, 50, 0.03)
}

test "any log, at any interval, has a rate in range or none" (
  recipe: Recipe,
  millis: u16,
  repeats: u8,
) {
  interval = 1ms * (1 + Int(millis) % 1500)
  pattern = recipe.slots().first_items(1 + Int(repeats))
  slots = each(recipe.slots(), List.filled(12, pattern[..]).flat_map(part => part))
  if rhythm_of(pack(slots), interval) is some(rhythm) {
    seconds = rhythm.period * interval.float_seconds()
    expect 0.2 <= seconds <= 4.5 + interval.float_seconds()
    expect rhythm.period >= 2.5
  }
}

test "rests of a few strokes count for no rate" {
  style = each(clean, uneven)
  var practice = Practice.new(0)
  rest = each(300, 450, 600, 750)
  for _ in 0..8 {
    practice.paddle(150.0, 1500, style)
    practice.rest(rest, 0.0)
  }

  practice.paddle(50.0, 16_000, style)
  expect practice.leading_periods() == [50.0]
  expect shows_a_leading_rate(practice, 50, 0.03)
}

// Unlike the tests with fixed seeds, this one tries new practices for as long as `--for` runs.
test "any clean practice shows a rate that was paddled" (seed: u32) {
  var practice = Practice.new(seed)
  second = [20, 25, 40, 50, 100][practice.rng.below(5)]
  periods = List.filled_by(4, _ => F64(second / 4 + 1 + practice.rng.below(15 * second / 4)))
  practice.paddle_pieces(periods, second, Style { ..clean, dip: 0.1 + 0.7 * practice.rng.float() })
  expect period_shown(practice, second) is some(shown)
    and practice.held.any(piece => piece.period == shown)
}

test "any uneven practice shows a rate that was paddled, to within 3%" (seed: u32) {
  var practice = Practice.new(seed)
  periods = List.filled_by(4, _ => 60.0 * 50.0 / (40.0 + 70.0 * practice.rng.float()))
  practice.paddle_pieces(periods, 50, uneven)
  expect period_shown(practice, 50) is some(shown)
    and practice.held.any(piece => (piece.period / shown - 1.0).abs() <= 0.03)
}

// A Wi-Fi beacon comes every 102.4ms, which is 10.24 slots here.
test "a beacon that takes a packet ten times a second isn't a stroke" {
  beacon = List.filled_by(12_000, slot => 100 * slot % 1024 >= 100)
  expect rhythm_of(pack(uneven_strokes(90.0, 67, seed: 1) + beacon)) is some(rhythm)
    and (rhythm.period - 90.0).abs() < 2.7
  expect rhythm_of(pack(beacon)) is none
}

test "no pattern that's too fast counts as a rate, though its period falls between slots" {
  second = each(50, 100, 200)
  var practice = Practice.new(each(0..25))
  period = 5.0 + (0.24 * F64(second) - 5.0) * practice.rng.float()
  burst = F64(1 + practice.rng.below(3))
  practice.paddle(period, 90 * second, Style { ..clean, dip: burst / period })
  expect period_shown(practice, second) is none

  stroke = F64(second)
  practice.paddle(stroke, 30 * second, uneven)
  expect period_shown(practice, second) is some(shown) and (shown / stroke - 1.0).abs() <= 0.03
}

test "strokes are still found with fast interference all through them" {
  var rng = random.new(each(0..25))
  period = 5.0 + 19.0 * rng.float()
  slots = uneven_strokes(90.0, 100, seed: 1)
  jammed = List.filled_by(slots.size, slot => {
    slots[slot] and (F64(slot) / period).floor() == (F64(slot + 1) / period).floor()
  })

  expect rhythm_of(pack(jammed)) is some(rhythm) and (rhythm.period - 90.0).abs() < 2.7
}
