import ./practices { Practice, clean, uneven }
import ./samples { log_of, pack, strokes }

test "clean strokes count twice each, however many slots they have" {
  (dip, period) = each((1, 7), (15, 50), (25, 50), (320, 400))
  log = log_of(strokes(dip, period - dip, 19))
  expect (of_repeat(log, 0, 18 * period, period) - 6.0).abs() < 0.01
}

test "a part with no losses, or no arrivals, shows nothing" {
  expect of_repeat(log_of(each(".", "x").repeat(200)), 0, 150, 50) == 0.0
}

test "an outage that only goes on for longer than the lag isn't significant" {
  expect of_repeat(log_of(".".repeat(5000) + "x".repeat(5000)), 0, 9950, 50) <= 1.0
}

test "random dropouts show little, however many slots and runs they have" {
  var practice = Practice.new(each(0..10))
  length = each(1, 25, 250)
  practice.drop_out(200 * length, length, 0.3, each(clean, uneven))
  expect of_repeat(pack(practice.slots), 0, 198 * length, 2 * length) < 3.0
}
