import ./samples { Recipe, log_of, pack, strokes }

test "the masks count the same differences as a loop" (recipe: Recipe, lag: u16, cut: (u16, u16)) {
  slots = recipe.slots()
  shift = Int(lag) % (slots.size + 1)
  pairs = slots.size - shift
  first = Int(cut.0) % (pairs + 1)
  for (start, size) in [(0, pairs), (first, pairs - first - Int(cut.1) % (pairs - first + 1))] {
    var expected = 0
    for slot in start..start + size { expected += Int(slots[slot] != slots[slot + shift]) }
    expect count_differences(pack(slots), start, size, shift) == expected
  }
}

fn repeat_in(text: Str, guess: Int) -> Repeat? {
  Curve.measure(log_of(text), 0, guess, guess).repeat_near(guess)
}

const stroke_of_40 = strokes(12, 28, 1)

test "a clean stroke is timed exactly from a rough guess" {
  expect repeat_in(stroke_of_40.repeat(4), each(34..=50))
    is some(Repeat { lag: 40, is_exact: true, .. })
}

test "several strokes, or half of one, aren't a repeat" {
  expect repeat_in(stroke_of_40.repeat(20), each(20, 80, 120, 160, 200, 280)) is none
}

test "a rest, in or out of the water, isn't a repeat" {
  expect repeat_in(each(".", "x").repeat(200), 40) is none
}

test "dips of different lengths are timed from middle to middle" {
  log = ".".repeat(14) + stroke_of_40 + "x".repeat(13) + ".".repeat(60)
  expect repeat_in(log, 40) is some(found)
    and not found.is_exact
    and (found.period - 40.5).abs() < 0.1
}
