// Finds where a part of the log repeats, by comparing it with the slots that follow.
import ./packet_log { PacketLog, lowest_bits, window }

// `period` is `lag` with its fraction of a slot. `fit` is how many fewer of the slots, as a share,
// differ at that lag than at the best one in mid-stroke. `is_exact` means that none differs.
pub data Repeat { lag: Int, period: F64, fit: F64, is_exact: Bool }

// How many of `size` slots differ from the one `lag` slots later, for each lag from 0.
pub type Curve { size: Int, differences: List<F64> }

// The curve goes far enough to look for a repeat near any lag up to `longest`.
pub fn Curve.measure(log: PacketLog, start: Int, size: Int, longest: Int) -> Curve {
  Curve {
    size,
    differences: List.filled_by(
      reach(longest) + 1,
      lag => F64(count_differences(log, start, size, lag)),
    ),
  }
}

// Returns the longest lag that a search near `guess` looks at.
pub fn reach(guess: Int) -> Int { guess + leeway(guess) + blur(guess) }

fn leeway(guess: Int) -> Int { guess / 4 + 1 }

fn blur(guess: Int) -> Int { guess / 8 + 1 }

// Returns the bottom of the curve's valley, if there's one within a quarter of `guess`. Two or more
// strokes make a valley too, but they always have another between a third and two thirds of their
// lag. So the valley has to be deeper than anything there.
pub fn Curve.repeat_near(self, guess: Int) -> Repeat? {
  require guess >= 3, reach(guess) < @differences.size

  (low, high) = (guess - leeway(guess), guess + leeway(guess))
  blurred = blurred_over(@differences[..reach(guess) + 1], blur(guess))
  lag = low + (try blurred[low..high + 1].find_min_by(value => value))
  if lag == low or lag == high { return none }
  mid_stroke = try blurred[lag / 3..2 * lag / 3 + 1].min()
  if mid_stroke <= blurred[lag] { return none }
  fit = (mid_stroke - blurred[lag]) / F64(@size * blur(guess) * blur(guess))

  // The blur can move a lopsided valley's bottom, so a perfect match overrules it.
  nearby = @differences[low..high + 1]
  if nearby.count(value => value == 0.0) == 1 and nearby.find(0.0) is some(at) {
    return Repeat { lag: low + at, period: F64(low + at), fit, is_exact: true }
  }

  period = F64(lag) + peak_offset(blurred[lag - 1], blurred[lag], blurred[lag + 1])
  Repeat { lag, period, fit, is_exact: false }
}

// Blurring a fast pattern away leaves less than this share of its notch. The figure was tuned on
// made-up logs. A larger one would catch more echoes, but would also lose faint strokes.
const echo_residue = 0.1

// A fast pattern whose period isn't a whole number of slots matches best after several repeats,
// where the rounding cancels. Returns whether the valley at `lag` is only such an echo, of a
// pattern of at most `fast` slots. Blurring over one repeat flattens an echo, but not a stroke.
pub fn Curve.is_echo(self, lag: Int, fast: Int) -> Bool {
  require 3 * lag / 2 < @differences.size

  notches = List.filled_by(min(fast, (lag + 1) / 2) + 1, at => @notch(at))
  deepest = notches.max() else panic("there's a lag of 0")
  width = notches.find_where(depth => depth > deepest / 4.0) else return false
  blurred = blurred_over(@differences, width)
  (blurred[lag / 2] - blurred[lag]) / F64(width * width) < echo_residue * deepest
}

// Returns how far the curve is below its neighbors. Nothing repeats in less than two slots.
fn Curve.notch(self, lag: Int) -> F64 {
  if lag < 2 { return 0.0 }
  (@differences[lag - 1] + @differences[lag + 1]) / 2.0 - @differences[lag]
}

// Returns a weighted sum around each value, which evens out stray losses. The weights fall from
// `width` to 1 on both sides. The last `width - 1` values don't get one.
fn blurred_over(values: [F64], width: Int) -> List<F64> {
  trailing_sums(trailing_sums(values, width), width)[width - 1..]
}

fn trailing_sums(values: [F64], width: Int) -> List<F64> {
  var sum = 0.0
  List.filled_by(values.size, at => {
    sum += values[at] - (if at >= width { values[at - width] } else { 0.0 })
    sum
  })
}

pub fn nearest_lag(period: F64) -> Int { period.round().to_int() else panic("a period is finite") }

// Returns how far the tip of a parabola through three points is from the middle one.
pub fn peak_offset(before: F64, top: F64, after: F64) -> F64 {
  0.5 * (after - before) / ((top - before) + (top - after))
}

// Counts how many of the `size` slots from `start` differ from the one `lag` slots later.
pub simd fn count_differences(log: PacketLog, start: Int, size: Int, lag: Int) -> Int {
  require start >= 0, size >= 0, lag >= 0, start + size + lag <= log.size

  whole = size / 64
  (early, early_shift) = (log.words[start / 64..][..whole + 2], start % 64)
  (late, late_shift) = (log.words[(start + lag) / 64..][..whole + 2], (start + lag) % 64)
  var count = 0
  for i in 0..whole {
    here = window(early[i], early[i + 1], early_shift)
    count += (here ^ window(late[i], late[i + 1], late_shift)).count_ones()
  }

  here = window(early[whole], early[whole + 1], early_shift)
  rest = here ^ window(late[whole], late[whole + 1], late_shift)
  count + (rest & lowest_bits(size % 64)).count_ones()
}
