// How fast and how slow a stroke can be. A stroke has one floor in time, which is about paddling,
// and two in slots, which are about what a log can show.
import ./packet_log { PacketLog }
import ./repeats { count_differences }

// These are 240 and 15 strokes a minute, which is far outside what any crew paddles.
pub const fastest_stroke = 250ms
pub const slowest_stroke = 4s

// No shorter stroke is shown, since losses that merely never come two in a row look like one.
pub const fewest_slots_shown = 2.5

// A shorter stroke is too coarse to be timed by itself, so it makes no piece. The search over the
// whole stretch can still find it.
pub const fewest_slots_timed = 4

// Whether bursts come more often than the shortest stroke's would. Such a pattern may match best
// after several repeats, which then pass for one stroke.
pub fn flickers(log: PacketLog, start: Int, size: Int) -> Bool {
  bursts = F64(count_differences(log, start, size, 1)) / 2.0
  bursts * fewest_slots_shown > F64(size)
}
