// Logs and limits for tests. A plain log is a list of Bools, with true for a packet that arrived.
import random
import ./limits { Limits }
import ./log_text
import ./packet_log { NamedLog, PacketLog }

pub fn text_of(slots: [Bool]) -> Text {
  slots.map(arrived => if arrived { "." } else { "x" }).join("")
}

// Returns the text of `count` clean strokes, which each lose `dip` packets and then receive `air`.
pub fn strokes(dip: Int, air: Int, count: Int) -> Text {
  ("x".repeat(dip) + ".".repeat(air)).repeat(count)
}

pub fn log_of(text: Str) -> PacketLog {
  log_text.parse(text) catch e { panic("{e}") }
}

pub fn named_log(name: Str, text: Str) -> NamedLog { NamedLog { name, log: log_of(text) } }

pub fn pack(slots: [Bool]) -> PacketLog { log_of(text_of(slots)) }

pub fn unpack(log: PacketLog) -> List<Bool> { List.filled_by(log.size, slot => log.arrived(slot)) }

// An arrival is followed by a loss with the chance `to_lost`, and a loss by an arrival with the
// chance `to_arrived`.
pub fn burst_chain(edit rng: random.Rng, size: Size, to_lost: F64, to_arrived: F64) -> List<Bool> {
  var arrived = true
  List.filled_by(size, _ => {
    arrived = if arrived { not rng.chance(to_lost) } else { rng.chance(to_arrived) }
    arrived
  })
}

// Generated lists are short, so tests draw the recipe for a log that spans many words.
pub data Recipe { seed: u32, size: Int where 0 <= it <= 700 }

// The seed also chooses how lossy the log is, and how long its bursts are.
pub fn Recipe.slots(self) -> List<Bool> {
  var rng = random.new(@seed)
  to_lost = rng.float().powi(3)
  to_arrived = rng.float()
  burst_chain(edit rng, @size, to_lost, to_arrived)
}

pub type Boat = List<Recipe> where 2 <= it.size <= 4

// Two packets are added, so that no log is too short.
pub fn usable_logs(boat: Boat) -> List<List<Bool>> {
  boat.map(recipe => recipe.slots() + [true, true])
}

pub const roomy = Limits { interval: 10ms, max_delay: 300ms, max_airtime: 50 }

// An airtime limit, which may be over 100.
pub type WholePercent = Int where 0 <= it <= 110
