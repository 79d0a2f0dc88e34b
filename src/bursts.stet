// Measures bursts, which are runs of lost packets.
import ./packet_log { PacketLog }

// How many bursts had a given length, in slots.
pub data Tally { length: Int, count: Int }

// The tallies are in order of length.
pub type Bursts { pub readonly tallies: List<Tally> }

// A burst at either end of the log counts with the length that the log shows.
pub fn Bursts.measure(log: PacketLog) -> Bursts {
  var counts = Map<Int, Int>(), start = 0, previous_arrived = u64(1)
  for index, word in log.words[..log.size / 64 + 1] {
    // A bit is set for each slot that differs from the one before it.
    var edges = word ^ ((word <<% 1) | previous_arrived)
    while edges != 0 {
      bit = edges.trailing_zeros()
      slot = 64 * index + bit
      if (word >> bit) & 1 == 0 { start = slot } else { counts.increment(slot - start) }
      edges &= edges - 1
    }

    previous_arrived = word >> 63
  }

  // The bits past the end are clear, so the last run of clear bits is still open.
  if start < log.size { counts.increment(log.size - start) }
  Bursts {
    tallies: counts
      .map((length, count) => Tally { length, count })
      .sorted_by(tally => tally.length),
  }
}

pub fn Bursts.count(self) -> Int { @tallies.sum(tally => tally.count) }

pub fn Bursts.lost_packets(self) -> Int { @tallies.sum(tally => tally.length * tally.count) }

pub fn Bursts.count_between(self, shortest: Int, longest: Int) -> Int {
  @tallies.sum(tally => if shortest <= tally.length <= longest { tally.count } else { 0 })
}

// Returns the shortest length that at least this percentage of the bursts are within.
pub fn Bursts.percentile(self, percent: Int) -> Int {
  require 1 <= percent <= 100, not @tallies.is_empty()

  var left = (@count() * percent).ceil_div(100)
  for tally in @tallies {
    left -= tally.count
    if left <= 0 { return tally.length }
  }

  panic("the tallies add up to the count")
}
