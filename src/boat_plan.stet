// Chooses one layout on the first part of every paddle's log, and tests it on the rest of each.
import ./boat_search { Comparison }
import ./limits { Limits }
import ./packet_log { PacketLog }
import ./plan { Share, learning_size }
import ./replay
import ./search { Trial }

// `saved` is what the boat's layout saves, which is 0 if none is recommended.
pub data Stretch { log: PacketLog, saved: Int }

// The stretches are in the order of their logs.
pub data BoatPlan { learning: List<Stretch>, withheld: List<Stretch>, comparison: Comparison }

pub fn BoatPlan.make(logs: [PacketLog], limits: Limits, withhold: Share) -> BoatPlan {
  learning = logs.map(log => log.before(learning_size(log.size, withhold)))
  comparison = boat_search.compare(learning, limits)
  choice = comparison.together.recommended()

  withheld = logs.map(log => log.from(learning_size(log.size, withhold)))
  BoatPlan {
    learning: replay_each(learning, choice),
    withheld: replay_each(withheld, choice),
    comparison,
  }
}

fn replay_each(logs: [PacketLog], choice: Trial?) -> List<Stretch> {
  logs.map(log => {
    Stretch { log, saved: if choice is some(best) { replay.saved(log, best.layout) } else { 0 } }
  })
}
