// Chooses a layout on the first part of a log, and tests it on the rest.
import ./layout { Layout }
import ./limits { Limits }
import ./packet_log { PacketLog }
import ./recovery { rebuilt_readings }
import ./replay
import ./search { Ranking }
import ./stretches { Share, learning_part, learning_size, withheld_part }

pub data Plan {
  learning: PacketLog,
  withheld: PacketLog,
  ranking: Ranking,
  withheld_saved: Int?,  // This is none if no layout is recommended.
}

// Each stretch is replayed as a log of its own, so no group reaches across the cut.
pub fn Plan.make(log: PacketLog, limits: Limits, withhold: Share) -> Plan {
  // Each slot is in exactly one of the stretches.
  claim result.learning.size == learning_size(log.size, withhold)
  claim result.learning.size + result.withheld.size == log.size
  claim every slot in 0..result.learning.size { result.learning.arrived(slot) == log.arrived(slot) }
  claim every slot in 0..result.withheld.size {
    result.withheld.arrived(slot) == log.arrived(result.learning.size + slot)
  }

  claim result.ranking == search.rank(result.learning, limits)
  claim if result.ranking.recommended() is some(best) {
    limits.allows(best.layout)
      and every trial in result.ranking.trials { trial.saved <= best.saved }
  } else {
    every trial in result.ranking.trials { trial.saved <= 0 }
  }

  // The recommended layout wins its ties too.
  claim if result.ranking.recommended() is some(best) {
    every trial in result.ranking.trials { trial == best or best.beats(trial) }
  }

  // Both counts are what a receiver would have rebuilt with the recommended layout.
  claim if result.ranking.recommended() is some(best) {
    best.saved == rebuilt_readings(result.learning, best.layout)
      and best.saved > 0
      and result.withheld_saved is some(count)
      and count == rebuilt_readings(result.withheld, best.layout)
  } else {
    result.withheld_saved is none
  }

  // Nothing within the limits would have rebuilt more, whether it was tried or not.
  claim every other: Layout {
    if limits.allows(other) {
      rebuilt_readings(result.learning, other) <= (result.ranking.recommended()?.saved else 0)
    }
  } by {
    recovery.late_parity_saves_nothing(result.learning, other)
  }

  learning = learning_part(log, withhold)
  ranking = search.rank(learning, limits)

  withheld = withheld_part(log, withhold)
  withheld_saved = ranking.recommended().map(best => replay.saved(withheld, best.layout))
  Plan { learning, withheld, ranking, withheld_saved }
}

// Two logs that only differ in the withheld stretch get the same ranking, and so the same advice.
// They also get the very same learning stretch.
pub proof fn withheld_stretch_is_ignored(
  a: PacketLog,
  b: PacketLog,
  limits: Limits,
  withhold: Share,
) {
  require a.size == b.size
  require every slot in 0..learning_size(a.size, withhold) { a.arrived(slot) == b.arrived(slot) }
  claim identical(Plan.make(a, limits, withhold).learning, Plan.make(b, limits, withhold).learning)
  claim identical(Plan.make(a, limits, withhold).ranking, Plan.make(b, limits, withhold).ranking)

  packet_log.later_slots_leave_no_trace(a, b, learning_size(a.size, withhold))
}
