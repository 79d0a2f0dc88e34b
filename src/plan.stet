// Chooses a layout on the first part of a log, and tests it on the rest.
import ./layout { Layout }
import ./limits { Limits }
import ./packet_log { PacketLog }
import ./recovery { rebuilt_readings }
import ./search { Ranking }
import ./stretches { Share, Stretch, learning_part, learning_size, withheld_part }

pub data Plan { learning: Stretch, withheld: Stretch, ranking: Ranking }

pub fn Plan.make(log: PacketLog, limits: Limits, withhold: Share) -> Plan {
  // Each slot is in exactly one of the stretches.
  spec cut = learning_size(log.size, withhold)
  claim result.learning.log.size == cut and result.withheld.log.size == log.size - cut
  claim every slot in 0..cut { result.learning.log.arrived(slot) == log.arrived(slot) }
  claim every slot in 0..log.size - cut {
    result.withheld.log.arrived(slot) == log.arrived(cut + slot)
  }

  claim result.ranking == search.rank(result.learning.log, limits)

  // The recommended layout beats every other. There's one unless no layout saves a reading.
  claim if result.ranking.recommended() is some(best) {
    limits.allows(best.layout)
      and every trial in result.ranking.trials { trial == best or best.beats(trial) }
  } else {
    every trial in result.ranking.trials { trial.saved <= 0 }
  }

  // Both counts are what a receiver would have rebuilt with the recommended layout.
  claim result.learning.has_exact_count(result.ranking.recommended())
  claim result.withheld.has_exact_count(result.ranking.recommended())
  claim if result.ranking.recommended() is some(best) {
    best.saved == result.learning.saved and best.saved > 0
  }

  // Nothing within the limits would have rebuilt more, whether it was tried or not.
  claim every other: Layout {
    if limits.allows(other) {
      rebuilt_readings(result.learning.log, other) <= result.learning.saved
    }
  } by {
    recovery.late_parity_saves_nothing(result.learning.log, other)
  }

  learning = learning_part(log, withhold)
  ranking = search.rank(learning, limits)
  choice = ranking.recommended()
  Plan {
    learning: Stretch { log: learning, saved: choice?.saved else 0 },
    withheld: Stretch.replay(withheld_part(log, withhold), choice),
    ranking,
  }
}

// Two logs that only differ in the withheld stretch get the same ranking, and so the same advice.
// They also get the very same learning stretch.
pub proof fn withheld_stretch_is_ignored(
  a: PacketLog,
  b: PacketLog,
  limits: Limits,
  withhold: Share,
) {
  require a.size == b.size
  require every slot in 0..learning_size(a.size, withhold) { a.arrived(slot) == b.arrived(slot) }
  claim identical(Plan.make(a, limits, withhold).learning, Plan.make(b, limits, withhold).learning)
  claim identical(Plan.make(a, limits, withhold).ranking, Plan.make(b, limits, withhold).ranking)

  packet_log.later_slots_leave_no_trace(a, b, learning_size(a.size, withhold))
}
