// Chooses one layout on the first part of every paddle's log, and tests it on the rest of each.
import ./boat_search { Comparison }
import ./layout { Layout }
import ./limits { Limits }
import ./packet_log { PacketLog }
import ./recovery { rebuilt_in_all }
import ./search { Trial }
import ./stretches { Share, Stretch, learning_part, learning_size, withheld_part }

// The stretches are in the order of their logs.
pub data BoatPlan { learning: List<Stretch>, withheld: List<Stretch>, comparison: Comparison }

pub fn BoatPlan.make(logs: [PacketLog], limits: Limits, withhold: Share) -> BoatPlan {
  claim result.learning.size == logs.size and result.withheld.size == logs.size

  // Each log is cut just as it would be alone.
  claim every at, log in logs {
    cut = learning_size(log.size, withhold)
    identical(result.learning[at].log, log.before(cut))
      and identical(result.withheld[at].log, log.from(cut))
  }

  claim identical(result.comparison, boat_search.compare(logs_of(result.learning), limits))

  // Each count is what that paddle's receiver would have rebuilt, and they add up to the boat's.
  claim every stretch in result.learning + result.withheld {
    stretch.has_exact_count(result.comparison.together.recommended())
  }

  claim if result.comparison.together.recommended() is some(best) {
    limits.allows(best.layout) and best.saved == result.learning.sum(stretch => stretch.saved)
  }

  // Nothing within the limits would have rebuilt more.
  claim every other: Layout {
    if limits.allows(other) {
      rebuilt_in_all(logs_of(result.learning), other)
        <= result.learning.sum(stretch => stretch.saved)
    }
  }

  learning = logs.map(log => learning_part(log, withhold))
  comparison = boat_search.compare(learning, limits)
  choice = comparison.together.recommended()

  withheld = logs.map(log => withheld_part(log, withhold))
  BoatPlan {
    learning: replay_each(learning, choice),
    withheld: replay_each(withheld, choice),
    comparison,
  }
}

spec fn logs_of(stretches: [Stretch]) -> [PacketLog] { stretches.map(stretch => stretch.log) }

fn replay_each(logs: [PacketLog], choice: Trial?) -> List<Stretch> {
  claim identical(logs_of(result), logs)
  claim every stretch in result { stretch.has_exact_count(choice) }
  claim result.sum(stretch => stretch.saved)
    == if choice is some(best) { rebuilt_in_all(logs, best.layout) } else { 0 }

  logs.map(log => Stretch.replay(log, choice))
}

// In another order, the logs get the same ranking, and each log gets the same results as before.
pub proof fn order_only_moves_rows(
  a: [PacketLog],
  b: [PacketLog],
  limits: Limits,
  withhold: Share,
) {
  require is_permutation(a, b)

  spec first = BoatPlan.make(a, limits, withhold)
  spec second = BoatPlan.make(b, limits, withhold)
  claim identical(first.comparison.together, second.comparison.together)
  claim every from in 0..a.size {
    every to in 0..b.size {
      if identical(a[from], b[to]) {
        first.comparison.alone[from] == second.comparison.alone[to]
          and identical(first.learning[from], second.learning[to])
          and identical(first.withheld[from], second.withheld[to])
      }
    }
  }

  prove identical(logs_of(first.learning), a.map(log => learning_part(log, withhold)))
  prove identical(logs_of(second.learning), b.map(log => learning_part(log, withhold)))
  permutation_map(a, b, log => learning_part(log, withhold))
  boat_search.order_is_ignored(logs_of(first.learning), logs_of(second.learning), limits)
}

pub spec fn learn_the_same(a: [PacketLog], b: [PacketLog], withhold: Share) -> Bool {
  a.size == b.size and every at in 0..a.size {
    a[at].size == b[at].size and every slot in 0..learning_size(a[at].size, withhold) {
      a[at].arrived(slot) == b[at].arrived(slot)
    }
  }
}

// Boats that only differ in their withheld stretches get plans that only differ there too.
pub proof fn withheld_stretches_are_ignored(
  a: [PacketLog],
  b: [PacketLog],
  limits: Limits,
  withhold: Share,
) {
  require learn_the_same(a, b, withhold)

  spec first = BoatPlan.make(a, limits, withhold)
  spec second = BoatPlan.make(b, limits, withhold)
  claim identical(first.comparison, second.comparison)
  claim identical(first.learning, second.learning)

  prove every at in 0..a.size { identical(first.learning[at].log, second.learning[at].log) } by {
    packet_log.later_slots_leave_no_trace(a[at], b[at], learning_size(a[at].size, withhold))
  }

  prove identical(logs_of(first.learning), logs_of(second.learning))
}
