// Chooses one layout on the first part of every paddle's log, and tests it on the rest of each.
import ./boat_search { Comparison }
import ./layout { Layout }
import ./limits { Limits }
import ./packet_log { NamedLog, PacketLog }
import ./recovery { rebuilt_in_all }
import ./search { Trial }
import ./stretches { Share, Stretch, learning_part, learning_size, withheld_part }

// A stretch, with the name of the log that it was cut from.
pub data NamedStretch { name: Text, stretch: Stretch }

// The stretches are in the order of their logs.
pub data BoatPlan {
  learning: List<NamedStretch>,
  withheld: List<NamedStretch>,
  comparison: Comparison,
}

pub fn BoatPlan.make(logs: [NamedLog], limits: Limits, withhold: Share) -> BoatPlan {
  claim result.learning.size == logs.size and result.withheld.size == logs.size

  // Each log is cut just as it would be alone, and both stretches keep its name.
  claim every at, named in logs {
    cut = learning_size(named.log.size, withhold)
    identical(result.learning[at].stretch.log, named.log.before(cut))
      and identical(result.withheld[at].stretch.log, named.log.from(cut))
      and result.learning[at].name == named.name
      and result.withheld[at].name == named.name
  }

  claim identical(result.comparison, boat_search.compare(logs_of(result.learning), limits))

  // Each count is what that paddle's receiver would have rebuilt, and they add up to the boat's.
  claim every named in result.learning + result.withheld {
    named.stretch.has_exact_count(result.comparison.together.recommended())
  }

  claim if result.comparison.together.recommended() is some(best) {
    limits.allows(best.layout) and best.saved == saved_in(result.learning)
  }

  // Nothing within the limits would have rebuilt more.
  claim every other: Layout {
    if limits.allows(other) {
      rebuilt_in_all(logs_of(result.learning), other) <= saved_in(result.learning)
    }
  }

  comparison = boat_search.compare(logs.map(named => learning_part(named.log, withhold)), limits)
  choice = comparison.together.recommended()
  learning = logs.map(named => NamedStretch {
    name: named.name,
    stretch: Stretch.replay(learning_part(named.log, withhold), choice),
  })

  withheld = logs.map(named => NamedStretch {
    name: named.name,
    stretch: Stretch.replay(withheld_part(named.log, withhold), choice),
  })

  proof counts_add_up(learning, choice)
  BoatPlan { learning, withheld, comparison }
}

spec fn logs_of(stretches: [NamedStretch]) -> [PacketLog] {
  stretches.map(named => named.stretch.log)
}

pub spec fn saved_in(stretches: [NamedStretch]) -> Int {
  stretches.sum(named => named.stretch.saved)
}

proof fn counts_add_up(stretches: [NamedStretch], choice: Trial?) {
  require every named in stretches { named.stretch.has_exact_count(choice) }
  claim saved_in(stretches)
    == if choice is some(best) { rebuilt_in_all(logs_of(stretches), best.layout) } else { 0 }
}

// In another order, the logs get the same ranking, and each log gets the same results as before.
pub proof fn order_only_moves_rows(a: [NamedLog], b: [NamedLog], limits: Limits, withhold: Share) {
  require is_permutation(a, b)

  spec first = BoatPlan.make(a, limits, withhold)
  spec second = BoatPlan.make(b, limits, withhold)
  claim identical(first.comparison.together, second.comparison.together)
  claim every from in 0..a.size {
    every to in 0..b.size {
      if identical(a[from], b[to]) {
        first.comparison.alone[from] == second.comparison.alone[to]
          and identical(first.learning[from], second.learning[to])
          and identical(first.withheld[from], second.withheld[to])
      }
    }
  }

  prove identical(logs_of(first.learning), a.map(named => learning_part(named.log, withhold)))
  prove identical(logs_of(second.learning), b.map(named => learning_part(named.log, withhold)))
  boat_search.order_is_ignored(logs_of(first.learning), logs_of(second.learning), limits)
}

// The boats only differ in which packets their withheld stretches lost.
pub spec fn learn_the_same(a: [NamedLog], b: [NamedLog], withhold: Share) -> Bool {
  a.size == b.size and every at in 0..a.size {
    (one, other) = (a[at].log, b[at].log)
    a[at].name == b[at].name
      and one.size == other.size
      and every slot in 0..learning_size(one.size, withhold) {
        one.arrived(slot) == other.arrived(slot)
      }
  }
}

// Boats that only differ in their withheld stretches get plans that only differ there too.
pub proof fn withheld_stretches_are_ignored(
  a: [NamedLog],
  b: [NamedLog],
  limits: Limits,
  withhold: Share,
) {
  require learn_the_same(a, b, withhold)

  spec first = BoatPlan.make(a, limits, withhold)
  spec second = BoatPlan.make(b, limits, withhold)
  claim identical(first.comparison, second.comparison)
  claim identical(first.learning, second.learning)

  prove every at in 0..a.size {
    identical(first.learning[at].stretch.log, second.learning[at].stretch.log)
  } by {
    packet_log.later_slots_leave_no_trace(
      a[at].log,
      b[at].log,
      learning_size(a[at].log.size, withhold),
    )
  }

  prove identical(logs_of(first.learning), logs_of(second.learning))
}
