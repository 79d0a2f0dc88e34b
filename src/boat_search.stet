// Ranks the layouts by what they save on all of a boat's paddles together.
import ./layout { Layout }
import ./limits { Limits }
import ./packet_log { PacketLog }
import ./recovery { rebuilt_in_all, rebuilt_readings }
import ./search { Ranking, Trial }

part proofs/boat_search

// `alone` has what would be recommended for each log by itself.
pub data Comparison { together: Ranking, alone: List<Trial?> }

// An allowed layout is tried unless its first parity packet is due after the end of every log.
pub spec fn is_tried(logs: [PacketLog], limits: Limits, layout: Layout) -> Bool {
  limits.allows(layout) and any log in logs { layout.group * layout.spacing < log.size }
}

// The logs' own rankings are added up, so each log is replayed just once. A layout that isn't
// tried on a short log is too long to save anything there.
pub fn compare(logs: [PacketLog], limits: Limits) -> Comparison {
  claim every trial in result.together.trials { trial.saved == rebuilt_in_all(logs, trial.layout) }
  claim every trial in result.together.trials { is_tried(logs, limits, trial.layout) }
  claim every layout: Layout {
    if is_tried(logs, limits, layout) {
      any trial in result.together.trials { trial.layout == layout }
    }
  }

  // Each trial beats all that follow it, so no layout is there twice.
  claim every later, trial in result.together.trials {
    every earlier in 0..later { result.together.trials[earlier].beats(trial) }
  }

  // Nothing within the limits would have rebuilt more, whether it was tried or not.
  claim every other: Layout {
    if limits.allows(other) {
      rebuilt_in_all(logs, other) <= (result.together.recommended()?.saved else 0)
    }
  }

  claim result.alone.size == logs.size
  claim every at, log in logs { result.alone[at] == search.rank(log, limits).recommended() }

  var totals = Map<Layout, Int>(), alone = List<Trial?>()
  for done, log in logs {
    invariant holds_totals(totals, logs[..done], limits)
    invariant every at in 0..done { alone[at] == search.rank(logs[at], limits).recommended() }

    ranking = search.rank(log, limits)
    spec before = totals
    add_up(edit totals, ranking.trials)
    proof log_is_added(totals, before, logs, done, limits, ranking.trials)
    alone.push(ranking.recommended())
  }

  trials = totals.map((layout, saved) => Trial { layout, saved })
  Comparison { together: Ranking.of_trials(trials), alone }
}

fn add_up(edit totals: Map<Layout, Int>, trials: [Trial]) {
  proved require trials.all_distinct(trial => trial.layout)
  claim has_added(totals, old totals, trials)

  for done, trial in trials {
    invariant has_added(totals, old totals, trials[..done])

    totals.get_or_insert(trial.layout, 0) += trial.saved
  }
}

// The same logs get the same ranking, and so the same layout, in any order.
pub proof fn order_is_ignored(a: [PacketLog], b: [PacketLog], limits: Limits) {
  require is_permutation(a, b)
  claim identical(compare(a, limits).together, compare(b, limits).together)

  (first, second) = (compare(a, limits).together.trials, compare(b, limits).together.trials)
  prove every layout: Layout {
    rebuilt_in_all(a, layout) == rebuilt_in_all(b, layout)
      and is_tried(a, limits, layout) == is_tried(b, limits, layout)
  }

  // The rankings have the same trials, and no two trials tie, so there's only one order for them.
  prove (every trial in first { second.has(trial) }) and every trial in second { first.has(trial) }
  same_members_sorted(first, second, (one, other) => one.beats(other))
}
