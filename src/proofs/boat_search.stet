// The lemmas behind boat_search.stet's claims.
part of boat_search

spec fn holds_totals(totals: Map<Layout, Int>, logs: [PacketLog], limits: Limits) -> Bool {
  every layout: Layout { holds_total(totals, logs, limits, layout) }
}

spec fn holds_total(
  totals: Map<Layout, Int>,
  logs: [PacketLog],
  limits: Limits,
  layout: Layout,
) -> Bool {
  totals.has(layout) == is_tried(logs, limits, layout)
    and if limits.allows(layout) { (totals.get(layout) else 0) == rebuilt_in_all(logs, layout) }
}

spec fn has_added(totals: Map<Layout, Int>, before: Map<Layout, Int>, trials: [Trial]) -> Bool {
  are_added = every trial in trials {
    totals.get(trial.layout) is some(total)
      and total == (before.get(trial.layout) else 0) + trial.saved
  }

  are_added and every other: Layout {
    totals.get(other) == before.get(other) or any trial in trials { trial.layout == other }
  }
}

proof fn log_is_added(
  totals: Map<Layout, Int>,
  before: Map<Layout, Int>,
  logs: [PacketLog],
  at: Int,
  limits: Limits,
  trials: [Trial],
) {
  require 0 <= at < logs.size
  require holds_totals(before, logs[..at], limits), has_added(totals, before, trials)
  require every trial in trials { trial.saved == rebuilt_readings(logs[at], trial.layout) }
  require every layout: Layout {
    (limits.allows(layout) and layout.group * layout.spacing < logs[at].size)
      == any trial in trials { trial.layout == layout }
  }

  claim every layout: Layout { holds_total(totals, logs[..at + 1], limits, layout) } by {
    recovery.late_parity_saves_nothing(logs[at], layout)
  }
}
