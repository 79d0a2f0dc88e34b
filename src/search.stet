// Tries every layout that the limits allow, and picks the best.
import parallel
import ./layout { Layout, Positive }
import ./limits { Limits }
import ./packet_log { PacketLog }
import ./recovery { rebuilt_readings }
import ./replay

pub data Trial { layout: Layout, saved: Int }

// The trials are in order, with the best first.
pub data Ranking { trials: List<Trial> }

// More readings saved come first. A tie goes to the layout with less airtime, which is the one with
// larger groups, and then to the one with less delay.
pub spec fn Trial.beats(self, other: Trial) -> Bool {
  (mine, theirs) = (@layout, other.layout)
  if @saved != other.saved { return @saved > other.saved }
  if mine.group != theirs.group { return mine.group > theirs.group }
  mine.group * mine.spacing < theirs.group * theirs.spacing
}

pub fn rank(log: PacketLog, limits: Limits) -> Ranking {
  claim every trial in result.trials { limits.allows(trial.layout) }
  claim every trial in result.trials { trial.saved == rebuilt_readings(log, trial.layout) }

  // An allowed layout is tried unless its first parity packet is due after the log's end.
  claim every trial in result.trials { trial.layout.group * trial.layout.spacing < log.size }
  claim every layout: Layout {
    if limits.allows(layout) and layout.group * layout.spacing < log.size {
      any trial in result.trials { trial.layout == layout }
    }
  }

  // Each trial beats all that follow it, so the first saves the most, and none is there twice.
  claim every later, trial in result.trials {
    every earlier in 0..later { result.trials[earlier].beats(trial) }
  }

  smallest = limits.smallest_group() else return Ranking { trials: [] }
  longest = min(limits.max_delay_slots(), max(log.size - 1, 0))
  Ranking.of_trials(try_all(log, smallest, longest))
}

pub fn Ranking.of_trials(take unsorted: List<Trial>) -> Ranking {
  proved require unsorted.all_distinct(trial => trial.layout)
  claim is_permutation(result.trials, old unsorted)
  claim every later, trial in result.trials {
    every earlier in 0..later { result.trials[earlier].beats(trial) }
  }

  var trials = unsorted
  trials.sort_by(trial => (-trial.saved, -trial.layout.group, trial.layout.spacing))
  Ranking { trials }
}

// Returns none if no layout saves anything, since parity would then only waste airtime.
pub fn Ranking.recommended(self) -> Trial? {
  best = try @trials.first()
  if best.saved > 0 { best } else { none }
}

// Tries each layout whose group is at least `smallest`, and whose delay is at most `longest` slots.
fn try_all(log: PacketLog, smallest: Positive, longest: Int) -> List<Trial> {
  require longest >= 0
  claim result.all_distinct(trial => trial.layout)
  claim every trial in result { trial.saved == rebuilt_readings(log, trial.layout) }
  claim every trial in result {
    smallest <= trial.layout.group and trial.layout.group * trial.layout.spacing <= longest
  }

  claim every layout: Layout {
    if smallest <= layout.group and layout.group * layout.spacing <= longest {
      any trial in result { trial.layout == layout }
    }
  }

  by_spacing =
    parallel.filled_by(longest / smallest, at => try_spacing(log, at + 1, smallest, longest))
  prove every layout: Layout {
    if smallest <= layout.group and layout.group * layout.spacing <= longest {
      layout.spacing <= by_spacing.size
        and layout.group - smallest < by_spacing[layout.spacing - 1].size
        and by_spacing[layout.spacing - 1][layout.group - smallest].layout == layout
    }
  }

  proof spacings_share_no_layout(by_spacing, smallest)
  by_spacing.flat_map(trials => trials)
}

fn try_spacing(log: PacketLog, spacing: Positive, smallest: Positive, longest: Int) -> List<Trial> {
  require smallest * spacing <= longest
  claim has_each_group_once(result, spacing, smallest)
  claim every trial in result { trial.saved == rebuilt_readings(log, trial.layout) } by {
    recovery.each_mended_group_is_one_reading(log, trial.layout)
  }

  claim every trial in result {
    smallest <= trial.layout.group and trial.layout.group * trial.layout.spacing <= longest
  }

  claim every group: Positive {
    if smallest <= group and group * spacing <= longest {
      group - smallest < result.size
        and result[group - smallest].layout == Layout { group, spacing }
    }
  }

  counts = replay.saved_by_group(log, spacing, smallest, longest / spacing)
  List.filled_by(counts.size, at => {
    Trial { layout: Layout { group: smallest + at, spacing }, saved: counts[at] }
  })
}

spec fn has_each_group_once(trials: [Trial], spacing: Int, smallest: Int) -> Bool {
  every at, trial in trials {
    trial.layout.group == smallest + at and trial.layout.spacing == spacing
  }
}

proof fn spacings_share_no_layout(by_spacing: [List<Trial>], smallest: Int) {
  require every at, trials in by_spacing { has_each_group_once(trials, at + 1, smallest) }

  spec joined = by_spacing.flat_map(trials => trials)
  claim every trial in joined { trial.layout.spacing <= by_spacing.size }
  claim joined.all_distinct(trial => trial.layout)

  if by_spacing.last() is some(last) {
    earlier = by_spacing[..by_spacing.size - 1]
    spacings_share_no_layout(earlier, smallest)
  }
}
