// Ranks the layouts by what they save on all of a boat's paddles together.
import ./layout { Layout }
import ./limits { Limits }
import ./packet_log { PacketLog }
import ./search { Ranking, Trial }

// `alone` has what would be recommended for each log by itself.
pub data Comparison { together: Ranking, alone: List<Trial?> }

// The logs' own rankings are added up, so each log is replayed just once. A layout that a short
// log's ranking leaves out is too long to save anything there.
pub fn compare(logs: [PacketLog], limits: Limits) -> Comparison {
  var totals = Map<Layout, Int>(), alone = List<Trial?>()
  for log in logs {
    ranking = search.rank(log, limits)
    add_up(edit totals, ranking.trials)
    alone.push(ranking.recommended())
  }

  trials = totals.map((layout, saved) => Trial { layout, saved })
  Comparison { together: Ranking.of_trials(trials), alone }
}

fn add_up(edit totals: Map<Layout, Int>, trials: [Trial]) {
  for trial in trials { totals.get_or_insert(trial.layout, 0) += trial.saved }
}
