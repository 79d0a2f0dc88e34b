// Decides which logs are counted, and which are left out for losing too many packets.
import ./boat_plan { learn_the_same }
import ./limits { Hundredths, hundred_percent_units }
import ./packet_log { NamedLog, PacketLog }
import ./stretches { Share, learning_part, learning_size }

pub type LossLimit = Hundredths where 0 <= it <= 100, "must be from 0 to 100"

// The counts are those of the log's learning stretch.
pub data LeftOut { name: Text, packets: Int, lost: Int }

// Each list is in the order given.
pub data Roster { counted: List<NamedLog>, left_out: List<LeftOut> }

spec fn lost_while_learning(log: PacketLog, withhold: Share) -> Int {
  range_list(0, learning_size(log.size, withhold)).count(slot => not log.has_packet(slot))
}

pub spec fn is_over(log: PacketLog, max_loss: LossLimit, withhold: Share) -> Bool {
  100 * 100 * lost_while_learning(log, withhold)
    > learning_size(log.size, withhold) * max_loss.units
}

// Of the first `end` logs, just those within the limit are counted, and just the others are listed.
pub spec fn Roster.sorts(
  self,
  logs: [NamedLog],
  end: Int,
  max_loss: LossLimit,
  withhold: Share,
) -> Bool {
  require 0 <= end <= logs.size

  within = range_list(0, end).filter(at => not is_over(logs[at].log, max_loss, withhold))
  over = range_list(0, end).filter(at => is_over(logs[at].log, max_loss, withhold))
  identical(@counted, within.map(at => logs[at]))
    and @left_out.size == over.size
    and every row, at in over {
      @left_out[row].name == logs[at].name
        and @left_out[row].packets == learning_size(logs[at].log.size, withhold)
        and @left_out[row].lost == lost_while_learning(logs[at].log, withhold)
    }
}

// A log is judged by its learning stretch alone. If its withheld stretch could get it left out,
// that stretch could change the layout that's chosen.
pub fn Roster.make(take logs: List<NamedLog>, max_loss: LossLimit, withhold: Share) -> Roster {
  claim result.sorts(old logs, (old logs).size, max_loss, withhold)
  claim identical(
    result.counted,
    (old logs).filter(named => not is_over(named.log, max_loss, withhold)),
  )

  // No log drops out silently, and none is both counted and listed.
  claim every name: Text {
    result.counted.count(kept => kept.name == name) + result.left_out.count(row => row.name == name)
      == (old logs).count(given => given.name == name)
  }

  var roster = Roster { counted: [], left_out: [] }
  for at, named in take logs {
    invariant roster.sorts(old logs, at, max_loss, withhold)
    invariant identical(
      roster.counted,
      (old logs)[..at].filter(done => not is_over(done.log, max_loss, withhold)),
    )
    invariant every name: Text {
      roster.counted.count(kept => kept.name == name)
          + roster.left_out.count(row => row.name == name)
        == (old logs)[..at].count(given => given.name == name)
    }

    learning = learning_part(named.log, withhold)
    (packets, lost) = (learning.size, learning.lost_count())
    prove lost == lost_while_learning(named.log, withhold)
    if lost * hundred_percent_units > packets * max_loss.units {
      roster.left_out.push(LeftOut { name: named.name, packets, lost })
    } else {
      roster.counted.push(named)
    }
  }

  roster
}

// Boats that only differ in their withheld stretches list the same logs, with the same counts. The
// logs that remain only differ there too, so their reports do only in the last section.
pub proof fn withheld_stretches_are_ignored(
  a: List<NamedLog>,
  b: List<NamedLog>,
  max_loss: LossLimit,
  withhold: Share,
) {
  require learn_the_same(a, b, withhold)

  spec first = Roster.make(a, max_loss, withhold)
  spec second = Roster.make(b, max_loss, withhold)
  claim first.left_out == second.left_out
  claim learn_the_same(first.counted, second.counted, withhold)

  prove every at in 0..a.size {
    lost_while_learning(a[at].log, withhold) == lost_while_learning(b[at].log, withhold)
  }

  all = range_list(0, a.size)
  filter_same(
    all,
    at => is_over(a[at].log, max_loss, withhold),
    at => is_over(b[at].log, max_loss, withhold),
  )
  filter_same(
    all,
    at => not is_over(a[at].log, max_loss, withhold),
    at => not is_over(b[at].log, max_loss, withhold),
  )
}

// In another order, the same logs remain, and so they get the same ranking.
pub proof fn order_is_ignored(
  a: List<NamedLog>,
  b: List<NamedLog>,
  max_loss: LossLimit,
  withhold: Share,
) {
  require is_permutation(a, b)
  claim is_permutation(
    Roster.make(a, max_loss, withhold).counted,
    Roster.make(b, max_loss, withhold).counted,
  )
}
