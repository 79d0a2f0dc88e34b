// Decides which logs are counted, and which are left out for losing too many packets.
import ./boat_plan { learn_the_same }
import ./limits { Hundredths, hundred_percent_units }
import ./packet_log { PacketLog }
import ./stretches { Share, learning_part, learning_size }

pub type LossLimit = Hundredths where 0 <= it <= 100, "must be from 0 to 100"

// The counts are those of the log's learning stretch.
pub data LeftOut { name: Text, packets: Int, lost: Int }

// `logs` and `names` are the ones that are counted. Each list is in the order given.
pub data Roster { logs: List<PacketLog>, names: List<Text>, left_out: List<LeftOut> }

spec fn lost_while_learning(log: PacketLog, withhold: Share) -> Int {
  range_list(0, learning_size(log.size, withhold)).count(slot => not log.has_packet(slot))
}

pub spec fn is_over(log: PacketLog, max_loss: LossLimit, withhold: Share) -> Bool {
  100 * 100 * lost_while_learning(log, withhold)
    > learning_size(log.size, withhold) * max_loss.units
}

// Of the first `end` logs, just those within the limit are counted, and just the others are listed.
pub spec fn Roster.sorts(
  self,
  logs: [PacketLog],
  names: [Text],
  end: Int,
  max_loss: LossLimit,
  withhold: Share,
) -> Bool {
  require 0 <= end <= logs.size, names.size == logs.size

  within = range_list(0, end).filter(at => not is_over(logs[at], max_loss, withhold))
  over = range_list(0, end).filter(at => is_over(logs[at], max_loss, withhold))
  identical(@logs, within.map(at => logs[at]))
    and @names == within.map(at => names[at])
    and @left_out.size == over.size
    and every row, at in over {
      @left_out[row].name == names[at]
        and @left_out[row].packets == learning_size(logs[at].size, withhold)
        and @left_out[row].lost == lost_while_learning(logs[at], withhold)
    }
}

// A log is judged by its learning stretch alone. If its withheld stretch could get it left out,
// that stretch could change the layout that's chosen.
pub fn Roster.make(
  take logs: List<PacketLog>,
  names: [Text],
  max_loss: LossLimit,
  withhold: Share,
) -> Roster {
  require names.size == logs.size
  claim result.sorts(old logs, names, names.size, max_loss, withhold)
  claim identical(result.logs, (old logs).filter(log => not is_over(log, max_loss, withhold)))

  // No log drops out silently, and none is both counted and listed.
  claim result.logs.size == result.names.size
  claim every name: Text {
    result.names.count(counted => counted == name) + result.left_out.count(row => row.name == name)
      == names.count(given => given == name)
  }

  var roster = Roster { logs: [], names: [], left_out: [] }
  for at, log in take logs {
    invariant roster.sorts(old logs, names, at, max_loss, withhold)
    invariant identical(
      roster.logs,
      (old logs)[..at].filter(done => not is_over(done, max_loss, withhold)),
    )
    invariant every name: Text {
      roster.names.count(counted => counted == name)
          + roster.left_out.count(row => row.name == name)
        == names[..at].count(given => given == name)
    }

    learning = learning_part(log, withhold)
    (packets, lost) = (learning.size, learning.lost_count())
    prove lost == lost_while_learning(log, withhold)
    if lost * hundred_percent_units > packets * max_loss.units {
      roster.left_out.push(LeftOut { name: names[at], packets, lost })
    } else {
      roster.logs.push(log)
      roster.names.push(names[at])
    }
  }

  roster
}

// Boats that only differ in their withheld stretches list the same logs, with the same counts. The
// logs that remain only differ there too, so their reports do only in the last section.
pub proof fn withheld_stretches_are_ignored(
  a: List<PacketLog>,
  b: List<PacketLog>,
  names: [Text],
  max_loss: LossLimit,
  withhold: Share,
) {
  require learn_the_same(a, b, withhold), names.size == a.size

  spec first = Roster.make(a, names, max_loss, withhold)
  spec second = Roster.make(b, names, max_loss, withhold)
  claim first.left_out == second.left_out and first.names == second.names
  claim learn_the_same(first.logs, second.logs, withhold)

  prove every at in 0..a.size {
    lost_while_learning(a[at], withhold) == lost_while_learning(b[at], withhold)
  }

  all = range_list(0, a.size)
  filter_same(
    all,
    at => is_over(a[at], max_loss, withhold),
    at => is_over(b[at], max_loss, withhold),
  )
  filter_same(
    all,
    at => not is_over(a[at], max_loss, withhold),
    at => not is_over(b[at], max_loss, withhold),
  )
}

// In another order, the same logs remain, and so they get the same ranking.
pub proof fn order_is_ignored(
  a: List<PacketLog>,
  b: List<PacketLog>,
  a_names: [Text],
  b_names: [Text],
  max_loss: LossLimit,
  withhold: Share,
) {
  require is_permutation(a, b), a_names.size == a.size, b_names.size == b.size
  claim is_permutation(
    Roster.make(a, a_names, max_loss, withhold).logs,
    Roster.make(b, b_names, max_loss, withhold).logs,
  )
}
