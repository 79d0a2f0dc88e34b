// Decides which logs are counted, and which are left out for losing too many packets.
import ./limits { Hundredths, hundred_percent_units }
import ./packet_log { PacketLog }
import ./plan { Share, learning_size }

pub type LossLimit = Hundredths where 0 <= it <= 100, "must be from 0 to 100"

// The counts are those of the log's learning stretch.
pub data LeftOut { name: Text, packets: Int, lost: Int }

// `logs` and `names` are the ones that are counted. Each list is in the order given.
pub data Roster { logs: List<PacketLog>, names: List<Text>, left_out: List<LeftOut> }

// A log is judged by its learning stretch alone. If its withheld stretch could get it left out,
// that stretch could change the layout that's chosen.
pub fn Roster.make(
  take logs: List<PacketLog>,
  names: [Text],
  max_loss: LossLimit,
  withhold: Share,
) -> Roster {
  require names.size == logs.size

  var roster = Roster { logs: [], names: [], left_out: [] }
  for at, log in take logs {
    packets = learning_size(log.size, withhold)
    lost = log.before(packets).lost_count()
    if lost * hundred_percent_units > packets * max_loss.units {
      roster.left_out.push(LeftOut { name: names[at], packets, lost })
    } else {
      roster.logs.push(log)
      roster.names.push(names[at])
    }
  }

  roster
}
