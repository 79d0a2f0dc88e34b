// Words the results for the terminal.
import ./packet_log { PacketLog }

pub fn summary(log: PacketLog) -> Text {
  lost = log.lost_count()
  "{log.size.with_commas()} packets, {lost.with_commas()} lost ({percent(lost, log.size)})\n"
}

fn percent(part: Int, whole: Int) -> Text {
  require whole > 0

  "{(100.0 * F64(part) / F64(whole)).to_fixed(1)}%"
}
