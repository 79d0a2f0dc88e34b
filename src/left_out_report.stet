// Words what's said of the logs that are over the loss limit.
import unicode
import ./roster { LeftOut, LossLimit }
import ./wording { counted, percent, section, shown_limit, shown_name }

// This goes in front of a report, so it ends with a blank line.
pub fn left_out_section(left_out: [LeftOut], max_loss: LossLimit) -> Text {
  claim result.is_empty() == left_out.is_empty()

  if left_out.is_empty() { return "" }

  var rows: List<List<Text>> = [["log", "loses"]]
  for log in left_out {
    rows.push([shown_name(log.name), percent(log.lost, log.packets)])
  }

  reason = "{counted(left_out.size, "log")} {over_limit(max_loss)}."
  section("Left out", "{reason}\n{unicode.format_table(rows, [:left, :right])}") + "\n"
}

pub fn over_limit(max_loss: LossLimit) -> Text {
  "lost more than {shown_limit(max_loss)} of the packets before the withheld stretch"
}
