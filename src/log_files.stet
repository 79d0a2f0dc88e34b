// Reads the logs that the command line names.
import cli
import io
import ./log_text
import ./packet_log { PacketLog }
import ./plan { Share, learning_size }

pub data TooShort {}

TooShort is Shown {
  fn text(self) -> LogLine {
    "the log is too short to withhold a stretch and learn from the rest"
  }
}

// Reads standard input if there's no path.
pub fn read_one(path: Path?, withhold: Share) -> PacketLog {
  log = log_text.parse(io.reader_or_stdin(path).read_all())
  if learning_size(log.size, withhold) == 0 { fail TooShort {} }
  log
}

// Stops at the first log that's refused, so none is ever skipped.
pub fn read_several(files: [cli.FileOrDash], withhold: Share) -> List<PacketLog> {
  var logs = List<PacketLog>()
  for file in files { logs.push(read_one(file.path(), withhold)) }
  logs
}
