// paddle [LOG]
//
// Reads a log of received and lost packets, and prints a report on it.
import cli
import io
import ./bursts { Bursts }
import ./log_text
import ./report

// Picks the parity layout that would have saved the most readings in a packet-loss log.
// The log has 1 or . for each received packet, and 0 or x for each lost one.
data Options {
  log: cli.FileOrDash?,  // the log, or standard input if there's none
}

Options is cli.Cli { log as "LOG" }

const bad_input: u8 = 2
const lost_output: u8 = 3

fn main() -> u8 {
  options = cli.read<Options>("paddle") catch e { return cli.report(e) }
  text = io.reader_or_stdin(options.log?.path()).read_all() catch e {
    return io.report(bad_input, "paddle: {e}")
  }

  log = log_text.parse(text) catch e { return io.report(bad_input, "paddle: {e}") }
  if log.size == 0 {
    return io.report(bad_input, "paddle: the log has no packets")
  }

  output = report.summary(log) + report.bursts_section(Bursts.measure(log))
  io.with_stdout(add => add(output)) catch e {
    return io.report(lost_output, "paddle: the report is incomplete: {e}")
  }

  0
}
