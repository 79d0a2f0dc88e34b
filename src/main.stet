// paddle [LOG...] --interval TIME --max-delay TIME --max-airtime PERCENT
//
// Reads logs of received and lost packets, and recommends one parity layout for them all.
import cli
import io
import system
import ./boat_plan { BoatPlan }
import ./boat_report
import ./left_out_report { left_out_section, over_limit }
import ./limits { Delay, Interval, Limits, Percent }
import ./log_files
import ./log_text
import ./packet_log { NamedLog }
import ./plan { Plan }
import ./report
import ./roster { LossLimit, Roster }
import ./stretches { Share }

// Picks the parity layout that would have saved the most readings in a packet-loss log.
// The log has 1 or . for each received packet, and 0 or x for each lost one.
// It uses one spelling throughout: either 1 and 0, or . and x (or X).
// Given several logs, one for each paddle, it picks one layout for the whole boat.
// The options apply to every log, and no name may be given twice.
// With --max-loss, a log is listed and left out if it lost more than that share of its packets
// before the withheld stretch. That limit is from 0 to 100, with at most two decimal places.
data Options {
  logs: List<cli.FileOrDash>,  // each paddle's log, or standard input for - or none
  interval: Interval,          // the time between readings, such as 10ms
  max_delay: Delay,            // how late a saved reading may be, such as 500ms
  max_airtime: Percent,        // how many parity packets may be sent per 100 readings
  max_loss: LossLimit?,        // leave out each log that lost more than this, such as 50
  withhold: Share = 25,        // how much of the log's end to keep for the test
  top: Rows = 5,               // how many layouts to list
}

type Rows = Int where it >= 1, "must be at least 1"

Options is cli.Cli {
  logs as "LOG",
  interval as "--interval TIME",
  max_delay as "--max-delay TIME",
  max_airtime as "--max-airtime PERCENT",
  max_loss as "--max-loss PERCENT",
  withhold as "--withhold PERCENT"
}

type AllLeftOut { max_loss: LossLimit }

AllLeftOut is Shown {
  fn text(self) -> LogLine { "every log {system.unquoted_line(over_limit(@max_loss))}" }
}

const bad_input: u8 = 2
const lost_output: u8 = 3

spec fn was_asked_for(limits: Limits, withhold: Share) -> Bool {
  any cli.read<Options>(_, _, _, _, _) returned asked {
    limits.interval == asked.interval
      and limits.max_delay == asked.max_delay
      and limits.max_airtime == asked.max_airtime
      and withhold == asked.withhold
  }
}

// These are all the logs that the command line names, as they were read.
spec fn were_given(logs: [NamedLog], files: [cli.FileOrDash]) -> Bool {
  if files.size < 2 {
    logs.size == 1 and any log_text.parse(_) returned given { identical(logs[0].log, given) }
  } else {
    any log_files.read_several(_, _) returned given { identical(logs, given) }
  }
}

spec fn none_remain() -> Bool {
  any Roster.make(_, _, _) returned roster { roster.counted.is_empty() }
}

spec fn is_whole_report(output: [u8]) -> Bool {
  any report_on(_, _, _, _) returned written {
    if Roster.make never called {
      output == written.bytes
    } else {
      any left_out_section(_, _) returned listed { output == listed.bytes + written.bytes }
    }
  }
}

fn main() -> u8 {
  // The plan is made from all of the input, with the limits that were asked for.
  claim before log_text.parse(parsed) {
    any io.Reader.read_all(_, _) returned input { parsed == input }
  }

  claim before Plan.make(planned, used, share) {
    (any log_text.parse(_) returned given { identical(planned, given) })
      and was_asked_for(used, share)
  }

  claim before report.write(reported, shown, _) {
    any Plan.make(_, used, _) returned made { identical(reported, made) and shown == used }
  }

  // So is a boat's. All the logs that were named are read.
  claim before log_files.read_several(files, share) {
    files.size >= 2 and any cli.read<Options>(_, _, _, _, _) returned asked {
      identical(files, asked.logs) and share == asked.withhold
    }
  }

  claim before BoatPlan.make(planned, used, share) {
    was_asked_for(used, share) and any cli.read<Options>(_, _, _, _, _) returned asked {
      if asked.max_loss is none {
        any log_files.read_several(_, _) returned given { identical(planned, given) }
      } else {
        any Roster.make(_, _, _) returned roster { identical(planned, roster.counted) }
      }
    }
  }

  claim before boat_report.write_boat(reported, shown, _) {
    any BoatPlan.make(_, used, _) returned made { identical(reported, made) and shown == used }
  }

  // Every log is held to the loss limit, if one was asked for. Those that remain are reported on
  // just as they would be if they were the only ones given.
  claim before Roster.make(logs, limit, share) {
    any cli.read<Options>(_, _, _, _, _) returned asked {
      were_given(logs, asked.logs) and asked.max_loss == limit and share == asked.withhold
    }
  }

  claim before left_out_section(listed, shown) {
    any Roster.make(_, limit, _) returned roster { listed == roster.left_out and shown == limit }
  }

  claim before report_on(logs, used, share, top) {
    logs.size >= 1
      and was_asked_for(used, share)
      and any cli.read<Options>(_, _, _, _, _) returned asked {
        top == asked.top
          and if asked.max_loss is none {
            were_given(logs, asked.logs)
          } else {
            any Roster.make(_, _, _) returned roster { identical(logs, roster.counted) }
          }
      }
  }

  // A run that succeeds prints any logs that were left out, that plan's report and nothing else. A
  // damaged log gets none.
  claim if result == 0 { io.printed() is some(printed) and is_whole_report(printed) }
  claim if log_text.parse failed _ { result == 2 and io.with_stdout never called }
  claim if log_files.read_several failed _ { result == 2 and io.with_stdout never called }
  claim if none_remain() { result == 2 and io.with_stdout never called }

  // Any other log gets its report, unless the output is lost. 100 packets leave something to learn
  // from, whatever is withheld. `read_several` says when a boat is refused.
  claim result == 0
    or io.with_stdout failed _
    or log_files.read_several failed _
    or none_remain()
    or not (any log_text.parse(_) returned given { given.size >= 100 })

  options = cli.read<Options>("paddle") catch e { return cli.report(e) }
  output = make_report(options) catch e { return io.report(bad_input, "paddle: {e}") }
  io.with_stdout(add => add(output)) catch e {
    return io.report(lost_output, "paddle: the report is incomplete: {e}")
  }

  0
}

fn make_report(options: Options) -> Text {
  claim if succeeds { is_whole_report(result.bytes) }

  limits = Limits {
    interval: options.interval,
    max_delay: options.max_delay,
    max_airtime: options.max_airtime,
  }

  logs = log_files.read_logs(options.logs, options.withhold)
  max_loss = options.max_loss else return report_on(logs, limits, options.withhold, options.top)
  roster = Roster.make(logs, max_loss, options.withhold)
  if roster.counted.is_empty() { fail AllLeftOut { max_loss } }
  left_out_section(roster.left_out, max_loss)
    + report_on(roster.counted, limits, options.withhold, options.top)
}

// This isn't given the loss limit or the logs that were left out, so they can't change its words.
fn report_on(take logs: List<NamedLog>, limits: Limits, withhold: Share, top: Rows) -> Text {
  claim before Plan.make(planned, _, _) {
    (old logs).size == 1 and identical(planned, (old logs)[0].log)
  }

  claim if (old logs).size == 1 {
    any report.write(_, _, _) returned written { result == written }
  } else {
    any boat_report.write_boat(_, _, _) returned written { result == written }
  }

  if logs.size == 1 {
    log = logs.remove(0).log  // Out of the list, it can be freed as soon as it has been cut.
    return report.write(Plan.make(log, limits, withhold), limits, top)
  }

  boat_report.write_boat(BoatPlan.make(logs, limits, withhold), limits, top)
}
