// paddle [LOG...] --interval TIME --max-delay TIME --max-airtime PERCENT
//
// Reads logs of received and lost packets, and recommends one parity layout for them all.
import cli
import io
import system
import ./boat_plan { BoatPlan }
import ./boat_report
import ./left_out_report { left_out_section, over_limit }
import ./limits { Delay, Interval, Limits, Percent }
import ./log_files { long_log_was_read }
import ./log_text
import ./packet_log { NamedLog }
import ./plan { Plan }
import ./report
import ./roster { LeftOut, LossLimit, Roster }
import ./stretches { Share }

// Picks the parity layout that would have saved the most readings in a packet-loss log.
// The log has 1 or . for each received packet, and 0 or x for each lost one.
// It uses one spelling throughout: either 1 and 0, or . and x (or X).
// Given several logs, one for each paddle, it picks one layout for the whole boat.
// The options apply to every log, and no name may be given twice.
// With --max-loss, a log is listed and left out if it lost more than that share of its packets
// before the withheld stretch. That limit is from 0 to 100, with at most two decimal places.
data Options {
  logs: List<cli.FileOrDash>,  // each paddle's log, or standard input for - or none
  interval: Interval,          // the time between readings, such as 10ms
  max_delay: Delay,            // how late a saved reading may be, such as 500ms
  max_airtime: Percent,        // how many parity packets may be sent per 100 readings
  max_loss: LossLimit?,        // leave out each log that lost more than this, such as 50
  withhold: Share = 25,        // how much of the log's end to keep for the test
  top: Rows = 5,               // how many layouts to list
}

type Rows = Int where it >= 1, "must be at least 1"

Options is cli.Cli {
  logs as "LOG",
  interval as "--interval TIME",
  max_delay as "--max-delay TIME",
  max_airtime as "--max-airtime PERCENT",
  max_loss as "--max-loss PERCENT",
  withhold as "--withhold PERCENT"
}

type AllLeftOut { max_loss: LossLimit }

AllLeftOut is Shown {
  fn text(self) -> LogLine { "every log {system.unquoted_line(over_limit(@max_loss))}" }
}

const bad_input: u8 = 2
const lost_output: u8 = 3

fn main() -> u8 {
  // A run that succeeds prints the report that was asked for, and nothing else.
  claim before make_report(used) { were_asked_for(used) }
  claim if result == 0 { io.printed() is some(printed) and is_whole_report(printed) }

  // A damaged log, a refused boat or a loss limit that leaves no log gets no report.
  claim if log_text.parse failed _ or log_files.read_several failed _ or none_remain() {
    result == 2 and io.with_stdout never called
  }

  // Any other long log gets one, unless the output is lost. `read_several` says when it refuses.
  claim result == 0
    or io.with_stdout failed _
    or log_files.read_several failed _
    or none_remain()
    or not long_log_was_read()

  options = cli.read<Options>("paddle") catch e { return cli.report(e) }
  output = make_report(options) catch e { return io.report(bad_input, "paddle: {e}") }
  io.with_stdout(add => add(output)) catch e {
    return io.report(lost_output, "paddle: the report is incomplete: {e}")
  }

  0
}

fn make_report(options: Options) -> Text {
  // All the logs that were named are read, and are held to the loss limit if there is one.
  claim before log_files.read_logs(files, share) {
    identical(files, options.logs) and share == options.withhold
  }

  claim before Roster.make(judged, limit, share) {
    were_read(judged) and options.max_loss == limit and share == options.withhold
  }

  claim before left_out_section(listed, limit) { were_left_out(listed, limit) }

  // Those that remain are reported on just as they would be if they were the only ones given.
  claim before report_on(counted, used, share, top) {
    counted.size >= 1
      and options.asks_for(used, share, top)
      and if options.max_loss is none { were_read(counted) } else { were_kept(counted) }
  }

  claim if succeeds { is_whole_report(result.bytes) }

  limits = Limits {
    interval: options.interval,
    max_delay: options.max_delay,
    max_airtime: options.max_airtime,
  }

  logs = log_files.read_logs(options.logs, options.withhold)
  max_loss = options.max_loss else return report_on(logs, limits, options.withhold, options.top)
  roster = Roster.make(logs, max_loss, options.withhold)
  if roster.counted.is_empty() { fail AllLeftOut { max_loss } }
  left_out_section(roster.left_out, max_loss)
    + report_on(roster.counted, limits, options.withhold, options.top)
}

// This isn't given the loss limit or the logs that were left out, so they can't change its words.
fn report_on(take logs: List<NamedLog>, limits: Limits, withhold: Share, top: Rows) -> Text {
  // The plan is for just these logs and options, and the report is that plan's.
  claim before Plan.make(planned, used, share) {
    (old logs).size == 1
      and identical(planned, (old logs)[0].log)
      and used == limits
      and share == withhold
  }

  claim before BoatPlan.make(planned, used, share) {
    (old logs).size != 1 and identical(planned, old logs) and used == limits and share == withhold
  }

  claim before report.write(reported, shown, _) {
    shown == limits and any Plan.make(_, _, _) returned made { identical(reported, made) }
  }

  claim before boat_report.write(reported, shown, _) {
    shown == limits and any BoatPlan.make(_, _, _) returned made { identical(reported, made) }
  }

  claim if (old logs).size == 1 {
    any report.write(_, _, _) returned written { result == written }
  } else {
    any boat_report.write(_, _, _) returned written { result == written }
  }

  if logs.size == 1 {
    log = logs.remove(0).log  // Out of the list, it can be freed as soon as it has been cut.
    return report.write(Plan.make(log, limits, withhold), limits, top)
  }

  boat_report.write(BoatPlan.make(logs, limits, withhold), limits, top)
}

// Each step is only reached through the function whose claims cover it.
claim never uses log_files.read_logs except [make_report]
claim never uses Roster.make except [make_report]
claim never uses left_out_section except [make_report]
claim never uses report_on except [make_report]
claim never uses log_text.parse except [log_files.read_logs]
claim never uses Plan.make except [report_on]
claim never uses BoatPlan.make except [report_on]
claim never uses report.write except [report_on]
claim never uses boat_report.write except [report_on]

// The rest of this file has the terms that the claims use.

spec fn were_asked_for(options: Options) -> Bool {
  any cli.read<Options>(_, _, _, _, _) returned asked { identical(options, asked) }
}

spec fn Options.asks_for(self, limits: Limits, withhold: Share, top: Rows) -> Bool {
  limits.interval == @interval
    and limits.max_delay == @max_delay
    and limits.max_airtime == @max_airtime
    and withhold == @withhold
    and top == @top
}

spec fn were_read(logs: [NamedLog]) -> Bool {
  any log_files.read_logs(_, _) returned given { identical(logs, given) }
}

spec fn were_kept(logs: [NamedLog]) -> Bool {
  any Roster.make(_, _, _) returned roster { identical(logs, roster.counted) }
}

spec fn were_left_out(listed: [LeftOut], max_loss: LossLimit) -> Bool {
  any Roster.make(_, limit, _) returned roster { listed == roster.left_out and max_loss == limit }
}

spec fn none_remain() -> Bool {
  any Roster.make(_, _, _) returned roster { roster.counted.is_empty() }
}

spec fn is_whole_report(output: [u8]) -> Bool {
  any report_on(_, _, _, _) returned written {
    if Roster.make never called {
      output == written.bytes
    } else {
      any left_out_section(_, _) returned listed { output == listed.bytes + written.bytes }
    }
  }
}
