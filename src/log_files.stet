// Reads the logs that the command line names.
import cli
import io
import ./log_text { Damage }
import ./packet_log { NamedLog, PacketLog }
import ./stretches { Share, learning_size }

pub data TooShort {}

TooShort is Shown {
  fn text(self) -> LogLine {
    "the log is too short to withhold a stretch and learn from the rest"
  }
}

// Why one of several logs was refused.
pub data Refusal { name: Text, reason: LogLine }

Refusal is Shown {
  fn text(self) -> LogLine { "{quoted_line(@name)}: {@reason}" }
}

// What the command line calls standard input.
const stdin_name = "-"

// Reads standard input if no file is named. A bad log is refused by name if there are several.
pub fn read_logs(files: [cli.FileOrDash], withhold: Share) -> List<NamedLog> {
  // Each log is all of its input, and all the logs that were named are read.
  claim before log_text.parse(parsed) {
    any io.Reader.read_all(_, _) returned input { parsed == input }
  }

  claim before read_several(named, share) {
    files.size >= 2 and identical(named, files) and share == withhold
  }

  claim if succeeds {
    if files.size < 2 {
      result.size == 1 and was_parsed(result[0].log)
    } else {
      any read_several(_, _) returned given { identical(result, given) }
    }
  }

  claim if log_text.parse failed _ or read_several failed _ { fails }
  claim succeeds or read_several failed _ or not long_log_was_read()

  if files.size < 2 { [read_one(files.first(), withhold)] } else { read_several(files, withhold) }
}

fn read_one(file: cli.FileOrDash?, withhold: Share) -> NamedLog {
  claim if succeeds { was_parsed(result.log) }
  claim succeeds or not long_log_was_read()

  log = log_text.parse(io.reader_or_stdin(file?.path()).read_all())
  if learning_size(log.size, withhold) == 0 { fail TooShort {} }
  NamedLog { name: file?.text() else stdin_name, log }
}

// Stops at the first log that's refused, so none is ever skipped.
fn read_several(files: [cli.FileOrDash], withhold: Share) -> List<NamedLog> {
  spec has_repeat = not files.all_distinct(file => file.text())
  claim fails == (has_repeat or read_one failed _)
  claim if log_text.parse failed _ { fails }
  claim if has_repeat { read_one never called }
  claim if succeeds {
    result.size == files.size and every at, log in result { was_read(files[at], log) }
  }

  if first_repeat(files.map(file => file.text())) is some(name) {
    fail Refusal { name, reason: "given twice" }
  }

  var logs = List<NamedLog>()
  for done, file in files {
    invariant logs.size == done and every at, log in logs { was_read(files[at], log) }

    logs.push(read_one_of_several(file, withhold))
  }

  logs
}

// Returns the first name that repeats an earlier one.
fn first_repeat(names: [Text]) -> Text? {
  claim (result is none) == names.all_distinct(name => name)

  var seen = Set<Text>()
  for done, name in names {
    invariant every earlier: Text { seen.has(earlier) == names[..done].has(earlier) }

    if seen.has(name) { return name }
    seen.add(name)
  }

  none
}

// Each failure has the log's name in front, just once, and as the command line gave it.
fn read_one_of_several(file: cli.FileOrDash, withhold: Share) -> NamedLog {
  claim if succeeds {
    any read_one(_, _) returned given { identical(result, given) }
  }

  name = file.text()
  read_one(file, withhold) catch e {
    match e {
      // An io.Error has a file's name already, but it says "standard input" in place of "-".
      io.Error(error) if name == stdin_name => fail io.Error { ..error, path: name }
      io.Error(error) => fail error
      Damage(_) | TooShort(_) => fail Refusal { name, reason: "{e}" }
    }
  }
}

spec fn was_read(file: cli.FileOrDash, named: NamedLog) -> Bool {
  named.name == file.text()
    and was_parsed(named.log)
    and any read_one_of_several(asked, _) returned given {
      identical(asked, file) and identical(given, named)
    }
}

spec fn was_parsed(log: PacketLog) -> Bool {
  any log_text.parse(_) returned parsed { identical(parsed, log) }
}

// 100 packets leave something to learn from, whatever is withheld.
pub spec fn long_log_was_read() -> Bool {
  any log_text.parse(_) returned given { given.size >= 100 }
}
