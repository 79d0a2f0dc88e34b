// Reads the logs that the command line names.
import cli
import io
import ./log_text { Damage }
import ./packet_log { PacketLog }
import ./stretches { Share, learning_size }

pub data TooShort {}

TooShort is Shown {
  fn text(self) -> LogLine {
    "the log is too short to withhold a stretch and learn from the rest"
  }
}

// Why one of several logs was refused.
pub data Refusal { name: Text, reason: LogLine }

Refusal is Shown {
  fn text(self) -> LogLine { "{quoted_line(@name)}: {@reason}" }
}

// Reads standard input if there's no path.
pub fn read_one(path: Path?, withhold: Share) -> PacketLog {
  claim if succeeds {
    any log_text.parse(_) returned given { identical(result, given) }
  }

  // 100 packets leave something to learn from, whatever is withheld.
  claim succeeds or not (any log_text.parse(_) returned given { given.size >= 100 })

  log = log_text.parse(io.reader_or_stdin(path).read_all())
  if learning_size(log.size, withhold) == 0 { fail TooShort {} }
  log
}

// Stops at the first log that's refused, so none is ever skipped.
pub fn read_several(files: [cli.FileOrDash], withhold: Share) -> List<PacketLog> {
  spec has_repeat = not files.all_distinct(file => file.text())
  claim fails == (has_repeat or read_one failed _)
  claim if log_text.parse failed _ { fails }
  claim if has_repeat { read_one never called }
  claim if succeeds {
    result.size == files.size and every at, log in result { was_read(files[at], log) }
  }

  if first_repeat(names_of(files)) is some(name) { fail Refusal { name, reason: "given twice" } }

  var logs = List<PacketLog>()
  for done, file in files {
    invariant logs.size == done and every at, log in logs { was_read(files[at], log) }

    logs.push(read_named(file, withhold))
  }

  logs
}

spec fn was_read(file: cli.FileOrDash, log: PacketLog) -> Bool {
  (any read_named(named, _) returned given { identical(named, file) and identical(given, log) })
    and any log_text.parse(_) returned parsed { identical(parsed, log) }
}

pub fn names_of(files: [cli.FileOrDash]) -> List<Text> { files.map(file => file.text()) }

// Returns the first name that repeats an earlier one.
fn first_repeat(names: [Text]) -> Text? {
  claim (result is none) == names.all_distinct(name => name)

  var seen = Set<Text>()
  for done, name in names {
    invariant names[..done].all_distinct(earlier => earlier)
    invariant every earlier: Text { seen.has(earlier) == names[..done].has(earlier) }

    if seen.has(name) { return name }
    seen.add(name)
  }

  none
}

// Each failure has the log's name in front, just once.
fn read_named(file: cli.FileOrDash, withhold: Share) -> PacketLog {
  claim if succeeds {
    any read_one(_, _) returned given { identical(result, given) }
  }

  name = file.text()
  read_one(file.path(), withhold) catch e {
    match e {
      io.Error(error) if name == "-" => fail io.Error { ..error, path: name }
      io.Error(error) => fail error
      Damage(_) | TooShort(_) => fail Refusal { name, reason: "{e}" }
    }
  }
}
