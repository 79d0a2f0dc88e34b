// Helpers for the tests in end_to_end/, which run the real main on a simulated machine.
import server/scenarios { CommandResult, run_command, write_file }
import ./samples { text_of }

pub const usual = "--interval 10ms --max-delay 120ms --max-airtime 34"
pub const brief = "--interval 20ms --max-delay 120ms --max-airtime 50 --top 2"

// The reasons for refusing a log.
pub const unknown_symbol = "expected 1 or . for a received packet, or 0 or x for a lost one"
pub const too_short = "the log is too short to withhold a stretch and learn from the rest"
pub const mixed = "mixed spellings: use only 1 and 0, or only . and x"
pub const columns = "a tab between packets: give each paddle's column as a log of its own"

// Runs a scene on a machine that starts with one file, short.log.
pub fn with_tool(scene: fn()) {
  scenarios.run(main, autostart: false, files: [("short.log", "..x.\n")], scene)
}

// Runs the command on logs that are named seat0, seat1 and so on.
pub fn run_boat(logs: [List<Bool>], options: Str) -> CommandResult {
  var command = ""
  for seat, slots in logs {
    write_file("seat{seat}", text_of(slots))
    command.add("seat{seat} ")
  }

  run_command(command + options)
}

pub fn refusal(message: Str) -> CommandResult {
  CommandResult { exit_code: 2, stderr: "paddle: {message}\n" }
}

// Returns a section's lines, with single spaces between their words.
pub fn section_of(output: Str, title: Str) -> List<Text> {
  (_, some(rest)) = output.cut_text("\n{title}\n") else panic("every section is printed")
  rest.cut_text("\n\n").0.lines().map(line => line.words().list().join(" "))
}
