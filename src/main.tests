// These tests run the real main on a simulated machine.
import random
import shlex
import server/scenarios { CommandResult, run_command, write_file }
import ./plain_report { plain_cut, plain_lost, plain_percent }
import ./samples { Boat, strokes, text_of, usable_logs }

pub const usual = "--interval 10ms --max-delay 120ms --max-airtime 34"

// The reasons for refusing a log.
pub const unknown_symbol = "expected 1 or . for a received packet, or 0 or x for a lost one"
pub const too_short = "the log is too short to withhold a stretch and learn from the rest"
pub const mixed = "mixed spellings: use only 1 and 0, or only . and x"
pub const columns = "a tab between packets: give each paddle's column as a log of its own"

// Runs a scene on a machine that starts with one file, short.log.
pub fn with_tool(scene: fn()) {
  scenarios.run(main, autostart: false, files: [("short.log", "..x.\n")], scene)
}

// Runs the command on logs that are named seat0, seat1 and so on.
pub fn run_boat(logs: [List<Bool>], options: Str) -> CommandResult {
  var command = ""
  for seat, slots in logs {
    write_file("seat{seat}", text_of(slots))
    command.add("seat{seat} ")
  }

  run_command(command + options)
}

pub fn refusal(message: Str) -> CommandResult {
  CommandResult { exit_code: 2, stderr: "paddle: {message}\n" }
}

// Returns a section's lines, with single spaces between their words.
pub fn section_of(output: Str, title: Str) -> List<Text> {
  (_, some(rest)) = output.cut_text("\n{title}\n") else panic("every section is printed")
  rest.cut_text("\n\n").0.lines().map(line => line.words().list().join(" "))
}

test "a boat's logs may differ in length and in spelling" with scenarios {
  expected = """
    Learning from the first 5,040 packets of 3 logs, with 1,098 lost (21.8%).

    Each paddle alone
      log         longest burst  strokes a minute  group  spacing  saved
      seat1.log               4              75.0      9        4    180
      seat2.log              10              75.0      4        9    300
      seat10.log             13              75.0      4       11    156
      A layout for each paddle would save 636 readings in all.

    Layouts
      Tried 116 layouts within 1s of delay and 25% extra airtime.
      group  spacing  delay  airtime  saved  of lost
          4        9  720ms    25.0%    616    56.1%
          4       11  880ms    25.0%    604    55.0%
          4        8  640ms    25.0%    556    50.6%

    Recommendation
      Groups of 4 readings, spaced 9 slots apart, with one parity packet each.
      That takes 25.0% extra airtime, and a saved reading is at most 720ms late.
      The layout saves 616 of 1,098 lost readings (56.1%), which leaves 9.6% missing.
      log         packets  lost  saved  missing
      seat1.log     1,800   180    180     0.0%
      seat2.log     1,800   450    300     8.3%
      seat10.log    1,440   468    136    23.1%

    Withheld stretches
      The last 1,680 packets of 3 logs, with 366 lost (21.8%).
      The layout saves 208 of 366 lost readings (56.8%), which leaves 9.4% missing.
      log         packets  lost  saved  missing
      seat1.log       600    60     60     0.0%
      seat2.log       600   150    102     8.0%
      seat10.log      480   156     46    22.9%

    """
  with_tool(() => {
    write_file("seat1.log", strokes(4, 36, 60))
    write_file("seat2.log", ("0".repeat(10) + "1".repeat(30)).repeat(60))
    write_file("seat10.log", (".." + strokes(13, 25, 1)).repeat(48))
    expect run_command(
      "seat1.log seat2.log seat10.log --interval 20ms --max-delay 1s --max-airtime 25 --top 3"
    ) == CommandResult { exit_code: 0, stdout: expected }
  })
}

test "the boat's layout needn't be any one paddle's best" with scenarios {
  expected = """
    Learning from the first 33 packets of 2 logs, with 7 lost (21.2%).

    Each paddle alone
      log    longest burst  strokes a minute  group  spacing  saved
      a.log              2                 -      2        2      3
      b.log              1                 -      2        3      4
      A layout for each paddle would save 7 readings in all.

    Layouts
      Tried 8 layouts within 120ms of delay and 50% extra airtime.
      group  spacing  delay  airtime  saved  of lost
          2        1   40ms    50.0%      5    71.4%

    Recommendation
      Groups of 2 readings, spaced 1 slot apart, with one parity packet each.
      That takes 50.0% extra airtime, and a saved reading is at most 40ms late.
      The layout saves 5 of 7 lost readings (71.4%), which leaves 6.1% missing.
      log    packets  lost  saved  missing
      a.log       18     3      2     5.6%
      b.log       15     4      3     6.7%

    Withheld stretches
      The last 12 packets of 2 logs, with 4 lost (33.3%).
      The layout saves 2 of 4 lost readings (50.0%), which leaves 16.7% missing.
      log    packets  lost  saved  missing
      a.log        6     1      1     0.0%
      b.log        6     3      1    33.3%

    """
  with_tool(() => {
    write_file("a.log", ".......x.....xx......x..\n")
    write_file("b.log", "x.x......x.x...x..xx.\n")
    expect run_command("a.log b.log --interval 20ms --max-delay 120ms --max-airtime 50 --top 1")
      == CommandResult { exit_code: 0, stdout: expected }
  })
}

test "one of a boat's logs may be standard input" with scenarios {
  expected = """
    Learning from the first 33 packets of 2 logs, with 7 lost (21.2%).

    Each paddle alone
      log    longest burst  strokes a minute  group  spacing  saved
      b.log              1                 -      2        3      4
      -                  2                 -      2        2      3
      A layout for each paddle would save 7 readings in all.

    Layouts
      Tried 8 layouts within 120ms of delay and 50% extra airtime.
      group  spacing  delay  airtime  saved  of lost
          2        1   40ms    50.0%      5    71.4%

    Recommendation
      Groups of 2 readings, spaced 1 slot apart, with one parity packet each.
      That takes 50.0% extra airtime, and a saved reading is at most 40ms late.
      The layout saves 5 of 7 lost readings (71.4%), which leaves 6.1% missing.
      log    packets  lost  saved  missing
      b.log       15     4      3     6.7%
      -           18     3      2     5.6%

    Withheld stretches
      The last 12 packets of 2 logs, with 7 lost (58.3%).
      The layout saves 1 of 7 lost readings (14.3%), which leaves 50.0% missing.
      log    packets  lost  saved  missing
      b.log        6     1      1     0.0%
      -            6     6      0   100.0%

    """
  with_tool(() => {
    write_file("b.log", "x.x......x.x...x.....\n")
    expect run_command(
      "b.log - --interval 20ms --max-delay 120ms --max-airtime 50 --top 1",
      input: ".......x.....xx...xxxxxx\n",
    ) == CommandResult { exit_code: 0, stdout: expected }
  })
}

test "a layout is tried if it fits the longest log" with scenarios {
  expected = """
    Learning from the first 13 packets of 3 logs, with 5 lost (38.5%).

    Each paddle alone
      log        longest burst  strokes a minute  group  spacing  saved
      short.log              1                 -      -        -      0
      long.log               1                 -      7        1      1
      dead.log               3                 -      -        -      0
      A layout for each paddle would save 1 reading in all.

    Layouts
      Tried 6 layouts within 400ms of delay and 33.34% extra airtime.
      group  spacing  delay  airtime  saved  of lost
          7        1  140ms    14.3%      1    20.0%
          6        1  120ms    16.7%      1    20.0%
          5        1  100ms    20.0%      1    20.0%
          4        1   80ms    25.0%      1    20.0%
          3        1   60ms    33.3%      1    20.0%

    Recommendation
      Groups of 7 readings, spaced 1 slot apart, with one parity packet each.
      That takes 14.3% extra airtime, and a saved reading is at most 140ms late.
      The layout saves 1 of 5 lost readings (20.0%), which leaves 30.8% missing.
      log        packets  lost  saved  missing
      short.log        2     1      0    50.0%
      long.log         8     1      1     0.0%
      dead.log         3     3      0   100.0%

    Withheld stretches
      The last 15 packets of 3 logs, with 5 lost (33.3%).
      The layout saves 1 of 5 lost readings (20.0%), which leaves 26.7% missing.
      log        packets  lost  saved  missing
      short.log        2     0      0     0.0%
      long.log         9     1      1     0.0%
      dead.log         4     4      0   100.0%

    """
  with_tool(() => {
    write_file("short.log", ".x..\n")
    write_file("long.log", "..x.......x......\n")
    write_file("dead.log", "0000000\n")
    expect run_command(
      "short.log long.log dead.log --interval 20ms --max-delay 400ms --max-airtime 33.34 --withhold 50"
    ) == CommandResult { exit_code: 0, stdout: expected }
  })
}

test "a boat's tables are printed even if the advice is no parity" with scenarios {
  expected = """
    Learning from the first 12 packets of 2 logs, with 1 lost (8.3%).

    Each paddle alone
      log    longest burst  strokes a minute  group  spacing  saved
      a.log              0                 -      -        -      0
      b.log              1                 -      -        -      0
      A layout for each paddle would save 0 readings in all.

    Layouts
      Tried 0 layouts within 60ms of delay and 25% extra airtime.

    Recommendation
      No parity. No layout meets both limits and is short enough to replay on these logs.
      log    packets  lost  saved  missing
      a.log        6     0      0     0.0%
      b.log        6     1      0    16.7%

    Withheld stretches
      The last 4 packets of 2 logs, with 0 lost (0.0%).
      There's no layout to test.
      log    packets  lost  saved  missing
      a.log        2     0      0     0.0%
      b.log        2     0      0     0.0%

    """
  with_tool(() => {
    write_file("a.log", "11111111\n")
    write_file("b.log", "..x.....\n")
    expect run_command("a.log b.log --interval 20ms --max-delay 60ms --max-airtime 25")
      == CommandResult { exit_code: 0, stdout: expected }
  })
}

test "the first of a boat's logs that can't be used is refused by name" with scenarios {
  (logs, input, message) = each(
    ("a.log b.log gone.log", "", "\"b.log\": line 2, column 3: {unknown_symbol}"),
    ("a.log gone.log b.log", "", "\"gone.log\": no such file or folder"),
    ("a.log one.log c.log", "", "\"one.log\": {too_short}"),
    ("a.log c.log one.log", "", "\"c.log\": line 1, column 2: {mixed}"),
    ("a.log d.log", "", "\"d.log\": line 2, column 7: {columns}"),
    ("a.log -", "..?", "\"-\": line 1, column 3: {unknown_symbol}"),
    ("- gone.log", "", "\"-\": {too_short}"),
  )
  with_tool(() => {
    write_file("a.log", "..x.....\n")
    write_file("b.log", "1101\n11?1\n")
    write_file("c.log", "1.0\n")
    write_file("d.log", "..x.....\t\n\t.. \t x.\n..?.\n")
    write_file("one.log", "1\n")
    expect run_command("{logs} {usual}", input: input) == refusal(message)
  })
}

test "a refused log's name is quoted as a missing file's is" with scenarios {
  (name, quoted) = ("Åsa's \"2\"\n\\.log", `"Åsa's \x222\x22\x0a\x5c.log"`)
  command = "{shlex.join(["short.log", name])} {usual}"
  with_tool(() => {
    expect run_command(command) == refusal("{quoted}: no such file or folder")
    write_file(name, "1")
    expect run_command(command) == refusal("{quoted}: {too_short}")
  })
}

test "the first name that repeats is refused, before any log is read" with scenarios {
  (logs, name) = each(
    ("a.log b.log b.log a.log", "b.log"),
    ("gone.log a.log gone.log", "gone.log"),
    ("- -", "-"),
  )
  with_tool(() => {
    write_file("a.log", "..?.....\n")
    write_file("b.log", "11011111\n")
    expect run_command("{logs} {usual}") == refusal("\"{name}\": given twice")
  })
}

test "names are compared as text, and not by their files or how they're shown" with scenarios {
  names: List<Text> = each(["a", "b"], ["a", "./a"], ["a", "A"], ["a\t", "a\n"])
  with_tool(() => {
    for name in names { write_file(name, "..x.") }
    expect run_command("{shlex.join(names)} {usual}").stdout
      .starts_with("Learning from the first 6 packets of 2 logs")
  })
}

test "the order of the logs only changes the order of their rows" (boat: Boat, seed: u32)
    with scenarios {
  var rng = random.new(seed), seats = List.filled_by(boat.size, seat => seat)
  rng.shuffle(edit seats)
  with_tool(() => {
    lines = run_boat(usable_logs(boat), usual).stdout.lines().map(line => copy line)
    var expected = copy lines
    for first_row, line in lines {
      if not line.starts_with("  seat0") { continue }
      for row, seat in seats { expected[first_row + row] = lines[first_row + seat] }
    }

    expect run_command(seats.map(seat => "seat{seat} ").join("") + usual)
      == CommandResult { exit_code: 0, stdout: expected.join("\n") + "\n" }
  })
}

fn flip_withheld(logs: [List<Bool>]) -> List<List<Bool>> {
  logs.map(slots => {
    List.filled_by(slots.size, slot => slots[slot] == (slot < plain_cut(slots, 25)))
  })
}

test "turning a boat's withheld stretches inside out only changes the last section" (boat: Boat)
    with scenarios {
  logs = usable_logs(boat)
  flipped = flip_withheld(logs)
  with_tool(() => {
    output = run_boat(logs, usual).stdout
    (advice, some(_)) = output.cut_text("Withheld stretches") else panic("there's a report")
    expect run_boat(flipped, usual).stdout.starts_with("{advice}Withheld stretches")
  })
}

const brief = "--interval 20ms --max-delay 120ms --max-airtime 50 --top 2"

test "logs that lost too much are listed first, and the rest get the boat's report" with scenarios {
  expected = """
    Left out
      2 logs lost more than 50% of the packets before the withheld stretch.
      log          loses
      seat7.log    90.0%
      seat12.log  100.0%

    Learning from the first 48 packets of 2 logs, with 9 lost (18.8%).

    Each paddle alone
      log        longest burst  strokes a minute  group  spacing  saved
      seat1.log              2                 -      3        2      6
      seat2.log              1                 -      5        1      3
      A layout for each paddle would save 9 readings in all.

    Layouts
      Tried 8 layouts within 120ms of delay and 50% extra airtime.
      group  spacing  delay  airtime  saved  of lost
          2        2   80ms    50.0%      9   100.0%
          3        2  120ms    33.3%      8    88.9%

    Recommendation
      Groups of 2 readings, spaced 2 slots apart, with one parity packet each.
      That takes 50.0% extra airtime, and a saved reading is at most 80ms late.
      The layout saves 9 of 9 lost readings (100.0%), which leaves 0.0% missing.
      log        packets  lost  saved  missing
      seat1.log       24     6      6     0.0%
      seat2.log       24     3      3     0.0%

    Withheld stretches
      The last 16 packets of 2 logs, with 3 lost (18.8%).
      The layout saves 3 of 3 lost readings (100.0%), which leaves 0.0% missing.
      log        packets  lost  saved  missing
      seat1.log        8     2      2     0.0%
      seat2.log        8     1      1     0.0%

    """
  with_tool(() => {
    write_file("seat1.log", strokes(2, 6, 4))
    write_file("seat7.log", strokes(9, 1, 4))
    write_file("seat2.log", "...x....\n".repeat(4))
    write_file("seat12.log", "00000000\n")
    expect run_command("seat1.log seat7.log seat2.log seat12.log {brief} --max-loss 50")
      == CommandResult { exit_code: 0, stdout: expected }
  })
}

test "a log right at the loss limit stays in" with scenarios {
  expected = """
    Learning from the first 36 packets of 2 logs, with 12 lost (33.3%).

    Each paddle alone
      log       longest burst  strokes a minute  group  spacing  saved
      a.log                 2                 -      3        2      6
      half.log              2                 -      2        3      1
      A layout for each paddle would save 7 readings in all.

    Layouts
      Tried 8 layouts within 120ms of delay and 50% extra airtime.
      group  spacing  delay  airtime  saved  of lost
          2        3  120ms    50.0%      7    58.3%
          3        2  120ms    33.3%      6    50.0%

    Recommendation
      Groups of 2 readings, spaced 3 slots apart, with one parity packet each.
      That takes 50.0% extra airtime, and a saved reading is at most 120ms late.
      The layout saves 7 of 12 lost readings (58.3%), which leaves 13.9% missing.
      log       packets  lost  saved  missing
      a.log          24     6      6     0.0%
      half.log       12     6      1    41.7%

    Withheld stretches
      The last 12 packets of 2 logs, with 4 lost (33.3%).
      The layout saves 2 of 4 lost readings (50.0%), which leaves 16.7% missing.
      log       packets  lost  saved  missing
      a.log           8     2      2     0.0%
      half.log        4     2      0    50.0%

    """
  with_tool(() => {
    write_file("a.log", strokes(2, 6, 4))
    write_file("half.log", strokes(2, 2, 4))
    expect run_command("a.log half.log {brief} --max-loss 50")
      == CommandResult { exit_code: 0, stdout: expected }
  })
}

test "standard input is left out for one packet in three, at a limit of 33.33" with scenarios {
  expected = """
    Left out
      1 log lost more than 33.33% of the packets before the withheld stretch.
      log  loses
      -    33.3%

    Learning from the first 16 packets of 2 logs, with 3 lost (18.8%).

    Each paddle alone
      log    longest burst  strokes a minute  group  spacing  saved
      a.log              1                 -      7        1      1
      b.log              2                 -      3        2      2
      A layout for each paddle would save 3 readings in all.

    Layouts
      Tried 9 layouts within 400ms of delay and 50% extra airtime.
      group  spacing  delay  airtime  saved  of lost
          3        2  120ms    33.3%      3   100.0%
          2        2   80ms    50.0%      3   100.0%

    Recommendation
      Groups of 3 readings, spaced 2 slots apart, with one parity packet each.
      That takes 33.3% extra airtime, and a saved reading is at most 120ms late.
      The layout saves 3 of 3 lost readings (100.0%), which leaves 0.0% missing.
      log    packets  lost  saved  missing
      a.log        8     1      1     0.0%
      b.log        8     2      2     0.0%

    Withheld stretches
      The last 16 packets of 2 logs, with 3 lost (18.8%).
      The layout saves 3 of 3 lost readings (100.0%), which leaves 0.0% missing.
      log    packets  lost  saved  missing
      a.log        8     1      1     0.0%
      b.log        8     2      2     0.0%

    """
  options = "--interval 20ms --max-delay 400ms --max-airtime 50 --top 2 --withhold 50"
  with_tool(() => {
    write_file("a.log", strokes(1, 7, 2))
    write_file("b.log", ".xx.....\n".repeat(2))
    expect run_command("- a.log b.log {options} --max-loss 33.33", input: "011\n".repeat(12))
      == CommandResult { exit_code: 0, stdout: expected }
  })
}

test "if one log remains, it gets the report for a single log" with scenarios {
  expected = """
    Left out
      1 log lost more than 25.5% of the packets before the withheld stretch.
      log      loses
      wet.log  37.5%

    Learning from the first 24 packets (480ms), with 6 lost (25.0%).

    Bursts
      3 bursts, in slots: mean 2.0, median 2, 95th percentile 2, longest 2
      2-3  3  ##############################

    Rhythm
      None found, in strokes of 250ms to 4s.

    Good and bad states
      None found: two states explain the log no better than one does.

    Layouts
      Tried 8 layouts within 120ms of delay and 50% extra airtime.
      group  spacing  delay  airtime  saved  of lost
          3        2  120ms    33.3%      6   100.0%
          2        2   80ms    50.0%      6   100.0%

    Recommendation
      Groups of 3 readings, spaced 2 slots apart, with one parity packet each.
      That takes 33.3% extra airtime, and a saved reading is at most 120ms late.
      The layout saves 6 of 6 lost readings (100.0%), which leaves 0.0% missing.

    Withheld stretch
      The last 8 packets (160ms), with 2 lost (25.0%).
      The layout saves 2 of 2 lost readings (100.0%), which leaves 0.0% missing.

    """
  with_tool(() => {
    write_file("wet.log", "x.x..x..\n".repeat(4))
    write_file("a.log", strokes(2, 6, 4))
    expect run_command("wet.log a.log {brief} --max-loss 25.50")
      == CommandResult { exit_code: 0, stdout: expected }
  })
}

test "there's no report if every log is over the loss limit" with scenarios {
  (logs, max_loss) = each(("a.log b.log", "0"), ("a.log", "20"), ("-", "74.99"), ("", "74.99"))
  with_tool(() => {
    write_file("a.log", strokes(2, 6, 4))
    write_file("b.log", "...x....\n".repeat(4))
    expect run_command("{logs} {brief} --max-loss {max_loss}", input: "0001\n".repeat(4))
      == refusal("every log lost more than {max_loss}% of the packets before the withheld stretch")
  })
}

test "a sensor that starts late is only said to have lost too much before the withheld stretch"
    with scenarios {
  with_tool(() => {
    expect run_command("{brief} --max-loss 50", input: "x".repeat(40) + ".".repeat(60))
      == refusal("every log lost more than 50% of the packets before the withheld stretch")
  })
}

test "a log that would be left out is still refused" with scenarios {
  (logs, message) = each(
    ("short.log damaged.log", "\"damaged.log\": line 2, column 3: {unknown_symbol}"),
    ("short.log one.log", "\"one.log\": {too_short}"),
    ("one.log", "{too_short}"),
    ("dead.log gone.log", "\"gone.log\": no such file or folder"),
    ("dead.log short.log dead.log", "\"dead.log\": given twice"),
  )
  with_tool(() => {
    write_file("damaged.log", "xxxxxxxx\nxx?x\n")
    write_file("one.log", "x\n")
    write_file("dead.log", "xxxxxxxx\n")
    expect run_command("{logs} {brief} --max-loss 50") == refusal(message)
  })
}

type LimitUnits = Int where 0 <= it <= 10_000

fn max_loss_option(units: LimitUnits) -> Text {
  "--max-loss {units / 100}.{(units % 100).zero_pad(2)}"
}

test "each log is listed as left out, or else reported on as if those had never been given" (
  boat: Boat,
  limit: LimitUnits,
) with scenarios {
  logs = usable_logs(boat)
  var remaining = "", rows = List<Text>()
  for seat, slots in logs {
    cut = plain_cut(slots, 40)
    lost = plain_lost(slots[..cut])
    if lost <= cut * limit / 10_000 {
      remaining.add("seat{seat} ")
    } else {
      rows.push("seat{seat} {plain_percent(lost, cut)}")
    }
  }

  with_tool(() => {
    run = run_boat(logs, "{usual} --withhold 40 {max_loss_option(limit)}")
    if remaining.is_empty() {
      expect run == refusal(
        "every log lost more than {F64(limit) / 100.0}% of the packets before the withheld stretch"
      )
      return
    }

    alone = run_command("{remaining}{usual} --withhold 40")
    if rows.is_empty() {
      expect run == alone
      return
    }

    expect run.exit_code == 0 and run.stdout.starts_with("Left out\n  {rows.size} log")
    expect section_of("\n{run.stdout}", "Left out")[2..] == rows
    expect run.stdout.cut_text("\n\n").1 == alone.stdout
  })
}

// This takes the words as a reader would, and counts the packets that they speak of.
test "what's said of the logs that are left out is true of them" (
  boat: Boat,
  limit: LimitUnits,
  withhold: Share,
) with scenarios {
  late = List.filled(100, false) + List.filled(100, true)
  logs = boat.map(recipe => late + recipe.slots())
  with_tool(() => {
    run = run_boat(logs, "{usual} --withhold {withhold} {max_loss_option(limit)}")
    said = if run.exit_code == 0 { run.stdout.cut_text("Learning from").0 } else { run.stderr[..] }
    is_of_learning = said.contains("of the packets before the withheld stretch")
    for seat, slots in logs {
      if not said.contains("every log") and not said.contains("seat{seat}") { continue }
      meant = if is_of_learning { slots[..plain_cut(slots, withhold)] } else { slots[..] }
      expect 10_000 * plain_lost(meant) > limit * meant.size
    }
  })
}

test "a sensor that only fails in its withheld stretch still has its say in the layout"
    with scenarios {
  command = "a.log b.log {brief} --withhold 50"
  with_tool(() => {
    write_file("a.log", strokes(2, 6, 3) + "x".repeat(24))
    write_file("b.log", "...x....".repeat(6))
    run = run_command("{command} --max-loss 50")
    expect run == run_command(command)
    expect section_of(run.stdout, "Withheld stretches")[3] == "a.log 24 24 0 100.0%"

    without_it = run_command("b.log {brief} --withhold 50").stdout
    expect section_of(run.stdout, "Recommendation")[0]
      != section_of(without_it, "Recommendation")[0]
  })
}

test "with a loss limit too, the withheld stretches only change the last section" (
  boat: Boat,
  limit: LimitUnits,
) with scenarios {
  logs = usable_logs(boat)
  options = "{usual} {max_loss_option(limit)}"
  with_tool(() => {
    (run, flipped) = (run_boat(logs, options), run_boat(flip_withheld(logs), options))
    expect run.exit_code == flipped.exit_code and run.stderr == flipped.stderr
    expect run.stdout.cut_text("\nWithheld").0 == flipped.stdout.cut_text("\nWithheld").0
  })
}
