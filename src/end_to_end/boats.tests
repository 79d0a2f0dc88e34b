// Planning for several logs at once. layouts.tests compares a boat's counts with the plain model.
import random
import shlex
import server/scenarios { CommandResult, run_command, write_file }
import /src/main {
  brief, columns, mixed, refusal, run_boat, too_short, unknown_symbol, usual, with_tool,
}
import /src/plain_report { flip_withheld }
import /src/samples { Boat, strokes, usable_logs }

test "a boat's logs may differ in length and in spelling" with scenarios {
  expected = """
    Learning from the first 5,040 packets of 3 logs, with 1,098 lost (21.8%).

    Each paddle alone
      log         longest burst  strokes a minute  group  spacing  saved
      seat1.log               4              75.0      9        4    180
      seat2.log              10              75.0      4        9    300
      seat10.log             13              75.0      4       11    156
      A layout for each paddle would save 636 readings in all.

    Layouts
      Tried 116 layouts within 1s of delay and 25% extra airtime.
      group  spacing  delay  airtime  saved  of lost
          4        9  720ms    25.0%    616    56.1%
          4       11  880ms    25.0%    604    55.0%
          4        8  640ms    25.0%    556    50.6%

    Recommendation
      Groups of 4 readings, spaced 9 slots apart, with one parity packet each.
      That takes 25.0% extra airtime, and a saved reading is at most 720ms late.
      The layout saves 616 of 1,098 lost readings (56.1%), which leaves 9.6% missing.
      log         packets  lost  saved  missing
      seat1.log     1,800   180    180     0.0%
      seat2.log     1,800   450    300     8.3%
      seat10.log    1,440   468    136    23.1%

    Withheld stretches
      The last 1,680 packets of 3 logs, with 366 lost (21.8%).
      The layout saves 208 of 366 lost readings (56.8%), which leaves 9.4% missing.
      log         packets  lost  saved  missing
      seat1.log       600    60     60     0.0%
      seat2.log       600   150    102     8.0%
      seat10.log      480   156     46    22.9%

    """
  with_tool(() => {
    write_file("seat1.log", strokes(4, 36, 60))
    write_file("seat2.log", ("0".repeat(10) + "1".repeat(30)).repeat(60))
    write_file("seat10.log", (".." + strokes(13, 25, 1)).repeat(48))
    expect run_command(
      "seat1.log seat2.log seat10.log --interval 20ms --max-delay 1s --max-airtime 25 --top 3"
    ) == CommandResult { exit_code: 0, stdout: expected }
  })
}

test "the boat's layout needn't be any one paddle's best" with scenarios {
  expected = """
    Learning from the first 33 packets of 2 logs, with 7 lost (21.2%).

    Each paddle alone
      log    longest burst  strokes a minute  group  spacing  saved
      a.log              2                 -      2        2      3
      b.log              1                 -      2        3      4
      A layout for each paddle would save 7 readings in all.

    Layouts
      Tried 8 layouts within 120ms of delay and 50% extra airtime.
      group  spacing  delay  airtime  saved  of lost
          2        1   40ms    50.0%      5    71.4%

    Recommendation
      Groups of 2 readings, spaced 1 slot apart, with one parity packet each.
      That takes 50.0% extra airtime, and a saved reading is at most 40ms late.
      The layout saves 5 of 7 lost readings (71.4%), which leaves 6.1% missing.
      log    packets  lost  saved  missing
      a.log       18     3      2     5.6%
      b.log       15     4      3     6.7%

    Withheld stretches
      The last 12 packets of 2 logs, with 4 lost (33.3%).
      The layout saves 2 of 4 lost readings (50.0%), which leaves 16.7% missing.
      log    packets  lost  saved  missing
      a.log        6     1      1     0.0%
      b.log        6     3      1    33.3%

    """
  with_tool(() => {
    write_file("a.log", ".......x.....xx......x..\n")
    write_file("b.log", "x.x......x.x...x..xx.\n")
    expect run_command("a.log b.log --interval 20ms --max-delay 120ms --max-airtime 50 --top 1")
      == CommandResult { exit_code: 0, stdout: expected }
  })
}

test "one of a boat's logs may be standard input" with scenarios {
  expected = """
    Learning from the first 33 packets of 2 logs, with 7 lost (21.2%).

    Each paddle alone
      log    longest burst  strokes a minute  group  spacing  saved
      b.log              1                 -      2        3      4
      -                  2                 -      2        2      3
      A layout for each paddle would save 7 readings in all.

    Layouts
      Tried 8 layouts within 120ms of delay and 50% extra airtime.
      group  spacing  delay  airtime  saved  of lost
          2        1   40ms    50.0%      5    71.4%

    Recommendation
      Groups of 2 readings, spaced 1 slot apart, with one parity packet each.
      That takes 50.0% extra airtime, and a saved reading is at most 40ms late.
      The layout saves 5 of 7 lost readings (71.4%), which leaves 6.1% missing.
      log    packets  lost  saved  missing
      b.log       15     4      3     6.7%
      -           18     3      2     5.6%

    Withheld stretches
      The last 12 packets of 2 logs, with 7 lost (58.3%).
      The layout saves 1 of 7 lost readings (14.3%), which leaves 50.0% missing.
      log    packets  lost  saved  missing
      b.log        6     1      1     0.0%
      -            6     6      0   100.0%

    """
  with_tool(() => {
    write_file("b.log", "x.x......x.x...x.....\n")
    expect run_command(
      "b.log - --interval 20ms --max-delay 120ms --max-airtime 50 --top 1",
      input: ".......x.....xx...xxxxxx\n",
    ) == CommandResult { exit_code: 0, stdout: expected }
  })
}

test "a layout is tried if it fits the longest log" with scenarios {
  expected = """
    Learning from the first 13 packets of 3 logs, with 5 lost (38.5%).

    Each paddle alone
      log        longest burst  strokes a minute  group  spacing  saved
      short.log              1                 -      -        -      0
      long.log               1                 -      7        1      1
      dead.log               3                 -      -        -      0
      A layout for each paddle would save 1 reading in all.

    Layouts
      Tried 6 layouts within 400ms of delay and 33.34% extra airtime.
      group  spacing  delay  airtime  saved  of lost
          7        1  140ms    14.3%      1    20.0%
          6        1  120ms    16.7%      1    20.0%
          5        1  100ms    20.0%      1    20.0%
          4        1   80ms    25.0%      1    20.0%
          3        1   60ms    33.3%      1    20.0%

    Recommendation
      Groups of 7 readings, spaced 1 slot apart, with one parity packet each.
      That takes 14.3% extra airtime, and a saved reading is at most 140ms late.
      The layout saves 1 of 5 lost readings (20.0%), which leaves 30.8% missing.
      log        packets  lost  saved  missing
      short.log        2     1      0    50.0%
      long.log         8     1      1     0.0%
      dead.log         3     3      0   100.0%

    Withheld stretches
      The last 15 packets of 3 logs, with 5 lost (33.3%).
      The layout saves 1 of 5 lost readings (20.0%), which leaves 26.7% missing.
      log        packets  lost  saved  missing
      short.log        2     0      0     0.0%
      long.log         9     1      1     0.0%
      dead.log         4     4      0   100.0%

    """
  with_tool(() => {
    write_file("short.log", ".x..\n")
    write_file("long.log", "..x.......x......\n")
    write_file("dead.log", "0000000\n")
    expect run_command(
      "short.log long.log dead.log --interval 20ms --max-delay 400ms --max-airtime 33.34 --withhold 50"
    ) == CommandResult { exit_code: 0, stdout: expected }
  })
}

test "a boat's tables are printed even if the advice is no parity" with scenarios {
  expected = """
    Learning from the first 12 packets of 2 logs, with 1 lost (8.3%).

    Each paddle alone
      log    longest burst  strokes a minute  group  spacing  saved
      a.log              0                 -      -        -      0
      b.log              1                 -      -        -      0
      A layout for each paddle would save 0 readings in all.

    Layouts
      Tried 0 layouts within 60ms of delay and 25% extra airtime.

    Recommendation
      No parity. No layout meets both limits and is short enough to replay on these logs.
      log    packets  lost  saved  missing
      a.log        6     0      0     0.0%
      b.log        6     1      0    16.7%

    Withheld stretches
      The last 4 packets of 2 logs, with 0 lost (0.0%).
      There's no layout to test.
      log    packets  lost  saved  missing
      a.log        2     0      0     0.0%
      b.log        2     0      0     0.0%

    """
  with_tool(() => {
    write_file("a.log", "11111111\n")
    write_file("b.log", "..x.....\n")
    expect run_command("a.log b.log --interval 20ms --max-delay 60ms --max-airtime 25")
      == CommandResult { exit_code: 0, stdout: expected }
  })
}

test "the first of a boat's logs that can't be used is refused by name" with scenarios {
  (logs, input, message) = each(
    ("a.log b.log gone.log", "", "\"b.log\": line 2, column 3: {unknown_symbol}"),
    ("a.log gone.log b.log", "", "\"gone.log\": no such file or folder"),
    ("a.log one.log c.log", "", "\"one.log\": {too_short}"),
    ("a.log c.log one.log", "", "\"c.log\": line 1, column 2: {mixed}"),
    ("a.log d.log", "", "\"d.log\": line 2, column 7: {columns}"),
    ("a.log -", "..?", "\"-\": line 1, column 3: {unknown_symbol}"),
    ("- gone.log", "", "\"-\": {too_short}"),
  )
  with_tool(() => {
    write_file("a.log", "..x.....\n")
    write_file("b.log", "1101\n11?1\n")
    write_file("c.log", "1.0\n")
    write_file("d.log", "..x.....\t\n\t.. \t x.\n..?.\n")
    write_file("one.log", "1\n")
    expect run_command("{logs} {usual}", input: input) == refusal(message)
  })
}

test "a refused log's name is quoted as a missing file's is" with scenarios {
  (name, quoted) = ("Åsa's \"2\"\n\\.log", `"Åsa's \x222\x22\x0a\x5c.log"`)
  command = "{shlex.join(["short.log", name])} {usual}"
  with_tool(() => {
    expect run_command(command) == refusal("{quoted}: no such file or folder")
    write_file(name, "1")
    expect run_command(command) == refusal("{quoted}: {too_short}")
  })
}

test "the first name that repeats is refused, before any log is read" with scenarios {
  (logs, name) = each(
    ("a.log b.log b.log a.log", "b.log"),
    ("gone.log a.log gone.log", "gone.log"),
    ("- -", "-"),
  )
  with_tool(() => {
    write_file("a.log", "..?.....\n")
    write_file("b.log", "11011111\n")
    expect run_command("{logs} {usual}") == refusal("\"{name}\": given twice")
  })
}

test "names are compared as text, and not by their files or how they're shown" with scenarios {
  names: List<Text> = each(["a", "b"], ["a", "./a"], ["a", "A"], ["a\t", "a\n"])
  with_tool(() => {
    for name in names { write_file(name, "..x.") }
    expect run_command("{shlex.join(names)} {usual}").stdout
      .starts_with("Learning from the first 6 packets of 2 logs")
  })
}

test "the order of the logs only changes the order of their rows" (boat: Boat, seed: u32)
    with scenarios {
  var rng = random.new(seed), seats = List.filled_by(boat.size, seat => seat)
  rng.shuffle(edit seats)
  with_tool(() => {
    lines = run_boat(usable_logs(boat), usual).stdout.lines().map(line => copy line)
    var expected = copy lines
    for first_row, line in lines {
      if not line.starts_with("  seat0") { continue }
      for row, seat in seats { expected[first_row + row] = lines[first_row + seat] }
    }

    expect run_command(seats.map(seat => "seat{seat} ").join("") + usual)
      == CommandResult { exit_code: 0, stdout: expected.join("\n") + "\n" }
  })
}

test "turning a boat's withheld stretches inside out only changes the last section" (boat: Boat)
    with scenarios {
  logs = usable_logs(boat)
  flipped = logs.map(slots => flip_withheld(slots))
  with_tool(() => {
    output = run_boat(logs, usual).stdout
    (advice, some(_)) = output.cut_text("Withheld stretches") else panic("there's a report")
    expect run_boat(flipped, usual).stdout.starts_with("{advice}Withheld stretches")
  })
}

test "one file under two names counts as two paddles" with scenarios {
  expected = """
    Learning from the first 72 packets of 3 logs, with 15 lost (20.8%).

    Each paddle alone
      log      longest burst  strokes a minute  group  spacing  saved
      a.log                2                 -      3        2      6
      ./a.log              2                 -      3        2      6
      b.log                1                 -      5        1      3
      A layout for each paddle would save 15 readings in all.

    Layouts
      Tried 8 layouts within 120ms of delay and 50% extra airtime.
      group  spacing  delay  airtime  saved  of lost
          2        2   80ms    50.0%     15   100.0%
          3        2  120ms    33.3%     14    93.3%

    Recommendation
      Groups of 2 readings, spaced 2 slots apart, with one parity packet each.
      That takes 50.0% extra airtime, and a saved reading is at most 80ms late.
      The layout saves 15 of 15 lost readings (100.0%), which leaves 0.0% missing.
      log      packets  lost  saved  missing
      a.log         24     6      6     0.0%
      ./a.log       24     6      6     0.0%
      b.log         24     3      3     0.0%

    Withheld stretches
      The last 24 packets of 3 logs, with 5 lost (20.8%).
      The layout saves 5 of 5 lost readings (100.0%), which leaves 0.0% missing.
      log      packets  lost  saved  missing
      a.log          8     2      2     0.0%
      ./a.log        8     2      2     0.0%
      b.log          8     1      1     0.0%

    """
  with_tool(() => {
    write_file("a.log", strokes(2, 6, 4))
    write_file("b.log", "...x....".repeat(4))
    expect run_command("a.log ./a.log b.log {brief}")
      == CommandResult { exit_code: 0, stdout: expected }
  })
}

test "a boat is refused if its standard input has only a comment" with scenarios {
  with_tool(() => {
    write_file("a.log", strokes(2, 6, 4))
    expect run_command("a.log - {brief}", input: "# nothing yet\n") == refusal("\"-\": {too_short}")
  })
}
