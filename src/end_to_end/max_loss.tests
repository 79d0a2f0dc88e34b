// Leaving logs out with --max-loss.
import server/scenarios { CommandResult, run_command, write_file }
import /src/main {
  brief, refusal, run_boat, section_of, too_short, unknown_symbol, usual, with_tool,
}
import /src/plain_report { flip_withheld, plain_cut, plain_lost, plain_percent }
import /src/samples { Boat, strokes, usable_logs }
import /src/stretches { Share }

type LimitUnits = Int where 0 <= it <= 10_000

fn max_loss_option(units: LimitUnits) -> Text {
  "--max-loss {units / 100}.{(units % 100).zero_pad(2)}"
}

test "logs that lost too much are listed first, and the rest get the boat's report" with scenarios {
  expected = """
    Left out
      2 logs lost more than 50% of the packets before the withheld stretch.
      log          loses
      seat7.log    90.0%
      seat12.log  100.0%

    Learning from the first 48 packets of 2 logs, with 9 lost (18.8%).

    Each paddle alone
      log        longest burst  strokes a minute  group  spacing  saved
      seat1.log              2                 -      3        2      6
      seat2.log              1                 -      5        1      3
      A layout for each paddle would save 9 readings in all.

    Layouts
      Tried 8 layouts within 120ms of delay and 50% extra airtime.
      group  spacing  delay  airtime  saved  of lost
          2        2   80ms    50.0%      9   100.0%
          3        2  120ms    33.3%      8    88.9%

    Recommendation
      Groups of 2 readings, spaced 2 slots apart, with one parity packet each.
      That takes 50.0% extra airtime, and a saved reading is at most 80ms late.
      The layout saves 9 of 9 lost readings (100.0%), which leaves 0.0% missing.
      log        packets  lost  saved  missing
      seat1.log       24     6      6     0.0%
      seat2.log       24     3      3     0.0%

    Withheld stretches
      The last 16 packets of 2 logs, with 3 lost (18.8%).
      The layout saves 3 of 3 lost readings (100.0%), which leaves 0.0% missing.
      log        packets  lost  saved  missing
      seat1.log        8     2      2     0.0%
      seat2.log        8     1      1     0.0%

    """
  with_tool(() => {
    write_file("seat1.log", strokes(2, 6, 4))
    write_file("seat7.log", strokes(9, 1, 4))
    write_file("seat2.log", "...x....\n".repeat(4))
    write_file("seat12.log", "00000000\n")
    expect run_command("seat1.log seat7.log seat2.log seat12.log {brief} --max-loss 50")
      == CommandResult { exit_code: 0, stdout: expected }
  })
}

test "a log right at the loss limit stays in" with scenarios {
  expected = """
    Learning from the first 36 packets of 2 logs, with 12 lost (33.3%).

    Each paddle alone
      log       longest burst  strokes a minute  group  spacing  saved
      a.log                 2                 -      3        2      6
      half.log              2                 -      2        3      1
      A layout for each paddle would save 7 readings in all.

    Layouts
      Tried 8 layouts within 120ms of delay and 50% extra airtime.
      group  spacing  delay  airtime  saved  of lost
          2        3  120ms    50.0%      7    58.3%
          3        2  120ms    33.3%      6    50.0%

    Recommendation
      Groups of 2 readings, spaced 3 slots apart, with one parity packet each.
      That takes 50.0% extra airtime, and a saved reading is at most 120ms late.
      The layout saves 7 of 12 lost readings (58.3%), which leaves 13.9% missing.
      log       packets  lost  saved  missing
      a.log          24     6      6     0.0%
      half.log       12     6      1    41.7%

    Withheld stretches
      The last 12 packets of 2 logs, with 4 lost (33.3%).
      The layout saves 2 of 4 lost readings (50.0%), which leaves 16.7% missing.
      log       packets  lost  saved  missing
      a.log           8     2      2     0.0%
      half.log        4     2      0    50.0%

    """
  with_tool(() => {
    write_file("a.log", strokes(2, 6, 4))
    write_file("half.log", strokes(2, 2, 4))
    expect run_command("a.log half.log {brief} --max-loss 50")
      == CommandResult { exit_code: 0, stdout: expected }
  })
}

test "standard input is left out for one packet in three, at a limit of 33.33" with scenarios {
  expected = """
    Left out
      1 log lost more than 33.33% of the packets before the withheld stretch.
      log  loses
      -    33.3%

    Learning from the first 16 packets of 2 logs, with 3 lost (18.8%).

    Each paddle alone
      log    longest burst  strokes a minute  group  spacing  saved
      a.log              1                 -      7        1      1
      b.log              2                 -      3        2      2
      A layout for each paddle would save 3 readings in all.

    Layouts
      Tried 9 layouts within 400ms of delay and 50% extra airtime.
      group  spacing  delay  airtime  saved  of lost
          3        2  120ms    33.3%      3   100.0%
          2        2   80ms    50.0%      3   100.0%

    Recommendation
      Groups of 3 readings, spaced 2 slots apart, with one parity packet each.
      That takes 33.3% extra airtime, and a saved reading is at most 120ms late.
      The layout saves 3 of 3 lost readings (100.0%), which leaves 0.0% missing.
      log    packets  lost  saved  missing
      a.log        8     1      1     0.0%
      b.log        8     2      2     0.0%

    Withheld stretches
      The last 16 packets of 2 logs, with 3 lost (18.8%).
      The layout saves 3 of 3 lost readings (100.0%), which leaves 0.0% missing.
      log    packets  lost  saved  missing
      a.log        8     1      1     0.0%
      b.log        8     2      2     0.0%

    """
  options = "--interval 20ms --max-delay 400ms --max-airtime 50 --top 2 --withhold 50"
  with_tool(() => {
    write_file("a.log", strokes(1, 7, 2))
    write_file("b.log", ".xx.....\n".repeat(2))
    expect run_command("- a.log b.log {options} --max-loss 33.33", input: "011\n".repeat(12))
      == CommandResult { exit_code: 0, stdout: expected }
  })
}

test "if one log remains, it gets the report for a single log" with scenarios {
  expected = """
    Left out
      1 log lost more than 25.5% of the packets before the withheld stretch.
      log      loses
      wet.log  37.5%

    Learning from the first 24 packets (480ms), with 6 lost (25.0%).

    Bursts
      3 bursts, in slots: mean 2.0, median 2, 95th percentile 2, longest 2
      2-3  3  ##############################

    Rhythm
      None found, in strokes of 250ms to 4s.

    Good and bad states
      None found: two states explain the log no better than one does.

    Layouts
      Tried 8 layouts within 120ms of delay and 50% extra airtime.
      group  spacing  delay  airtime  saved  of lost
          3        2  120ms    33.3%      6   100.0%
          2        2   80ms    50.0%      6   100.0%

    Recommendation
      Groups of 3 readings, spaced 2 slots apart, with one parity packet each.
      That takes 33.3% extra airtime, and a saved reading is at most 120ms late.
      The layout saves 6 of 6 lost readings (100.0%), which leaves 0.0% missing.

    Withheld stretch
      The last 8 packets (160ms), with 2 lost (25.0%).
      The layout saves 2 of 2 lost readings (100.0%), which leaves 0.0% missing.

    """
  with_tool(() => {
    write_file("wet.log", "x.x..x..\n".repeat(4))
    write_file("a.log", strokes(2, 6, 4))
    expect run_command("wet.log a.log {brief} --max-loss 25.50")
      == CommandResult { exit_code: 0, stdout: expected }
  })
}

test "there's no report if every log is over the loss limit" with scenarios {
  (logs, max_loss) = each(("a.log b.log", "0"), ("a.log", "20"), ("-", "74.99"), ("", "74.99"))
  with_tool(() => {
    write_file("a.log", strokes(2, 6, 4))
    write_file("b.log", "...x....\n".repeat(4))
    expect run_command("{logs} {brief} --max-loss {max_loss}", input: "0001\n".repeat(4))
      == refusal("every log lost more than {max_loss}% of the packets before the withheld stretch")
  })
}

test "a sensor that starts late is only said to have lost too much before the withheld stretch"
    with scenarios {
  with_tool(() => {
    expect run_command("{brief} --max-loss 50", input: "x".repeat(40) + ".".repeat(60))
      == refusal("every log lost more than 50% of the packets before the withheld stretch")
  })
}

test "a log that would be left out is still refused" with scenarios {
  (logs, message) = each(
    ("short.log damaged.log", "\"damaged.log\": line 2, column 3: {unknown_symbol}"),
    ("short.log one.log", "\"one.log\": {too_short}"),
    ("one.log", "{too_short}"),
    ("dead.log gone.log", "\"gone.log\": no such file or folder"),
    ("dead.log short.log dead.log", "\"dead.log\": given twice"),
  )
  with_tool(() => {
    write_file("damaged.log", "xxxxxxxx\nxx?x\n")
    write_file("one.log", "x\n")
    write_file("dead.log", "xxxxxxxx\n")
    expect run_command("{logs} {brief} --max-loss 50") == refusal(message)
  })
}

test "each log is listed as left out, or else reported on as if those had never been given" (
  boat: Boat,
  limit: LimitUnits,
) with scenarios {
  logs = usable_logs(boat)
  var remaining = "", rows = List<Text>()
  for seat, slots in logs {
    cut = plain_cut(slots, 40)
    lost = plain_lost(slots[..cut])
    if lost <= cut * limit / 10_000 {
      remaining.add("seat{seat} ")
    } else {
      rows.push("seat{seat} {plain_percent(lost, cut)}")
    }
  }

  with_tool(() => {
    run = run_boat(logs, "{usual} --withhold 40 {max_loss_option(limit)}")
    if remaining.is_empty() {
      expect run == refusal(
        "every log lost more than {F64(limit) / 100.0}% of the packets before the withheld stretch"
      )
      return
    }

    alone = run_command("{remaining}{usual} --withhold 40")
    if rows.is_empty() {
      expect run == alone
      return
    }

    expect run.exit_code == 0 and run.stdout.starts_with("Left out\n  {rows.size} log")
    expect section_of("\n{run.stdout}", "Left out")[2..] == rows
    expect run.stdout.cut_text("\n\n").1 == alone.stdout
  })
}

// This takes the words as a reader would, and counts the packets that they speak of.
test "what's said of the logs that are left out is true of them" (
  boat: Boat,
  limit: LimitUnits,
  withhold: Share,
) with scenarios {
  late = List.filled(100, false) + List.filled(100, true)
  logs = boat.map(recipe => late + recipe.slots())
  with_tool(() => {
    run = run_boat(logs, "{usual} --withhold {withhold} {max_loss_option(limit)}")
    said = if run.exit_code == 0 { run.stdout.cut_text("Learning from").0 } else { run.stderr[..] }
    is_of_learning = said.contains("of the packets before the withheld stretch")
    for seat, slots in logs {
      if not said.contains("every log") and not said.contains("seat{seat}") { continue }
      meant = if is_of_learning { slots[..plain_cut(slots, withhold)] } else { slots[..] }
      expect 10_000 * plain_lost(meant) > limit * meant.size
    }
  })
}

test "a sensor that starts late is left out, and one that dies after the cut stays in"
    with scenarios {
  expected = """
    Left out
      1 log lost more than 50% of the packets before the withheld stretch.
      log       loses
      late.log  66.7%

    Learning from the first 48 packets of 2 logs, with 9 lost (18.8%).

    Each paddle alone
      log       longest burst  strokes a minute  group  spacing  saved
      dies.log              2                 -      3        2      6
      b.log                 1                 -      5        1      3
      A layout for each paddle would save 9 readings in all.

    Layouts
      Tried 8 layouts within 120ms of delay and 50% extra airtime.
      group  spacing  delay  airtime  saved  of lost
          2        2   80ms    50.0%      9   100.0%
          3        2  120ms    33.3%      8    88.9%

    Recommendation
      Groups of 2 readings, spaced 2 slots apart, with one parity packet each.
      That takes 50.0% extra airtime, and a saved reading is at most 80ms late.
      The layout saves 9 of 9 lost readings (100.0%), which leaves 0.0% missing.
      log       packets  lost  saved  missing
      dies.log       24     6      6     0.0%
      b.log          24     3      3     0.0%

    Withheld stretches
      The last 48 packets of 2 logs, with 27 lost (56.3%).
      The layout saves 3 of 27 lost readings (11.1%), which leaves 50.0% missing.
      log       packets  lost  saved  missing
      dies.log       24    24      0   100.0%
      b.log          24     3      3     0.0%

    """
  with_tool(() => {
    write_file("dies.log", strokes(2, 6, 3) + "x".repeat(24))
    write_file("late.log", "x".repeat(16) + ".".repeat(32))
    write_file("b.log", "...x....".repeat(6))
    expect run_command("dies.log late.log b.log {brief} --withhold 50 --max-loss 50")
      == CommandResult { exit_code: 0, stdout: expected }
  })
}

test "a sensor that only fails in its withheld stretch still has its say in the layout"
    with scenarios {
  command = "a.log b.log {brief} --withhold 50"
  with_tool(() => {
    write_file("a.log", strokes(2, 6, 3) + "x".repeat(24))
    write_file("b.log", "...x....".repeat(6))
    run = run_command("{command} --max-loss 50")
    expect run == run_command(command)
    expect section_of(run.stdout, "Withheld stretches")[3] == "a.log 24 24 0 100.0%"

    without_it = run_command("b.log {brief} --withhold 50").stdout
    expect section_of(run.stdout, "Recommendation")[0]
      != section_of(without_it, "Recommendation")[0]
  })
}

test "with a loss limit too, the withheld stretches only change the last section" (
  boat: Boat,
  limit: LimitUnits,
) with scenarios {
  logs = usable_logs(boat)
  options = "{usual} {max_loss_option(limit)}"
  with_tool(() => {
    run = run_boat(logs, options)
    flipped = run_boat(logs.map(slots => flip_withheld(slots)), options)
    expect run.exit_code == flipped.exit_code and run.stderr == flipped.stderr
    expect run.stdout.cut_text("\nWithheld").0 == flipped.stdout.cut_text("\nWithheld").0
  })
}
