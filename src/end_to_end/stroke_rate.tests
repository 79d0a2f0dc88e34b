// The report's section on the rhythm.
import server/scenarios { CommandResult, run_command }
import /src/main { with_tool }
import /src/random_logs
import /src/samples { strokes }

fn rhythm_line(log: Str, withhold: Int = 25, interval: Duration = 20ms) -> Text {
  run = run_command(
    "--interval {interval} --max-delay 1s --max-airtime 25 --withhold {withhold}",
    input: log,
  )
  (_, some(rest)) = run.stdout.cut_text("\nRhythm\n  ") else panic("there's a section on rhythm")
  rest.cut('\n').0
}

test "a practice at three rates shows the one that was held longest" with scenarios {
  with_tool(() => {
    withheld = strokes(20, 30, 70)
    expect rhythm_line(strokes(24, 36, 75) + strokes(20, 30, 60) + strokes(16, 24, 75) + withheld)
      == "50.0 strokes a minute: one every 60.0 slots (1.20s), with a correlation of 0.29."
    expect rhythm_line(strokes(20, 30, 90) + strokes(24, 36, 50) + strokes(16, 24, 75) + withheld)
      == "60.0 strokes a minute: one every 50.0 slots (1.00s), with a correlation of 0.51."
  })
}

test "two rates don't cancel each other out" with scenarios {
  with_tool(() => {
    expect rhythm_line(strokes(30, 30, 75) + strokes(20, 20, 75) + strokes(25, 25, 50))
      == "50.0 strokes a minute: one every 60.0 slots (1.20s), with a correlation of 0.20."
  })
}

test "pieces at the same rate add up, and rests count for none" with scenarios {
  with_tool(() => {
    (fast, rest) = (strokes(16, 24, 60), ".".repeat(1500))
    expect rhythm_line(fast + rest + strokes(24, 36, 50) + rest + fast + strokes(24, 36, 60))
      == "75.0 strokes a minute: one every 40.0 slots (0.80s), with a correlation of 0.54."
  })
}

test "neither the count of strokes nor the withheld stretch decides the rate" with scenarios {
  with_tool(() => {
    expect rhythm_line(strokes(12, 18, 100) + strokes(20, 30, 90) + strokes(12, 18, 250), 50)
      == "60.0 strokes a minute: one every 50.0 slots (1.00s), with a correlation of 0.44."
  })
}

test "a steady practice shows its one rate" with scenarios {
  with_tool(() => {
    expect rhythm_line(strokes(15, 35, 80))
      == "60.0 strokes a minute: one every 50.0 slots (1.00s), with a correlation of 1.00."
  })
}

test "random bursts show no rate" with scenarios {
  with_tool(() => {
    expect rhythm_line(random_logs.random_bursts()) == "None found, in strokes of 250ms to 4s."
  })
}

test "random dropouts of half a second show no rate" with scenarios {
  with_tool(() => {
    expect rhythm_line(random_logs.half_second_dropouts())
      == "None found, in strokes of 250ms to 4s."
  })
}

test "single losses at random gaps show no rate" with scenarios {
  with_tool(() => {
    expect rhythm_line(random_logs.single_losses(), interval: 200ms)
      == "None found, in strokes of 250ms to 4s."
  })
}

test "stray losses in a long rest don't replace the rate that was paddled" with scenarios {
  with_tool(() => {
    expect rhythm_line(strokes(15, 35, 30) + random_logs.stray_losses())
      == "60.0 strokes a minute: one every 50.0 slots (1.00s), with a correlation of 0.48."
  })
}

test "the rate is the same whatever is paddled in the withheld stretch" with scenarios {
  with_tool(() => {
    learning = strokes(16, 24, 45) + strokes(24, 36, 40)
    withheld = each(strokes(16, 24, 105), strokes(10, 20, 140), "x".repeat(4200))
    expect rhythm_line(learning + withheld, 50) == rhythm_line(learning + ".".repeat(4200), 50)
    expect rhythm_line(learning + withheld, 50).starts_with("50.0 strokes a minute")
  })
}

test "a stroke of three slots shows its rate" with scenarios {
  expected = """
    Learning from the first 225 packets (45s), with 75 lost (33.3%).

    Bursts
      75 bursts, in slots: mean 1.0, median 1, 95th percentile 1, longest 1
      1  75  ##############################

    Rhythm
      100.0 strokes a minute: one every 3.0 slots (0.60s), with a correlation of 1.00.

    Good and bad states
      state  of the time   loses  leaves per slot  mean stay in slots
      good         66.8%    0.0%            49.7%                 2.0
      bad          33.2%  100.0%           100.0%                 1.0

    Layouts
      Tried 4 layouts within 800ms of delay and 50% extra airtime.
      group  spacing  delay  airtime  saved  of lost
          2        1  400ms    50.0%     75   100.0%
          2        2  800ms    50.0%     75   100.0%
          4        1  800ms    25.0%     19    25.3%

    Recommendation
      Groups of 2 readings, spaced 1 slot apart, with one parity packet each.
      That takes 50.0% extra airtime, and a saved reading is at most 400ms late.
      The layout saves 75 of 75 lost readings (100.0%), which leaves 0.0% missing.

    Withheld stretch
      The last 75 packets (15s), with 25 lost (33.3%).
      The layout saves 25 of 25 lost readings (100.0%), which leaves 0.0% missing.

    """
  with_tool(() => {
    expect run_command(
      "--interval 200ms --max-delay 800ms --max-airtime 50",
      input: strokes(1, 2, 100),
    ) == CommandResult { exit_code: 0, stdout: expected }
  })
}
