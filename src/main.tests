// These tests run the real main on a simulated machine.
import server/scenarios { CommandResult, run_command }

const usual = "--interval 10ms --max-delay 120ms --max-airtime 34"

fn with_tool(scene: fn()) {
  scenarios.run(main, autostart: false, files: [("short.log", "..x.\n")], scene)
}

fn refusal(message: Str) -> CommandResult {
  CommandResult { exit_code: 2, stderr: "paddle: {message}\n" }
}

test "the log comes from a file or from standard input" with scenarios {
  with_tool(() => {
    expected = run_command("short.log {usual}")
    expect expected.exit_code == 0
    expect expected.stdout.starts_with(
      "Learning from the first 3 packets (30ms), with 1 lost (33.3%).\n"
    )
    expect run_command(usual, input: "1101") == expected
    expect run_command("- {usual}", input: "1101") == expected
  })
}

test "a log that's missing, empty or damaged is refused" with scenarios {
  with_tool(() => {
    expect run_command("nowhere {usual}") == refusal("\"nowhere\": no such file or folder")
    expect run_command(usual, input: each("# nothing\n", "1"))
      == refusal("the log is too short to withhold a stretch and learn from the rest")
    expect run_command(usual, input: "11\n1?") == refusal(
      "line 2, column 2: expected 1 or . for a received packet, or 0 or x for a lost one"
    )
  })
}

// With 3 by 3, a group and its parity meet each dip just once. With 5 by 2, only the odd slots do.
test "the best layouts are listed, and the first is recommended and tested" with scenarios {
  with_tool(() => {
    run = run_command(
      "{usual} --top 2 --withhold 20",
      input: "xxx.........".repeat(20) + "xxxx........".repeat(5),
    )
    expect run.exit_code == 0
    expect run.stdout.ends_with("""
      Layouts
        Tried 17 layouts within 120ms of delay and 34% extra airtime.
        group  spacing  delay  airtime  saved  of lost
            3        3   90ms    33.3%     60   100.0%
            5        2  100ms    20.0%     20    33.3%

      Recommendation
        Groups of 3 readings, spaced 3 slots apart, with one parity packet each.
        That takes 33.3% extra airtime, and a saved reading is at most 90ms late.
        The layout saves 60 of 60 lost readings (100.0%), which leaves 0.0% missing.

      Withheld stretch
        The last 60 packets (600ms), with 20 lost (33.3%).
        The layout saves 10 of 20 lost readings (50.0%), which leaves 16.7% missing.

      """)
  })
}

test "it says why when no parity is recommended" with scenarios {
  with_tool(() => {
    expect run_command(usual, input: "x".repeat(99)).stdout
      .contains("No parity. No layout within the limits would have saved")
    expect run_command(
      "--interval 10ms --max-delay 30ms --max-airtime 25",
      input: "x...".repeat(99),
    ).stdout.contains("No parity. No layout meets both limits")
  })
}

test "a limit that's missing or impossible is refused" with scenarios {
  (options, message) = each(
    ("--max-delay 1s --max-airtime 25", "--interval"),
    ("--interval 0s --max-delay 1s --max-airtime 25", "must be more than 0"),
    ("--interval 1s --max-delay=-1s --max-airtime 25", "--max-delay"),
    ("--interval 1s --max-delay 1s --max-airtime=-1", "can't be negative"),
    ("--interval 1s --max-delay 1s --max-airtime 33.335", "--max-airtime"),
    ("{usual} --withhold 0", "must be from 1 to 99"),
    ("{usual} --withhold 100", "must be from 1 to 99"),
    ("{usual} --top 0", "must be at least 1"),
  )
  with_tool(() => {
    run = run_command("short.log {options}")
    expect run.exit_code == 2 and run.stdout == "" and run.stderr.contains(message)
  })
}

// The log was made with a stroke of 42 slots, and a paddle that loses 92% of its packets
// underwater.
const practice: [u8] = embed "../examples/practice.log"

test "the example in the README" with scenarios {
  with_tool(() => {
    expect run_command("--interval 20ms --max-delay 1s --max-airtime 25", input: practice).stdout
      == """
        Learning from the first 4,500 packets (90s), with 995 lost (22.1%).

        Bursts
          216 bursts, in slots: mean 4.6, median 4, 95th percentile 10, longest 11
             1  69  ##############################
           2-3  34  ###############
           4-7  47  #####################
          8-15  66  #############################

        Rhythm
          71.4 strokes a minute: one every 42.0 slots (0.84s), with a correlation of 0.75.

        Good and bad states
          state  of the time  loses  leaves per slot  mean stay in slots
          good         77.2%   1.1%             3.8%                26.4
          bad          22.8%  93.3%            12.8%                 7.8

        Layouts
          Tried 116 layouts within 1s of delay and 25% extra airtime.
          group  spacing  delay  airtime  saved  of lost
              4        9  720ms    25.0%    743    74.7%
              4       11  880ms    25.0%    721    72.5%
              4       10  800ms    25.0%    709    71.3%
              4        8  640ms    25.0%    677    68.0%
              4       12  960ms    25.0%    585    58.8%

        Recommendation
          Groups of 4 readings, spaced 9 slots apart, with one parity packet each.
          That takes 25.0% extra airtime, and a saved reading is at most 720ms late.
          The layout saves 743 of 995 lost readings (74.7%), which leaves 5.6% missing.

        Withheld stretch
          The last 1,500 packets (30s), with 330 lost (22.0%).
          The layout saves 255 of 330 lost readings (77.3%), which leaves 5.0% missing.

        """
  })
}
