// Which logs the command reads, and which it refuses.
import server/scenarios { CommandResult, run_command }
import /src/main { columns, mixed, refusal, too_short, unknown_symbol, usual, with_tool }

test "the log comes from a file or from standard input" with scenarios {
  with_tool(() => {
    expected = run_command("short.log {usual}")
    expect expected.exit_code == 0
    expect expected.stdout.starts_with(
      "Learning from the first 3 packets (30ms), with 1 lost (33.3%).\n"
    )
    expect run_command(usual, input: "1101") == expected
    expect run_command("- {usual}", input: "1101") == expected
  })
}

test "a log that's missing, empty or damaged is refused" with scenarios {
  with_tool(() => {
    expect run_command("nowhere {usual}") == refusal("\"nowhere\": no such file or folder")
    expect run_command(usual, input: each("# nothing\n", "1")) == refusal(too_short)
    expect run_command(usual, input: "11\n1?") == refusal("line 2, column 2: {unknown_symbol}")
  })
}

test "a log is refused at its first packet in the other spelling" with scenarios {
  (input, place) = each(
    ("1.0\n1.0\n0.0\n1.0\n1.0\n1.0\n0.0\n1.0\n", "line 1, column 2"),
    ("# status bytes\r\n  0x01 0x01 0x00 0x01\r\n", "line 2, column 4"),
    ("..x...X.\r....x...\r...1\r", "line 3, column 4"),
    ("1101\n11x1\n11?1\n", "line 2, column 3"),
  )
  with_tool(() => {
    expect run_command(usual, input: input) == refusal("{place}: {mixed}")
  })
}

test "a spreadsheet with a column for each paddle is refused" with scenarios {
  input = "1\t1\r\n0\t1\r\n1\t1\r\n1\t0\r\n1\t1\r\n1\t1\r\n0\t1\r\n1\t1\r\n"
  with_tool(() => {
    expect run_command(usual, input: input) == refusal("line 1, column 3: {columns}")
  })
}

test "a comment that ends with an unusual line break is refused" with scenarios {
  (input, place) = each(
    ("..x.....\n# turn\u{2028}xxxx..x.\n", "line 2, column 7"),
    ("11011111\n11011111 # rest\u{85} 0000\n1.1\n", "line 2, column 16"),
  )
  with_tool(() => {
    expect run_command(usual, input: input)
      == refusal("{place}: unusual line break: end each line with LF, CR LF or CR")
  })
}

test "the same packets get the same report, whatever their spelling and comments" with scenarios {
  input = each(
    "# Åsa, 龍舟, box 2… x.x\n1011 1101\n1111 0111 # max. rate\n",
    "# firmware 1.0\n.x.. ..X.\n.... x... # 10 strokes\n",
    "# seat\t1\t0\n\t1011 1101\t\r\t\t1111 0111\t# 1\t0\n",
  )
  expected = """
    Learning from the first 12 packets (240ms), with 2 lost (16.7%).

    Bursts
      2 bursts, in slots: mean 1.0, median 1, 95th percentile 1, longest 1
      1  2  ##############################

    Rhythm
      None found, in strokes of 250ms to 4s.

    Good and bad states
      None found: two states explain the log no better than one does.

    Layouts
      Tried 4 layouts within 80ms of delay and 50% extra airtime.
      group  spacing  delay  airtime  saved  of lost
          4        1   80ms    25.0%      2   100.0%
          3        1   60ms    33.3%      2   100.0%
          2        1   40ms    50.0%      2   100.0%
          2        2   80ms    50.0%      2   100.0%

    Recommendation
      Groups of 4 readings, spaced 1 slot apart, with one parity packet each.
      That takes 25.0% extra airtime, and a saved reading is at most 80ms late.
      The layout saves 2 of 2 lost readings (100.0%), which leaves 0.0% missing.

    Withheld stretch
      The last 4 packets (80ms), with 1 lost (25.0%).
      The layout saves 0 of 1 lost reading (0.0%), which leaves 25.0% missing.

    """
  with_tool(() => {
    expect run_command("--interval 20ms --max-delay 80ms --max-airtime 50", input: input)
      == CommandResult { exit_code: 0, stdout: expected }
  })
}

test "a log with a byte order mark, CR LF and no losses gets a whole report" with scenarios {
  expected = """
    Learning from the first 12 packets (240ms), with 0 lost (0.0%).

    Bursts
      None: no packet was lost.

    Rhythm
      None found, in strokes of 250ms to 4s.

    Good and bad states
      None found: two states explain the log no better than one does.

    Layouts
      Tried 4 layouts within 80ms of delay and 50% extra airtime.

    Recommendation
      No parity. No layout within the limits would have saved a reading.

    Withheld stretch
      The last 4 packets (80ms), with 0 lost (0.0%).
      There's no layout to test.

    """
  with_tool(() => {
    expect run_command(
      "--interval 20ms --max-delay 80ms --max-airtime 50",
      input: "\u{feff}11111111\r\n11111111\r\n",
    ) == CommandResult { exit_code: 0, stdout: expected }
  })
}
