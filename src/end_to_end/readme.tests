// The examples that README.md shows.
import server/scenarios { CommandResult, run_command, write_file }
import /src/log_text
import /src/main { mixed, refusal, with_tool }
import /src/samples { unpack }

// The log was made with a stroke of 42 slots, and a paddle that loses 92% of its packets
// underwater.
const practice: [u8] = embed "../../examples/practice.log"

const example_logs = embed "../../examples/"

test "the example in the README" with scenarios {
  with_tool(() => {
    expect run_command("--interval 20ms --max-delay 1s --max-airtime 25", input: practice).stdout
      == """
        Learning from the first 4,500 packets (90s), with 995 lost (22.1%).

        Bursts
          216 bursts, in slots: mean 4.6, median 4, 95th percentile 10, longest 11
             1  69  ##############################
           2-3  34  ###############
           4-7  47  #####################
          8-15  66  #############################

        Rhythm
          71.4 strokes a minute: one every 42.0 slots (0.84s), with a correlation of 0.75.

        Good and bad states
          state  of the time  loses  leaves per slot  mean stay in slots
          good         77.2%   1.1%             3.8%                26.4
          bad          22.8%  93.3%            12.8%                 7.8

        Layouts
          Tried 116 layouts within 1s of delay and 25% extra airtime.
          group  spacing  delay  airtime  saved  of lost
              4        9  720ms    25.0%    743    74.7%
              4       11  880ms    25.0%    721    72.5%
              4       10  800ms    25.0%    709    71.3%
              4        8  640ms    25.0%    677    68.0%
              4       12  960ms    25.0%    585    58.8%

        Recommendation
          Groups of 4 readings, spaced 9 slots apart, with one parity packet each.
          That takes 25.0% extra airtime, and a saved reading is at most 720ms late.
          The layout saves 743 of 995 lost readings (74.7%), which leaves 5.6% missing.

        Withheld stretch
          The last 1,500 packets (30s), with 330 lost (22.0%).
          The layout saves 255 of 330 lost readings (77.3%), which leaves 5.0% missing.

        """
  })
}

test "a spreadsheet's export of the example in the README is refused" with scenarios {
  cells = unpack(log_text.parse(practice)).map(arrived => if arrived { "1.0" } else { "0.0" })
  with_tool(() => {
    expect run_command("--interval 20ms --max-delay 1s --max-airtime 25", input: cells.join("\n"))
      == refusal("line 1, column 2: {mixed}")
  })
}

test "the boat in the README" with scenarios {
  logs = "examples/seat1.log examples/seat2.log examples/seat3.log"
  expected = """
    Learning from the first 6,300 packets of 3 logs, with 1,179 lost (18.7%).

    Each paddle alone
      log                 longest burst  strokes a minute  group  spacing  saved
      examples/seat1.log              4              71.4      4        4    208
      examples/seat2.log              9              71.4      4        9    397
      examples/seat3.log             13              71.4      4       10    249
      A layout for each paddle would save 854 readings in all.

    Layouts
      Tried 116 layouts within 1s of delay and 25% extra airtime.
      group  spacing  delay  airtime  saved  of lost
          4        9  720ms    25.0%    824    69.9%
          4       11  880ms    25.0%    776    65.8%
          4       10  800ms    25.0%    767    65.1%
          4        8  640ms    25.0%    744    63.1%
          4       12  960ms    25.0%    740    62.8%

    Recommendation
      Groups of 4 readings, spaced 9 slots apart, with one parity packet each.
      That takes 25.0% extra airtime, and a saved reading is at most 720ms late.
      The layout saves 824 of 1,179 lost readings (69.9%), which leaves 5.6% missing.
      log                 packets  lost  saved  missing
      examples/seat1.log    2,250   225    205     0.9%
      examples/seat2.log    2,250   467    397     3.1%
      examples/seat3.log    1,800   487    222    14.7%

    Withheld stretches
      The last 2,100 packets of 3 logs, with 385 lost (18.3%).
      The layout saves 260 of 385 lost readings (67.5%), which leaves 6.0% missing.
      log                 packets  lost  saved  missing
      examples/seat1.log      750    70     63     0.9%
      examples/seat2.log      750   156    126     4.0%
      examples/seat3.log      600   159     71    14.7%

    """
  with_tool(() => {
    for (name, contents) in example_logs { write_file("examples/{name}", contents) }
    expect run_command("{logs} --interval 20ms --max-delay 1s --max-airtime 25")
      == CommandResult { exit_code: 0, stdout: expected }
  })
}

test "the faulty sensor in the README" with scenarios {
  logs = "examples/seat1.log examples/seat2.log examples/seat3.log"
  beginning = """
    Left out
      1 log lost more than 25% of the packets before the withheld stretch.
      log                 loses
      examples/seat3.log  27.1%

    Learning from the first 4,500 packets of 2 logs, with 692 lost (15.4%).

    """
  with_tool(() => {
    for (name, contents) in example_logs { write_file("examples/{name}", contents) }
    run = run_command("{logs} --interval 20ms --max-delay 1s --max-airtime 25 --max-loss 25")
    expect run.stdout.starts_with(beginning)
  })
}
