// The report's section on the good and bad states.
import random
import server/scenarios { CommandResult, run_command }
import /src/main { section_of, usual, with_tool }

type StayCount = Int where 2 <= it <= 80

// Returns the rows for the good and the bad state, or neither if there's no model.
fn state_rows(learning: Str) -> List<Text> {
  run = run_command("{usual} --withhold 50", input: learning + learning)
  section_of(run.stdout, "Good and bad states")[1..]
}

test "a sensor that dies, or starts late, has its true share of good time" with scenarios {
  with_tool(() => {
    (alive, dead) = (".".repeat(3000), "x".repeat(1500))
    expect state_rows(alive + dead)
      == ["good 66.7% 0.0% 0.0% 3000.0", "bad 33.3% 100.0% 0.0% never left"]
    expect state_rows(dead + alive)
      == ["good 66.7% 0.0% 0.0% never left", "bad 33.3% 100.0% 0.1% 1500.0"]
  })
}

test "the states' shares are the log's, and no stay is longer than it" (
  seed: u32,
  stays: StayCount,
  starts_bad: Bool,
) with scenarios {
  var rng = random.new(seed), log = ""
  for stay in 0..stays {
    log.add((if (stay % 2 == 0) == starts_bad { "x" } else { "." }).repeat(30 + rng.below(200)))
  }

  with_tool(() => {
    for at, symbol in [".", "x"] {
      row = state_rows(log)[at]
      cells = row.words().list()
      share = cells[1].trim_suffix("%").to_float() else panic("a share is a number")
      expect (share - 100.0 * F64(log.count(symbol)) / F64(log.size)).abs() <= 1.0

      is_left = stays > 2 or log.starts_with(symbol)
      expect row.ends_with("never left") != is_left
      if is_left {
        expect cells[4].to_float() is some(stay) and stay <= F64(log.size)
      }
    }
  })
}

test "a sensor that dies gets a model, even if no layout is within the limits" with scenarios {
  expected = """
    Learning from the first 150 packets (3s), with 50 lost (33.3%).

    Bursts
      1 burst, in slots: mean 50.0, median 50, 95th percentile 50, longest 50
      32-63  1  ##############################

    Rhythm
      None found, in strokes of 250ms to 4s.

    Good and bad states
      state  of the time   loses  leaves per slot  mean stay in slots
      good         66.7%    0.0%             1.0%               100.0
      bad          33.3%  100.0%             0.0%          never left

    Layouts
      Tried 0 layouts within 60ms of delay and 33.33% extra airtime.

    Recommendation
      No parity. No layout meets both limits and is short enough to replay on this log.

    Withheld stretch
      The last 50 packets (1s), with 50 lost (100.0%).
      There's no layout to test.

    """
  with_tool(() => {
    expect run_command(
      "--interval 20ms --max-delay 60ms --max-airtime 33.33",
      input: ".".repeat(100) + "x".repeat(100),
    ) == CommandResult { exit_code: 0, stdout: expected }
  })
}
