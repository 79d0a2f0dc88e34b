// The layouts that a report lists and recommends, and their counts, for one log and for a boat.
import server/scenarios { CommandResult, run_command }
import /src/main { refusal, run_boat, section_of, too_short, usual, with_tool }
import /src/plain_report {
  Row, plain_cut, plain_lost, plain_outcome, plain_percent, plain_rows, plain_savings, plain_table,
}
import /src/samples { Boat, Recipe, WholePercent, strokes, text_of }
import /src/stretches { Share }

type DelayMs = Int where 0 <= it <= 150
type FewRows = Int where 1 <= it <= 60

fn expect_plain_report(slots: [Bool], delay_ms: Int, airtime: Int, withhold: Int, top: Int) {
  cut = plain_cut(slots, withhold)
  limits = "--interval 10ms --max-delay {delay_ms}ms --max-airtime {airtime}"
  run = run_command("{limits} --withhold {withhold} --top {top}", input: text_of(slots))
  expect run.exit_code == if cut == 0 { 2 } else { 0 }
  if cut == 0 { return }

  learning: List<List<Bool>> = [slots[..cut]]
  best = expect_plain_advice(run.stdout, learning, plain_rows(learning, delay_ms, airtime), top)
  expect section_of(run.stdout, "Withheld stretch")[1] == plain_outcome([slots[cut..]], best)
}

// Returns the layout that was recommended.
fn expect_plain_advice(output: Str, learning: [List<Bool>], tried: [Row], top: Int) -> Row? {
  listed = tried.first_items(top).filter(row => row.saved > 0)
  lost = learning.sum(slots => plain_lost(slots))
  layouts = section_of(output, "Layouts")
  expect layouts[0].starts_with("Tried {tried.size} layout")
  expect layouts[min(2, layouts.size)..] == listed.map(row => {
    "{row.group} {row.spacing} {10 * row.group * row.spacing}ms {plain_percent(1, row.group)} "
      + "{row.saved} {plain_percent(row.saved, lost)}"
  })

  advice = section_of(output, "Recommendation")
  best = listed.first() else {
    expect advice[0].starts_with("No parity.")
    return none
  }

  expect advice[0].starts_with("Groups of {best.group} reading")
  expect advice[0].contains("spaced {best.spacing} slot")
  expect advice[1].starts_with("That takes {plain_percent(1, best.group)} extra airtime")
  expect advice[1].ends_with("at most {10 * best.group * best.spacing}ms late.")
  expect advice[2] == plain_savings(learning, best)
  best
}

// With 3 by 3, a group and its parity meet each dip just once. With 5 by 2, only the odd slots do.
test "the best layouts are listed, and the first is recommended and tested" with scenarios {
  with_tool(() => {
    run = run_command("{usual} --top 2 --withhold 20", input: strokes(3, 9, 20) + strokes(4, 8, 5))
    expect run.exit_code == 0
    expect run.stdout.ends_with("""
      Layouts
        Tried 17 layouts within 120ms of delay and 34% extra airtime.
        group  spacing  delay  airtime  saved  of lost
            3        3   90ms    33.3%     60   100.0%
            5        2  100ms    20.0%     20    33.3%

      Recommendation
        Groups of 3 readings, spaced 3 slots apart, with one parity packet each.
        That takes 33.3% extra airtime, and a saved reading is at most 90ms late.
        The layout saves 60 of 60 lost readings (100.0%), which leaves 0.0% missing.

      Withheld stretch
        The last 60 packets (600ms), with 20 lost (33.3%).
        The layout saves 10 of 20 lost readings (50.0%), which leaves 16.7% missing.

      """)
  })
}

test "groups of one reading may be recommended, and a tie goes to the least delay" with scenarios {
  expected = """
    Learning from the first 16 packets (320ms), with 5 lost (31.3%).

    Bursts
      2 bursts, in slots: mean 2.5, median 1, 95th percentile 4, longest 4
        1  1  ##############################
      2-3  0
      4-7  1  ##############################

    Rhythm
      None found, in strokes of 250ms to 4s.

    Good and bad states
      None found: two states explain the log no better than one does.

    Layouts
      Tried 10 layouts within 100ms of delay and 100% extra airtime.
      group  spacing  delay  airtime  saved  of lost
          1        3   60ms   100.0%      4    80.0%
          1        4   80ms   100.0%      4    80.0%
          1        5  100ms   100.0%      4    80.0%

    Recommendation
      Groups of 1 reading, spaced 3 slots apart, with one parity packet each.
      That takes 100.0% extra airtime, and a saved reading is at most 60ms late.
      The layout saves 4 of 5 lost readings (80.0%), which leaves 6.3% missing.

    Withheld stretch
      The last 6 packets (120ms), with 0 lost (0.0%).
      There's nothing to save.

    """
  with_tool(() => {
    expect run_command(
      "--interval 20ms --max-delay 100ms --max-airtime 100 --top 3",
      input: ".x...xxxx.............\n",
    ) == CommandResult { exit_code: 0, stdout: expected }
  })
}

test "the report says why when no parity is recommended" with scenarios {
  with_tool(() => {
    expect run_command(usual, input: "x".repeat(99)).stdout
      .contains("No parity. No layout within the limits would have saved")
    expect run_command(
      "--interval 10ms --max-delay 30ms --max-airtime 25",
      input: strokes(1, 3, 99),
    ).stdout.contains("No parity. No layout meets both limits")
  })
}

test "every layout and count that's printed is the plain radio's" (
  recipe: Recipe,
  delay_ms: DelayMs,
  airtime: WholePercent,
  withhold: Share,
  top: FewRows,
) with scenarios {
  with_tool(() => expect_plain_report(recipe.slots(), delay_ms, airtime, withhold, top))
}

test "a log with many ties gets the plain radio's layouts, whatever is withheld" with scenarios {
  ending = each(true, false)
  slots = List.filled_by(200, slot => if slot < 150 { slot % 47 != 5 } else { ending })
  with_tool(() => expect_plain_report(slots, 150, 100, 25, 60))
}

test "every layout and count that's printed for a boat is the plain radios'" (
  boat: Boat,
  delay_ms: DelayMs,
  airtime: WholePercent,
  withhold: Share,
  top: FewRows,
) with scenarios {
  logs = boat.map(recipe => recipe.slots())
  learning = logs.map(slots => copy slots[..plain_cut(slots, withhold)])
  withheld = logs.map(slots => copy slots[plain_cut(slots, withhold)..])
  limits = "--interval 10ms --max-delay {delay_ms}ms --max-airtime {airtime}"
  with_tool(() => {
    run = run_boat(logs, "{limits} --withhold {withhold} --top {top}")
    if learning.find_where(slots => slots.is_empty()) is some(seat) {
      expect run == refusal("\"seat{seat}\": {too_short}")
      return
    }

    best = expect_plain_advice(run.stdout, learning, plain_rows(learning, delay_ms, airtime), top)
    expect section_of(run.stdout, "Recommendation").last_items(logs.size)
      == plain_table(learning, best)

    last_section = section_of(run.stdout, "Withheld stretches")
    expect last_section[1] == plain_outcome(withheld, best)
    expect last_section[3..] == plain_table(withheld, best)
  })
}
