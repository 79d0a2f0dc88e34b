// Words the results for two logs or more.
import unicode
import ./boat_plan { BoatPlan, NamedStretch }
import ./boat_search { Comparison }
import ./bursts { Bursts }
import ./layout { Positive }
import ./limits { Limits }
import ./packet_log { NamedLog, PacketLog }
import ./rhythm
import ./search { Trial }
import ./stretches { Share }
import ./wording {
  Totals, counted, layouts_section, losses, outcome, percent, recommendation, section, shown_name,
  stroke_rate, totals_of,
}

pub fn write(plan: BoatPlan, limits: Limits, top: Positive) -> Text {
  boat_advice(plan.learning, plan.comparison, limits, top)
    + "\n"
    + boat_withheld_section(plan.withheld, plan.comparison.together.recommended())
}

// Whatever the withheld stretches are changed to, the report is the same up to its last section.
// This is only here to be proved.
pub fn boat_keeps_its_advice(
  logs: [NamedLog],
  changed: [NamedLog],
  limits: Limits,
  withhold: Share,
  top: Positive,
) -> ProofOnly<Bool> {
  proved require boat_plan.learn_the_same(logs, changed, withhold)
  claim result

  before = BoatPlan.make(logs, limits, withhold)
  after = BoatPlan.make(changed, limits, withhold)
  proof boat_plan.withheld_stretches_are_ignored(logs, changed, limits, withhold)
  first_advice = boat_advice(before.learning, before.comparison, limits, top)
  choice = before.comparison.together.recommended()
  last_section = boat_withheld_section(after.withheld, choice)
  report = write(after, limits, top)
  proof_only(report == first_advice + "\n" + last_section)
}

// All of the report but its last section. It isn't given the withheld stretches.
fn boat_advice(
  learning: [NamedStretch],
  comparison: Comparison,
  limits: Limits,
  top: Positive,
) -> Text {
  totals = boat_totals(learning)
  recommended = recommendation(comparison.together, totals, limits, "these logs")
  sections = [
    "Learning from the first {boat_losses(learning)}\n",
    alone_section(learning, comparison.alone, limits.interval),
    layouts_section(comparison.together, totals.lost, limits, top),
    section("Recommendation", "{recommended}\n{stretches_table(learning)}"),
  ]
  sections.join("\n")
}

fn alone_section(learning: [NamedStretch], choices: [Trial?], interval: Duration) -> Text {
  var rows: List<List<Text>> = [
    ["log", "longest burst", "strokes a minute", "group", "spacing", "saved"],
  ]
  for at, named in learning {
    rows.push(alone_row(named.name, named.stretch.log, choices[at], interval))
  }

  saved = counted(choices.sum(choice => choice?.saved else 0), "reading")
  section(
    "Each paddle alone",
    unicode.format_table(rows, [:left, :right, :right, :right, :right, :right])
      + "A layout for each paddle would save {saved} in all.",
  )
}

fn alone_row(name: Str, log: PacketLog, choice: Trial?, interval: Duration) -> List<Text> {
  bursts = Bursts.measure(log)
  [
    shown_name(name),
    if bursts.count() == 0 { "0" } else { bursts.percentile(100).with_commas() },
    rhythm.find(log, bursts, interval).map(stroke => stroke_rate(stroke, interval)) else "-",
    choice.map(best => "{best.layout.group}") else "-",
    choice.map(best => "{best.layout.spacing}") else "-",
    (choice?.saved else 0).with_commas(),
  ]
}

fn boat_withheld_section(withheld: [NamedStretch], choice: Trial?) -> Text {
  // The one section that sees the withheld stretches finds no rate and chooses no layout.
  claim never uses rhythm.find
  claim never uses search.rank

  section(
    "Withheld stretches",
    "The last {boat_losses(withheld)}\n{outcome(choice, boat_totals(withheld))}\n"
      + stretches_table(withheld),
  )
}

fn stretches_table(stretches: [NamedStretch]) -> Text {
  var rows: List<List<Text>> = [["log", "packets", "lost", "saved", "missing"]]
  for named in stretches {
    Totals { packets, lost, saved } = totals_of(named.stretch)
    rows.push([
      shown_name(named.name),
      packets.with_commas(),
      lost.with_commas(),
      saved.with_commas(),
      percent(lost - saved, packets),
    ])
  }

  unicode.format_table(rows, [:left, :right, :right, :right, :right])
}

fn boat_losses(stretches: [NamedStretch]) -> Text {
  losses(boat_totals(stretches), "of {counted(stretches.size, "log")}")
}

fn boat_totals(stretches: [NamedStretch]) -> Totals {
  claim result.saved == boat_plan.saved_in(stretches)

  Totals {
    packets: stretches.sum(named => named.stretch.log.size),
    lost: stretches.sum(named => named.stretch.log.lost_count()),
    saved: stretches.sum(named => named.stretch.saved),
  }
}
