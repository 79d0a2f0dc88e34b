// Words the results for the terminal.
import unicode
import ./boat_plan { BoatPlan }
import ./boat_search { Comparison }
import ./bursts { Bursts }
import ./channel { Model, State }
import ./layout { Layout, Positive }
import ./limits { Hundredths, Limits }
import ./packet_log { PacketLog }
import ./plan { Plan, withheld_stretch_is_ignored }
import ./rhythm { Rhythm }
import ./roster { LeftOut, LossLimit }
import ./search { Ranking, Trial }
import ./stretches { Share, Stretch, learning_size }
import ./stroke_range { fastest_stroke, slowest_stroke }

part boat_report

const widest_bar = 30

// The counts of one stretch, or of several together.
data Totals { packets: Int, lost: Int, saved: Int }

fn totals_of(stretch: Stretch) -> Totals {
  Totals { packets: stretch.log.size, lost: stretch.log.lost_count(), saved: stretch.saved }
}

// Lists at most `top` layouts.
pub fn write(plan: Plan, limits: Limits, top: Positive) -> Text {
  advice(plan.learning, plan.ranking, limits, top)
    + "\n"
    + withheld_section(plan.withheld, plan.ranking.recommended(), limits)
}

// Whatever a log's withheld stretch is changed to, the report is the same up to its last section.
// This is only here to be proved.
pub fn keeps_its_advice(
  log: PacketLog,
  changed: PacketLog,
  limits: Limits,
  withhold: Share,
  top: Positive,
) -> ProofOnly<Bool> {
  proved require log.size == changed.size
  proved require every slot in 0..learning_size(log.size, withhold) {
    log.arrived(slot) == changed.arrived(slot)
  }

  claim result

  (before, after) = (Plan.make(log, limits, withhold), Plan.make(changed, limits, withhold))
  proof withheld_stretch_is_ignored(log, changed, limits, withhold)
  first_advice = advice(before.learning, before.ranking, limits, top)
  last_section = withheld_section(after.withheld, before.ranking.recommended(), limits)
  report = write(after, limits, top)
  proof_only(report == first_advice + "\n" + last_section)
}

// All of the report but its last section. It isn't given the withheld stretch.
fn advice(learning: Stretch, ranking: Ranking, limits: Limits, top: Positive) -> Text {
  totals = totals_of(learning)
  bursts = Bursts.measure(learning.log)
  sections = [
    "Learning from the first {stretch_losses(totals, limits)}\n",
    bursts_section(bursts),
    rhythm_section(rhythm.find(learning.log, bursts, limits.interval), limits.interval),
    model_section(channel.fit(learning.log)),
    layouts_section(ranking, totals.lost, limits, top),
    section("Recommendation", recommendation(ranking, totals, limits, "this log")),
  ]
  sections.join("\n")
}

// This goes in front of a report, so it ends with a blank line.
pub fn left_out_section(left_out: [LeftOut], max_loss: LossLimit) -> Text {
  claim result.is_empty() == left_out.is_empty()

  if left_out.is_empty() { return "" }

  var rows: List<List<Text>> = [["log", "loses"]]
  for log in left_out {
    rows.push([shown_name(log.name), percent(log.lost, log.packets)])
  }

  reason = "{counted(left_out.size, "log")} {over_limit(max_loss)}."
  section("Left out", "{reason}\n{unicode.format_table(rows, [:left, :right])}") + "\n"
}

pub fn over_limit(max_loss: LossLimit) -> Text {
  "lost more than {shown_limit(max_loss)} of the packets before the withheld stretch"
}

fn bursts_section(bursts: Bursts) -> Text {
  count = bursts.count()
  if count == 0 { return section("Bursts", "None: no packet was lost.") }

  mean = F64(bursts.lost_packets()) / F64(count)
  figures = [
    "mean {mean.to_fixed(1)}",
    "median {bursts.percentile(50).with_commas()}",
    "95th percentile {bursts.percentile(95).with_commas()}",
    "longest {bursts.percentile(100).with_commas()}",
  ]
  section(
    "Bursts",
    "{counted(count, "burst")}, in slots: {figures.join(", ")}\n{histogram(bursts)}",
  )
}

// Has a row for the lengths 1, 2-3, 4-7 and so on, from the shortest burst's row to the longest's.
fn histogram(bursts: Bursts) -> Text {
  var bands = List<(Text, Int)>(), low = 1
  while low <= bursts.percentile(100) {
    high = 2 * low - 1
    if bursts.count_between(1, high) > 0 {
      label = if low == high { "{low}" } else { "{low}-{high}" }
      bands.push((label, bursts.count_between(low, high)))
    }

    low = high + 1
  }

  most = bands.map(band => band.1).max() else panic("there's a burst")
  rows: List<List<Text>> = bands.map(((label, count)) => {
    [label, count.with_commas(), "#".repeat((widest_bar * count).ceil_div(most))]
  })

  unicode.format_table(rows, [:right, :right])
}

fn rhythm_section(found: Rhythm?, interval: Duration) -> Text {
  stroke = found
    else return section("Rhythm", "None found, in strokes of {fastest_stroke} to {slowest_stroke}.")

  seconds = stroke.period * interval.float_seconds()

  // Other rates can bring the correlation down to zero, or below.
  correlation = stroke.correlation.to_fixed(2).replace("-0.00", "0.00")
  section(
    "Rhythm",
    "{stroke_rate(stroke, interval)} strokes a minute: one every {stroke.period.to_fixed(1)} slots "
      + "({seconds.to_fixed(2)}s), with a correlation of {correlation}.",
  )
}

// In strokes a minute.
fn stroke_rate(stroke: Rhythm, interval: Duration) -> Text {
  (60.0 / (stroke.period * interval.float_seconds())).to_fixed(1)
}

fn model_section(fitted: Model?) -> Text {
  title = "Good and bad states"
  model = fitted
    else return section(title, "None found: two states explain the log no better than one does.")

  rows: List<List<Text>> = [
    ["state", "of the time", "loses", "leaves per slot", "mean stay in slots"],
    state_row("good", model.good, 1.0 - model.bad_share()),
    state_row("bad", model.bad, model.bad_share()),
  ]
  section(title, unicode.format_table(rows, [:left, :right, :right, :right, :right]))
}

fn state_row(name: Str, state: State, share: F64) -> List<Text> {
  [
    name,
    as_percent(share),
    as_percent(state.loss),
    as_percent(state.leave),
    state.mean_stay().map(stay => stay.to_fixed(1)) else "never left",
  ]
}

fn layouts_section(ranking: Ranking, lost: Int, limits: Limits, top: Positive) -> Text {
  airtime = shown_limit(limits.max_airtime)
  layouts = counted(ranking.trials.size, "layout")
  tried = "Tried {layouts} within {limits.max_delay} of delay and {airtime} extra airtime."
  shown = ranking.trials.first_items(top).filter(trial => trial.saved > 0)
  if shown.is_empty() { return section("Layouts", tried) }

  var rows: List<List<Text>> = [["group", "spacing", "delay", "airtime", "saved", "of lost"]]
  for trial in shown {
    rows.push([
      "{trial.layout.group}",
      "{trial.layout.spacing}",
      "{delay(trial.layout, limits)}",
      percent(1, trial.layout.group),
      trial.saved.with_commas(),
      percent(trial.saved, lost),
    ])
  }

  section("Layouts", "{tried}\n{unicode.format_table(rows, [unicode.Align.right; 6])}")
}

// `source` is what to call the log or the logs.
fn recommendation(ranking: Ranking, totals: Totals, limits: Limits, source: Str) -> Text {
  if ranking.recommended() is some(best) {
    describe(best.layout, limits) + savings(totals)
  } else if ranking.trials.is_empty() {
    "No parity. No layout meets both limits and is short enough to replay on {source}."
  } else {
    "No parity. No layout within the limits would have saved a reading."
  }
}

fn withheld_section(withheld: Stretch, choice: Trial?, limits: Limits) -> Text {
  // The one section that sees the withheld stretch finds no rate and chooses no layout.
  claim never uses rhythm.find
  claim never uses search.rank

  totals = totals_of(withheld)
  section(
    "Withheld stretch",
    "The last {stretch_losses(totals, limits)}\n{outcome(choice, totals)}",
  )
}

fn outcome(choice: Trial?, totals: Totals) -> Text {
  if choice is none { "There's no layout to test." } else { savings(totals) }
}

fn describe(layout: Layout, limits: Limits) -> Text {
  readings = counted(layout.group, "reading")
  slots = counted(layout.spacing, "slot")
  airtime = percent(1, layout.group)
  wait = delay(layout, limits)
  "Groups of {readings}, spaced {slots} apart, with one parity packet each.\n"
    + "That takes {airtime} extra airtime, and a saved reading is at most {wait} late.\n"
}

fn stretch_losses(totals: Totals, limits: Limits) -> Text {
  losses(totals, "({time_of(totals.packets, limits.interval)})")
}

// `extent` follows the number of packets, as "(90s)" or "of 3 logs" does.
fn losses(totals: Totals, extent: Str) -> Text {
  Totals { packets, lost, .. } = totals
  "{counted(packets, "packet")} {extent}, "
    + "with {lost.with_commas()} lost ({percent(lost, packets)})."
}

// This is worded as a Duration is, but a stretch can last longer than one can hold.
fn time_of(slots: Size, interval: Duration) -> Text {
  micros = i128(interval.micros()) * slots
  if micros < 1_000_000 { return "{interval * slots}" }

  seconds = "{micros / 1_000_000}.{Int(micros % 1_000_000).zero_pad(6)}"
  "{seconds.without_trailing_zeros()}s"
}

fn savings(totals: Totals) -> Text {
  Totals { packets, lost, saved } = totals
  if lost == 0 { return "There's nothing to save." }
  "The layout saves {saved.with_commas()} of {counted(lost, "lost reading")} "
    + "({percent(saved, lost)}), which leaves {percent(lost - saved, packets)} missing."
}

fn delay(layout: Layout, limits: Limits) -> Duration { limits.interval * layout.delay_slots() }

// Returns whole lines, with no blank one before or after them.
fn section(title: Str, body: Str) -> Text {
  "{title}\n" + body.lines().map(line => "  {line.trim_end()}\n").join("")
}

fn counted(count: Int, noun: Str) -> Text {
  "{count.with_commas()} {noun}{if count == 1 { "" } else { "s" }}"
}

fn shown_limit(limit: Hundredths) -> Text { "{limit.text().without_trailing_zeros()}%" }

fn percent(part: Int, whole: Int) -> Text {
  require whole > 0

  as_percent(F64(part) / F64(whole))
}

fn as_percent(share: F64) -> Text { "{(100.0 * share).to_fixed(1)}%" }
