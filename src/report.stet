// Words the results for one log.
import unicode
import ./bursts { Bursts }
import ./channel { Model, State }
import ./layout { Positive }
import ./limits { Limits }
import ./packet_log { PacketLog }
import ./plan { Plan, withheld_stretch_is_ignored }
import ./rhythm { Rhythm }
import ./search { Ranking, Trial }
import ./stretches { Share, Stretch, learning_size }
import ./stroke_range { fastest_stroke, slowest_stroke }
import ./wording {
  Totals, as_percent, counted, layouts_section, losses, outcome, recommendation, section,
  stroke_rate, totals_of,
}

const widest_bar = 30

// Lists at most `top` layouts.
pub fn write(plan: Plan, limits: Limits, top: Positive) -> Text {
  advice(plan.learning, plan.ranking, limits, top)
    + "\n"
    + withheld_section(plan.withheld, plan.ranking.recommended(), limits)
}

// Whatever a log's withheld stretch is changed to, the report is the same up to its last section.
// This is only here to be proved.
pub fn keeps_its_advice(
  log: PacketLog,
  changed: PacketLog,
  limits: Limits,
  withhold: Share,
  top: Positive,
) -> ProofOnly<Bool> {
  proved require log.size == changed.size
  proved require every slot in 0..learning_size(log.size, withhold) {
    log.arrived(slot) == changed.arrived(slot)
  }

  claim result

  (before, after) = (Plan.make(log, limits, withhold), Plan.make(changed, limits, withhold))
  proof withheld_stretch_is_ignored(log, changed, limits, withhold)
  first_advice = advice(before.learning, before.ranking, limits, top)
  last_section = withheld_section(after.withheld, before.ranking.recommended(), limits)
  report = write(after, limits, top)
  proof_only(report == first_advice + "\n" + last_section)
}

// All of the report but its last section. It isn't given the withheld stretch.
fn advice(learning: Stretch, ranking: Ranking, limits: Limits, top: Positive) -> Text {
  totals = totals_of(learning)
  bursts = Bursts.measure(learning.log)
  sections = [
    "Learning from the first {stretch_losses(totals, limits)}\n",
    bursts_section(bursts),
    rhythm_section(rhythm.find(learning.log, bursts, limits.interval), limits.interval),
    model_section(channel.fit(learning.log)),
    layouts_section(ranking, totals.lost, limits, top),
    section("Recommendation", recommendation(ranking, totals, limits, "this log")),
  ]
  sections.join("\n")
}

fn bursts_section(bursts: Bursts) -> Text {
  count = bursts.count()
  if count == 0 { return section("Bursts", "None: no packet was lost.") }

  mean = F64(bursts.lost_packets()) / F64(count)
  figures = [
    "mean {mean.to_fixed(1)}",
    "median {bursts.percentile(50).with_commas()}",
    "95th percentile {bursts.percentile(95).with_commas()}",
    "longest {bursts.percentile(100).with_commas()}",
  ]
  section(
    "Bursts",
    "{counted(count, "burst")}, in slots: {figures.join(", ")}\n{histogram(bursts)}",
  )
}

// Has a row for the lengths 1, 2-3, 4-7 and so on, from the shortest burst's row to the longest's.
fn histogram(bursts: Bursts) -> Text {
  var bands = List<(Text, Int)>(), low = 1
  while low <= bursts.percentile(100) {
    high = 2 * low - 1
    if bursts.count_between(1, high) > 0 {
      label = if low == high { "{low}" } else { "{low}-{high}" }
      bands.push((label, bursts.count_between(low, high)))
    }

    low = high + 1
  }

  most = bands.map(band => band.1).max() else panic("there's a burst")
  rows: List<List<Text>> = bands.map(((label, count)) => {
    [label, count.with_commas(), "#".repeat((widest_bar * count).ceil_div(most))]
  })

  unicode.format_table(rows, [:right, :right])
}

fn rhythm_section(found: Rhythm?, interval: Duration) -> Text {
  stroke = found
    else return section("Rhythm", "None found, in strokes of {fastest_stroke} to {slowest_stroke}.")

  seconds = stroke.period * interval.float_seconds()

  // Other rates can bring the correlation down to zero, or below.
  correlation = stroke.correlation.to_fixed(2).replace("-0.00", "0.00")
  section(
    "Rhythm",
    "{stroke_rate(stroke, interval)} strokes a minute: one every {stroke.period.to_fixed(1)} slots "
      + "({seconds.to_fixed(2)}s), with a correlation of {correlation}.",
  )
}

fn model_section(fitted: Model?) -> Text {
  title = "Good and bad states"
  model = fitted
    else return section(title, "None found: two states explain the log no better than one does.")

  rows: List<List<Text>> = [
    ["state", "of the time", "loses", "leaves per slot", "mean stay in slots"],
    state_row("good", model.good, 1.0 - model.bad_share()),
    state_row("bad", model.bad, model.bad_share()),
  ]
  section(title, unicode.format_table(rows, [:left, :right, :right, :right, :right]))
}

fn state_row(name: Str, state: State, share: F64) -> List<Text> {
  [
    name,
    as_percent(share),
    as_percent(state.loss),
    as_percent(state.leave),
    state.mean_stay().map(stay => stay.to_fixed(1)) else "never left",
  ]
}

fn withheld_section(withheld: Stretch, choice: Trial?, limits: Limits) -> Text {
  // The one section that sees the withheld stretch finds no rate and chooses no layout.
  claim never uses rhythm.find
  claim never uses search.rank

  totals = totals_of(withheld)
  section(
    "Withheld stretch",
    "The last {stretch_losses(totals, limits)}\n{outcome(choice, totals)}",
  )
}

fn stretch_losses(totals: Totals, limits: Limits) -> Text {
  losses(totals, "({time_of(totals.packets, limits.interval)})")
}

// This is worded as a Duration is, but a stretch can last longer than one can hold.
fn time_of(slots: Size, interval: Duration) -> Text {
  micros = i128(interval.micros()) * slots
  if micros < 1_000_000 { return "{interval * slots}" }

  seconds = "{micros / 1_000_000}.{Int(micros % 1_000_000).zero_pad(6)}"
  "{seconds.without_trailing_zeros()}s"
}
