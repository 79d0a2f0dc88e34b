// The sections, sentences and figures that the reports share.
import unicode
import ./layout { Layout, Positive }
import ./limits { Hundredths, Limits }
import ./rhythm { Rhythm }
import ./search { Ranking, Trial }
import ./stretches { Stretch }

// The counts of one stretch, or of several together.
pub data Totals { packets: Int, lost: Int, saved: Int }

pub fn totals_of(stretch: Stretch) -> Totals {
  Totals { packets: stretch.log.size, lost: stretch.log.lost_count(), saved: stretch.saved }
}

// Returns whole lines, with no blank one before or after them.
pub fn section(title: Str, body: Str) -> Text {
  "{title}\n" + body.lines().map(line => "  {line.trim_end()}\n").join("")
}

pub fn layouts_section(ranking: Ranking, lost: Int, limits: Limits, top: Positive) -> Text {
  airtime = shown_limit(limits.max_airtime)
  layouts = counted(ranking.trials.size, "layout")
  tried = "Tried {layouts} within {limits.max_delay} of delay and {airtime} extra airtime."
  shown = ranking.trials.first_items(top).filter(trial => trial.saved > 0)
  if shown.is_empty() { return section("Layouts", tried) }

  var rows: List<List<Text>> = [["group", "spacing", "delay", "airtime", "saved", "of lost"]]
  for trial in shown {
    rows.push([
      "{trial.layout.group}",
      "{trial.layout.spacing}",
      "{delay(trial.layout, limits)}",
      percent(1, trial.layout.group),
      trial.saved.with_commas(),
      percent(trial.saved, lost),
    ])
  }

  section("Layouts", "{tried}\n{unicode.format_table(rows, [unicode.Align.right; 6])}")
}

// `source` is what to call the log or the logs.
pub fn recommendation(ranking: Ranking, totals: Totals, limits: Limits, source: Str) -> Text {
  if ranking.recommended() is some(best) {
    describe(best.layout, limits) + savings(totals)
  } else if ranking.trials.is_empty() {
    "No parity. No layout meets both limits and is short enough to replay on {source}."
  } else {
    "No parity. No layout within the limits would have saved a reading."
  }
}

fn describe(layout: Layout, limits: Limits) -> Text {
  readings = counted(layout.group, "reading")
  slots = counted(layout.spacing, "slot")
  airtime = percent(1, layout.group)
  wait = delay(layout, limits)
  "Groups of {readings}, spaced {slots} apart, with one parity packet each.\n"
    + "That takes {airtime} extra airtime, and a saved reading is at most {wait} late.\n"
}

fn delay(layout: Layout, limits: Limits) -> Duration { limits.interval * layout.delay_slots() }

// `extent` follows the number of packets, as "(90s)" or "of 3 logs" does.
pub fn losses(totals: Totals, extent: Str) -> Text {
  Totals { packets, lost, .. } = totals
  "{counted(packets, "packet")} {extent}, "
    + "with {lost.with_commas()} lost ({percent(lost, packets)})."
}

// Says how the chosen layout did in a test.
pub fn outcome(choice: Trial?, totals: Totals) -> Text {
  if choice is none { "There's no layout to test." } else { savings(totals) }
}

fn savings(totals: Totals) -> Text {
  Totals { packets, lost, saved } = totals
  if lost == 0 { return "There's nothing to save." }
  "The layout saves {saved.with_commas()} of {counted(lost, "lost reading")} "
    + "({percent(saved, lost)}), which leaves {percent(lost - saved, packets)} missing."
}

// In strokes a minute.
pub fn stroke_rate(stroke: Rhythm, interval: Duration) -> Text {
  (60.0 / (stroke.period * interval.float_seconds())).to_fixed(1)
}

pub fn counted(count: Int, noun: Str) -> Text {
  "{count.with_commas()} {noun}{if count == 1 { "" } else { "s" }}"
}

pub fn shown_name(name: Str) -> Text {
  var shown = ""
  for char in name.chars {
    shown.push_char(if char.is_unsafe_to_print() { '?' } else { char })
  }

  shown
}

pub fn shown_limit(limit: Hundredths) -> Text { "{limit.text().without_trailing_zeros()}%" }

pub fn percent(part: Int, whole: Int) -> Text {
  require whole > 0

  as_percent(F64(part) / F64(whole))
}

pub fn as_percent(share: F64) -> Text { "{(100.0 * share).to_fixed(1)}%" }
