// The plain model of a report's layouts and counts, on slots of 10ms. It's built on the plain
// radio, and shares no code with the program.
import ./plain_radio { transmit }

pub data Row { group: Int, spacing: Int, saved: Int }

pub fn plain_lost(slots: [Bool]) -> Int { slots.count(arrived => not arrived) }

fn plain_saved(logs: [List<Bool>], group: Int, spacing: Int) -> Int {
  logs.sum(slots => transmit(slots, group, spacing).saved)
}

// Returns the size of the learning stretch.
pub fn plain_cut(slots: [Bool], withhold: Int) -> Int {
  slots.size - (slots.size * withhold).ceil_div(100)
}

// Each packet of the withheld stretch is lost if it had arrived, and arrives if it had been lost.
pub fn flip_withheld(slots: [Bool], withhold: Int = 25) -> List<Bool> {
  cut = plain_cut(slots, withhold)
  List.filled_by(slots.size, slot => slots[slot] == (slot < cut))
}

// Returns every layout that fits the longest log, on slots of 10ms, with the best first.
pub fn plain_rows(logs: [List<Bool>], delay_ms: Int, airtime: Int) -> List<Row> {
  longest = logs.map(slots => slots.size).max() else panic("there's a log")
  var rows = List<Row>()
  for group in reverse 1..=15 {
    for spacing in 1..=15 {
      delay = group * spacing
      if 10 * delay <= delay_ms and group * airtime >= 100 and delay < longest {
        rows.push(Row { group, spacing, saved: plain_saved(logs, group, spacing) })
      }
    }
  }

  // The sort is stable, so the loops' order breaks the ties.
  rows.sorted_by(row => -row.saved)
}

pub fn plain_percent(part: Int, whole: Int) -> Text {
  "{(100.0 * (F64(part) / F64(whole))).to_fixed(1)}%"
}

pub fn plain_savings(logs: [List<Bool>], row: Row) -> Text {
  (packets, lost) = (logs.sum(slots => slots.size), logs.sum(slots => plain_lost(slots)))
  saved = plain_saved(logs, row.group, row.spacing)
  if lost == 0 { return "There's nothing to save." }
  "The layout saves {saved} of {lost.with_noun("lost reading", "lost readings")} "
    + "({plain_percent(saved, lost)}), which leaves {plain_percent(lost - saved, packets)} missing."
}

pub fn plain_outcome(withheld: [List<Bool>], best: Row?) -> Text {
  best.map(row => plain_savings(withheld, row)) else "There's no layout to test."
}

// Returns a row for each of a boat's logs, which are named seat0, seat1 and so on.
pub fn plain_table(stretches: [List<Bool>], best: Row?) -> List<Text> {
  List.filled_by(stretches.size, seat => {
    slots = stretches[seat]
    lost = plain_lost(slots)
    saved = best.map(row => transmit(slots, row.group, row.spacing).saved) else 0
    "seat{seat} {slots.size} {lost} {saved} {plain_percent(lost - saved, slots.size)}"
  })
}
