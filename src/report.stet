// Words the results for the terminal.
import unicode
import ./bursts { Bursts }
import ./packet_log { PacketLog }

const widest_bar = 30

pub fn summary(log: PacketLog) -> Text {
  lost = log.lost_count()
  "{counted(log.size, "packet")}, {lost.with_commas()} lost ({percent(lost, log.size)})\n"
}

pub fn bursts_section(bursts: Bursts) -> Text {
  count = bursts.count()
  if count == 0 { return section("Bursts", "None: no packet was lost.") }

  mean = F64(bursts.lost_packets()) / F64(count)
  figures = [
    "mean {mean.to_fixed(1)}",
    "median {bursts.percentile(50).with_commas()}",
    "95th percentile {bursts.percentile(95).with_commas()}",
    "longest {bursts.percentile(100).with_commas()}",
  ]
  section(
    "Bursts",
    "{counted(count, "burst")}, in slots: {figures.join(", ")}\n{histogram(bursts)}",
  )
}

// Has a row for the lengths 1, 2-3, 4-7 and so on, from the shortest burst's row to the longest's.
fn histogram(bursts: Bursts) -> Text {
  var bands = List<(Text, Int)>(), low = 1
  while low <= bursts.percentile(100) {
    high = 2 * low - 1
    if bursts.count_between(1, high) > 0 {
      label = if low == high { "{low}" } else { "{low}-{high}" }
      bands.push((label, bursts.count_between(low, high)))
    }

    low = high + 1
  }

  most = bands.map(band => band.1).max() else panic("there's a burst")
  rows: List<List<Text>> = bands.map(((label, count)) => {
    [label, count.with_commas(), "#".repeat((widest_bar * count).ceil_div(most))]
  })

  unicode.format_table(rows, [:right, :right])
}

fn section(title: Str, body: Str) -> Text {
  "\n{title}\n" + body.lines().map(line => "  {line.trim_end()}\n").join("")
}

fn counted(count: Int, noun: Str) -> Text {
  "{count.with_commas()} {noun}{if count == 1 { "" } else { "s" }}"
}

fn percent(part: Int, whole: Int) -> Text {
  require whole > 0

  "{(100.0 * F64(part) / F64(whole)).to_fixed(1)}%"
}
