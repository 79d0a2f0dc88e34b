// The times that a report works out from the interval.
import server/scenarios { run_command }
import /src/main { section_of, with_tool }
import /src/plain_report { plain_cut }
import /src/samples { Recipe, text_of }

// Reads a time such as 0.3ms or 1.5s, in microseconds.
fn micros_in(time: Str) -> i128 {
  (number, places) = if time.ends_with("ms") {
    (time.trim_suffix("ms"), 3)
  } else {
    (time.trim_suffix("s"), 6)
  }

  (whole, fraction) = number.cut('.')
  i128.parse(whole + (fraction else "").pad_end(places, '0')) catch _ { panic("it's a time") }
}

test "a very long stretch has its own time" with scenarios {
  options = "--interval 300000000h --max-delay 300000000h --max-airtime 100"
  with_tool(() => {
    output = run_command(options, input: "..x...x.\n").stdout
    expect output.starts_with("Learning from the first 6 packets (6480000000000s), with 1 lost")
    expect section_of(output, "Withheld stretch")[0]
      == "The last 2 packets (2160000000000s), with 1 lost (50.0%)."
  })
}

test "each time that's printed is exactly its slots times the interval" (
  bits: u64,
  scale: u8,
  recipe: Recipe,
) with scenarios {
  // An interval is from 1us to the longest that there is, and any number of digits is as likely.
  interval = each(Int((bits >> 4) >> (Int(scale) % 60)) + 1, (1 << 60) - Int(bits >> 32))
  slots = [false, true, true, true] + recipe.slots()
  cut = plain_cut(slots, 25)
  options = "--interval {interval}us --max-delay {min(interval, 1 << 58) * 4}us --max-airtime 100"
  with_tool(() => {
    output = run_command(options, input: text_of(slots)).stdout
    for (line, packets) in [
      (output[..], cut),
      (section_of(output, "Withheld stretch")[0][..], slots.size - cut),
    ] {
      (_, some(rest)) = line.cut('(') else panic("a stretch has a time")
      expect micros_in(rest.cut(')').0) == i128(interval) * packets
    }

    for row in section_of(output, "Layouts").filter(line => line.ends_with("%")) {
      cells = row.words().list()
      (group, spacing) = (cells[0].to_int() else 0, cells[1].to_int() else 0)
      expect micros_in(cells[2]) == i128(interval) * group * spacing
    }
  })
}
