# Notes

## Open questions
None.

## Rules that must always hold
1. The number of readings that a layout is said to save is exactly what a receiver would have
   rebuilt from that log.
2. A parity packet that was lost saves nothing.
3. The recommended layout never makes us wait longer, or use more airtime, than we said.
4. No layout that was tried, and that meets both limits, saves more than the recommended one.
5. Nothing in the withheld stretch changes which layout is recommended.
6. A log that can't be understood is refused, and never read as some other log.
7. When we paddle steady pieces of 30 seconds or more, the rate shown is one that we paddled,
   within the limits that README.md gives.
8. Nothing in the withheld stretch changes the rate shown.
9. The same packets get the same report, in either spelling.
10. What a layout is said to save for the boat is exactly the sum of what each paddle's receiver
    would have rebuilt, and no layout within the limits has a larger sum than the recommended one.
11. The order of the logs changes nothing in a report but the order of the logs' rows.
12. Nothing in any log's withheld stretch changes which logs are left out, or the report before its
    last section.
13. After `Left out`, the report is word for word what the remaining logs would get by themselves,
    without `--max-loss`.
14. No log drops out silently: in a report, each is either counted or listed as left out, and never
    both.

## Other rules
- The sensor sends one reading in every slot. A parity packet is an extra packet in a slot, and
  shares that slot's fate, so every layout is judged on the same readings.
- The airtime limit is an average: the parity packets, as a share of the readings. No slot ever has
  more than one parity packet.
- A log has one symbol for each packet, for one sensor that sends at a steady rate.
- A tie goes to the layout with less airtime, and then to the one with less delay.
- If no layout fits the limits, or none saves a reading, the advice is "No parity", and the exit
  code is still 0. Layouts that save nothing aren't listed.
- Each stretch is replayed as a log of its own, with groups starting at its first slot. A group
  whose parity was due after the stretch's end saves nothing. The owner has settled this.
- A stretch's time is exactly its packets times the interval, however long that is.
- The withheld stretch is rounded up to a whole slot. A log that leaves nothing to learn from is
  refused.
- The bursts, the rhythm and the model come from the learning stretch alone. They explain the log,
  and don't steer the search, since every layout is tried anyway.
- A rhythm is reported if it's from 15 to 240 strokes a minute and stands out from chance, which
  takes up to about a dozen clean strokes. A piece outside that range counts for no rate, unless
  its stroke is within half a slot, or its margin of error, of the range.
- A piece of under about ten clean strokes is tested against chance together with what's around it,
  to make 30 seconds. So a few strokes among random dropouts count for no rate.
- Where bursts come more often than one in 2.5 slots, no multiple of their gap counts as a stroke.
  A gap that's only just under 2.5 may still be shown as a stroke of 5.
- Uneven pieces are at the same rate if they're within about 3% of each other, and the rate shown
  is their mean over time. Clean pieces whose strokes are a whole number of slots are at the same
  rate only if those are equal.
- The best estimate of the rate is shown even when it's doubtful, since hiding it would hide right
  rates too. The owner has settled this.
- A dip of one packet counts, though regular interference can then pass for a stroke, since ignoring
  it would lose real strokes in coarse logs. The owner has settled this.
- A clear piece can outweigh a longer, faint one, and one file under two names counts twice. The
  owner has settled both.
- A pause of about one stroke counts as paddling, since it looks like a dip that lost nothing.
- A model is reported only if two states explain the log clearly better than independent losses do.
- A state's share of the time is the model's in the long run, if each state was left at least 30
  times. Otherwise it's that state's share of the learning stretch.
- A state's mean stay is the time spent in it, divided by the number of times that it was left.
- The airtime limit has at most two decimal places, and is compared exactly, so groups of 3 need
  33.34. Printed percentages are rounded to one place.
- The loss limit is read as the airtime limit is, by its value, so `50.000` is 50. A share that's
  just over the limit may be rounded to the limit, or below it, under `loses`.
- In a log's name, the report shows `?` for all that could upset a terminal or a table. Besides the
  control characters, that's U+2028, U+2029, each mark that changes the direction of text, and each
  byte that isn't UTF-8.
