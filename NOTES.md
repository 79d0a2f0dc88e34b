# Notes

## Open questions
None.

## Rules that must always hold
1. The number of readings that a layout is said to save is exactly what a receiver would have
   rebuilt from that log, so a parity packet that was lost saves nothing. For a boat, it's exactly
   the sum of what each paddle's receiver would have rebuilt.
2. The recommended layout never makes us wait longer, or use more airtime, than we said.
3. No layout within both limits saves more than the recommended one, for one log or for a boat.
4. Nothing in any log's withheld stretch changes the report before its last section. That includes
   which logs are left out, the rate shown and the recommended layout.
5. A log that can't be understood is refused, and never read as some other log.
6. When we paddle steady pieces of 30 seconds or more, the rate shown is one that we paddled,
   within the limits that README.md gives.
7. The same packets get the same report, in either spelling.
8. The order of the logs changes nothing in a report but the order of the logs' rows.
9. No log drops out silently: in a report, each is either counted or listed under `Left out`, and
   never both. After that section, the report is word for word what the remaining logs would get by
   themselves, without `--max-loss`.

## Other rules

### Logs and refusals
- A log's first packet settles its spelling, and comments don't count. A packet that's both in the
  other spelling and after a tab between packets is refused for its spelling.
- The line breaks that are refused are a vertical tab, a form feed, and U+0085, U+2028 and U+2029 in
  UTF-8. A comment may hold anything else, including bytes that aren't UTF-8.
- A byte order mark at a log's start is skipped. A refusal's column counts bytes.
- Among several logs, one that can't be read, is damaged or is too short is refused by name, as in
  `paddle: "b.log": line 2, column 3: expected ...`. Standard input is `"-"` there.
- A bad log is refused even if `--max-loss` would leave it out.

### Layouts and stretches
- The airtime limit is an average over the readings, and no slot ever has more than one parity
  packet.
- If no layout fits the limits, or none saves a reading, the advice is "No parity", and the exit
  code is still 0. A boat's tables then have 0 saved. Layouts that save nothing aren't listed.
- A group whose parity packet was due after its stretch's end saves nothing.
- The withheld stretch is rounded up to a whole slot. A log that leaves nothing to learn from is
  refused.

### The rhythm
- A rhythm is reported if it's from 15 to 240 strokes a minute and stands out from chance, which
  takes up to about a dozen clean strokes. A piece outside that range counts for no rate, unless
  its stroke is within half a slot, or its margin of error, of the range.
- A piece of under about ten clean strokes is tested against chance together with what's around it,
  to make 30 seconds. So a few strokes among random dropouts count for no rate.
- Where bursts come more often than one in 2.5 slots, no multiple of their gap counts as a stroke.
  A gap that's only just under 2.5 may still be shown as a stroke of 5.
- Uneven pieces are at the same rate if they're within about 3% of each other, and the rate shown
  is their mean over time. Clean pieces whose strokes are a whole number of slots are at the same
  rate only if those are equal.
- The best estimate of the rate is shown even when it's doubtful, since hiding it would hide right
  rates too.
- A dip of one packet counts, though regular interference can then pass for a stroke, since ignoring
  it would lose real strokes in coarse logs.
- The correlation is taken at the whole number of slots that's nearest the stroke.
- A pause of about one stroke counts as paddling, since it looks like a dip that lost nothing.

### The model
- A model is reported only if two states explain the log clearly better than independent losses do.
- A state's share of the time is the model's in the long run, if each state was left at least 30
  times. Otherwise it's that state's share of the learning stretch.
- A state's mean stay is the time spent in it, divided by the number of times that it was left. A
  state that the log enters for good shows "never left".

### Percentages, rows and names
- The airtime and loss limits have at most two decimal places, and are read by their value, so
  `50.000` is 50. They're compared exactly, so groups of 3 need 33.34, and so does a log that lost
  one packet in three. The loss limit is from 0 to 100, and a log right at it stays in.
- Printed percentages are rounded to one place. So a share that's just over the loss limit may be
  shown at the limit, or below it, under `loses`.
- A boat's rows are in the order given. If just one log remains, it gets a single log's report.
- In a log's name, the report shows `?` for all that could upset a terminal or a table. Besides the
  control characters, that's U+2028, U+2029, each mark that changes the direction of text, and each
  byte that isn't UTF-8.
