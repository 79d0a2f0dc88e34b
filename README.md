# Paddle Radio Loss Planner

A sensor on a dragon boat's paddle loses radio contact whenever it dips underwater. This command
reads a log of received and lost packets. It measures the bursts, finds the stroke rhythm and fits a
good-and-bad-state (Gilbert-Elliott) model. It then replays every parity layout within your delay
and airtime limits, recommends the one that would have saved the most readings, and tests it on a
stretch of the log that it hasn't seen. Given a log for each paddle, it chooses one layout for
[the whole boat](#a-whole-boat), and can [leave faulty sensors out](#leaving-faulty-sensors-out).

## Running it

    stet build -o tmp/paddle
    tmp/paddle examples/practice.log --interval 20ms --max-delay 1s --max-airtime 25

That prints:

    Learning from the first 4,500 packets (90s), with 995 lost (22.1%).

    Bursts
      216 bursts, in slots: mean 4.6, median 4, 95th percentile 10, longest 11
         1  69  ##############################
       2-3  34  ###############
       4-7  47  #####################
      8-15  66  #############################

    Rhythm
      71.4 strokes a minute: one every 42.0 slots (0.84s), with a correlation of 0.75.

    Good and bad states
      state  of the time  loses  leaves per slot  mean stay in slots
      good         77.2%   1.1%             3.8%                26.4
      bad          22.8%  93.3%            12.8%                 7.8

    Layouts
      Tried 116 layouts within 1s of delay and 25% extra airtime.
      group  spacing  delay  airtime  saved  of lost
          4        9  720ms    25.0%    743    74.7%
          4       11  880ms    25.0%    721    72.5%
          4       10  800ms    25.0%    709    71.3%
          4        8  640ms    25.0%    677    68.0%
          4       12  960ms    25.0%    585    58.8%

    Recommendation
      Groups of 4 readings, spaced 9 slots apart, with one parity packet each.
      That takes 25.0% extra airtime, and a saved reading is at most 720ms late.
      The layout saves 743 of 995 lost readings (74.7%), which leaves 5.6% missing.

    Withheld stretch
      The last 1,500 packets (30s), with 330 lost (22.0%).
      The layout saves 255 of 330 lost readings (77.3%), which leaves 5.0% missing.

| Argument | Meaning |
|-|-|
| `LOG...` | The log, or one for each paddle. With none, or for `-`, standard input is read. |
| `--interval TIME` | The time between readings, which is one *slot*. Required. |
| `--max-delay TIME` | How late a saved reading may be. Required. |
| `--max-airtime PERCENT` | How many parity packets may be sent per 100 readings. Required. |
| `--max-loss PERCENT` | Leave out each log that lost more than this share of its learning stretch, from 0 to 100. By default none is left out. |
| `--withhold PERCENT` | How much of the log's end is kept for the test, from 1 to 99. It's 25 by default. |
| `--top N` | How many layouts to list. It's 5 by default. |

The exit code is 0 after a report, 2 for a bad option or log or if every log is left out, and 3 if
the report couldn't be written.

**A log** has one symbol for each slot: `1` or `.` if its packet arrived, and `0`, `x` or `X` if it
was lost. Blanks and line breaks are ignored, and `#` starts a comment, which runs to the end of
its line. A line ends with LF, CR LF or CR. A byte order mark at the start is skipped.
- A log uses one spelling throughout: either `1` and `0`, or `.`, `x` and `X`. Its first packet
  settles which, and comments don't count. It's refused at the first packet in the other spelling,
  so have a spreadsheet export `1` and `0`, and not `1.0` and `0.0`.
- A log is one paddle's. A packet is refused if there's a tab between it and the packet before it on
  its line, so give each of a spreadsheet's columns as a log of its own. Other tabs are ignored.
  Columns that are parted by spaces alone can't be told from one spaced log, and are read as one.
- A vertical tab, a form feed, or U+0085, U+2028 or U+2029 in UTF-8, is refused as an unusual line
  break, even in a comment. A comment may hold anything else, including bytes that aren't UTF-8.
- A refusal gives the line and column of the earliest damage. Columns count bytes. A packet that's
  both after such a tab and in the other spelling is refused for its spelling.

**A layout** has a group size and a spacing. A group's readings are `spacing` slots apart, and its
parity packet, their XOR, goes out as an extra packet `spacing` slots after the last of them. With
groups of 3, spaced 2 apart:

    slot      0  1  2  3  4  5  6  7  8  9  10  11  12  13
    reading   a  b  a  b  a  b  c  d  c  d  c   d   e   f
    parity                      A  B                C   D

A parity packet is lost if the log says that its slot was. A reading is saved if it's the only one
that its group lost, and the parity arrived. The delay is group × spacing slots, and the extra
airtime is 1 / group.

**The withheld stretch** is replayed as a log of its own, so its groups start afresh at the cut. For
steady strokes, its result can depend heavily on where the cut falls. Try another `--withhold` to
see whether it does.

**The rhythm** is the stroke rate that was held for the most time in the learning stretch. Pieces at
the same rate add up, and rests count for no rate. If the leading rates' times are within a fifth of
each other, any of them may be shown. The rate is usually within 3% for uneven strokes, and is exact
for clean strokes of a whole number of slots. The correlation is the whole learning stretch's, at
the whole number of slots nearest that stroke, so it's low, or even negative, if much of the time
went on other rates. Part of a log counts for a rate only if its losses repeat at that stroke more
than chance would explain, and a stroke under 2.5 slots counts for none.

The rate is an estimate, with these limits:
- **Short pieces.** Pieces of 30 seconds or more are what it's made for, and 15 seconds is usually
  enough at 40 strokes a minute or more. A piece shorter than that, or than about eight strokes, may
  be left out. If they all are, the log is taken to have one rate, and may show a false one or none.
  Stray losses in a long rest can hide a piece of up to about a dozen strokes.
- **A drifting rate** is cut into nearly steady pieces. The rate shown is one that the drift passed
  through, and needn't be its middle.
- **Close rates.** Uneven pieces within about 4% of each other may count as one rate, between them.
  Now and then, two pieces at the same rate measure far enough apart to count as two.
- **Coarse or faint logs.** A stroke needs about six slots, and a dip that loses most of its packets
  for a few of them. With less, or with a second dip or other bursts that rival the stroke's, the
  rate may be missed or wrong. A short, clear piece can outweigh a long, faint one.
- **Slow, ragged pieces** have too few strokes to average. With pieces of 30 seconds whose strokes
  are up to 10% long or short, the rate is over 3% out in about 5% of practices at 30 to 50 strokes
  a minute, and in 16% below that.
- **Fast interference,** such as a Wi-Fi beacon, nearly always counts for no rate if each of its
  bursts lasts two slots or more. Shorter bursts can drift in and out of step with the packets, and
  pass for a stroke. Heavy interference can also skew the rate, or hide a faint one.
- **Chance** can still mimic a stroke, as the second table below shows. Random losses that always
  leave two slots or more between them can pass for a stroke of about their shortest gap.

In trials of 2,000 made-up practices of each kind, with pieces of 30 to 90 seconds at 40 to 110
strokes a minute, and rates at least 5% apart, these many didn't get a leading rate to within 3%:

| Strokes | Lost under water, and in the air | Another rate paddled | A false rate | No rate |
|-|-|-:|-:|-:|
| clean | 100%, 0% | 0 | 0 | 0 |
| up to 5% long or short | 90%, 2% | 0 | 0 | 0 |
| up to 10% long or short | 90%, 2% | 7 | 0 | 0 |
| up to 5% long or short | 60%, 10% | 9 | 1 | 0 |
| up to 5% long or short | 40%, 5% | 112 | 15 | 30 |
| up to 5% long or short | 30%, 10% | 6 | 2 | 1,957 |

Of 1,000 hour-long logs of each kind with no paddling, these many still showed a rate:

| Lost at random | A rate |
|-|-:|
| single packets, 2% of them | 0 |
| fifths of a second, 30% of them | 0 |
| half seconds, 30% of them | 0 |
| the same, losing 90% in them and 2% elsewhere | 3 |
| whole seconds, 30% of them | 2 |
| two seconds at a time, 30% of them | 13 |

Both trials have a reading every 20ms. `PROGRAM=tmp/paddle slow/rate_trials.py` runs them again.

**The model** is the best fit found from five starting guesses. Its states are usually the paddle in
and out of the water, but they may be paddling and resting, or a working link and an outage, if that
explains the log better. A state that the log enters for good has "never left" for its mean stay.
The figures are rough if the stays last only a few slots.

**Speed.** On four cores, with a reading every 2ms and a delay limit of 2s (5,236 layouts), two hours
of paddling (3.6 million packets) take about 0.1 s and 13 MB. 100 million packets take 180 MB and
2 to 6 s, or up to 16 s if their losses are random. The number of layouts, and so the time and
memory, grows with the delay limit in slots.

## A whole boat

A boat has one radio setting for all its paddles, so give the command all their logs:

    tmp/paddle examples/seat1.log examples/seat2.log examples/seat3.log \
      --interval 20ms --max-delay 1s --max-airtime 25

That prints:

    Learning from the first 6,300 packets of 3 logs, with 1,179 lost (18.7%).

    Each paddle alone
      log                 longest burst  strokes a minute  group  spacing  saved
      examples/seat1.log              4              71.4      4        4    208
      examples/seat2.log              9              71.4      4        9    397
      examples/seat3.log             13              71.4      4       10    249
      A layout for each paddle would save 854 readings in all.

    Layouts
      Tried 116 layouts within 1s of delay and 25% extra airtime.
      group  spacing  delay  airtime  saved  of lost
          4        9  720ms    25.0%    824    69.9%
          4       11  880ms    25.0%    776    65.8%
          4       10  800ms    25.0%    767    65.1%
          4        8  640ms    25.0%    744    63.1%
          4       12  960ms    25.0%    740    62.8%

    Recommendation
      Groups of 4 readings, spaced 9 slots apart, with one parity packet each.
      That takes 25.0% extra airtime, and a saved reading is at most 720ms late.
      The layout saves 824 of 1,179 lost readings (69.9%), which leaves 5.6% missing.
      log                 packets  lost  saved  missing
      examples/seat1.log    2,250   225    205     0.9%
      examples/seat2.log    2,250   467    397     3.1%
      examples/seat3.log    1,800   487    222    14.7%

    Withheld stretches
      The last 2,100 packets of 3 logs, with 385 lost (18.3%).
      The layout saves 260 of 385 lost readings (67.5%), which leaves 6.0% missing.
      log                 packets  lost  saved  missing
      examples/seat1.log      750    70     63     0.9%
      examples/seat2.log      750   156    126     4.0%
      examples/seat3.log      600   159     71    14.7%

**Choosing.** The options apply to every log. Logs may differ in length and in spelling, and one may
be `-`. Each is cut into its own two stretches, and each stretch is replayed alone. The layouts
tried are those that the longest log would get. They're ranked by the readings saved in all the
learning stretches together, so the winner needn't be any one paddle's best.

**The tables.** `Each paddle alone` has what a run on each log alone gives, so its total shows what
sharing a layout costs. A `-` there means no rate, or no layout. The last two tables are for the
boat's layout, and have 0 saved if the advice is "No parity". `missing` is the share of a stretch's
packets that were lost and not saved. Rows are in the order given, and a name has `?` for each
control character.

**Refusals** have exit code 2 and no report, so a bad log is never skipped.
- A name that's given twice is refused before any log is read. Names are compared as text, so
  `a.log` and `./a.log` count as two paddles.
- Otherwise the first log that can't be read, is damaged or is too short is refused by name, as in
  `paddle: "b.log": line 2, column 3: expected ...`. Standard input is `"-"`.

**Speed.** Twenty logs of two hours, with a reading every 2ms and a delay limit of 2s, take about
30 MB, and less time than running them one by one, since no model is fitted.

## Leaving faulty sensors out

A faulty sensor spoils the boat's figures. `--max-loss` leaves out each log that lost more than that
share of its packets before the withheld stretch. With `--max-loss 25`, the report for the boat
above begins:

    Left out
      1 log lost more than 25% of the packets before the withheld stretch.
      log                 loses
      examples/seat3.log  27.1%

    Learning from the first 4,500 packets of 2 logs, with 692 lost (15.4%).

After `Left out`, it's word for word what the remaining logs would get by themselves, which is the
report for a single log if just one remains. If no log is over the limit, nothing changes.

- **The limit** is from 0 to 100, with at most two decimal places, and is compared exactly. A log
  right at the limit stays in, and one packet in three is over 33.33, though it's shown as 33.3%.
- **Only the learning stretch is judged,** and `loses` is that stretch's share. Otherwise a withheld
  stretch could change the layout, by getting its log left out. So a sensor that only fails in its
  withheld stretch stays in, and its losses show in the report's last section.
- **Refusals** stand, even for a log that would be left out, since every log is read first. If all
  the logs are over the limit, or the only one is, there's no report, the exit code is 2, and the
  message is `paddle: every log lost more than 25% of the packets before the withheld stretch`.

## What's proved

A log's *learning stretch* is all of it before the withheld stretch.

- **The log.** A log with anything but the symbols, blanks and comments above, with packets in both
  spellings, with a tab between two packets on a line, or with an unusual line break anywhere, is
  refused, with exit code 2 and no report. Any other is read packet for packet. A refusal is for the
  earliest damaged byte, and has the right reason.
- **The spelling.** Two readable logs with the same packets are identical once they've been read, so
  their spelling can't change the report.
- **The counts.** Each layout's count, and the withheld stretch's, is exactly the number of lost
  readings whose parity packet arrived, along with all the other readings in their group. So a lost
  parity packet saves nothing. The count of lost packets is exact too.
- **The limits.** With any layout that's tried, each reading's parity packet is due within the delay
  limit. The parity packets sent since the start are never over the airtime limit.
- **The choice.** No layout within the limits would have saved more of the learning stretch than the
  chosen one. A layout is chosen if, and only if, one would have saved a reading. Every allowed
  layout is tried once, unless its first parity packet would be due after that stretch's end.
- **The order.** The whole ranking goes by most readings saved, then least airtime, and then least
  delay. The chosen layout is its first.
- **The withheld stretch.** The two stretches are the log's start and the rest of it, slot for slot.
  Two logs of the same length that differ only in the withheld stretch get the same report, word for
  word, up to its last section. That section finds no rate and chooses no layout.
- **The command.** The report is for all of the log that was read, with the limits and the withheld
  share from the options, and nothing else is printed with it. A readable log of 100 packets or more
  is never refused, unless `--max-loss` leaves it out.

For a boat:
- **The totals.** Each log is cut as it would be alone. Each layout's count is exactly the sum of
  what the paddles' receivers would have rebuilt. Each stretch's count for the chosen layout is
  exact too, and the learning stretches' counts add up to the boat's.
- **The shared layout.** Just the layouts that meet both limits and fit the longest learning stretch
  are tried, and they're ranked as above. None within the limits has a larger sum than the chosen
  one. Each paddle's own layout and count are those that it would get alone.
- **The logs' order** changes neither the ranking nor any log's own layout or counts.
- **The withheld stretches.** Two boats that differ only in which packets their withheld stretches
  lost get the same report, word for word, up to its last section.
- **No log is skipped.** One is read for each name, in order, and without `--max-loss` they all
  count.
- **Refusals.** A boat is refused, with exit code 2 and no report, if a name repeats, one of its logs
  is refused or they're all left out. If a name repeats, no log is read. With valid options, and a
  log of 100 packets or more, a boat is refused for no other reason.

With `--max-loss`:
- **The limit.** Just the logs whose learning stretches lost more than that share are left out. If
  that's all of them, the exit code is 2 and there's no report.
- **No log drops out silently.** Each is either counted or listed as left out, and never both. The
  list has the right names and exact counts, in the order given. A report has a `Left out` section
  if, and only if, a log was left out.
- **The rest of the report** is made in the same way as a report without the option, from just the
  remaining logs, their names and the other options.
- **The withheld stretches.** Which packets they lost changes neither that list nor which logs
  remain.
- **The logs' order** doesn't change which remain.

The proofs about counts, limits, rankings and lists stop at the numbers and names that the report is
given. That it prints them correctly, with a row for each log that's counted or left out, is only
tested. Reading the symbols is proved to finish without a crash. The other proofs are about runs
that finish, and indexes and arithmetic that aren't proved safe are checked at run time.

The claims take the rule for saving a reading from src/recovery.stet and src/layout.stet, and the
log's format from src/log_text.stet. `stet prove --list-claims` lists them.

## What's only tested

- That the rule for saving a reading is what a real receiver does. The counts are compared with a
  plain sender and receiver that XOR real values, on every log of ten slots and on generated logs. A
  separate loop checks the built program's counts on 3.6 million packets.
- Wording the report. The layouts, counts, delays and percentages that it prints for generated logs
  and limits are compared with that plain radio's. Each stretch's time is compared with its packets
  times the interval, at intervals of any size.
- A boat's report: putting each name on its row, adding up the other totals, and that another order
  of the logs only moves their rows. For twenty logs of two hours, the built program's rows under
  `Each paddle alone` are compared with separate runs.
- The rows and wording of `Left out`. For generated boats and limits, its rows are compared with a
  plain count, and the rest of the report with a separate run on the remaining logs.
- Which name a boat's refusal gives.
- The burst lengths, against a plain count.
- The rhythm and the model, which are estimates. They're tested on made-up logs whose true values
  are known, including generated practices with several rates and rests. So it isn't proved that the
  rate shown was paddled, and the tables above have cases where it wasn't. No log from a real boat
  has been tried.
- Reading the options, opening the right file, wording a refusal, and working out the damaged byte's
  line and column.
