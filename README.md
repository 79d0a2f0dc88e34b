# Paddle Radio Loss Planner

A sensor on a dragon boat's paddle loses radio contact whenever it dips underwater. If the sensor
sends a few extra *parity packets*, the receiver can rebuild some of the readings that were lost.
This command reads a log of received and lost packets, and tells you which way of sending parity
would have saved the most readings, within your limits on delay and airtime. It also measures the
bursts of losses, finds the stroke rate, and fits a model of the link's good and bad states.

## Slots, layouts and stretches

The sensor sends readings at a steady rate, and a **slot** is the time from one to the next. A log
has one symbol for each slot, so `..xx....` says that the third and fourth packets were lost.

A **parity layout** puts the readings in groups, and sends one parity packet for each group, which
is the XOR of its readings. A layout has a group size and a spacing. A group's readings are
`spacing` slots apart, and its parity goes out as an extra packet `spacing` slots after the last of
them. Here are groups of 3, spaced 2 apart, where `A` is the parity of the readings marked `a`:

    slot      0  1  2  3  4  5  6  7  8  9  10  11  12  13
    reading   a  b  a  b  a  b  c  d  c  d  c   d   e   f
    parity                      A  B                C   D

A parity packet is lost if the log says that its slot was. A lost reading is *saved* if it's the
only one that its group lost, and the parity arrived. A saved reading is up to group × spacing slots
late, which is the layout's *delay*. Its extra *airtime* is 1 / group.

The command cuts a log in two. It tries the layouts on the first part, the **learning stretch**, and
recommends the one that saves the most. It then tests that layout on the rest, the **withheld
stretch**, which has no say in the choice.

## Running it

This example has a reading every 20ms, and allows a second of delay and 25% extra airtime:

    stet build -o tmp/paddle
    tmp/paddle examples/practice.log --interval 20ms --max-delay 1s --max-airtime 25

That prints:

    Learning from the first 4,500 packets (90s), with 995 lost (22.1%).

    Bursts
      216 bursts, in slots: mean 4.6, median 4, 95th percentile 10, longest 11
         1  69  ##############################
       2-3  34  ###############
       4-7  47  #####################
      8-15  66  #############################

    Rhythm
      71.4 strokes a minute: one every 42.0 slots (0.84s), with a correlation of 0.75.

    Good and bad states
      state  of the time  loses  leaves per slot  mean stay in slots
      good         77.2%   1.1%             3.8%                26.4
      bad          22.8%  93.3%            12.8%                 7.8

    Layouts
      Tried 116 layouts within 1s of delay and 25% extra airtime.
      group  spacing  delay  airtime  saved  of lost
          4        9  720ms    25.0%    743    74.7%
          4       11  880ms    25.0%    721    72.5%
          4       10  800ms    25.0%    709    71.3%
          4        8  640ms    25.0%    677    68.0%
          4       12  960ms    25.0%    585    58.8%

    Recommendation
      Groups of 4 readings, spaced 9 slots apart, with one parity packet each.
      That takes 25.0% extra airtime, and a saved reading is at most 720ms late.
      The layout saves 743 of 995 lost readings (74.7%), which leaves 5.6% missing.

    Withheld stretch
      The last 1,500 packets (30s), with 330 lost (22.0%).
      The layout saves 255 of 330 lost readings (77.3%), which leaves 5.0% missing.

| Argument | Meaning |
|-|-|
| `LOG...` | The log, or one for each paddle. With none, or for `-`, standard input is read. |
| `--interval TIME` | The length of a slot. It's required. |
| `--max-delay TIME` | How late a saved reading may be. It's required. |
| `--max-airtime PERCENT` | How many parity packets may be sent per 100 readings. It's required. |
| `--max-loss PERCENT` | The most that a log may lose and still be counted. By default there's no limit. |
| `--withhold PERCENT` | How much of the log's end is withheld, from 1 to 99. It's 25 by default. |
| `--top N` | How many layouts to list. It's 5 by default. |

A time has a unit, as in `500us`, `20ms` or `1.5s`, and must be a whole number of microseconds. So
`--interval 7.8125ms`, for 128 readings a second, is refused. Round it to `7.813ms`.

The exit code is 0 after a report, 2 for a bad option or log or if every log is left out, and 3 if
the report couldn't be written.

### Writing a log

Write `1` or `.` for a packet that arrived, and `0`, `x` or `X` for one that was lost. Blanks and
line breaks are ignored, and `#` starts a comment, which runs to the end of its line. A log is
refused, with the line and column of its earliest damage, if it has another symbol or breaks one of
these rules:
- It uses one spelling throughout: either `1` and `0`, or `.`, `x` and `X`. So have a spreadsheet
  export `1` and `0`, and not `1.0` and `0.0`.
- It has no tab between two packets on a line, so give each of a spreadsheet's columns as a log of
  its own. Columns that are parted by spaces alone can't be told from one log, and are read as one.
- Its lines end with LF, CR LF or CR. Any other line break is refused, even in a comment.

### A whole boat

A boat has one radio setting for all its paddles, so give the command all their logs:

    tmp/paddle examples/seat1.log examples/seat2.log examples/seat3.log \
      --interval 20ms --max-delay 1s --max-airtime 25

The options apply to every log, and the logs may differ in length and in spelling. Each is cut into
its own two stretches. Layouts are ranked by what they save in all the learning stretches together,
so the winner needn't be any one paddle's best.

The report's first table, `Each paddle alone`, has what a run on each log alone gives, with `-` for
no rate or no layout. Its total shows what sharing a layout costs: here the paddles' own layouts
would save 854 readings, and the shared one saves 824. The last two tables show how the shared
layout does on each stretch, where `missing` is the share of packets that were lost and not saved.

A bad log is never skipped. The command refuses the first one by name, and prints no report. It also
refuses a name that's given twice, but it compares names as text, so `a.log` and `./a.log` count as
two paddles.

### Leaving faulty sensors out

A faulty sensor spoils the boat's figures. `--max-loss` leaves out each log that lost more than that
share of its learning stretch. With `--max-loss 25`, the report for the boat above begins:

    Left out
      1 log lost more than 25% of the packets before the withheld stretch.
      log                 loses
      examples/seat3.log  27.1%

    Learning from the first 4,500 packets of 2 logs, with 692 lost (15.4%).

The rest is the report that the remaining logs would get by themselves, and there's no report if
none remains. The withheld stretch isn't judged, since it could then change the layout. So a sensor
that only fails there stays in, and its losses show in the report's last section.

## How far to trust a report

**The withheld stretch** is replayed as a log of its own, so its groups start afresh at the cut. For
steady strokes, its result can depend heavily on where the cut falls. Try another `--withhold` to
see whether it does.

The bursts, the model and the rhythm describe the learning stretch, and have no say in the layout.
A **burst** is a run of lost packets.

**The model** has a good and a bad state (Gilbert-Elliott), and is the best fit found from five
starting guesses. Its states are usually the paddle in and out of the water, but they may be
paddling and resting, or a working link and an outage, if that explains the log better. The figures
are rough if the stays last only a few slots.

**The rhythm** is the stroke rate that was held for the most time. A *piece* is a spell of paddling
at one rate. Pieces at the same rate add up, and rests count for no rate. If the leading rates'
times are within a fifth of each other, any of them may be shown. The rate is usually within 3% for
uneven strokes, and is exact for clean strokes of a whole number of slots. The correlation says how
well the whole learning stretch repeats at that stroke, so it's low, or even negative, if much of
the time went on other rates. Part of a log counts for a rate only if its losses repeat more than
chance would explain, and a stroke under 2.5 slots counts for none.

The rate is an estimate, with these limits:
- **Short pieces.** Pieces of 30 seconds or more are what it's made for, and 15 seconds is usually
  enough at 40 strokes a minute or more. A piece shorter than that, or than about eight strokes, may
  be left out. If they all are, the log is taken to have one rate, and may show a false one or none.
  Stray losses in a long rest can hide a piece of up to about a dozen strokes.
- **A drifting rate** is cut into nearly steady pieces. The rate shown is one that the drift passed
  through, and needn't be its middle.
- **Close rates.** Uneven pieces within about 4% of each other may count as one rate, between them.
  Now and then, two pieces at the same rate measure far enough apart to count as two.
- **Coarse or faint logs.** A stroke needs about six slots, and a dip that loses most of its packets
  for a few of them. With less, or with a second dip or other bursts that rival the stroke's, the
  rate may be missed or wrong. A short, clear piece can outweigh a long, faint one.
- **Slow, ragged pieces** have too few strokes to average. With pieces of 30 seconds whose strokes
  are up to 10% long or short, the rate is over 3% out in about 5% of practices at 30 to 50 strokes
  a minute, and in 16% below that.
- **Fast interference,** such as a Wi-Fi beacon, nearly always counts for no rate if each of its
  bursts lasts two slots or more. Shorter bursts can drift in and out of step with the packets, and
  pass for a stroke. Heavy interference can also skew the rate, or hide a faint one.
- **Chance** can still mimic a stroke, as the second table below shows. Random losses that always
  leave two slots or more between them can pass for a stroke of about their shortest gap.

In trials of 2,000 made-up practices of each kind, with pieces of 30 to 90 seconds at 40 to 110
strokes a minute, and rates at least 5% apart, these many didn't get a leading rate to within 3%:

| Strokes | Lost under water, and in the air | Another rate paddled | A false rate | No rate |
|-|-|-:|-:|-:|
| clean | 100%, 0% | 0 | 0 | 0 |
| up to 5% long or short | 90%, 2% | 0 | 0 | 0 |
| up to 10% long or short | 90%, 2% | 7 | 0 | 0 |
| up to 5% long or short | 60%, 10% | 9 | 1 | 0 |
| up to 5% long or short | 40%, 5% | 112 | 15 | 30 |
| up to 5% long or short | 30%, 10% | 6 | 2 | 1,957 |

Of 1,000 hour-long logs of each kind with no paddling, these many still showed a rate:

| Lost at random | A rate |
|-|-:|
| single packets, 2% of them | 0 |
| fifths of a second, 30% of them | 0 |
| half seconds, 30% of them | 0 |
| the same, losing 90% in them and 2% elsewhere | 3 |
| whole seconds, 30% of them | 2 |
| two seconds at a time, 30% of them | 13 |

Both trials have a reading every 20ms. `PROGRAM=tmp/paddle slow/rate_trials.py` runs them again.

## Speed

These figures are for four cores, a reading every 2ms and a delay limit of 2s (5,236
layouts). Two hours of paddling (3.6 million packets) take under 0.2 s and about 14 MB. 100 million
packets take 180 MB and 2 to 6 s, or up to 16 s if their losses are random. Twenty logs of two hours
take about 30 MB, and less time than running them one by one, since a boat gets no model. The number
of layouts, and so the time and memory, grows with the delay limit in slots.

## What's proved

These hold for one log and for a boat, with or without `--max-loss`.

- **Reading a log.** A log that breaks the format above is refused, for its earliest damaged byte
  and with the right reason. Any other is read packet for packet, so its spelling can't change the
  report. One log is read for each name, in order.
- **Refusals.** There's no report, and the exit code is 2, if a log is damaged, one of a boat's logs
  is refused, a name repeats or every log is left out. If a name repeats, no log is read. With valid
  options, and a log of 100 packets or more, a run is refused for no other reason.
- **The counts.** What a layout saves in a stretch is exactly the number of lost readings whose
  parity packet arrived, along with all the other readings in their group. A boat's count for each
  layout that's tried is the sum of its paddles'. Each stretch's count of lost packets is exact too.
- **The limits.** With any layout that's tried, each reading's parity packet is due within the delay
  limit. The parity packets sent since the start are never over the airtime limit.
- **The choice.** Every layout within the limits is tried once, unless its first parity packet would
  be due after the end of every learning stretch. They're ranked by most readings saved, then least
  airtime, and then least delay. The first is recommended if, and only if, it saves a reading, and
  no layout within the limits would have saved more. Each paddle's own layout and count are those
  that it would get alone.
- **The withheld stretch.** A log's two stretches are its start and the rest of it, slot for slot.
  Which packets the withheld stretches lost changes neither which logs are left out nor a word of
  the report before its last section. That section finds no rate and chooses no layout.
- **Leaving logs out.** Just the logs whose learning stretches lost more than `--max-loss` are left
  out. Each log is either counted or listed, and never both. The list has the right names and exact
  counts, in the order given, and the report has a `Left out` section just when it isn't empty.
- **The logs' order** doesn't change which are counted, the ranking, or any log's layout or counts.
- **The command** prints any `Left out` section, then the report, and nothing else. That report is
  made from all of each counted log, with the limits and the withheld share that you gave, in the
  same way as if no other log had been given.

The proofs about counts, limits, rankings and lists stop at the numbers and names that the report is
given. Reading the symbols is proved to finish without a crash. The other proofs are about runs that
finish, and indexes and arithmetic that aren't proved safe are checked at run time.

The claims take the rule for saving a reading from src/recovery.stet and src/layout.stet, and the
log's format from src/log_text.stet. `stet prove --list-claims` lists them.

## What's only tested

- **The rule for saving a reading** is compared with a plain sender and receiver that XOR real
  values, on every log of ten slots and on generated logs. A separate loop checks the built
  program's counts on 3.6 million packets.
- **The report's wording** is only tested, as are putting each log on its row and adding up a boat's
  other totals. For generated logs and limits, the layouts, counts, times and percentages that it
  prints are compared with a plain model's, and another order of the logs only moves their rows.
- **The burst lengths** are compared with a plain count.
- **The rhythm and the model** are estimates. They're tested on made-up logs whose true values are
  known. So it isn't proved that the rate shown was paddled, and the tables above have cases where
  it wasn't. No log from a real boat has been tried.
- **The command line and its messages** are tested on examples. That covers reading the options,
  opening the right file, and the words, name, line and column in a refusal.

`stet test --scripts` runs the tests. Each module's are beside it in src/, those of the whole
command are in src/end_to_end/, and the scripts in test/ try the built program.
