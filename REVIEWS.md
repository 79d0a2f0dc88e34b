# Reviews

## 2027-01-08, at 6a5cfcf

**No bug was found,** but `--max-loss` departs from its ticket, which is the first question below.

### Tried
- The 31 given cases, and 1,500 generated boats against a separate replay: the whole ranking, the
  withheld count, which logs are left out at and around the limit, and the rest of the report against
  a run on the remaining logs. All agreed.
- 8,000 odd logs at intervals from 100us to 13s. None panicked or printed a NaN.
- 12,000 practices with several rates, close rates, long rests, and short or long dips. Eight missed
  the leading rate, which in each was 250 strokes a minute, just outside the range.
- 1,000 logs from known two-state models. The fits were close, and one showed a rhythm by chance.
- Odd option values and names, standard input among files, a folder, a link, a file cut short, the
  report piped back in, and a full disk.
- 100 million packets (9 s, 181 MB), twenty logs of two hours (4 s), and 313,925 layouts (4 s).

### For the owner to decide
README.md or NOTES.md names each of these gaps. The options are
`--interval 20ms --max-delay 1s --max-airtime 25`, unless others are given.

1. **Should `--max-loss` judge the whole log?** The ticket says "that share of its packets". The
   program judges the learning stretch, since SPEC.md says that the withheld one never influences the
   choice. Both can't hold. Give it examples/seat1.log, one of these, and `--max-loss 50`:
   - examples/seat3.log followed by 1,400 `x`, a sensor that dies. It lost 53.8%, so the ticket
     leaves it out, for a spacing of 4 and 0.5% missing in the test. The program keeps it, with no
     warning, and gives a spacing of 12 and 56.3% missing.
   - 1,000 `x` followed by examples/seat3.log, a sensor that starts late. It lost 48.4%, so the
     ticket keeps it. The program leaves it out, and says "1 log lost more than 50% of the packets"
     and "55.5%". Given alone, it gets no report. Even if the rule stays, neither message says that
     only part of the log was counted.
2. **Should the withheld stretch's groups carry on from the learning stretch's?** They start afresh
   at the cut. So for a very steady stroke that's a multiple of group × spacing, the test depends on
   where the cut falls. Repeat 15 `.`, 10 `x` and 15 `.`, with `--max-delay 400ms`. The first 4,000
   packets get groups of 4, spaced 5 apart, which save 120 of 250 in the test. The first 4,007 get
   the same layout, and it saves 0 of 250.
3. **Should one file under two names be refused?** It counts as two paddles, as the boat's ticket
   asked, and that can change the advice. In examples/, `seat1.log seat3.log` gets a spacing of 12,
   and `seat1.log ./seat1.log seat3.log` gets 9. A link counts twice too.
4. **Interference alone can show a believable rate.** You've settled this, so it's only an example.
   With no paddling, and slot t of 12,000 lost when 20t mod 102.4 < 10, as for a Wi-Fi beacon, it
   shows 70.5 strokes a minute. The only hint is the correlation of -0.10.

## 2027-01-08, at be61e65

**Two bugs were found,** both in the stroke rate. Neither changes a count or the layout.

Each input in Python below is printed by `python3 -c 'from random import *; INPUT'`, and piped to
`tmp/main --interval 20ms --max-delay 1s --max-airtime 25`.

### Bugs
1. **Stray losses in a long rest can replace the paddled rate with one that nobody paddled.** This is
   30 seconds of clean strokes at 60 a minute, and then an hour's rest that loses 2% at random:

       seed(67); print(("x"*15 + "."*35)*30 + "".join(".x"[random() < .02] for _ in range(180000)))

   - The right answer is 60.0, by rule 7 of NOTES.md, and since README.md says that "rests count for
     no rate". None of its limits applies: the piece is long enough, each dip loses all 15 of its
     packets, and no other burst in the learning stretch is longer than 2.
   - The program shows "17.7 strokes a minute", with a correlation of 0.00. With the piece's losses
     taken out it finds no rhythm, and with the rest's taken out it shows 60.0.
   - It's rare: seeds 7, 67, 178 and 462 of the first 500. It's 14 in 500 if the stray bursts average
     two slots, 1 in 500 with a piece of 35 seconds, none in 500 with 40, and 2 in 3,000 with a rest
     of ten minutes.
2. **Random dropouts alone can show a rate.** There's no paddling here. For ten minutes, each half
   second is lost or not, by its own throw of the dice:

       seed(15); print("".join(".x"[random() < .3]*25 for _ in range(1200)))

   - The right answer is "None found". NOTES.md reports a rhythm that "stands out from chance", and
     the ticket in f134a44 says that "random bursts still have no rhythm". The owner has accepted
     doubtful estimates and regular interference, but no pattern of losses repeats in this log.
   - The program shows "60.0 strokes a minute", with a correlation of 0.00.
   - A rate is shown for 13 of 500 seeds, and for 111 of 500 if the log is an hour long. With
     dropouts of 200ms, it's 21 of 500 in an hour.

### Tried
- 7,000 logs with outages, dying sensors and very long bursts, some ending at a word's edge. The
  burst figures, the histogram and the correlation agreed with a separate count. Each model's
  figures gave the log's loss to about a point, and no clearly better model was missed.
- About 17,000 practices: intervals of 0.5 to 125ms, strokes of a fractional number of slots, a
  paddle that's wet 90% of the time, doubled rates, up to 80 pieces, and rests at any point in a
  stroke. Misses came only with faint or very uneven dips, or a rival regular dropout.
- About 35,000 logs with ten minutes to two hours of random losses, which gave the two bugs.
- Spellings of a time, pipes as logs, a file named `-`, names that differ only in bytes that aren't
  UTF-8, closed input and output, and one, two or four cores, which gave the same report.
- 5,000 logs (0.2 s), 23 million layouts (24 s, 1.1 GB), and 100 million packets with random losses
  (16 s, where README.md says 2 to 4 s for that many).

### For the owner to decide
README.md names these gaps too. The four above are still open.

5. **Should a spreadsheet with a column for each paddle be refused?** Blanks are ignored, so it's
   read as one log, with no warning. Write examples/seat1.log and seat2.log as two columns of `1` and
   `0`, with a tab between. That shows 35.7 strokes a minute, at a correlation of 0.85, and a spacing
   of 12. As two logs they get 71.4 and a spacing of 9, which saves 602 readings where 12 saves 499.
6. **Should a short, clear piece outweigh a long, faint one?** This has ten minutes of faint strokes
   to learn from, and rightly shows 59.9:

       seed(1); print("".join(".x"[random() < (.6 if t%50 < 5 else .2)] for t in range(40000)))

   Put 30 clean seconds in front, `("x"*12 + "."*28)*38`, and it shows their 75.0, though the other
   rate was held twenty times as long. That happened in 34 of 40 such logs.
