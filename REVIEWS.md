# Reviews

## 2027-01-08, at 6a5cfcf

**No bug was found,** but `--max-loss` departs from its ticket, which is the first question below.

### Tried
- The 31 given cases, and 1,500 generated boats against a separate replay: the whole ranking, the
  withheld count, which logs are left out at and around the limit, and the rest of the report against
  a run on the remaining logs. All agreed.
- 8,000 odd logs at intervals from 100us to 13s. None panicked or printed a NaN.
- 12,000 practices with several rates, close rates, long rests, and short or long dips. Eight missed
  the leading rate, which in each was 250 strokes a minute, just outside the range.
- 1,000 logs from known two-state models. The fits were close, and one showed a rhythm by chance.
- Odd option values and names, standard input among files, a folder, a link, a file cut short, the
  report piped back in, and a full disk.
- 100 million packets (9 s, 181 MB), twenty logs of two hours (4 s), and 313,925 layouts (4 s).

### For the owner to decide
README.md or NOTES.md names each of these gaps. The options are
`--interval 20ms --max-delay 1s --max-airtime 25`, unless others are given.

1. **Should `--max-loss` judge the whole log?** The ticket says "that share of its packets". The
   program judges the learning stretch, since SPEC.md says that the withheld one never influences the
   choice. Both can't hold. Give it examples/seat1.log, one of these, and `--max-loss 50`:
   - examples/seat3.log followed by 1,400 `x`, a sensor that dies. It lost 53.8%, so the ticket
     leaves it out, for a spacing of 4 and 0.5% missing in the test. The program keeps it, with no
     warning, and gives a spacing of 12 and 56.3% missing.
   - 1,000 `x` followed by examples/seat3.log, a sensor that starts late. It lost 48.4%, so the
     ticket keeps it. The program leaves it out, and says "1 log lost more than 50% of the packets"
     and "55.5%". Given alone, it gets no report. Even if the rule stays, neither message says that
     only part of the log was counted.
2. **Should the withheld stretch's groups carry on from the learning stretch's?** They start afresh
   at the cut. So for a very steady stroke that's a multiple of group × spacing, the test depends on
   where the cut falls. Repeat 15 `.`, 10 `x` and 15 `.`, with `--max-delay 400ms`. The first 4,000
   packets get groups of 4, spaced 5 apart, which save 120 of 250 in the test. The first 4,007 get
   the same layout, and it saves 0 of 250.
3. **Should one file under two names be refused?** It counts as two paddles, as the boat's ticket
   asked, and that can change the advice. In examples/, `seat1.log seat3.log` gets a spacing of 12,
   and `seat1.log ./seat1.log seat3.log` gets 9. A link counts twice too.
4. **Interference alone can show a believable rate.** You've settled this, so it's only an example.
   With no paddling, and slot t of 12,000 lost when 20t mod 102.4 < 10, as for a Wi-Fi beacon, it
   shows 70.5 strokes a minute. The only hint is the correlation of -0.10.
