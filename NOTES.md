# Notes

## Open questions
- **When does a parity packet go out?** The spec doesn't say. Here the sensor keeps sending one
  reading in every slot of the log. A parity packet is an extra packet in a slot, and is lost
  exactly when the log says that the slot was. So every layout is judged on the same readings. If
  the radio has to give up a whole slot for parity, the replay would have to change.
- **Is the airtime limit an average or a peak?** Here it's an average: the parity packets, as a
  share of the readings. No slot ever has more than one parity packet.
- **What does a log look like?** The spec gives no format. Here it's one symbol for each packet,
  for one sensor that sends at a steady rate.

## Rules that must always hold
1. The number of readings that a layout is said to save is exactly what a receiver would have
   rebuilt from that log.
2. A parity packet that was lost saves nothing.
3. The recommended layout never makes us wait longer, or use more airtime, than we said.
4. No layout that was tried, and that meets both limits, saves more than the recommended one.
5. Nothing in the withheld stretch changes which layout is recommended.
6. A log that can't be understood is refused, and never read as some other log.
