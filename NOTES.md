# Notes

## Open questions
SPEC.md is a brief, so these are decisions that its owner may want to change.
- **What is a copying budget?** A number of extent copies, since all extents are one size.
- **What does an exchange cost?** The time that its copies keep the disks busy: each one reads an
  extent from one tier and writes it to another. That is set against the read delay that the
  exchange is predicted to save over the next few days.
- **What counts as one exchange, in rule 6?** Any one to three copies that fill no spare slot for
  good, with one exception. Two tiers with no empty slot swap through the third, as a rule below
  says. Sending some other extent to the third tier for good, and swapping through the slot that it
  left, counts as two exchanges, and each has to pay. Judged as one, it can gain more, and
  src/planner.tests has an example. That's common if two tiers have `spare=0`. With that on the
  example site's fast and middling tiers, it would be 8% of the exchanges, and would save 2% of the
  copies and 0.03% of the delay. An empty slot on either tier avoids it.
- **Where does the traffic come from?** It is simulated from a description of the site and a seed.
  No recorded trace is read. Only random reads are simulated, and they never queue.
- **Which peaks recur?** Only those in a calendar month's last few days. A weekly rhythm is averaged
  in, so the predicted delay is that of an average day, between a weekday's and a weekend's.
- **Should a weekend be allowed to hide a peak, despite rule 7?** A peak is an extent's total reads
  above its average day. So if a month ends on a weekend, a month-end workload that only makes up
  for the missing weekday reads isn't remembered: 2,000 a day on top of 6,000 each weekday leaves no
  trace in January 2027. Keeping weekdays and weekends apart would need a second average.
- **What should a replay assume if it starts during month's end?** Until it has seen an ordinary
  day, it can't tell steady reads from a peak, and takes them all for a peak. So it expects none on
  the 1st, predicts `-`, and moves nothing the night before. Taking them for steady would use that
  night, but partly to bring up extents that have just gone quiet. The month-end days before the
  start count as having had no peak.

## Rules that must always hold
1. No tier ever holds more extents than it has slots, even halfway through an exchange.
2. No copy overwrites another extent.
3. No night makes more copies than its budget.
4. No exchange is made unless it is predicted to save more than it costs.
5. An extent that is pinned to a tier stays there.
6. While the budget lasts, the exchange that gains the most for each copy is made next.
7. A workload that came at the last month's end is expected at the next.

## Other rules
- Nothing moves before the first day, since no traffic has been seen.
- An extent takes part in at most one exchange a night.
- Copies are made one at a time, and an exchange is never split between nights.
- Two full tiers swap through the third, and the extra copy counts toward the budget and the cost.
  If no tier has an empty slot, nothing moves.
- A tier's spare slots are lent to exchanges, and never filled for good. A tier that starts with
  fewer empty slots than `spare` isn't emptied to make them.
- An idle extent moves down only to make way for another.
- Each ordinary day makes up an eighth of an extent's average, or more in the first week.
- A month-end peak that's under way is expected to keep its pace, even if it's new. One that has
  been missed twice running is forgotten.
- A peak that the replay starts in is measured against the first ordinary day after it.
- Pinned extents start on their own tier. Extents fill each tier's slots from 0, in the file's order.
- A site is refused if its extents don't fit where they start, if pins overlap, or if `read_us`
  doesn't rise from fast to slow.
- So that numbers fit their storage, a site has at most 4,294,967,295 extents, a time is at most a
  minute, and a volume's `reads`, each rounded up, add up to at most 10,000,000.
- Within a workload, an extent has a lasting popularity of 0 to 4 times the mean, and its reads vary
  by up to a fifth from day to day.
- A workload drifts from the site's `start`, even on days when it isn't active or before its `from`,
  and wraps around its volume.
- `--plan` is saved whole or not at all, and may not name the site file. A run that's stopped, as
  by Ctrl-C or a closed pipe, leaves a hidden temporary file beside it until it's next saved.
