# Notes

## Rules that must always hold
1. No tier ever holds more extents than it has slots, even halfway through an exchange.
2. No copy overwrites an extent. Each one reads the slot that really holds its extent, and writes one
   that's really empty, wherever earlier nights were cut short.
3. No night makes more copies than its budget.
4. No exchange is made unless it is predicted to save more than it costs.
5. An extent that is pinned to a tier stays there.
6. While the budget lasts, the exchange that gains the most for each copy is made next. An exchange
   is any one to three copies that fill no spare slot for good, with one exception. Where two tiers
   have no empty slot, sending an extent from one of them to the third tier for good, and swapping
   two others through the slot that it left, counts as two exchanges, and each has to pay.
7. A peak that came at the last month's end is expected at the next. A peak is only what exceeds the
   extent's average day.
8. Given a replay's reads day by day, with every copy made, real nights give that replay's rows and
   copies, slots included.
9. A real night that fails or is killed, with `--redo` or without, leaves either the old state, so
   that repeating it gives the same plan, or the new state with its whole plan saved.
10. After `--redo`, that night and every later one give the reports and plans that they'd have given
    had the replaced run never been made.
11. No real night skips days unless the operator has given the last run's day.
12. Once a state has a volume's starting tier, no site that gives it another `tier=` is accepted.
13. Adding a volume loses nothing that's remembered of the other volumes' reads, and leaves their
    extents where they are.
14. A state that any older version saved still works, and can gain volumes.
15. A plan is never saved over a file that holds a state, or the report, when the run begins.

## Other rules

### Exchanges and slots
- An exchange costs the time that its copies keep the disks busy: each one reads an extent from one
  tier and writes it to another.
- Copies are made one at a time. An exchange is never split between nights, and an extent takes part
  in at most one exchange a night.
- Two full tiers swap through the third, and the extra copy counts toward the budget and the cost.
- Nothing moves before the first day, since no traffic has been seen.
- An idle extent moves down only to make way for another in an exchange. Nothing is moved to make
  room for a new volume.
- A tier's spare slots are lent to exchanges, and no plan fills them for good. But nothing is moved
  just to empty them, whether the starting layout, a new volume or a night cut short filled them.
- Pinned extents start on their own tier. Extents fill each tier's slots from 0, in the file's order.
- A copy takes the empty slot that was left last, or else the lowest that has never been used. A new
  volume leaves the slots that it doesn't take in that order.

### Predictions
- Only random reads count, and they never queue.
- Each ordinary day makes up an eighth of an extent's average, or more in the first week.
- Only peaks in a calendar month's last few days recur. A weekly rhythm is averaged in, so a
  month-end workload that only makes up for a weekend's missing reads isn't remembered.
- A month-end peak that's under way is expected to keep its pace, even if it's new. One that has
  been missed twice running is forgotten.
- Until an ordinary day has been seen, all reads are taken for a peak, so none are expected on the
  1st. The first ordinary day then takes its own reads out of each peak that came before it.
  Month-end days before the start count as having had no peak.
- A peak whose month's end was partly skipped is just what the days seen had above the average, and
  isn't scaled up. While that month's end lasts, the skipped days' share of the remembered peak is
  still expected on the days that are left.
- After skipped days, `predicted` is what's expected of the reads' day from the days seen.

### Simulated traffic
- Within a workload, an extent has a lasting popularity of 0 to 4 times the mean, and its reads vary
  by up to a fifth from day to day.
- A workload drifts from the site's `start`, even on days when it isn't active or before its `from`,
  and wraps around its volume.

### Refusals
- A site is refused if pins overlap, or if `read_us` doesn't rise from fast to slow. A replay also
  refuses one whose extents don't fit where they start, as a first real night does.
- So that numbers fit their storage, a site has at most 4,294,967,295 extents, a time is at most a
  minute, and a volume's `reads`, each rounded up, add up to at most 10,000,000.
- If an extent's measured reads add up to too many, the bad line is the one that takes it over.
- A real night is refused on the calendar's last day, since its plan would have no date.

### Files
- Two names for one file, as by a link, don't count as different files.
- A replay's `--plan` may not name the site file.
- `--plan /dev/fd/1` is the same as `--plan /dev/stdout`. If the report is going to an ordinary file,
  any other name for that is refused, even a link to /dev/stdout.
- A `--plan` file that can't be read might be a state, so it's left alone, and the run exits with 1.
- A run that's stopped, as by Ctrl-C or a closed pipe, leaves a hidden temporary file beside the plan
  until that's next saved.
