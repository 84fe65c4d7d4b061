# Notes

## Open questions
- **Should a pin that a volume was added with count as its starting tier?** For now only `tier=` does,
  since pins may come and go. So if `logs` is made on the slow tier but is added with a mistaken
  `pin middling`, dropping that pin a day later is accepted, and the state still has it on the middling
  tier. Its plans can then overwrite extents. Only `--redo` corrects it.

## Rules that must always hold
1. No tier ever holds more extents than it has slots, even halfway through an exchange.
2. No copy overwrites another extent.
3. No night makes more copies than its budget.
4. No exchange is made unless it is predicted to save more than it costs.
5. An extent that is pinned to a tier stays there.
6. While the budget lasts, the exchange that gains the most for each copy is made next. An exchange
   is any one to three copies that fill no spare slot for good, with one exception. Where two tiers
   have no empty slot, sending an extent from one of them to the third tier for good, and swapping
   two others through the slot that it left, counts as two exchanges, and each has to pay.
7. A peak that came at the last month's end is expected at the next. A peak is only what exceeds the
   extent's average day.
8. Given a replay's reads day by day, with every copy made, real nights give that replay's rows and
   copies, slots included.
9. Wherever earlier nights were cut short, each copy reads the slot that really holds its extent,
   and writes one that's really empty.
10. A real night that fails or is killed, with `--redo` or without, leaves either the old state, so
    that repeating it gives the same plan, or the new state with its whole plan saved.
11. Adding a volume loses nothing that's remembered of the other volumes' reads, and leaves their
    extents where they are.
12. A state that any older version saved still works, and can gain volumes.
13. No real night skips days unless the operator has given the last run's day.
14. Once a state has a volume's starting tier, no site that gives it another is accepted.
15. A plan is never saved over a file that holds a state, or the report, when the run begins.
16. After `--redo`, that night and every later one give the reports and plans that they'd have given
    had the replaced run never been made.

## Other rules
- An exchange costs the time that its copies keep the disks busy: each one reads an extent from one
  tier and writes it to another.
- Only random reads count, and they never queue.
- Only peaks in a calendar month's last few days recur. A weekly rhythm is averaged in, so a
  month-end workload that only makes up for a weekend's missing reads isn't remembered.
- Nothing moves before the first day, since no traffic has been seen.
- An extent takes part in at most one exchange a night.
- Copies are made one at a time, and an exchange is never split between nights.
- Two full tiers swap through the third, and the extra copy counts toward the budget and the cost.
  If no tier has an empty slot, nothing moves.
- A tier's spare slots are lent to exchanges, and never filled for good. A tier that starts with
  fewer empty slots than `spare` isn't emptied to make them. An extent that a night cut short leaves
  in a spare slot moves out only if that pays.
- An idle extent moves down only to make way for another.
- Each ordinary day makes up an eighth of an extent's average, or more in the first week.
- A month-end peak that's under way is expected to keep its pace, even if it's new. One that has
  been missed twice running is forgotten.
- Until an ordinary day has been seen, all reads are taken for a peak, so none are expected on the
  1st. The first ordinary day then takes its own reads out of each peak that came before it.
  Month-end days before the start count as having had no peak.
- Pinned extents start on their own tier. Extents fill each tier's slots from 0, in the file's order.
- A site is refused if pins overlap, or if `read_us` doesn't rise from fast to slow. A replay or a
  first real night also refuses one whose extents don't fit where they start.
- So that numbers fit their storage, a site has at most 4,294,967,295 extents, a time is at most a
  minute, and a volume's `reads`, each rounded up, add up to at most 10,000,000.
- Within a workload, an extent has a lasting popularity of 0 to 4 times the mean, and its reads vary
  by up to a fifth from day to day.
- A workload drifts from the site's `start`, even on days when it isn't active or before its `from`,
  and wraps around its volume.
- `--plan` is saved whole or not at all, and may not name the site file. A run that's stopped, as
  by Ctrl-C or a closed pipe, leaves a hidden temporary file beside it until it's next saved.
- `--plan /dev/fd/1` is the same as `--plan /dev/stdout`. If the report is going to an ordinary file,
  any other name for that is refused, even a link to /dev/stdout.
- A `--plan` file that can't be read might be a state, so it's left alone, and the run exits with 1.
- A peak whose month's end was partly skipped is just what the days seen had above the average, and
  isn't scaled up. While that month's end lasts, the skipped days' share of the remembered peak is
  still expected on the days that are left.
- After skipped days, `predicted` is what's expected of DATE from the days seen.
- A site's `start` counts only for the first real night.
- If an extent's measured reads add up to too many, the bad line is the one that takes it over.
- A real night is refused on the calendar's last day, since its plan would have no date.
- Two names for one file, as by a link, don't count as different files.
- A copy takes the empty slot that was left last, or else the lowest that has never been used. A new
  volume's extents take the lowest empty slots, and leave the rest in that order.
- Nothing is moved to make room for a new volume, or to win back the spare slots that one took.
- A real night that can't save its state may already have replaced the last plan.
- Real nights that share a state take turns, by locking it. First runs have none to lock: of two at
  once, one fails, but it may already have replaced the other's plan.
