# tierplan
Plans which extents of a site's volumes to move among fast, middling and slow disks each night, and
replays simulated traffic to show what that does to read delays. It remembers workloads that return
only at month's end, and has them on faster disks before they do. It also plans
[real nights](#real-nights) from measured reads.

    stet build
    tmp/main examples/department.site
    tmp/main examples/department.site --days 35 --budget 5000 --plan tmp/plan.tsv

Here is some of what the first run prints. January's month's end, marked `*`, comes as a surprise,
and February's doesn't. `predicted` is what the planner expected the night before, and `unmoved` is
the delay had nothing ever been moved.

                   the night before                             served by           mean delay in ms
    date        exchanges    copies          reads   fast middling   slow  predicted  actual unmoved
    2027-01-28        714     1,428     50,622,166  68.8%    28.1%   3.2%      0.679   0.775   3.478
    2027-01-29*       612     1,224    140,714,423  24.9%    10.1%  65.1%      0.683   6.032   7.008
    2027-02-22      6,000    12,000     50,959,638  61.4%    35.1%   3.5%      0.764   0.900   3.467
    2027-02-26*       538     1,076    141,193,027  83.6%    15.2%   1.2%      0.492   0.423   7.006

A summary for each volume follows the days.

| Option | What it does |
|-|-|
| `--days N` | Replays N days, in place of 90 |
| `--budget N` | Allows N copies a night, in place of the site's budget |
| `--seed N` | Chooses other traffic |
| `--plan FILE` | Saves every copy in order, with its slots and its exchange's saving and cost, separated by tabs |
| `--forget-peaks` | Plans as if month-end days were ordinary ones, for comparison |

It exits with 2 for a bad command line or site file, with 1 if the plan can't be saved, and with 101 if
the report can't be printed. If the report's pipe has lost its reader, SIGPIPE ends it (141 in a shell).

In a replay or a real night, `--plan` is refused if it leads to an ordinary file that begins as a state
does, or to the one that the report is going to. Pipes and `--plan /dev/stdout` are fine.

On four cores with AVX-512, 90 days of 20 million extents and 200,000 copies a night take about
0.5 s and 215 MB, or 0.7 s and 310 MB with a plan of 400 MB. test/load.awk writes that site. With only
AVX2 it takes about twice as long. An extent takes about 8 bytes if its only traffic is a background
of up to 3 reads a day, and about 19 otherwise.

## The site file
See [examples/department.site](examples/department.site). `#` starts a comment, and the parts in
brackets can be left out.

| Line | Meaning |
|-|-|
| `start DATE` | The first day |
| `budget N` | How many extent copies a night may make |
| `[month_end N]` | How many of a month's last days are its end: 1 to 7, or 3 by default |
| `[horizon N]` | How many days a move has to pay for itself: 1 to 21, or 7 by default |
| `tier NAME slots=N read_us=N copy_us=N [spare=N]` | One each for `fast`, `middling` and `slow`: how many extents fit, the microseconds of a random read and of reading or writing a whole extent, and how many slots to keep empty (1 by default) |
| `volume NAME extents=N [tier=NAME]` | A volume, and the tier that it starts on (`slow` by default) |
| `reads MEAN [extents=A-B] [on=DAYS] [from=DATE] [until=DATE] [drift=N]` | Adds a workload to the volume above, with MEAN random reads a day for each extent. DAYS is `every_day`, `weekdays` or `month_end`. It slides N extents a day |
| `pin TIER [extents=A-B]` | Keeps those extents of the volume above on that tier |

Extents count from 0 in each volume. `extents=A` is just one, and with no `extents=`, all are meant.

## Real nights
    tmp/main SITE --reads FILE --state FILE --plan FILE [--done N] [--after DATE] [--redo] [--budget N]

This learns from one day's measured reads and plans the night after it. It saves the plan, dated the
next day, then the state, and then prints the day's row and tonight's totals. The four files have to
differ, and `--days`, `--seed` and `--forget-peaks` are refused.

                   the night before                             served by           mean delay in ms
    date        exchanges    copies          reads   fast middling   slow  predicted  actual unmoved
    2027-01-29*         2         3         22,802   6.1%     0.3%  93.6%      4.393   8.434   8.771

    Exchanges tonight: 1. Copies: 1. Seconds of copying: 2.

The row counts the last plan's exchanges that were begun and copies that were made. `predicted` and
`actual` go by where the extents really were, and `unmoved` by the site's starting layout as it's now
described.

**Never make a plan's copies until its state has been saved.** A run that fails or is killed can leave
a new plan that the state knows nothing of. If you make those copies, later plans will name the wrong
slots, and can overwrite extents. Wait until the run has exited with 0, or see Failures below. And
don't start two first runs at once: the one that fails may have replaced the other's plan.

**`--redo` is unsafe once any of the replaced plan's copies has been made.** The state forgets that
plan, so later ones will name the wrong slots, and can overwrite extents.

**The program can't notice a truncated reads file, or a plan lost in a pipe.** Reads that were cut
short are taken as the whole day's, and a plan that went into a pipe counts as saved, whatever its
reader did with it. Check both before you make any copies, while `--redo` can still put them right.

**A new volume's pins say where its extents start.** The state puts them on the pinned tier, whether
or not that's where they are, so dropping a mistaken pin later corrects nothing. It's accepted, and
later plans can overwrite extents. Correct the site and use `--redo` that same night, before you make
any copies.

**The reads** start with the day. Each later line gives an extent, or each of a range, a count of
random reads. Lines come in any order and add up, to at most 50,000,000 for an extent. Unlisted
extents got none, and the site's own `reads` lines add nothing.

    day 2027-01-29
    books 0-1 300  # a comment
    books 0 600

- **The state** is made by the first run, whose day has to be the site's `start`. Each later day has
  to be after the last.
- **Skipped days** are refused, unless `--after DATE` gives the last run's day. Check that day against
  your own records, since a state from a backup knows nothing of later copies. Any other DATE is
  refused, even if no days are skipped, and so is `--after` on a first run. Skipped days teach
  nothing: a month's end is remembered from the days seen, and one that's wholly skipped leaves the
  peaks alone.
- **A night cut short.** The last plan counts as carried out, unless `--done N` says that only its
  first N copies were, even if that's inside an exchange. The rest are dropped.
- **A wrong night.** `--redo` replaces the last successful run, and says that none of that run's copies
  were made. Everything is then as if it had never happened, so `--done`, `--after` and the site's
  changes go by the run before it, if any. Another `--redo` replaces the same night again. It's refused
  if there's no state, if the reads' day isn't that run's, or if an older version saved the state.
- **The site may change,** except for `month_end` and the earlier volumes' names, sizes, order and
  `tier=`. A pin on one of those is refused unless its extents are on that tier now. Only the first
  run's starting layout has to fit as a whole. A state from an older version takes each volume's
  `tier=` from its next successful run.
- **A tier's slots may grow,** but not shrink. The new ones are empty, and numbered after the old. If
  no tier has an empty slot, nothing can move. The run still succeeds, but warns `no empty slot` on
  standard error.
- **New volumes** are listed after all the earlier ones, and count as made on the morning of the
  reads' day, after the last plan's copies. Their extents start on the tiers that the site gives. In
  the file's order, each takes its tier's lowest-numbered empty slot, even a spare one, and the run is
  refused if there's none. They count as having had no reads before that day, and can move that
  night. Once a run has succeeded with a volume, it's like any other.
- **Failures.** Bad input or a damaged state exits with 2, and changes no file. If the plan or the
  state can't be saved, it exits with 1. After a failure or a kill, run it again: it either gives the
  same plan, or refuses the day because the new state and its whole plan were saved. A `--redo`
  gives the same plan either way. If only the report can't be printed, it exits with 101, and the plan
  and the state have both been saved.

20 million extents with a line each take about 2.5 s and 1.4 GB. Their state takes about 500 MB, half
of which is kept for `--redo`.

## How it plans
1. **Score** (src/history.stet). An extent's score is its expected reads over the horizon: a moving
   average of ordinary days, plus the mean of its last two month-end peaks if one is due.
2. **Rank** (src/ranking.stet). Each tier's busiest and idlest extents wait in queues. The night is
   rehearsed on a sample to see how much of each queue to sort, and more is sorted if it runs out.
3. **Choose** (src/chooser.stet). It keeps taking the exchange whose saving, less its cost, is the
   most for each copy. That's greedy, so the night as a whole may not be the best possible.
4. **Order** (src/routes.stet). An exchange is up to three copies. The first goes into an empty
   slot, and each later one into the slot just left, so one spare slot anywhere is enough.

A day is one pass on all cores, over blocks of 2,048 extents (src/replay.stet). Each block's reads
are simulated, tallied, remembered, scored and surveyed for the night while they're in the cache. A
block with only faint traffic is worked on in 16 bits (src/faint.stet), and the answers are the same.

## What's proved, and what's tested
The proofs are about the plan and the extents' places as the program holds them in memory. That the
plan's file lists just those copies, with the right extents and slots, is only tested.

Proved of every night, replayed or real (`plan_night`, `Replay.advance` and `Slots.move`):
- **No tier overflows at any step.** Each copy finds an empty slot while its extent still has the
  old one.
- **No two extents share a slot,** so no copy overwrites one. Each copy reads its extent's own slot,
  and writes one that its new tier has.
- **No night makes more copies than its budget.**
- **Every exchange is predicted to save more than it costs,** if all its copies are made. Both numbers
  come from its own moves, the tiers' times, and the reads that src/history.stet expects of its
  extents. So a night that moves anything cuts the whole site's predicted delay over the horizon by
  more than its copies cost. The report's `predicted` is for the next day alone, and can rise while a
  night prepares for month's end.
- **Pinned extents stay where they're pinned.** Each extent that a `pin` line names is on that line's
  tier, and no copy moves it.
- **The plan is all that happens.** In the morning, each extent is on the tier where making the
  plan's copies one at a time would leave it.

It's also proved that the calls that save plans are given only paths that have passed
`destination.check`. That this check finds every state, and the report's file, is only tested.

A real night starts from the state, so those rules hold on the disks only if the state is right about
where the extents are. Every run checks that the state gives each extent a slot of its own, and one
that exists. Also proved of real nights:
- **The state is never saved before the plan,** and a run that refuses its input saves neither
  (`night_command.run`).
- **A gap in the days is never passed over.** A night is planned from a state only if its last day is
  the one given as `--after`, or without that, the day before the reads' (`real_night`).
- **A changed `tier=` is never accepted.** A night is planned only if the site agrees with the starting
  tiers in the state, and the state that it makes has every volume's (`real_night`).
- **`--redo` picks the earlier of the two states that were read,** and other runs the later. It's
  refused unless the earlier one was kept and the day is the last run's (`starting_point`).
- **The step that adds volumes loses nothing** that's remembered of the others' reads, and leaves
  their extents' tiers and slots alone (`State.add_volumes`).

Every copy is checked as it's planned: its extent has to be on the tier that it was priced from, or
the program panics. The proofs about tiers, slots and the site's delay rely on that check. An extent
in two of one night's exchanges could fail it, and that the planner never chooses one twice is only
tested. Nor is it proved that nothing else panics.

A planner that moved nothing would pass these proofs. These are only tested:
- That each exchange is the best that's left, and that a night ends only when none pays, against a
  search of every run of up to three copies on small sites. It allows just the exception in
  NOTES.md's rule 6.
- That spare slots are never filled for good.
- That the queues are in order and leave no extent out, against a full sort.
- The traffic, what's remembered of it, and which days a score looks ahead to. So the proofs don't
  say that a prediction is any good, or that a month-end workload is expected back.
- Splitting the site file's lines into words, reading all but its `pin` lines, and the command line.
- The reports' numbers, and the text of the reports and of the saved plan. test/audit.sh follows a
  plan for five million extents, copy by copy.
- That a plan is saved whole or not at all, despite a kill, a power cut or a failing disk.
- That the state carries the right places and history from one night to the next: putting the night's
  results in it, saving it, reading it back, noticing damage, and taking back the copies that weren't
  made. Real nights are compared with the plain version below on generated sites, with nights cut
  short, days skipped, sites changed and volumes added.
- That a new volume starts with no reads, in its tiers' lowest empty slots, or is refused if it doesn't
  fit. Picking the lowest of a tier's empty slots is proved (`take_lowest`), but not working out which
  are empty, or which extent gets which.
- That the earlier state in the file is the one that the last run began from, so that after `--redo`
  every night is as if the replaced run had never been made. Generated nights are compared with a twin
  that never saw that run.
- That a tier's new slots are used in order, that it can't shrink, and that a full site is warned of.
- That a state saved before volumes could be added still works.
- That real nights give a replay's rows and copies, reading the measured reads, and what else is
  refused.
- That a real night leaves the old state or the new one with its plan, with `--redo` or without,
  despite a kill, a power cut or a failing disk, and that two runs with one state take turns.
- Whole replays, against a plain version that takes one extent at a time (src/plain.tests), on
  generated sites. test/load.sh checks that 20 million extents give the same report and plan as
  before the program was tuned.
