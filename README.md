# tierplan
tierplan is for a site that has a little fast storage and a great deal of slow storage. Its volumes are
divided into fixed slices, called extents, and each extent sits in a slot on one of three tiers of
disks: fast, middling or slow. Each night, tierplan chooses which extents to copy between the tiers so
that reads wait less, within a budget of copies. The copies come in exchanges of up to three, such as
an idle extent that moves down and a busy one that takes its place. It remembers workloads that return
only at month's end, and has them on faster disks before they do.

There are two ways to run it, and both start from a [site file](#the-site-file) that describes the
tiers and the volumes.
- [A replay](#replays) simulates weeks of traffic, to show what the moves would do to read delays.
- [A real night](#real-nights) takes one day's measured reads and plans that night's copies. You make
  the copies yourself, since tierplan never touches the extents.

`stet build` builds the program as tmp/main. Run the examples below from the top of this project.

## Replays
    tmp/main examples/department.site
    tmp/main examples/department.site --days 35 --budget 5000 --plan tmp/plan.tsv

Here is some of what the first command prints. January's month's end, marked `*`, comes as a surprise,
and February's doesn't. `predicted` is what the planner expected the night before, and `unmoved` is
the delay had nothing ever been moved.

                   the night before                             served by           mean delay in ms
    date        exchanges    copies          reads   fast middling   slow  predicted  actual unmoved
    2027-01-28        714     1,428     50,622,166  68.8%    28.1%   3.2%      0.679   0.775   3.478
    2027-01-29*       612     1,224    140,714,423  24.9%    10.1%  65.1%      0.683   6.032   7.008
    2027-02-22      6,000    12,000     50,959,638  61.4%    35.1%   3.5%      0.764   0.900   3.467
    2027-02-26*       538     1,076    141,193,027  83.6%    15.2%   1.2%      0.492   0.423   7.006

A summary for each volume follows the days.

| Option | What it does |
|-|-|
| `--days N` | Replays N days, in place of 90 |
| `--budget N` | Allows N copies a night, in place of the site's budget |
| `--seed N` | Chooses other traffic |
| `--plan FILE` | Saves every copy in order, with its slots and its exchange's saving and cost, separated by tabs |
| `--forget-peaks` | Plans as if month-end days were ordinary ones, for comparison |

On four cores with AVX-512, 90 days of 20 million extents and 200,000 copies a night take about
0.5 s and 215 MB, or 0.7 s and 310 MB with a plan of 400 MB. test/load.awk writes that site. With only
AVX2 it takes about twice as long. An extent takes about 8 bytes if its only traffic is a background
of up to 3 reads a day, and about 19 otherwise.

## Real nights
    tmp/main SITE --reads FILE --state FILE --plan FILE [--done N] [--after DATE] [--redo] [--budget N]

A real night learns from one day's measured reads, and plans the night after it. The state is a file in
which tierplan keeps, from one night to the next, where every extent is and what it has learned. The
four files have to differ, and `--days`, `--seed` and `--forget-peaks` are refused.

### An example
[examples/shop.site](examples/shop.site) has two small volumes. The first night makes the state, and
its reads have to be those of the site's `start` day. Later nights ignore `start`.

    tmp/main examples/shop.site --reads examples/mar01.reads --state tmp/shop.state --plan tmp/mar01.tsv

It saves the plan and then the state, and prints the day's row and tonight's totals.

                   the night before                             served by           mean delay in ms
    date        exchanges    copies          reads   fast middling   slow  predicted  actual unmoved
    2027-03-01          0         0          1,720  30.2%     0.0%  69.8%          -   6.309   6.309

    Exchanges tonight: 2. Copies: 2. Seconds of copying: 3.

The plan, tmp/mar01.tsv, is dated the next day. It has a line for each copy, with tabs between the
fields. The first one here copies extent 1 of `books` from slot 1 of the slow tier to slot 2 of the fast.

    night_before  exchange  saving_us  cost_us  volume  extent  from  from_slot  to        to_slot
    2027-03-02    1         56070000   1300000  books   1       slow  1          fast      2
    2027-03-02    2         15750000   1600000  books   3       slow  3          middling  0

The second night uses the same state, and takes it that those two copies were made.

    tmp/main examples/shop.site --reads examples/mar02.reads --state tmp/shop.state --plan tmp/mar02.tsv

Two more extents of `books` have become busy, so there's more to move.

                   the night before                             served by           mean delay in ms
    date        exchanges    copies          reads   fast middling   slow  predicted  actual unmoved
    2027-03-02          2         2          5,720  24.8%     5.2%  69.9%      0.344   6.397   8.191

    Exchanges tonight: 3. Copies: 4. Seconds of copying: 5.

The row counts the last plan's exchanges that were begun and copies that were made. `predicted` and
`actual` go by where the extents really were, and `unmoved` by the site's starting layout as it's now
described. To try the example again, remove tmp/shop.state.

### The nightly routine
1. Write the day's reads to a file, and check that it's complete.
2. Run tierplan with the site file, those reads and the same state as last night.
3. Check that it exited with 0, and that you have the whole plan.
4. Make the plan's copies one at a time, in order. If you have to stop early, note how many you made,
   and give that number to the next run as `--done N`.

The reads start with the day, which has to be later than the last run's. Each later line gives an
extent, or each of a range, a count of random reads. Lines come in any order and add up, to at most
50,000,000 for an extent. Unlisted extents got none, and the site's own `reads` lines add nothing.

    day 2027-01-29
    books 0-1 300  # a comment
    books 0 600

20 million extents with a line each take about 2.5 s and 1.4 GB. Their state takes about 500 MB, half
of which is kept for `--redo`.

### Warnings
**Never make a plan's copies until its state has been saved.** A run that fails or is killed can leave
a new plan that the state knows nothing of. If you make those copies, later plans will name the wrong
slots, and can overwrite extents. Wait until the run has exited with 0, or see
[When a run fails](#when-a-run-fails). And don't start two first runs at once: the one that fails may
have replaced the other's plan.

**`--redo` is unsafe once any of the replaced plan's copies has been made.** The state forgets that
plan, so later ones will name the wrong slots, and can overwrite extents.

**The program can't notice a truncated reads file, or a plan lost in a pipe.** Reads that were cut
short are taken as the whole day's, and a plan that went into a pipe counts as saved, whatever its
reader did with it. Check both before you make any copies, while `--redo` can still put them right.

**A new volume's pins say where its extents start.** The state puts them on the pinned tier, whether
or not that's where they are, so dropping a mistaken pin later corrects nothing. It's accepted, and
later plans can overwrite extents. Correct the site and use `--redo` that same night, before you make
any copies.

### When a night is different
- **A night was cut short.** The last plan counts as carried out, unless `--done N` says that only its
  first N copies were, even if that's inside an exchange. The rest are dropped.
- **Days were skipped.** The run is refused, unless `--after DATE` gives the last run's day. Check that
  day against your own records, since a state from a backup knows nothing of later copies. Any other
  DATE is refused, even if no days are skipped, and so is `--after` on a first run. Skipped days teach
  nothing: a month's end is remembered from the days seen, and one that's wholly skipped leaves the
  peaks alone.
- **The last run had wrong input.** `--redo` replaces the last successful run, and says that none of
  that run's copies were made. Everything is then as if it had never happened, so `--done`, `--after`
  and the site's changes go by the run before it, if any. Another `--redo` replaces the same night
  again. It's refused if there's no state, if the reads' day isn't that run's, or if an older version
  saved the state.

### When the site changes
- **The site may change,** except for `month_end` and the earlier volumes' names, sizes, order and
  `tier=`. A pin on one of those is refused unless its extents are on that tier now. Only the first
  run's starting layout has to fit as a whole. A state from an older version takes each volume's
  `tier=` from its next successful run.
- **A tier's slots may grow,** but not shrink. The new ones are empty, and numbered after the old. If
  no tier has an empty slot, nothing can move. The run still succeeds, but warns `no empty slot` on
  standard error.
- **New volumes** are listed after all the earlier ones, and count as made on the morning of the
  reads' day, after the last plan's copies. Their extents start on the tiers that the site gives. In
  the file's order, each takes its tier's lowest-numbered empty slot, even a spare one, and the run is
  refused if there's none. They count as having had no reads before that day, and can move that
  night. Once a run has succeeded with a volume, it's like any other.

### When a run fails
Bad input or a damaged state changes no file. After any other failure or a kill, run the same command
again. It either gives the same plan, or refuses the day because the new state and its whole plan were
saved. A `--redo` gives the same plan either way. Runs that share a state take turns, once it exists.

## Exit codes
| Code | Meaning |
|-|-|
| 0 | The run succeeded. |
| 1 | The plan or the state couldn't be saved. |
| 2 | The command line, the site, the reads or the state was refused, and no file was changed. |
| 101 | The report couldn't be printed. If that's all that went wrong in a real night, its plan and state have both been saved. |
| 141 | The report's pipe had lost its reader, so SIGPIPE ended the run. This is the code that a shell shows. |

In a replay or a real night, `--plan` is refused if it leads to an ordinary file that begins as a state
does, or to the one that the report is going to. Pipes and `--plan /dev/stdout` are fine.

## The site file
See [examples/department.site](examples/department.site). `#` starts a comment, and the parts in
brackets can be left out.

| Line | Meaning |
|-|-|
| `start DATE` | The first day |
| `budget N` | How many extent copies a night may make |
| `[month_end N]` | How many of a month's last days are its end: 1 to 7, or 3 by default |
| `[horizon N]` | How many days a move has to pay for itself: 1 to 21, or 7 by default |
| `tier NAME slots=N read_us=N copy_us=N [spare=N]` | One each for `fast`, `middling` and `slow`: how many extents fit, the microseconds of a random read and of reading or writing a whole extent, and how many slots to keep empty (1 by default) |
| `volume NAME extents=N [tier=NAME]` | A volume, and the tier that it starts on (`slow` by default) |
| `reads MEAN [extents=A-B] [on=DAYS] [from=DATE] [until=DATE] [drift=N]` | Adds a workload to the volume above, with MEAN random reads a day for each extent. DAYS is `every_day`, `weekdays` or `month_end`. It slides N extents a day |
| `pin TIER [extents=A-B]` | Keeps those extents of the volume above on that tier |

Extents count from 0 in each volume. `extents=A` is just one, and with no `extents=`, all are meant.

## How it plans
1. **Score** (src/history.stet). An extent's score is its expected reads over the horizon: a moving
   average of ordinary days, plus the mean of its last two month-end peaks if one is due.
2. **Rank** (src/ranking.stet). Each tier's busiest and idlest extents wait in queues. The night is
   rehearsed on a sample to see how much of each queue to sort, and more is sorted if it runs out.
3. **Choose** (src/chooser.stet). It keeps taking the exchange whose saving, less its cost, is the
   most for each copy. That's greedy, so the night as a whole may not be the best possible.
4. **Order** (src/routes.stet). An exchange is up to three copies. The first goes into an empty
   slot, and each later one into the slot just left, so one spare slot anywhere is enough.

A day is one pass on all cores, over blocks of 2,048 extents (src/replay.stet). Each block's reads
are simulated, tallied, remembered, scored and surveyed for the night while they're in the cache. A
block with only faint traffic is worked on in 16 bits (src/faint.stet), and the answers are the same.

src/main.stet reads the command line, and calls src/replay_command.stet or src/night_command.stet,
which deal with the files. Whatever refuses a run fails with a `Refusal` (src/refusal.stet).
[NOTES.md](NOTES.md) has the rules that must always hold, and the finer ones that this page leaves out.

## What's proved, and what's tested
`stet prove --thorough` checks the proofs, which hold for every input. `stet test --thorough --scripts`
runs the tests, which try only some. The proofs are about the plan and the extents' places as the
program holds them in memory, and cover both replayed and real nights unless they say otherwise.

### Following a plan loses no data
These are proved (`plan_night`, `Replay.advance` and `Slots.move`):
- **No tier overflows at any step.** Each copy finds an empty slot while its extent still has the
  old one.
- **No two extents share a slot,** so no copy overwrites one. Each copy reads its extent's own slot,
  and writes one that its new tier has.
- **Pinned extents stay where they're pinned.** Each extent that a `pin` line names is on that line's
  tier, and no copy moves it.
- **The plan is all that happens.** In the morning, each extent is on the tier where making the
  plan's copies one at a time would leave it.

Every copy is checked as it's planned: its extent has to be on the tier that it was priced from, or
the program panics. The proofs about tiers, slots and the site's delay rely on that check. An extent
in two of one night's exchanges could fail it, and that the planner never chooses one twice is only
tested. Nor is it proved that nothing else panics.

It's only tested that the plan's file lists just those copies, with the right extents and slots, and
that spare slots are never filled for good. test/audit.sh follows a plan for five million extents,
copy by copy.

### The copies are worth making
These are proved (`plan_night`, `Replay.advance` and `real_night`):
- **No night makes more copies than its budget.**
- **Every exchange is predicted to save more than it costs,** if all its copies are made. Both numbers
  come from its own moves, the tiers' times, and the reads that src/history.stet expects of its
  extents. So a night that moves anything cuts the whole site's predicted delay over the horizon by
  more than its copies cost. The report's `predicted` is for the next day alone, and can rise while a
  night prepares for month's end.

A planner that moved nothing would pass these proofs, and they don't say that a prediction is any good.
These are only tested:
- Each exchange is the best that's left, and a night ends only when none pays. That's compared with a
  search of every run of up to three copies on small sites, which allows just the exception in
  NOTES.md's rule 6. The queues that exchanges are chosen from are compared with a full sort.
- Reads are remembered rightly, a score looks ahead to the right days, and a month-end workload is
  expected back.

### The state follows the disks from night to night
A real night starts from the state, so the rules above hold on the disks only if the state is right
about where the extents are. Every run checks that the state gives each extent a slot of its own, and
one that exists. These are proved:
- **A gap in the days is never passed over.** A night is planned from a state only if its last day is
  the one given as `--after`, or without that, the day before the reads' (`real_night`).
- **A changed `tier=` is never accepted.** A night is planned only if the site agrees with the starting
  tiers in the state, and the state that it makes has every volume's (`real_night`).
- **`--redo` picks the earlier of the two states that were read,** and other runs the later. It's
  refused unless the earlier one was kept and the day is the last run's (`starting_point`).
- **The step that adds volumes loses nothing** that's remembered of the others' reads, and leaves
  their extents' tiers and slots alone (`State.add_volumes`).

These are only tested, mostly by comparing generated nights with a plain version that takes one extent
at a time (src/plain.tests):
- The state carries the right places and history from one night to the next, though nights are cut
  short, days are skipped and the site changes. That includes saving it, reading it back, noticing
  damage, and opening one that an older version saved.
- A new volume starts with no reads, in its tiers' lowest empty slots, or is refused if it doesn't
  fit. Picking the lowest of a tier's empty slots is proved (`take_lowest`), but not working out which
  are empty, or which extent gets which.
- A tier's new slots are used in order, a tier can't shrink, and a full site is warned of.
- The earlier state in the file is the one that the last run began from, so that after `--redo` every
  night is as if the replaced run had never been made. Generated nights are compared with a twin that
  never saw that run.

### A failure or a slip spares your files
These are proved:
- **The state is never saved before the plan,** and a real night that refuses its input saves neither
  (`night_command.run`).
- **Every plan's path is checked first.** The calls that save plans are given only paths that have
  passed `destination.check`.

These are only tested:
- That check finds every state, the report's file and the run's other files.
- A plan is saved whole or not at all, despite a kill, a power cut or a failing disk. Through the same
  faults, a real night leaves the old state or the new one with its plan, with `--redo` or without.
- Two runs with one state take turns.

### The input is read rightly, and the reports are true
Reading the site's `pin` lines is proved, once they've been split into words. All of the rest is only
tested:
- The command line, the rest of the site file and the measured reads are understood, or else refused.
- The simulated traffic, the reports' numbers and their text are right. Whole replays of generated
  sites are compared with the plain version, and test/load.sh checks that 20 million extents give the
  same report and plan as before the program was tuned.
- Given a replay's reads, real nights give its rows and copies.
