# tierplan
Plans which extents of a site's volumes to move among fast, middling and slow disks each night, and
replays simulated traffic to show what that does to read delays. It remembers workloads that return
only at month's end, and has them on faster disks before they do.

    stet build
    tmp/main examples/department.site
    tmp/main examples/department.site --days 35 --budget 5000 --plan tmp/plan.tsv

Here is some of what the first run prints. January's month's end, marked `*`, comes as a surprise,
and February's doesn't. `predicted` is what the planner expected the night before, and `unmoved` is
the delay had nothing ever been moved.

                   the night before                             served by           mean delay in ms
    date        exchanges    copies          reads   fast middling   slow  predicted  actual unmoved
    2027-01-28        714     1,428     50,622,166  68.8%    28.1%   3.2%      0.679   0.775   3.478
    2027-01-29*       612     1,224    140,714,423  24.9%    10.1%  65.1%      0.683   6.032   7.008
    2027-02-22      6,000    12,000     50,959,638  61.4%    35.1%   3.5%      0.764   0.900   3.467
    2027-02-26*       538     1,076    141,193,027  83.6%    15.2%   1.2%      0.492   0.423   7.006

A summary for each volume follows the days.

| Option | What it does |
|-|-|
| `--days N` | Replays N days, in place of 90 |
| `--budget N` | Allows N copies a night, in place of the site's budget |
| `--seed N` | Chooses other traffic |
| `--plan FILE` | Saves every copy in order, with its slots and its exchange's saving and cost, separated by tabs |
| `--forget-peaks` | Plans as if month-end days were ordinary ones, for comparison |

It exits with 2 for a bad command line or site file, and with 1 if the plan can't be saved.

On four cores with AVX-512, 90 days of 20 million extents and 200,000 copies a night take about
0.5 s and 215 MB, or 0.7 s and 310 MB with a plan of 400 MB. test/load.awk writes that site. With only
AVX2 it takes about twice as long. An extent takes about 8 bytes if its only traffic is a background
of up to 3 reads a day, and about 19 otherwise.

## The site file
See [examples/department.site](examples/department.site). `#` starts a comment, and the parts in
brackets can be left out.

| Line | Meaning |
|-|-|
| `start DATE` | The first day |
| `budget N` | How many extent copies a night may make |
| `[month_end N]` | How many of a month's last days are its end: 1 to 7, or 3 by default |
| `[horizon N]` | How many days a move has to pay for itself: 1 to 21, or 7 by default |
| `tier NAME slots=N read_us=N copy_us=N [spare=N]` | One each for `fast`, `middling` and `slow`: how many extents fit, the microseconds of a random read and of reading or writing a whole extent, and how many slots to keep empty (1 by default) |
| `volume NAME extents=N [tier=NAME]` | A volume, and the tier that it starts on (`slow` by default) |
| `reads MEAN [extents=A-B] [on=DAYS] [from=DATE] [until=DATE] [drift=N]` | Adds a workload to the volume above, with MEAN random reads a day for each extent. DAYS is `every_day`, `weekdays` or `month_end`. It slides N extents a day |
| `pin TIER [extents=A-B]` | Keeps those extents of the volume above on that tier |

Extents count from 0 in each volume. `extents=A` is just one, and with no `extents=`, all are meant.

## How it plans
1. **Score** (src/history.stet). An extent's score is its expected reads over the horizon: a moving
   average of ordinary days, plus the mean of its last two month-end peaks if one is due.
2. **Rank** (src/ranking.stet). Each tier's busiest and idlest extents wait in queues. The night is
   rehearsed on a sample to see how much of each queue to sort, and more is sorted if it runs out.
3. **Choose** (src/chooser.stet). It keeps taking the exchange whose saving, less its cost, is the
   most for each copy. That's greedy, so the night as a whole may not be the best possible.
4. **Order** (src/routes.stet). An exchange is up to three copies. The first goes into an empty
   slot, and each later one into the slot just left, so one spare slot anywhere is enough.

A day is one pass on all cores, over blocks of 2,048 extents (src/replay.stet). Each block's reads
are simulated, tallied, remembered, scored and surveyed for the night while they're in the cache. A
block with only faint traffic is worked on in 16 bits (src/faint.stet), and the answers are the same.

## What's proved, and what's tested
Proved, for any layout and any scores:
- No night's plan has more copies than the budget that it's given.
- Every copy belongs to an exchange whose predicted saving is more than its cost, and an exchange's
  saving and cost are those of its route for the scores that it's given. That it's given its own
  extents' scores is only tested.

Checked at run time, on every copy: its extent isn't pinned and is on the tier that it was priced
from, and its new tier has room. The program would panic rather than make such a copy. Given those
checks, it's proved that pinned extents stay on their tiers, that no tier's count of extents is
more than its slots after a night, and that each slot found for a saved copy is one that its tier
has. That the planner never asks for such a copy is only tested.

Only tested:
- That the counts of extents are right, at each copy and after the night, that no two extents share
  a slot, and that every extent that moves is in the plan.
- Whole replays, against a plain version that takes one extent at a time (src/plain.tests), on
  generated sites. test/load.sh checks that 20 million extents give the same report and plan as
  before the program was tuned.
- The ranking, against a full sort, and the choice of each exchange, against a search of every
  candidate on small sites.
- The scores, the traffic, the reports, and reading the site file, including which extents it pins.
- The saved plan. test/audit.sh follows one for five million extents, copy by copy.
