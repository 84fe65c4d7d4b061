# Reviews

## 2027-01-08, at 0009213
**No bug found.**

### What I tried
- The sixteen given cases, which give their exact reports and exit codes.
- 91,000 real nights on 6,400 random sites, against a separate model of the disks and the history.
  They had nights cut short, skipped days, new volumes, changed pins and prices, ties, full tiers, odd
  names and extreme counts. I checked each row's counts and delays, and each copy's slots and price.
  On the small sites, a search found no exchange better than the one chosen (NOTES.md's rule 6).
- 2,700 random replays, followed copy by copy. Their reports and plans, and the state after a first
  real night, are the same bytes as before volumes could be added.
- 300 kills while a volume was being added, and 100 rounds of three runs at once, some through a link.
- A state that was cut short, doubled, bit-flipped, or replaced or removed during a run. Files given
  as links, pipes, folders and a full device, or in each other's places. The same reads twice over.
- 20 million copies in a night, 20 million scattered lines of reads, 500,000 new volumes at once,
  tiers of 4,294,967,295 slots, and 100,000 days. None took over 11 s. The limit of 4,294,967,295
  extents needs more memory than I had.

### For the owner to decide
Each of these follows the rules as they're written, but could hurt. The worst is first. Unless another
is named, the site is `a.site` of the ticket "Add a volume between real nights".

1. **A night that succeeded on wrong input can't be run again,** and the state before it isn't kept.
   Should the last night be repeatable, or should the operator keep a copy of each state?
   - A forgotten `--done`. March 1 plans `books` 1 from slow slot 1, and the copy isn't made. March 2,
     run without `--done 0`, gives that slot to a new volume and plans a copy from it. Running it
     again with `--done 0` is refused, so the state stays wrong about the disks.
   - `day 2072-03-02` for `day 2027-03-02` is accepted with no warning. March 3, 2027 is then refused,
     as is every day until 2072.
   - A reads file that's cut short, so that `books 5 3000` ends as `books 5 30`, is taken as whole.
   - `--plan >(cat > /dev/full)` saves the state, though the pipe's reader lost the plan. The next
     night then needs `--done 0`.
2. **A new volume that takes the site's last empty slot stops all moves for good, with no warning**
   (an open question in NOTES.md). I added 2 fast, 12 middling and 24 slow extents, and gave `books` 0
   50,000,000 reads. The run succeeded with no exchanges. Both ways out, more slots or fewer volumes,
   are refused.
3. **A replay's `--plan` overwrites a state.** `tierplan a.site --plan STATE` exits with 0, and the
   history and the extents' places are gone. Only the site file is protected.
4. **Remembering peaks can make a site slower.** Month-end extents move up as soon as the horizon
   reaches their peak, and push out ones that are still busy. On test/load.awk's site, reads wait
   37,477.5 hours in 90 days, with 5,683,796 copies. With `--forget-peaks` they wait 37,336.0, with
   4,903,530. Remembering does better there with `horizon 3`, and on the example site.
5. **A volume that's made at month's end has its everyday reads remembered as a peak,** since it
   counts as having had none before. `scans` 0, made on March 29, and `books` 0 each get 100 reads
   every day. On April 23, `scans` 0 is expected to get 817 in the next week and `books` 0 700, so
   `scans` 0 is given the one free fast slot.

On NOTES.md's first open question, I agree with the program. After the plans that it prints, `db` 1 is
in middling slot 2, so `mail` 0 can't be there as the ticket says. Its lowest empty slot is 1.

Two gaps that the owner has accepted are as NOTES.md describes them: a weekend can hide a month-end
peak, and a peak is forgotten after two month ends that were seen only on quiet days.

## 2027-01-08, a second review, at 8b0b95c
**No bug found.**

### What I tried
- 143,000 nights and 35 million copies on 5,600 random sites of up to 550,000 extents, against a
  separate model. Many were large enough for the ranking's samples and shortlists to matter. I checked
  that each exchange was the best left, that no night ended early, and every number in the reports,
  summaries included. They had replays, real nights and both side by side (NOTES.md's rule 8), drift,
  leap years, years from 1 to 9998, and volumes and ranges that end at a block's edge.
- 1,938 real nights with an error or a kill at each file operation in turn, and 280 runs that were
  sent Ctrl-C or a like signal. NOTES.md's rule 10 held, and no plan was left in part.
- Standard output closed or full. The files are saved whole, and it exits with 101, which README.md
  doesn't list.
- Repeated and empty options, and 20,000 runs with odd words in the site or the reads. None panicked.
- The example site on one, three and four cores, and under valgrind, which all give the same bytes.
- A billion extents for five days (5 s, 7.6 GB), a million pins, a million long ranges of reads, 20
  million ties, and busy extents that the sample never sees. None took over 13 s, but see 6 below.
  Faint traffic gives the same bytes in 16 bits as in full, for 400 million extents.

### For the owner to decide
These also follow the rules as they're written. The worst is first. In 1, the site is the ticket's
`a.site`. The others have the times of examples/department.site, and 2 to 4 have the default `spare`.

1. **Two more slips leave the state wrong about the disks, with no warning,** so that a plan overwrites
   an extent. Should a run warn of skipped days, or of a changed `tier=`?
   - An older state is put back, as from a backup. March 2's run copies `books` 0 to fast slot 2. With
     March 1's state, March 3's run takes March 2 as skipped, and copies `books` 1 to that same slot.
     So keeping copies of the state, as the first review suggests, has its own risk.
   - `logs` is made on the fast tier, but is added on March 2 without `tier=fast`. Correcting the site
     on March 3 is accepted, yet `logs` is still taken to be on the slow tier. Given 900 reads,
     `books` 0 is copied to fast slot 2, where `logs` 0 really is.
2. **A night cut short can cost a full tier a slot for good.** The tiers have 1, 1 and 3 slots, with
   idle `db` 0 on the fast one and two extents of `books` on the slow. The plan swaps `db` 0 and
   `books` 0, but the next run says `--done 1`. The emptied slot now counts as the spare, so the fast
   tier stays empty even when `books` 0 gets 50,000,000 reads.
3. **A weekly rhythm can make extents trade places back and forth, and do worse than not moving.** The
   tiers have 2, 1 and 2 slots. `office` 0 starts on the fast one and gets 1,600 reads on weekdays, and
   `web` 0 gets 1,000 every day. From April on, most weekends send `office` 0 down just in time for
   Monday. In 84 days from March 1, 2027, that takes 32 copies, and reads wait 4.7% longer than
   `unmoved`.
4. **The busiest extent can be passed over for the fast tier, with budget to spare.** The tiers have 2,
   2 and 3 slots, with an idle extent on the fast one, and the budget is 100. `books` 0 gets 90,000
   reads and goes to the middling tier, while `books` 1 gets 100 and goes to the fast. The next night
   swaps them. In between, the mean delay is 1.498 ms, where three other copies would give 0.102.
5. **A volume's `reads` count toward its limit even where they don't overlap.** So 2,001 lines like
   `reads 5000 extents=7`, each for a different extent, are refused.
6. **Millions of `reads` lines in one volume make a replay slow.** With a line for every ten extents,
   90 days take 6 s for 5 million extents, 20 s for 10 million and 70 s for 20 million. Split into 200
   volumes, the last gives the same rows in 10 s. I doubt that a real site would be written that way.
