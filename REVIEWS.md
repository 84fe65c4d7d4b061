# Reviews

## 2027-01-08, at 0009213
**No bug found.**

### What I tried
- The sixteen given cases, which give their exact reports and exit codes.
- 91,000 real nights on 6,400 random sites, against a separate model of the disks and the history.
  They had nights cut short, skipped days, new volumes, changed pins and prices, ties, full tiers, odd
  names and extreme counts. I checked each row's counts and delays, and each copy's slots and price.
  On the small sites, a search found no exchange better than the one chosen (NOTES.md's rule 6).
- 2,700 random replays, followed copy by copy. Their reports and plans, and the state after a first
  real night, are the same bytes as before volumes could be added.
- 300 kills while a volume was being added, and 100 rounds of three runs at once, some through a link.
- A state that was cut short, doubled, bit-flipped, or replaced or removed during a run. Files given
  as links, pipes, folders and a full device, or in each other's places. The same reads twice over.
- 20 million copies in a night, 20 million scattered lines of reads, 500,000 new volumes at once,
  tiers of 4,294,967,295 slots, and 100,000 days. None took over 11 s. The limit of 4,294,967,295
  extents needs more memory than I had.

### For the owner to decide
Each of these follows the rules as they're written, but could hurt. The worst is first. Unless another
is named, the site is `a.site` of the ticket "Add a volume between real nights".

1. **A night that succeeded on wrong input can't be run again,** and the state before it isn't kept.
   Should the last night be repeatable, or should the operator keep a copy of each state?
   - A forgotten `--done`. March 1 plans `books` 1 from slow slot 1, and the copy isn't made. March 2,
     run without `--done 0`, gives that slot to a new volume and plans a copy from it. Running it
     again with `--done 0` is refused, so the state stays wrong about the disks.
   - `day 2072-03-02` for `day 2027-03-02` is accepted with no warning. March 3, 2027 is then refused,
     as is every day until 2072.
   - A reads file that's cut short, so that `books 5 3000` ends as `books 5 30`, is taken as whole.
   - `--plan >(cat > /dev/full)` saves the state, though the pipe's reader lost the plan. The next
     night then needs `--done 0`.
2. **A new volume that takes the site's last empty slot stops all moves for good, with no warning**
   (an open question in NOTES.md). I added 2 fast, 12 middling and 24 slow extents, and gave `books` 0
   50,000,000 reads. The run succeeded with no exchanges. Both ways out, more slots or fewer volumes,
   are refused.
3. **A replay's `--plan` overwrites a state.** `tierplan a.site --plan STATE` exits with 0, and the
   history and the extents' places are gone. Only the site file is protected.
4. **Remembering peaks can make a site slower.** Month-end extents move up as soon as the horizon
   reaches their peak, and push out ones that are still busy. On test/load.awk's site, reads wait
   37,477.5 hours in 90 days, with 5,683,796 copies. With `--forget-peaks` they wait 37,336.0, with
   4,903,530. Remembering does better there with `horizon 3`, and on the example site.
5. **A volume that's made at month's end has its everyday reads remembered as a peak,** since it
   counts as having had none before. `scans` 0, made on March 29, and `books` 0 each get 100 reads
   every day. On April 23, `scans` 0 is expected to get 817 in the next week and `books` 0 700, so
   `scans` 0 is given the one free fast slot.

On NOTES.md's first open question, I agree with the program. After the plans that it prints, `db` 1 is
in middling slot 2, so `mail` 0 can't be there as the ticket says. Its lowest empty slot is 1.

Two gaps that the owner has accepted are as NOTES.md describes them: a weekend can hide a month-end
peak, and a peak is forgotten after two month ends that were seen only on quiet days.
