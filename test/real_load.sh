#!/bin/sh
# Plans real nights for 20 million extents: first from a line for each, in a scattered order, and
# then, after a night that's cut short, from many lines that each cover them all.
set -e

cat > site <<'END'
start 2027-01-27
budget 200000
tier fast     slots=100000   read_us=100  copy_us=10000 spare=0
tier middling slots=0        read_us=1500 copy_us=40000 spare=0
tier slow     slots=20000000 read_us=9000 copy_us=120000
volume all extents=20000000
END

night() { timeout 120 "$PROGRAM" site --reads reads --state state --plan plan "$@" > report; }

# Each count from 0 to 999 goes to 20,000 extents, and the busiest 100,000 fill the fast tier.
awk 'BEGIN {
  print "day 2027-01-27"
  for (i = 0; i < 20000000; i++) { at = (at + 7654321) % 20000000; print "all", at, at % 1000 }
}' > reads
night
grep -q '^2027-01-27  *0  *0  *9,990,000,000 ' report
grep -q '^Exchanges tonight: 100,000. Copies: 100,000. Seconds of copying: 13,000.$' report
awk -F '\t' 'NR > 1 && ($6 % 1000 < 995 || $8 != $6 || $10 != NR - 2) { exit 1 }' plan

# The copies that weren't made are planned again.
tail -n 40000 plan | cut -f 5- > dropped
awk 'BEGIN { print "day 2027-01-28"; for (i = 0; i < 20000; i++) print "all 0-19999999 1" }' > reads
night --done 60000
grep -q '^2027-01-28  *60,000  *60,000  *400,000,000,000  *0.3% ' report
tail -n +2 plan | cut -f 5- | cmp - dropped

# That night is redone with another --done, and then as it was.
cksum report plan state > sums
night --redo
grep -q '^2027-01-28  *100,000  *100,000 ' report
night --redo --done 60000
cksum report plan state | cmp - sums
