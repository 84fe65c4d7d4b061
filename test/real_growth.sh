#!/bin/sh
# A site of 10 million extents gains as many again in 1,000 volumes, after a night that has left
# 100,000 scattered slots empty.
set -e

cat > site <<'END'
start 2027-01-04
budget 200000
tier fast     slots=101000   read_us=100  copy_us=10000 spare=0
tier middling slots=0        read_us=1500 copy_us=40000 spare=0
tier slow     slots=19900000 read_us=9000 copy_us=120000
volume first extents=10000000
END

night() { timeout 120 "$PROGRAM" site --reads reads --state state --plan plan > report; }

awk 'BEGIN {
  print "day 2027-01-04"
  for (i = 0; i < 100000; i++) print "first", i * 100, 100 + i % 997
}' > reads
night
grep -q '^Exchanges tonight: 100,000. Copies: 100,000. ' report

awk 'BEGIN { for (v = 0; v < 1000; v++) print "volume v" v, "extents=10000" }' >> site
awk 'BEGIN { print "day 2027-01-05"; for (v = 0; v < 1000; v++) print "v" v, 7, 500 }' > reads
night
grep -q '^Exchanges tonight: 1,000. Copies: 1,000. ' report

# The new extents fill the gaps in order, and then the rest of the tier.
awk -F '\t' 'NR > 1 {
  n = substr($5, 2) * 10000 + $6
  if ($8 != (n < 100000 ? n * 100 : 9900000 + n)) exit 1
}' plan
