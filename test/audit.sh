#!/bin/sh
# Plans for five million extents on tiers that are all but full, and then follows the saved plan
# copy by copy, with none of the program's code.
set -e

cat > big.site <<'END'
start 2027-01-25
budget 15001
tier fast     slots=50000   read_us=100  copy_us=10000  spare=0
tier middling slots=450000  read_us=1500 copy_us=40000  spare=0
tier slow     slots=4500002 read_us=9000 copy_us=120000 spare=2
volume fast extents=50000 tier=fast
  reads 20
  pin fast extents=0-999
volume middling extents=450000 tier=middling
  reads 5
  reads 4000 extents=0-29999 drift=2000
  pin middling extents=0-999
volume slow extents=4500000
  reads 1
  reads 9000 extents=0-39999 on=month_end
  pin slow extents=0-999
END

"$PROGRAM" big.site --days 36 --plan plan.tsv > report.txt
test "$(grep -c '^2027-' report.txt)" = 36

# Each volume is named for the tier that it starts on, where extent N is in slot N.
awk -F '\t' '
  function refuse(why) { print "line " NR ": " why; failed = 1; exit 1 }
  function holder(tier, slot) {
    if ((tier, slot) in changed) return changed[tier, slot]
    return slot < filled[tier] ? tier ":" slot : ""
  }
  BEGIN {
    filled["fast"] = slots["fast"] = 50000
    filled["middling"] = slots["middling"] = 450000
    filled["slow"] = 4500000; slots["slow"] = 4500002
  }
  NR > 1 {
    if (++copies[$1] > 15001) refuse("the budget is exceeded")
    if ($3 <= $4) refuse("the exchange does not pay")
    if ($6 < 1000) refuse("a pinned extent moves")
    if (holder($7, $8) != $5 ":" $6) refuse("the extent is not where it is copied from")
    if ($10 >= slots[$9]) refuse("the tier overflows")
    if (holder($9, $10) != "") refuse("another extent is overwritten")
    changed[$9, $10] = $5 ":" $6
    changed[$7, $8] = ""
  }
  END { if (!failed && NR < 100000) refuse("too little was moved to show anything") }
' plan.tsv

# The moves have to have cut the mean delay by more than half.
awk '/^all volumes/ { is_better = 2 * $4 < $5 } END { exit !is_better }' report.txt
