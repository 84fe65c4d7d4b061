# Writes a site of 20 million extents in 200 volumes, to time the program on. Its tiers are nearly
# full, and each volume has a faint background and one busy range.
function draw(low, high) {
  state = state * 48271 % 2147483647
  return low + state % (high - low + 1)
}

function range(size, within) {
  first = draw(0, within - size)
  return sprintf("extents=%d-%d", first, first + size - 1)
}

BEGIN {
  state = 2027
  left = 20000000
  print "start 2027-01-01"
  print "budget 200000"
  print "tier fast     slots=200004   read_us=100  copy_us=10000  spare=4"
  print "tier middling slots=1200004  read_us=1500 copy_us=40000  spare=4"
  print "tier slow     slots=20000004 read_us=9000 copy_us=120000 spare=4"
  split("fast middling slow", tiers)
  for (v = 1; v <= 200; v++) {
    size = v < 200 ? int(1958000 / (v * 37 % 199 + 1)) + 42000 : left
    left -= size
    printf "volume v%d extents=%d\n", v, size
    printf "  reads %.2f\n", draw(5, 200) / 100
    busy = int(size * draw(2, 12) / 100)
    month = "2027-0" draw(1, 3)
    day = draw(1, 22)
    if (v % 4 == 0) when = sprintf("drift=%d", busy * draw(5, 50) / 1000)
    if (v % 4 == 1) when = "on=weekdays"
    if (v % 4 == 2) when = "on=month_end"
    if (v % 4 == 3) when = sprintf("from=%s-%02d until=%s-%02d", month, day, month, day + 4)
    mean = draw(150, 6000)
    printf "  reads %d %s %s\n", mean, range(busy, size), when
    if (v % 10 == 3) printf "  pin %s %s\n", tiers[v % 3 + 1], range(int(size / 200), size)
  }
}
