# Two million extents of 16 MiB, about 30 TiB. One in a hundred fits on the fast tier.
start 2027-01-01
budget 12000  # copies a night
month_end 3   # a month's last three days
horizon 7     # a move has a week to pay for itself

tier fast      slots=20000    read_us=100   copy_us=10000   spare=4
tier middling  slots=120000   read_us=1500  copy_us=40000   spare=4
tier slow      slots=1900000  read_us=9000  copy_us=120000  spare=4

# New orders are the busiest, so the hot spot creeps along.
volume orders extents=110000 tier=middling
  reads 2
  reads 120 extents=0-59999 drift=150
  reads 2500 extents=48000-59999 drift=150
  pin fast extents=109500-109999  # the database's log

volume mail extents=590000
  reads 1
  reads 150 extents=0-79999 on=weekdays

# It sleeps all month, and then the books are closed.
volume ledger extents=200000
  reads 0.2
  reads 6000 extents=0-14999 on=month_end

# An audit keeps it busy for a few days, and never comes back.
volume documents extents=600000
  reads 0.5
  reads 900 extents=100000-109999 from=2027-02-08 until=2027-02-12

# This has to stay on the slow disks, however much it's read.
volume archive extents=500000
  reads 0.05
  reads 400 extents=0-999
  pin slow
