# A site that's small enough to follow by hand. Real nights measure their reads, so it lists none.
start 2027-03-01
budget 10

tier fast      slots=4   read_us=100   copy_us=100000
tier middling  slots=12  read_us=1500  copy_us=400000
tier slow      slots=30  read_us=9000  copy_us=1200000

volume db extents=2 tier=fast
volume books extents=6
