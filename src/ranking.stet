// Finds each tier's busiest and idlest extents. A night can move only a few of the millions, so
// they aren't all sorted. One pass keeps those that beat a bar, and the bar rises as it goes.
import parallel
import sorted
import sorted/numbers
import ./layout { Layout }
import ./queues { Key, Passenger, Queue, Queues }
import ./tiers { Extent, Score }

const part_count = 8

// Returns the first `limit` extents of each list.
pub fn rank(layout: Layout, scores: [Score], limit: Size) -> Queues {
  require layout.size == scores.size

  parts = parallel.filled_by(part_count, part => {
    start = scores.size * part / part_count
    end = scores.size * (part + 1) / part_count
    sift(layout, scores[start..end], start, limit)
  })

  lists = parallel.map(Passenger.all, passenger => {
    merge(parts, part => part[Int(passenger)].keys, limit)
  })

  [
    Queue { keys: lists[0] },
    Queue { keys: lists[1] },
    Queue { keys: lists[2] },
    Queue { keys: lists[3] },
  ]
}

// Holds the least `limit` of the keys that it's offered, and perhaps as many again.
type Shortlist { limit: Size, keys: List<Key> = [], bar: Key }

fn Shortlist.new(limit: Size) -> Shortlist {
  Shortlist { limit, bar: if limit == 0 { 0 } else { u64.max_value() } }
}

inline fn Shortlist.offer(edit self, key: Key) {
  if key >= @bar { return }
  @keys.push(key)
  if @keys.size > 2 * @limit { @bar = keep_least(edit @keys, @limit) }
}

// Returns the least of the keys that it drops.
fn keep_least(edit keys: List<Key>, count: Size) -> Key {
  require count < keys.size

  sorted.select_nth(edit keys, count, (a, b) => a < b)
  bar = keys[count]
  keys.truncate(count)
  bar
}

type Shortlists = [Shortlist; 4]

fn sift(layout: Layout, scores: [Score], first_extent: Size, limit: Size) -> Shortlists {
  var lists = [Shortlist(limit), Shortlist(limit), Shortlist(limit), Shortlist(limit)]
  for i, score in scores {
    extent = Extent(first_extent + i)
    if layout.is_pinned(extent) { continue }
    tier = layout.tier(extent)
    for passenger in Passenger.all {
      if passenger.tier == tier { lists[Int(passenger)].offer(passenger.key(extent, score)) }
    }
  }

  lists
}

fn merge(parts: [Shortlists], keys_of: fn(Shortlists) -> [Key], limit: Size) -> List<Key> {
  var keys = List<Key>()
  for part in parts { keys.extend(keys_of(part)) }
  if keys.size > limit { _ = keep_least(edit keys, limit) }
  numbers.sort_u64s(edit keys)
  keys
}
