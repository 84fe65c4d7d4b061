// Finds each tier's busiest and idlest extents. A night can move only a few of the millions, so
// they aren't all sorted. One pass keeps those that beat a bar, and the bar rises as it goes.
import parallel
import sorted
import sorted/numbers
import ./layout { Layout }
import ./tiers { Extent, Score, Tier }

const part_count = 8

// Both are indexed by tier, and have the best candidate first, with ties going to the lower extent.
// They leave out pinned extents, and the fast tier's busiest and the slow tier's idlest, which have
// nowhere to go.
pub data Ranking { busiest: [List<Extent>; 3], idlest: [List<Extent>; 3] }

// Returns the first `limit` extents of each list.
pub fn rank(layout: Layout, scores: [Score], limit: Size) -> Ranking {
  require layout.size == scores.size

  parts = parallel.filled_by(part_count, part => {
    start = scores.size * part / part_count
    end = scores.size * (part + 1) / part_count
    sift(layout, scores[start..end], start, limit)
  })

  (busiest, idlest) = parallel.both_complete(
    () => for_each_tier(tier => merge(parts, part => part.busiest[tier].keys, limit)),
    () => for_each_tier(tier => merge(parts, part => part.idlest[tier].keys, limit)),
  )

  Ranking { busiest, idlest }
}

fn for_each_tier(list_of: fn(Int) -> List<Extent>) -> [List<Extent>; 3] {
  [list_of(0), list_of(1), list_of(2)]
}

// A key has an extent in its low half and its rank in the high half, so the least key is the best.
type Key = u64

// Holds the least `limit` of the keys that it's offered, and perhaps as many again.
type Shortlist { limit: Size, keys: List<Key> = [], bar: Key }

fn Shortlist.new(limit: Size) -> Shortlist {
  Shortlist { limit, bar: if limit == 0 { 0 } else { u64.max_value() } }
}

inline fn Shortlist.offer(edit self, key: Key) {
  if key >= @bar { return }
  @keys.push(key)
  if @keys.size > 2 * @limit { @bar = keep_least(edit @keys, @limit) }
}

// Returns the least of the keys that it drops.
fn keep_least(edit keys: List<Key>, count: Size) -> Key {
  require count < keys.size

  sorted.select_nth(edit keys, count, (a, b) => a < b)
  bar = keys[count]
  keys.truncate(count)
  bar
}

data Shortlists { busiest: [Shortlist; 3], idlest: [Shortlist; 3] }

fn sift(layout: Layout, scores: [Score], first_extent: Size, limit: Size) -> Shortlists {
  var busiest = [Shortlist(0), Shortlist(limit), Shortlist(limit)]
  var idlest = [Shortlist(limit), Shortlist(limit), Shortlist(0)]
  for i in 0..scores.size {
    if layout.is_pinned(first_extent + i) { continue }
    tier = layout.tier(first_extent + i)
    extent = u64(Extent(first_extent + i))
    busiest[Int(tier)].offer((u64(~scores[i]) << 32) | extent)
    idlest[Int(tier)].offer((u64(scores[i]) << 32) | extent)
  }

  Shortlists { busiest, idlest }
}

fn merge(parts: [Shortlists], keys_of: fn(Shortlists) -> [Key], limit: Size) -> List<Extent> {
  var keys = List<Key>()
  for part in parts { keys.extend(keys_of(part)) }
  if keys.size > limit { _ = keep_least(edit keys, limit) }
  numbers.sort_u64s(edit keys)
  keys.map(key => u32.wrap(key))
}
