// The queues that extents wait in for a move, with the best candidate first.
import ./places { Place }
import ./tiers { Extent, Score, Tier }

// Which extent a copy carries: a busy one that's on its way up, or an idle one on its way down. The
// fast tier's busiest and the slow tier's idlest have nowhere to go.
pub table Passenger | tier: Tier | is_busiest: Bool {
  busiest_middling  | :middling  | true
  busiest_slow      | :slow      | true
  idlest_fast       | :fast      | false
  idlest_middling   | :middling  | false
}

// A key has an extent in its low half and its rank in the high half. So the least key is the best,
// and ties go to the lower extent.
pub type Key = u64

// Turns a score into a rank, and back.
pub inline fn Passenger.flip(self) -> u32 {
  if @is_busiest { u32.max_value() } else { 0 }
}

pub inline fn Passenger.key(self, extent: Extent, score: Score) -> Key {
  claim extent_of(result) == extent and @score(result) == score

  (u64(score ^ @flip()) << 32) | u64(extent)
}

pub inline fn Passenger.score(self, key: Key) -> Score { u32(key >> 32) ^ @flip() }
pub inline fn extent_of(key: Key) -> Extent { u32.wrap(key) }

// The key is that of an extent that's free to leave the passenger's tier, and has that extent's own
// score. `scores` begins with extent `first`.
pub spec fn Passenger.is_true(self, key: Key, places: [Place], scores: [Int], first: Int) -> Bool {
  places.get(extent_of(key)) == Place { tier: @tier, is_pinned: false }
    and scores.get(extent_of(key) - first) == Int(@score(key))
}

// The start of a queue, in order. Those before `next` have been moved.
pub data Queue { keys: List<Key> = [], next: Size = 0, is_complete: Bool = false }

// These are indexed by passenger.
pub type Queues = [Queue; 4]

pub spec fn are_true(queues: Queues, places: [Place], scores: [Int]) -> Bool {
  every passenger: Passenger {
    every key in queues[Int(passenger)].keys { passenger.is_true(key, places, scores, 0) }
  }
}

// Where each extent is as a night begins, and its score.
pub spec data Evening { places: List<Place>, scores: List<Int> }

// A middling extent waits in two queues, whose ranks are opposite, and may have left by the other.
// It has if its key there is below the one that this returns.
pub inline fn moved_below(queues: Queues, passenger: Passenger) -> Key {
  if passenger.tier is not :middling { return 0 }
  twin: Passenger = if passenger.is_busiest { :idlest_middling } else { :busiest_middling }
  other = queues[Int(twin)]
  if other.next == 0 { 0 } else { other.keys[other.next - 1] + 1 }
}

pub inline fn opposite(key: Key) -> Key { key ^ (u64(u32.max_value()) << 32) }
