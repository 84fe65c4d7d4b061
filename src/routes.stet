// The ways that extents can trade places, each in an order that needs only one empty slot.
//
// The first copy goes into that slot, and each later one into the slot that the copy before it
// left. So a route is the path of the empty slot through the tiers.
import ./queues { Passenger }
import ./tiers { Tier, Tiers }

pub data Leg { passenger: Passenger, from: Tier, to: Tier }

pub data Route { legs: List<Leg> }
  where 1 <= legs.size <= 3, every i in 1..legs.size { legs[i].to == legs[i - 1].from }

pub type RouteNumber = u8 where it < all.size

// Where two routes are worth the same, the earlier is taken.
pub const all: List<Route> = [
  // An extent moves up into unused room.
  path([:fast, :middling]),
  path([:fast, :slow]),
  path([:middling, :slow]),

  // The middling tier has the room, so a fast extent moves down to let a slow one past, or a slow
  // one follows a middling one up.
  path([:middling, :fast, :slow]),
  path([:fast, :middling, :slow]),

  // Two extents swap, through a spare slot on either one's tier.
  path([:middling, :fast, :middling]),
  path([:fast, :middling, :fast]),
  path([:slow, :fast, :slow]),
  path([:fast, :slow, :fast]),
  path([:slow, :middling, :slow]),
  path([:middling, :slow, :middling]),

  // A slow extent goes to the top, and pushes one from each of the other tiers down.
  path([:slow, :middling, :fast, :slow]),
  path([:middling, :fast, :slow, :middling]),
  path([:fast, :slow, :middling, :fast]),

  // A fast extent goes to the bottom, and one from each of the other tiers moves up.
  path([:slow, :fast, :middling, :slow]),
  path([:middling, :slow, :fast, :middling]),
  path([:fast, :middling, :slow, :fast]),

  // Two tiers that are completely full swap through the third, which takes an extra copy.
  detour(:fast, :middling, :slow),
  detour(:fast, :slow, :middling),
  detour(:middling, :slow, :fast),

  // The slow tier has the room, so a fast extent goes to the bottom to let a middling one up. That
  // can beat a swap if the swap needs a detour, or if the slow tier is the quicker to write to.
  path([:slow, :fast, :middling]),
]

fn path(stops: [Tier]) -> Route {
  Route {
    legs: List.filled_by(stops.size - 1, i => {
      (from, to) = (stops[i + 1], stops[i])
      Leg { passenger: if Int(to) < Int(from) { busiest(from) } else { idlest(from) }, from, to }
    }),
  }
}

fn detour(upper: Tier, lower: Tier, through: Tier) -> Route {
  Route {
    legs: [
      Leg { passenger: idlest(upper), from: upper, to: through },
      Leg { passenger: busiest(lower), from: lower, to: upper },
      Leg { passenger: idlest(upper), from: through, to: lower },
    ],
  }
}

fn busiest(tier: Tier) -> Passenger {
  if tier is :slow { :busiest_slow } else { :busiest_middling }
}

fn idlest(tier: Tier) -> Passenger {
  if tier is :fast { :idlest_fast } else { :idlest_middling }
}

pub fn Route.has_same_legs(self, other: Route) -> Bool {
  @legs.size == other.legs.size and @legs.all(leg => other.legs.has(leg))
}

// How many empty slots each tier has.
pub type Room = [Int; 3]

// The tiers where the empty slot is before the route, and after it.
pub inline fn Route.ends(self) -> (Tier, Tier) { (@legs[0].to, @legs[@legs.size - 1].from) }

// A route may borrow one of a tier's spare slots, but only if it gives it back.
pub fn Route.is_open(self, room: Room, tiers: Tiers) -> Bool {
  (start, end) = @ends()
  room[Int(start)] > if start == end { 0 } else { Int(tiers.of(start).spare) }
}

// How many more extents a tier has once the route has been used some times.
pub spec fn Route.growth(self, tier: Tier, times: Int) -> Int {
  (start, end) = @ends()
  (if tier == start { times } else { 0 }) - (if tier == end { times } else { 0 })
}

pub inline fn Route.use(self, edit room: Room, times: Int) {
  (start, end) = @ends()
  room[Int(start)] -= times
  room[Int(end)] += times
}

// How often an open route can be used before that closes it, or opens another.
pub inline fn Route.uses_until_change(self, room: Room, tiers: Tiers) -> Int {
  (start, end) = @ends()
  if start == end { return Int.max_value() }
  until_closed = room[Int(start)] - tiers.of(start).spare
  if room[Int(end)] == 0 { return 1 }
  short_of_spare = tiers.of(end).spare - room[Int(end)]
  if short_of_spare >= 0 { min(until_closed, short_of_spare + 1) } else { until_closed }
}
