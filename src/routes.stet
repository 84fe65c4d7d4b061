// The ways that extents can trade places, each in an order that needs only one empty slot.
//
// The first copy goes into that slot, and each later one into the slot that the copy before it
// left. So a route is the path of the empty slot through the tiers.
import ./layout { Layout }
import ./tiers { Tier, Tiers }

// Which extent a leg carries: a busy one that's on its way up, or an idle one on its way down.
pub type Passenger = busiest(Tier) | idlest(Tier)

pub data Leg { passenger: Passenger, from: Tier, to: Tier }
pub data Route { legs: List<Leg> } where 1 <= legs.size <= 3

// Where two routes are worth the same, the earlier is taken.
pub const all: List<Route> = [
  // An extent moves up into unused room.
  path([:fast, :middling]),
  path([:fast, :slow]),
  path([:middling, :slow]),

  // The middling tier has the room, so a fast extent moves down to let a slow one past, or a slow
  // one follows a middling one up.
  path([:middling, :fast, :slow]),
  path([:fast, :middling, :slow]),

  // Two extents swap, through a spare slot on either one's tier.
  path([:middling, :fast, :middling]),
  path([:fast, :middling, :fast]),
  path([:slow, :fast, :slow]),
  path([:fast, :slow, :fast]),
  path([:slow, :middling, :slow]),
  path([:middling, :slow, :middling]),

  // A slow extent goes to the top, and pushes one from each of the other tiers down.
  path([:slow, :middling, :fast, :slow]),
  path([:middling, :fast, :slow, :middling]),
  path([:fast, :slow, :middling, :fast]),

  // A fast extent goes to the bottom, and one from each of the other tiers moves up.
  path([:slow, :fast, :middling, :slow]),
  path([:middling, :slow, :fast, :middling]),
  path([:fast, :middling, :slow, :fast]),

  // Two tiers that are completely full swap through the third, which takes an extra copy.
  detour(:fast, :middling, :slow),
  detour(:fast, :slow, :middling),
  detour(:middling, :slow, :fast),
]

fn path(stops: [Tier]) -> Route {
  Route {
    legs: List.filled_by(stops.size - 1, i => {
      (from, to) = (stops[i + 1], stops[i])
      Leg { passenger: if Int(to) < Int(from) { :busiest(from) } else { :idlest(from) }, from, to }
    }),
  }
}

fn detour(upper: Tier, lower: Tier, through: Tier) -> Route {
  Route {
    legs: [
      Leg { passenger: :idlest(upper), from: upper, to: through },
      Leg { passenger: :busiest(lower), from: lower, to: upper },
      Leg { passenger: :idlest(upper), from: through, to: lower },
    ],
  }
}

// A route may borrow one of a tier's spare slots, but only if it gives it back.
pub fn Route.is_open(self, layout: Layout, tiers: Tiers) -> Bool {
  start = @legs[0].to
  gives_it_back = @legs[@legs.size - 1].from == start
  layout.room(start) > if gives_it_back { 0 } else { Int(tiers.of(start).spare) }
}
