// Chooses a night's exchanges. It keeps taking the one that gains the most for each copy, until
// none pays for itself or fits in the budget. So a night that's cut short has done its best work.
import ./layout { Layout }
import ./plan { Exchange, Move, Moves, Plan }
import ./ranking { Ranking }
import ./routes { Passenger, Route }
import ./tiers { Extent, Score, Tier, Tiers }

// Leaves the layout as it will be in the morning.
pub fn plan_night(edit layout: Layout, scores: [Score], tiers: Tiers, budget: Size) -> Plan {
  require scores.size == layout.size
  claim result.copies <= budget
  claim every exchange in result.exchanges { exchange.is_priced_by(scores, tiers) }
  claim layout.size == old layout.size

  // A night moves at most `budget` extents, so it never needs more from one list.
  var queues = Queues { ranking: ranking.rank(layout, scores, budget) }
  var plan = Plan(budget)
  while best_exchange(queues, layout, scores, tiers, plan.copies_left()) is some(exchange) {
    plan.carry_out(exchange, edit layout)
    queues.drop_moved(layout)
  }

  plan
}

fn best_exchange(
  queues: Queues,
  layout: Layout,
  scores: [Score],
  tiers: Tiers,
  copies_left: Int,
) -> Exchange? {
  claim if result is some(exchange) {
    exchange.moves.size <= copies_left and exchange.is_priced_by(scores, tiers)
  }

  var best: Exchange? = none
  for route in routes.all {
    if route.legs.size > copies_left or not route.is_open(layout, tiers) { continue }
    moves = queues.moves_along(route) else continue
    exchange = Exchange.if_worthwhile(moves, scores, tiers) else continue
    if best is some(rival) and not gains_more_per_copy(exchange, rival) { continue }
    best = exchange
  }

  best
}

fn gains_more_per_copy(a: Exchange, b: Exchange) -> Bool {
  (a.saving - a.cost) * b.moves.size > (b.saving - b.cost) * a.moves.size
}

// The ranking, and how far into each of its lists the extents have already been moved.
type Queues { ranking: Ranking, busiest_at: [Size; 3] = [0; 3], idlest_at: [Size; 3] = [0; 3] }

inline fn Queues.first(self, passenger: Passenger) -> Extent? {
  match passenger {
    :busiest(tier) => @ranking.busiest[Int(tier)].get(@busiest_at[Int(tier)])
    :idlest(tier) => @ranking.idlest[Int(tier)].get(@idlest_at[Int(tier)])
  }
}

// Returns none if a tier has no extent left to offer.
inline fn Queues.moves_along(self, route: Route) -> Moves? {
  claim if result is some(moves) { moves.size == route.legs.size }

  var items = [Move { extent: 0, from: :slow, to: :slow }; 3]
  for i, leg in route.legs {
    items[i] = Move { extent: try @first(leg.passenger), from: leg.from, to: leg.to }
  }

  Moves { items, size: route.legs.size }
}

// A middling extent can be in two lists, so this looks at the layout, and not at the last exchange.
fn Queues.drop_moved(edit self, layout: Layout) {
  for i, tier in Tier.all {
    while @first(:busiest(tier)) is some(extent) and layout.tier(extent) != tier {
      @busiest_at[i] += 1
    }

    while @first(:idlest(tier)) is some(extent) and layout.tier(extent) != tier {
      @idlest_at[i] += 1
    }
  }
}
